# A Day Along the Scroll

A museum kiosk for the terminal. It paints a riverside town that runs from dawn on the left to night
on the right, so walking along the street is walking through the day. Twelve townspeople turn up
again and again, carrying, giving, selling, trading, dropping and finding things. Zoomed out they're
specks in a crowd, and up close you know them by their hats and bundles.

The kiosk asks a question, such as *Where did the baker's lost key end up?* There are two of every
thing in town, so the way to know is to follow it from hand to hand. The line under the question
says what to look for. It points the way when a question opens and after Space up close, but not as
you walk.

    stet build
    tmp/main              # a new town each time
    tmp/main --seed 1     # the same towns and questions each time

It needs a UTF-8 terminal of at least 80 by 21 (or 56 by 28), and looks best in a large one with
24-bit color.

| Key | What it does |
|-|-|
| ← → | Walk along the street |
| Page Up, Page Down | Go an hour back or ahead |
| Home, End | Go to dawn or to night |
| ↑ ↓, or + - | Zoom in or out |
| Space or Enter | Mark the scene above ▲ as the next handover. From afar, it zooms in |
| 1 to 4 | Answer |
| h | Go to the next handover, as a hint |
| b | Go back to the last handover that you marked |
| n | Ask the next question |
| q | Quit |

## What's proved
- **One place at a time.** Each thing has one holder or resting place at each moment, which it
  shares with no other thing. It moves only in a scene about that move, and only from where it was.
- **Every handover is pictured.** Each scene's drawing is on the finished scroll, pixel for pixel,
  with nothing in front of it. When the camera rests on a scene, all of it is inside any view that's
  large enough.
- **No look-alikes.** No two of the twelve townspeople have the same hat or the same bundle.
- **Fair questions.** A question's trail leaves out no handover, and each is on the scroll that it
  was posed for. The trail leads to the answer without a break, the answer is one of the choices,
  and that choice alone is accepted.
- **Right is later.** Of two scenes, the one on the right has the later time.
- **The advice doesn't mislead.** Whatever a visitor has done, an arrow in the advice points toward
  the next handover, and the line never says "Not here." at that handover.
- **Walking gives nothing away.** The advice has the same words and color whichever scene a visitor
  moves to, and keeps them as they move on.

## What's only tested
- That a scene's drawing shows the right people and things, that all hats and all bundles differ in
  silhouette, and that nobody in the crowd can be taken for one of the twelve. These tests look at
  the pixels.
- That the question on the screen is about the scroll on the screen, that it starts from the right
  scene, and that a visitor who can't tell twin things apart still reaches its answer.
- That the advice does give an arrow when one is due, that it stays as it is through a zoom or a push
  against an end of the street, and that it reaches the screen.
- That a dropped thing is found again only on something that moves.
- That scenes reach the terminal whole, and the light, wording, keys and timers.
- That a seed gives a full day of stories (on over 2,000 seeds), and that drawing doesn't panic.
  Each scene that's made up is checked at run time, and an impossible one would cause a panic.

## Where things are in src/
| Modules | Their job |
|-|-|
| cast, scene, day, story | Who's who, and what happens in a day |
| color, picture, art, figure, tableau | Pixels, and scenes up close. The drawings are in art/ |
| layout, daylight, sky, buildings, crowd, river, town, scroll | Painting the scroll |
| trail, question, hunt, words | Questions, and a visitor's progress |
| kiosk, advice, camera, panorama, ribbon, view, main | The screen and the keys |
