# A Day Along the Scroll

A museum kiosk for the terminal. It paints a riverside town that runs from dawn on the left to night
on the right, so walking along the street is walking through the day. Twelve townspeople turn up
again and again, carrying, giving, selling, trading, dropping and finding things. Zoomed out they're
specks in a crowd, and up close you know them by their hats and bundles.

The kiosk asks a question, such as *Where did the baker's lost key end up?* There are two of every
thing in town, so the way to know is to follow it from hand to hand. The line under the question
says what to look for. It points the way when a question opens and after Space up close, but not as
you walk.

The who's who introduces everyone on the scroll, and lets you follow one of them. The arrows then go
from one of their scenes to the next, the ribbon under the picture has a ⚑ for each, and from afar
each has a pennant.

    stet build
    tmp/main              # a new town each time
    tmp/main --seed 1     # the same towns and questions each time
    tmp/main --until 18   # a shorter walk, which ends at 18:00

`--until H` keeps the evening rolled up, with or without `--seed`. H is a whole hour from 17 to 22,
and any other value is refused with exit code 2. The scene at H:00 is then the last on every scroll,
and the who's who and following count only the scenes on show. Everyone is in at least two scenes of
the whole day, so someone may have only one on show.

A question whose trail runs on past that hour is left out, even the one about the baker's key, so a
scroll has about three of its eight at 17, and seven at 22. The rare scroll that's left with none is
passed over. The choices for "Where did…" are where things are once the scene at H:00 is over, and a
question that would begin "By night" begins "By H:00".

It needs a UTF-8 terminal of at least 80 by 21 (or 56 by 28), and looks best in a large one with
24-bit color.

| Key | What it does |
|-|-|
| ← → | Walk along the street, or go to the nearest scene of whoever you're following |
| Page Up, Page Down | Go an hour back or ahead |
| Home, End | Go to dawn, or to the last scene on show |
| ↑ ↓, or + - | Zoom in or out |
| Space or Enter | Mark the scene above ▲ as the next handover. From afar, it zooms in |
| 1 to 4 | Answer |
| h | Go to the next handover, as a hint |
| b | Go back to the last handover that you marked. After the right answer, go to the last handover in the order of tracing, marked or not |
| n | Ask the next question |
| w | Open or close the who's who. There, ← and → select, and Space or Enter follows |
| s | Stop following |
| q | Quit, for the staff. Only `--help` and a window that's too small mention it |
| Ctrl-C, Ctrl-Z | Quit or suspend, for the staff |

H, B, N, W, S and Q do just what their small letters do, so Caps Lock makes no difference.

After two minutes without use, the kiosk takes the next question and drifts along the scroll. Only a
key with no job isn't use. One that has a job but changes nothing, such as ← at dawn, is use.

**Keep q, Q, Ctrl-C and Ctrl-Z from the public.** Each takes the kiosk off the screen, even while it
drifts or its window is too small.

## What's proved
- **One place at a time.** Each thing has one holder or resting place at each moment, which it
  shares with no other thing. It moves only in a scene about that move, and only from where it was.
  So whatever a scene shows leaving that place is the thing itself, and never its twin.
- **Every thing has a story.** Making up the scenes and posing the questions never panic. Each thing
  starts with a person, changes place three to five times, never goes back to a place, and is never
  taken from a fixed one such as the well.
- **Three rules for every day.** These are checked each time a day is made up, and a day that breaks
  one is made up again. That the retries come to an end is only tested.
  - Everyone is in at least two scenes, counting any that are rolled up.
  - An owner who drops or leaves the thing that they had at dawn loses nothing else of its kind. So
    when a question calls a thing "lost", just one scene has its owner losing a thing of that kind.
  - No two neighboring scenes are the same, even to someone who can't tell twins apart.
- **Every handover is pictured.** Each scene's drawing is on the finished scroll, pixel for pixel,
  with nothing in front of it. When the view comes to rest on a scene, all of that scene is in it,
  if there's room.
- **The ▲ is at the visitor's scene,** and hides none of it. Once the view is at rest, the ▲ is in
  it, if there's room for the scene and one more row or two more columns.
- **No look-alikes.** No two of the twelve townspeople have the same hat or the same bundle.
- **Fair questions.** Whatever visitors do, and however often the kiosk is left and woken, the open
  question is about the scroll that the kiosk holds. Its trail has every handover of its thing and
  no others, in order. It opens on a scene that shows the thing, and from there the clues lead to
  the answer without a break, and without turning round.
- **Fair answers.** There are four different choices. Each is where one of the things is once the
  last scene on show is over, or at dawn if the question asks whose it was. One is the answer, and
  another is where the thing's twin is then. Only the right answer is accepted, and it's never
  crossed off. No key takes a cross away, short of a new question. Marking a scene up close adds to
  the trail if it's the next handover, and never otherwise. A hint goes to that scene.
- **What's rolled up stays out of sight.** The ▲ never passes the last scene on show, and no key, new
  scroll, drift or waking changes which scene that is. Each pixel of the picture stands for a patch
  of the scroll that's on show. No question is asked that opens in the rolled-up hours, or has a
  handover there. A question has the word "night" only if nothing is rolled up.
- **Right is later.** Of two scenes, the one on the right has the later time.
- **The advice doesn't mislead.** Whatever a visitor has done, an arrow in the advice points toward
  the next handover, and the line never says "Not here." at that handover. The arrow is there when a
  question opens and after Space up close, if the next handover is at another scene. A key that
  stays at the same scene leaves the advice as it is, unless it marks, answers or asks a new question.
- **Walking gives nothing away.** The advice has the same words and color whichever scene a visitor
  moves to, and keeps them as they move on.
- **The who's who is complete.** Its list has each townsperson, barrow, cart or donkey that's in the
  scenes it's made from, and nobody else. Nobody is ever selected or followed unless they're in a
  scene on show.
- **Following misses no scene.** Choosing someone stays at the same scene if they're in it, and
  otherwise goes to their first, up close. At any zoom, an arrow then goes to their nearest scene on
  show in that direction. If there's none, the following ends and the arrow takes its ordinary step.
  It also ends with s, a new question, choosing someone else or leaving the kiosk. No other key
  ends it.
- **Following gives nothing away, and costs nothing.** The scenes that are flagged are just those
  on show that have the followed one in them. Who is selected and where an arrow stops don't depend
  on the question, or on how much of it is traced. The who's who and stopping never change the
  question, the trail or the crosses.
- **The marks hide no scene.** A pennant stands above its own scene, and the wedge under the ▲ starts
  below the scenes.
- **Lines are short.** No caption, question, advice, trail or line about the selected one is more
  than 80 characters long.

These rules share some gaps, which only tests cover:
- **The screen and the keys.** The proofs are about what the kiosk keeps track of, the scroll's
  pixels, where the ▲ and the pennants go, and the text of a line. They don't cover putting those on
  the terminal, which key has which job, or what a drawing or a sentence means.
- **What they take on trust.** They use the program's own word for who and what is in a scene, and
  for which handover is next.
- **Between keys.** That the trail, the crosses and the following stay as they are while the view
  glides isn't proved.
- **Panics.** Making up a day and posing its questions never panic. The other rules assume, without
  proof, that nothing else panics either.

## What's only tested
- That a scene's drawing shows the right people and things, each going the right way, and that its
  caption says the same. That all hats, bundles, kinds of thing and resting places differ in
  silhouette, and that nobody in the crowd has a townsperson's hat or bundle. These tests look at
  the pixels.
- That with 16 colors or none, every outline and arrow of a scene stands out from the town behind it,
  at every hour. That with 256 it does too, and the picture is in color. The tests of 256 read the
  bytes that such a terminal is sent, and take its colors to be xterm's.
- That a question's words are true of the day, that its trail reads from dawn to night, and that its
  answer may be any of the four choices.
- That the screen shows the kiosk's scroll and question, and that the clock, the caption, the ribbon
  and Space are about the scene at ▲. That the scene, the ▲ and every line stay whole in the smallest
  windows, through every question of three scrolls.
- That a visitor who goes by the pixels on the screen alone marks every handover and is told that
  they're right, on generated seeds.
- That the advice names the right thing and place, and that it reaches the screen. That choosing a
  wrong answer crosses it off.
- That each thing is first seen with its owner, that the baker loses the first key, and that a fixed
  place is pictured only once (on over 2,000 seeds).
- That an owner who has lost their thing may still get its twin, and keep, give, sell or trade it.
- That neighboring scenes differ in both their pixels and their captions (on 300 days).
- That a seed's first scroll is made up again only if it's faulty (on the first 120 seeds).
- That following stops at just the scenes whose pixels show that one, and that the counts on the
  screen are right, on generated seeds.
- The order of the who's who, whom it opens on, and that every scene has someone for it to open on.
  That it's made from just the scenes on show. That its portraits are whole and named, that a page is
  full, and that the selected one is marked.
- That the ribbon's flags and the pennants reach the screen, and that a pennant can be spotted at
  every hour in every color mode. That the ▲ has its wedge, and the mounting its hours. That the
  brocade is one lattice on every side, in generated windows.
- That `--until` ends the street at the hour given, and refuses any other value. That the ribbon, the
  drift and the mounting's hours fit the stretch on show, and that it looks as on the whole scroll.
  That from afar, nothing that's rolled up is blurred into the picture.
- That with `--until` the only times in a question are dawn and that hour, on generated seeds.
- That with `--until` a seed asks each of its usual questions whose trail is on show, in order, with
  each choice standing for the same thing under the same number. That the search for a scroll with
  such a question comes to an end. That without the option, no question is left out, and a seed's
  scrolls and questions are as they were before there was one.
- The light, keys and timers, and that every capital does what its small letter does. That the screen
  names no key that quits, unless the window is too small.
- That painting the town and drawing the screen don't panic. Their arithmetic and their lookups of
  drawings are checked at run time.

## Where things are in src/
| Modules | Their job |
|-|-|
| cast, scene, day, story | The townspeople, and what happens in a day. story_proof says why making one up can't fail |
| color, picture, art, figure, tableau | Pixels, and scenes up close. The drawings are in art/ |
| layout, daylight, sky, buildings, crowd, river, town, scroll | Painting the scroll |
| trail, question, hunt, words | Questions, and a visitor's progress |
| roster, gallery | Who can be followed and in which scenes, and the who's who's page of portraits |
| cells, panorama, mounting, ribbon | Putting the scroll on the terminal |
| kiosk, advice, camera, view, main | The screen and the keys |
