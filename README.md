# A Day Along the Scroll

This is a museum kiosk for the terminal. It paints a riverside town that runs from dawn on the left
to night on the right, so walking along the street is walking through the day. Twelve townspeople
turn up again and again, carrying, trading, dropping and finding things. From afar they're specks in
a crowd, and up close you know them by their hats and bundles.

The kiosk asks a question, such as *Where did the baker's lost key end up?* Every thing has a twin
that looks just like it, so the way to know is to follow it from hand to hand. A scene in which it
changes place is a *handover*, and its handovers make up its *trail*.

## Running it
You need a UTF-8 terminal of at least 80 by 21, or 56 by 28. A large one with 24-bit color is best.

    stet build
    tmp/main              # a new town each time
    tmp/main --seed 1     # the same towns and questions each time

**Keep q, Q, Ctrl-C and Ctrl-Z from the public.** Each takes the kiosk off the screen, even while it
drifts or its window is too small.

## A first visit
Run `tmp/main --seed 1`. It opens at 5:00, and asks about the baker's key. The line under the
question gives advice, and the ▲ shows which scene you're at.

1. Press ↑ twice to come close. The caption says "The baker (winged cap) carries a key."
2. Press → four times. At 6:00 the baker drops the key in the donkey's basket.
3. Press Space to mark that handover. The trail now reads "baker → donkey → ? → ? → ?".
4. Press w for the who's who, which opens on the donkey, and Space to follow it. The ribbon under
   the picture now has a ⚑ for each of its other scenes.
5. Press →. It goes straight to 8:00, where the florist finds the key. Press Space.
6. Press h for a hint, and Space. Do both again, and the trail reads
   "baker → donkey → florist → potter → roofer".
7. Press 1, and the kiosk says "Right, the roofer!" Press n for the next question, or q to quit.

After two minutes without use, the kiosk takes the next question and drifts along the scroll.

## Keys
| Key | What it does |
|-|-|
| ← → | Walk along the street, or go to the nearest scene of whoever you're following |
| Page Up, Page Down | Go an hour back or ahead |
| Home, End | Go to dawn, or to the last scene on show |
| ↑ ↓, or + - | Zoom in or out |
| Space or Enter | Mark the scene above ▲ as the next handover. From afar, it zooms in |
| 1 to 4 | Answer |
| h | Go to the next handover, as a hint |
| b | Go back to the last handover that you marked. After the right answer, go to the last handover in the order of tracing, marked or not |
| n | Ask the next question |
| w | Open or close the who's who. There, ← and → select, and Space or Enter follows |
| s | Stop following |
| q | Quit, for the staff. Only `--help` and a window that's too small mention it |
| Ctrl-C, Ctrl-Z | Quit or suspend, for the staff |

Caps Lock makes no difference.

## A shorter walk
`tmp/main --until 18` ends every scroll with the scene at 18:00, and keeps the rest rolled up. It
works with or without `--seed`, and takes a whole hour from 17 to 22. Any other value is refused
with exit code 2.

A question whose trail runs on past that hour is left out, even the one about the baker's key. So a
scroll has about three of its eight questions at 17, and seven at 22, and the rare scroll with none
is passed over. The choices for "Where did…" are where things are once the last scene on show is
over, and "By night" becomes "By 18:00". The who's who and following count only the scenes on show,
so someone may have just one.

## What's proved, and what's only tested
`stet prove --thorough` checks the proofs, and `stet test --thorough --scripts` runs the tests.

The proofs are about what the kiosk keeps track of, the scroll's pixels and the text of each line.
Putting those on the terminal, the timers and which key has which job are only tested. The proofs
take the program's own word for who and what is in a scene, and for which handover is next. Making up
a day and posing its questions are proved never to panic, and for the rest that's only tested. Nor
is it proved that the trail, the crosses and the following stay as they are while the view glides.

### The day makes sense
**Proved.** Each thing has one holder or resting place at a time, which it shares with no other, and
it moves only in a scene about that move. It starts with a person, changes place three to five
times, never goes back, and never leaves a fixed place such as the well. Further right is always
later.

**Checked on every day,** which is made up again if it fails. Everyone is in at least two scenes,
counting any that are rolled up. No two neighboring scenes are the same. An owner who loses their
thing loses nothing else of its kind.

**Only tested.** The retries come to an end. Each thing is first seen with its owner, the baker loses
the key, and a fixed place is pictured at most once.

### You can see what happens
**Proved.** Each scene's drawing is on the scroll with nothing in front of it. No two townspeople
have the same hat or bundle. The ▲ is at your scene, and neither it, its wedge nor a pennant hides
that scene. Once the view is at rest, it holds the whole scene and the ▲, if there's room.

**Only tested.** A drawing and its caption show the right people and things, going the right way.
Hats, bundles, kinds of thing and resting places differ in silhouette, and nobody in the crowd has a
townsperson's hat or bundle. Scenes stand out from the town at every hour, with 256 colors, 16 or
none. The scene and every line stay whole in the smallest windows.

### The questions are fair
**Proved.** The open question is always about the kiosk's scroll. It opens on a scene that shows its
thing, and its trail has just that thing's handovers, which lead to the answer without a break or a
turn. The four choices differ. Each is where some thing is after the last scene on show, or at dawn
if the question asks whose it was. One is the answer, and another is where the twin is. Only the
right answer is accepted, and it's never crossed off. A mark up close adds to the trail just if it's
at the next handover, and a hint goes there. No action but a new question takes away a mark or a
cross.

**Only tested.** A question's words are true of the day, and the answer may be any of the four. A
visitor who goes by the pixels alone marks every handover and is told that they're right.

### The advice doesn't mislead
**Proved.** An arrow in the advice points toward the next handover, and the line never says
"Not here." at that handover. The arrow is there when a question opens and after Space up close, if
the next handover is at another scene. The advice is the same whichever scene you walk to, so
walking gives nothing away. No advice, question, caption, trail or introduction in the who's who is
over 80 characters long.

**Only tested.** The advice names the right thing and place.

### Following misses nothing
**Proved.** You can only follow someone who's in a scene on show, and just those scenes of theirs
are flagged. Choosing them stays at your scene if they're in it, and otherwise goes to their first.
Either way it's up close. At any zoom, an arrow then goes to their nearest scene on that side. If
there's none, the following ends and the arrow takes its ordinary step. Otherwise it lasts until you
stop, choose someone else, ask a new question or leave the kiosk. Where it stops doesn't depend on
the question, and the who's who and stopping never change the question, the trail or the crosses. The
who's who lists just the people, barrow, cart and donkey that are in the scenes it's made from.

**Only tested.** The who's who is made from the scenes on show, and its portraits are in order, whole
and named. Its counts are right, and the stops agree with the pixels. From afar, each of the followed
one's scenes has a pennant that can be spotted at every hour, in every color mode.

### What's rolled up stays out of sight
**Proved.** The ▲ never passes the last scene on show, and no action, drift or waking changes which
scene that is. The picture takes no pixel from a later scene. No question opens on one or has a
handover in one, and a question says "night" only if nothing is rolled up.

**Only tested.** `--until` ends the street at the hour given, and the ribbon, the drift, the hours
under the picture and a question's words all keep to it. The search for a scroll with a question
comes to an end, and a seed still asks each of its usual questions whose trail is on show.

## Where things are in src/
| Modules | Their job |
|-|-|
| cast, scene, day, story | The townspeople, and what happens in a day. story_proof says why making one up can't fail |
| color, picture, art, figure, tableau | Pixels, and scenes up close. The drawings are in art/ |
| layout, daylight, sky, buildings, crowd, river, town, scroll | Painting the scroll |
| trail, question, hunt, words | Questions, and a visitor's progress |
| roster, gallery | Who can be followed and in which scenes, and the who's who's page of portraits |
| cells, panorama, mounting, ribbon | Putting the scroll on the terminal |
| kiosk, advice, camera, view, main | The screen and the keys. kiosk_rules says what each action may do, and kiosk_proof what holds in every state |

A module's tests are in its own file or beside it. Those that press keys and read the screen are in
visits/, with a file for each subject, and their helpers are in view.tests. Tests share the scrolls
and casts in samples.tests, and look at pixels with eye.tests.
