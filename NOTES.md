# Notes

## Rules that must always hold
1. Each thing has exactly one holder or resting place at a time.
2. A thing never changes hands out of sight: every handover is pictured on the scroll.
3. No two people in a question look alike up close. To look alike is to share a hat or a bundle.
   Colors don't count, since not every visitor or terminal can tell them apart.
4. I'm only asked a question if I can see its whole trail on the scroll.
5. If I follow the pictures from hand to hand, I reach the answer that the kiosk accepts, and it's
   one of the choices. Every choice is where some thing is at the end of the stretch on show, or at
   dawn if the question asks whose it was. One wrong choice is where the twin is then.
6. Moving right is always later in the day, from dawn to night.
7. Whatever keys I've pressed, the advice doesn't mislead me. Its arrow points toward the next
   handover, and it never says "Not here." while I'm there.
8. Walking alone gives nothing away: the advice reads the same at the right scene as at any other
   that I walk to.
9. When I'm asked about someone's lost thing, the scroll shows them losing only one thing of that
   kind.
10. A step to a neighboring scene always brings me to a different one. A scene may come again
    further along, so a key that passes several may land on one like the scene that it left.
11. Caps Lock makes no difference to what a key does.
12. When I follow someone from their first scene, → takes me through every scene on show that has
    them, in order, and no other, up to their last. ← does the same backward.
13. Following gives nothing away: its marks, counts and stops are the same whichever question is
    open, and single out no handover. So an arrow may take me past the next one.
14. Opening the who's who, choosing someone and stopping never change my question, trail or crosses.
15. What `--until` rolls up is out of my visit. No later scene is ever on the screen, ▲ never passes
    the last one on show, and no question's trail, choices or words are about a later time.

## Other rules

### The day
- A scroll has 72 scenes, a quarter of an hour apart, from 5:00 to 22:45.
- There are two keys, two fans, two books and two teapots. Each is first seen with its owner.
- A dropped thing is found again only on something that moves along the street, such as a cart.
- An owner who drops or leaves the thing that they had at dawn never drops or leaves its twin that
  day, whichever question is asked. They may still get the twin, and keep, give, sell or trade it.
  One who parts with their own thing in another way may drop or leave the twin.
- Whoever holds a thing is always pictured with it. A caption never says whose it is.

### Questions and advice
- A scroll has one question for each thing: where it ended up, or whose it was at dawn. The first is
  about the baker's lost key. After the last, a new scroll is painted.
- A question that's traced back toward dawn opens on the last scene on show that has its thing.
- The questions that `--until` leaves keep their order and their answers. Each choice stands for the
  same thing as on the whole scroll, under the same number.
- Handovers are marked in order, but a visitor may answer without marking any. A wrong answer is
  crossed off, and costs nothing. The right one reveals the whole trail.
- A question that opens on its first handover has no arrow, and says instead that the thing arrives
  here. Waking the kiosk counts as opening its question.
- "Yes!", "Not here.", "Got that one." and the arrow belong to the scene where they were given. Once
  ▲ goes to another scene, by any key, they go for good. Zooming, pushing against an end of the
  street, or choosing to follow someone who's in that scene leaves them. The reply to a wrong or
  right answer stays wherever ▲ goes.
- Once they've gone, the advice says only what to look for, in the usual color, or that the trail is
  complete. Until the first try, which is Space up close or an answer, it also warns that there are
  two of the thing.

### The who's who and following
- The who's who has the twelve townspeople in alphabetical order, then the barrow, the cart and the
  donkey, leaving out any that's in no scene on show. Each is named, and drawn as on the scroll up
  close, without a key, fan, book or teapot. A line gives the selected one's name, hat if any, and
  number of scenes.
- It shows as many as fit whole, a page at a time. The selected one is always among them, and is
  marked even without colors. The last page reaches back into the one before, so that it's full too.
- It opens on whichever of them stands furthest right in the scene at ▲. ← and → wrap round. Another
  w closes it with everything as it was, and keys that have no job there do nothing.
- While following, the last line names them and the keys w and s, and in one of their scenes it
  counts, as in "2 of 5". In a shared cell of the ribbon ▲ wins, then a traced handover's •, then ⚑.
- At the edge of the window, a pennant moves in as far as it can without standing over a neighbor.

### Left alone
- Drifting closes the who's who. The key that wakes the kiosk does nothing else.
- Only a key with no job isn't use, such as x, h in the who's who, or s when nobody is followed. One
  that has a job but changes nothing, such as ← at dawn, is use. So is working the who's who.

### The screen
- The ▲ in the picture is under the scene that the clock, the caption and Space are about. In a window
  that's only 21 rows high there's no row for it, so up close it stands at that scene's left corner.
  Anywhere else it tops a broad wedge, which keeps clear of the scene.
- `--until` repaints nothing. The ribbon spreads the stretch on show over its whole width, and the
  drift starts again at dawn from the end of that stretch.
- Where the view is larger than the stretch on show, the ground is a silk mounting. Its brocade is
  one lattice of diamonds with gold studs, on all four sides. If the mounting has a whole row under
  the picture, each hour on show is written there, below the scene that has that time.
- A window that's too small for a whole scene shows no question, and no key does anything there
  but quit or suspend. It offers q, and no other screen names a key that quits or suspends.
- With 256 colors the picture is in color. With 16 it's in grays, and with none, or with NO_COLOR,
  in black and white.
