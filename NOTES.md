# Notes

## Open questions
None.

## Rules that must always hold
1. Each object has exactly one holder or resting place at a time.
2. An object never changes hands out of sight: every handover is pictured on the scroll.
3. No two people in a question look alike up close. To look alike is to share a hat or a bundle.
   Colors don't count, since not every visitor or terminal can tell them apart.
4. I'm only asked a question if I can see its whole trail on the scroll. What's rolled up can't be
   seen.
5. If I follow the pictures from hand to hand, I reach the answer that the kiosk accepts, and it's
   one of the choices.
6. Moving right is always later in the day, from dawn to night.
7. The kiosk never says "Not here." while I'm at the next handover.
8. Walking alone gives nothing away: the advice reads the same at the right scene as at any other
   that I walk to.
9. Whatever keys I've pressed, an arrow in the advice points toward the next handover.
10. When I'm asked about someone's lost thing, the scroll shows them losing only one thing of that
    kind.
11. A step to a neighboring scene always brings me to a different one.
12. Caps Lock makes no difference to what a key does.
13. When I follow someone from their first scene, → takes me through every scene on show that has
    them, in order, and no other, up to their last. ← does the same backward.
14. Following gives nothing away: its marks, counts and stops are the same whichever question is
    open, and single out no handover.
15. Opening the who's who, choosing someone and stopping never change my question, trail or crosses.
16. With `--until`, no scene later than that hour is ever on the screen, and ▲ never passes it.
17. Every seed keeps its scrolls, the order of its questions and their right answers. Without
    `--until`, it keeps their words and choices too.
18. Every choice is where one of the things is at the end of the stretch on show, or at dawn if the
    question asks whose it was. One wrong choice is where the twin is then.
19. A question never speaks of a time that's rolled up.

## Other rules
- A scroll has 72 scenes, a quarter of an hour apart, from 5:00 to 22:45. Everyone is in at least two.
  That counts the whole day, so with `--until` someone may have only one on show.
- With `--until H`, the scene at H:00 is the last on show, on every scroll of the run. Nothing is
  repainted. The keys stop there, the drift starts again at dawn from there, and the ribbon spreads
  what's on show over its whole width.
- No two neighboring scenes are the same, but a scene may come again further along. So a key that
  passes several may land on one like the scene that it left. An arrow passes two from furthest
  away, and any number while following.
- There are two keys, two fans, two books and two teapots. Each is first seen with its owner, changes
  place three to five times, and never returns to a place that it has left.
- A dropped thing is found again only on something that moves along the street, such as a cart. One
  that's left at a fixed place, such as the well, stays there.
- An owner who drops or leaves the thing that they had at dawn never drops or leaves its twin that
  day, whichever question is asked. They may still get the twin, and keep, give, sell or trade it.
  One who parts with their own thing in another way may drop or leave the twin.
- Whoever holds a thing is always pictured with it. A caption never says whose it is.
- A scroll has one question for each thing: where it ended up, or whose it was at dawn. The first is
  about the baker's lost key, unless `--until` leaves that out. After the last, a new scroll is
  painted.
- With `--until`, a question is left out if any of its handovers is rolled up, even the one about
  the baker's key. A scroll that has none left is passed over, so a seed may open on a later one of
  its scrolls. The rest keep their order and answers.
- With `--until H`, a question that's traced back toward dawn opens on the last scene on show that
  has its thing. It begins "By H:00" in place of "By night", at every H, 22 included.
- With `--until H`, each of the four choices of a "Where did…" question stands for the same thing as
  on the whole scroll, under the same number. It names where that thing is once the scene at H:00 is
  over, so the right answer keeps its number. The choices for "Whose was it at dawn?" are those of
  the whole scroll.
- Handovers are marked in order, but a visitor may answer without marking any. A wrong answer is
  crossed off, and costs nothing. The right one reveals the whole trail. After that, b goes to the
  last handover in the order of tracing, marked or not.
- When a question opens, and after Space up close, the advice has an arrow from the scene at ▲ toward
  the next handover. A question that opens on its first handover says instead that the thing arrives
  here. Waking the kiosk counts as opening its question.
- "Yes!", "Not here.", "Got that one." and the arrow belong to the scene where they were given. Once
  ▲ goes to another scene, by any key, they go for good. Zooming, or pushing against an end of the
  street, leaves them. The reply to a wrong or right answer stays wherever ▲ goes.
- Once they've gone, the advice says only what to look for, in the usual color, or that the trail is
  complete. Until the first try, it also warns that there are two of the thing.
- The who's who has the twelve townspeople in alphabetical order, then the barrow, the cart and the
  donkey, leaving out any that's in no scene on show. Each is named, and drawn as on the scroll up
  close, without a key, fan, book or teapot. A line gives the selected one's name, hat if any, and
  number of scenes. Here and while following, only the scenes on show count.
- It shows as many as fit whole, a page at a time. The selected one is always among them, and is
  marked even without colors. The last page reaches back into the one before, so that it's full too.
- It opens on whichever of them stands furthest right in the scene at ▲. ← and → wrap round. Another
  w closes it with everything as it was, and keys that have no job there do nothing.
- Choosing someone leaves ▲ where it is if they're in that scene, and otherwise takes it to their
  first. Either way it's up close. It isn't a try, so a remark stays just if ▲ does.
- While following, ← and → go to their nearest scene on that side, at any zoom, even if that passes
  the next handover. If there's none, the following ends and the arrow takes its ordinary step.
  Otherwise only s, a new question or two minutes without use end it.
- While following, the last line names them and the keys w and s, and in one of their scenes it
  counts, as in "2 of 5". The ribbon has a ⚑ for each of their scenes. In a shared cell ▲ wins, then
  a traced handover's •.
- At both far zooms, a pennant stands above each of their scenes and covers no scene. It can be
  spotted at every hour, in every color mode. At the edge of the window it moves in as far as it can
  without standing over a neighbor.
- After two minutes without use, the kiosk closes the who's who, takes the next question and drifts
  along the scroll. The key that wakes it does nothing else.
- Only a key with no job isn't use, such as x, h in the who's who, or s when nobody is followed. One
  that has a job but changes nothing, such as ← at dawn, is use. So is working the who's who.
- The keys q, Q and Ctrl-C always quit, and Ctrl-Z always suspends, so leave all four off a public
  keypad. The screen names none of them, except that a window that's too small offers q. `--help`
  tells the staff that q quits.
- The ▲ in the picture is under the scene that the clock, the caption and Space are about. In a window
  that's only 21 rows high there's no row for it, so up close it stands at that scene's left corner.
  Anywhere else it tops a broad wedge, which keeps clear of the scene.
- Where the view is larger than the stretch on show, the ground is a silk mounting. Its brocade is
  one lattice of diamonds with gold studs, on all four sides. If the mounting has a whole row under
  the picture, each hour on show is written there, below the scene that has that time.
- A window that's too small for a whole scene shows no question, and no key does anything there
  but quit or suspend.
- With 256 colors the picture is in color, and every outline and arrow of a scene stands out from the
  town behind it, at every hour.
- With 16 colors the picture is in grays, and with none, or with NO_COLOR, in black and white.
