# Notes

## Open questions
1. Should an arrow move just one scene from furthest away too? It passes two there, and nearly 9
   scrolls in 10 have a scene that comes again two along (`--seed 3`, at 6:30 and 7:00). For now, a
   step in rule 11 is one to the next scene, since from afar there's no caption and the whole town is
   seen to move. The alternative would double the presses that it takes to cross the town.

## Rules that must always hold
1. Each object has exactly one holder or resting place at a time.
2. An object never changes hands out of sight: every handover is pictured on the scroll.
3. No two people in a question look alike up close. To look alike is to share a hat or a bundle.
   Colors don't count, since not every visitor or terminal can tell them apart.
4. I'm only asked a question if I can see its whole trail on the scroll.
5. If I follow the pictures from hand to hand, I reach the answer that the kiosk accepts, and it's
   one of the choices.
6. Moving right is always later in the day, from dawn to night.
7. The kiosk never says "Not here." while I'm at the next handover.
8. Walking alone gives nothing away: the advice reads the same at the right scene as at any other
   that I walk to.
9. Whatever keys I've pressed, an arrow in the advice points toward the next handover.
10. When I'm asked about someone's lost thing, the scroll shows them losing only one thing of that
    kind.
11. A step along the street always brings me to a different scene.
12. Caps Lock makes no difference to what a key does.

## Other rules
- A scroll has 72 scenes, a quarter of an hour apart, from 5:00 to 22:45. Everyone is in at least two.
- No two neighboring scenes are the same, but a scene may come again further along. So a key that
  passes several, as an arrow does from furthest away, may land on one like the scene that it left.
- There are two keys, two fans, two books and two teapots. Each is first seen with its owner, changes
  place three to five times, and never returns to a place that it has left.
- A dropped thing is found again only on something that moves along the street, such as a cart. One
  that's left at a fixed place, such as the well, stays there.
- An owner who drops or leaves the thing that they had at dawn never drops or leaves its twin that
  day, whichever question is asked. They may still get the twin, and keep, give, sell or trade it.
  One who parts with their own thing in another way may drop or leave the twin.
- Whoever holds a thing is always pictured with it. A caption never says whose it is.
- A scroll has one question for each thing: where it ended up, or whose it was at dawn. The first is
  always about the baker's lost key. After the last, a new scroll is painted.
- One wrong choice is always the answer for the thing's twin.
- Handovers are marked in order, but a visitor may answer without marking any. A wrong answer is
  crossed off, and costs nothing. The right one reveals the whole trail.
- When a question opens, and after Space up close, the advice has an arrow from the scene at ▲ toward
  the next handover. A question that opens on its first handover says instead that the thing arrives
  here. Waking the kiosk counts as opening its question.
- "Yes!", "Not here.", "Got that one." and the arrow belong to the scene where they were given. Once
  ▲ goes to another scene, by any key, they go for good. Zooming, or pushing against an end of the
  street, leaves them. The reply to a wrong or right answer stays wherever ▲ goes.
- Once they've gone, the advice says only what to look for, in the usual color, or that the trail is
  complete. Until the first try, it also warns that there are two of the thing.
- After two minutes without use, the kiosk takes the next question and drifts along the scroll. The
  key that wakes it does nothing else.
- The keys q, Q and Ctrl-C always quit, and Ctrl-Z always suspends, so leave all four off a public
  keypad.
- The ▲ in the picture is under the scene that the clock, the caption and Space are about. In a window
  that's only 21 rows high there's no row for it, so up close it stands at that scene's left corner.
- A window that's too small for a whole scene shows no question, and no key does anything there
  but quit or suspend.
- With 256 colors the picture is in color, and every outline and arrow of a scene stands out from the
  town behind it, at every hour.
- With 16 colors the picture is in grays, and with none, or with NO_COLOR, in black and white.
