# Notes

## Open questions about the spec
- Where can a dropped object be found, if every place on the street is seen at just one time? Here,
  whatever is found again has fallen on something that moves along the street, such as a cart. An
  object that's left at a fixed place, such as the well, stays there.
- What counts as looking alike? Here, two people look alike if they have the same hat or the same
  bundle. Colors don't count, since not every visitor or terminal can tell them apart.

## Rules that must always hold
1. Each object has exactly one holder or resting place at a time.
2. An object never changes hands out of sight: every handover is pictured on the scroll.
3. No two people in a question look alike up close.
4. I'm only asked a question if I can see its whole trail on the scroll.
5. If I follow the pictures from hand to hand, I reach the answer that the kiosk accepts, and it's
   one of the choices.
6. Moving right is always later in the day, from dawn to night.
