# Notes

## Open questions
- **How endless is the rush hour?** SPEC.md gives each plate one strip for hurrying and one for
  losing, both in its own topping, so a plate that has caught somebody else's has no strip to go on
  with. A sheet has exactly the strips that SPEC.md lists, and one sheet's rush hour goes on because
  new plates keep arriving. For one plate to go on swapping forever, `--swaps` paints the sheets on
  which the plates start in each other's toppings.

## Rules that must always hold
1. A topping that flies out of one strip enters any catching strip at the same height and tilt.
2. Hurrying loops join without a jump, and so do hurrying, losing and catching, played in that order.
3. No paint strays into a neighboring frame.
4. Every egg of roe that takes off also lands, even the late one.
5. Each plate has a strip for hurrying, one for losing its topping, and one for being flattened by
   each of the others' toppings.
6. The same seed always gives the same sheet.

## Other rules
- Frames are opaque, since PPM has no transparency. Each has its own stretch of belt on a flat board.
- Exactly one egg is late. It's the one with eyes, and it lands three frames after the others.
- The sheet isn't printed to a terminal, whatever name or link `--out` reaches it by. Any character
  device but /dev/null counts as one there. That, or a bad argument, exits with 2. A sheet that can't
  be written exits with 1, or quietly with 141 if a pipe's reader has gone.
