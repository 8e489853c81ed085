# Notes

## Open questions
None.

## Rules that must always hold
1. A topping that flies out of one strip enters any catching strip at the same height and tilt.
2. Nothing jumps at a join: around a hurrying loop, from hurrying to losing to catching, or from a
   film's last picture to its first.
3. No paint strays into a neighboring frame.
4. Every egg of roe that takes off also lands, even the late one.
5. Each plate has a strip for hurrying, one for losing its topping, and one for being flattened by
   each of the others' toppings.
6. The same seed always gives the same sheet.
7. In a film, no topping appears, vanishes or changes in view. Whatever flies out of a place is what
   the place on its right is catching at that moment, and a plate goes on in what it caught.
8. Nobody catches the topping that they just lost, so a queue or a `--wear` list that would have them
   do so is refused.
9. Cutting up the sheets as the cues say gives exactly the film.
10. Memory doesn't grow with a film's length.
11. In the round that the rightmost place begins in picture 0, each place loses the topping that
    `--wear` names for it. Naming those that a `--swaps` would have given makes exactly that film and
    its cues.
12. A save that's stopped by Ctrl-C, a plain `kill` or a hang-up leaves either what was there before or
    the whole new file, and nothing else.

## Other rules
- Frames are opaque, since PPM has no transparency. Each has its own stretch of belt on a flat board.
- Exactly one egg is late. It's the one with eyes, and it lands three frames after the others.
- Nobody in the pileup's heap wears the topping that they start that sheet in.
- With `--swaps` 1 to 3, the title's SHEET and number are clear of its other lettering for any seed.
- A terminal counts as one whatever name or link `--out` reaches it by, and so does any other character
  device but /dev/null.
- A bad option's message names it and says why, and names both if one needs or rules out the other. An
  option counts as given even if its value is the default. The message for an unknown name, even an
  empty one, lists the seed's four toppings.
- Only one fault is reported. With `--wear`, a stray word comes before any other, and then a `--swaps`.
  A bad queue comes before a bad list, and an unknown name before the list's other faults.
- The word after a misspelled option isn't stray, since it may be that option's value. Nor is a lone
  word, which is taken for the seed.
- A run that's stopped by a signal ends within about a second, even if it's waiting on a pipe.
