# Notes

## Open questions
None.

## Rules that must always hold
1. A topping that flies out of one strip enters any catching strip at the same height and tilt.
2. Hurrying loops join without a jump, and so do hurrying, losing and catching, played in that order.
3. No paint strays into a neighboring frame.
4. Every egg of roe that takes off also lands, even the late one.
5. Each plate has a strip for hurrying, one for losing its topping, and one for being flattened by
   each of the others' toppings.
6. The same seed always gives the same sheet.
7. In a film, no topping appears, vanishes or changes in view. Whatever flies out of a place is what
   the place on its right is catching at that moment, and a plate goes on in what it caught.
8. Nobody catches the topping that they just lost. So neighboring names in `--wear` must differ, and so
   must the first and last. A list that breaks this is refused.
9. A film loops without a jump: in every place, the first picture follows the last as any picture
   follows the one before.
10. Cutting up the sheets as the cues say gives exactly the film.
11. Memory doesn't grow with a film's length.
12. In the round that the rightmost place begins in picture 0, each place loses the topping that
    `--wear` names for it.
13. Naming the toppings that a `--swaps` would have given makes exactly that film and its cues.
14. A save that's stopped by Ctrl-C, a plain `kill` or a hang-up leaves either what was there before or
    the whole new file, and nothing else.

## Other rules
- Frames are opaque, since PPM has no transparency. Each has its own stretch of belt on a flat board.
- Exactly one egg is late. It's the one with eyes, and it lands three frames after the others.
- With `--swaps` 1 to 3, the title's SHEET and number are clear of its other lettering for any seed.
- A sheet or a film isn't printed to a terminal, whatever name or link `--out` reaches it by, but
  cues may be. Any character device but /dev/null counts as a terminal there. That refusal, or a bad
  argument, exits with 2 and writes nothing.
- A bad queue, a bad `--hurry`, and `--hurry` or `--cues` without `--rush` are bad arguments, even if
  `--hurry` is given its default. The message names the option that's wrong or missing, and says why.
- So are a bad `--wear` list, whose message names `--wear` and says why, and `--wear` without `--rush`
  or with any `--swaps`, even 0 or a bad one, whose messages name both options.
- The message for an unknown name lists the seed's four toppings, whatever else is wrong with the
  list. An empty name, as after a last comma, is unknown. A bad queue is reported before a bad list.
- With `--wear`, a stray word is reported before any other fault, and then a `--swaps`. The word after
  a misspelled option isn't stray, since it may be that option's value. Nor is a lone word, which is
  taken for the seed.
- A sheet, a film or cues that can't be written exit with 1, or quietly with 141 if a pipe's reader
  has gone.
- A run that's stopped ends by that signal, within about a second, and says nothing, even if it's
  waiting on a pipe. A signal that was ignored when the run began, as under `nohup`, stays ignored.
