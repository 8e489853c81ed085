# Reviews

## 2027-01-06, after `--wear`
No bug was found.

### What was tried
- 4,000 random `--wear` lists, with 2 to 10 places, every `--hurry`, repeating queues and lists, and
  the smallest and largest seeds. The 3,356 good ones gave the cues of a separate model, written from
  the tickets, and the rest were refused. 1,000 of them also matched their `--swaps`.
- 12 `--wear` films, on random seeds, were byte for byte the sheets cut up by that model.
- 600 sheets, over all four `--swaps`. None panicked. No paint touched a frame's top or bottom, or a
  label's sides. Above the belt, only a crossing topping or the junction's sign touched a frame's
  side. One whole sheet, parts of three more and 24 pictures of a film were looked at.
- Odd names in `--wear`: empty, capitalized, spaced, not UTF-8, with escape codes, and 100,000 bytes
  long. Each exited with 2 and listed the four toppings. Options were also left out and given twice.
- The largest film with `--wear`: 852 MB in 5 seconds, and at most 14 MB of memory. A smaller film
  was the same on one core as on four.
- `--out` to a link, a dangling link, a loop of links, a named pipe, a folder and an appended standard
  output. Also a closed output, two saves of one file at once, and a save that was killed. No old
  file was lost, and none was left half written.

### For the owner to decide
1. **Some lists that the ticket seems to allow are refused.** `7 --rush 0123 --wear
   salmon,salmon,roe,roe` and `7 --rush 012 --wear roe,salmon,roe` exit with 2, though "a topping may
   be named more than once". A plate would catch what it had just lost, which the film's ticket
   forbids, so the refusal looks right. It's the open question in NOTES.md.
2. **Stopping a save leaves a large hidden file.** Interrupt `7 --rush 0123012312 --hurry 5 --out
   t1.ppm` after a second, as Ctrl-C does, and a 196 MB `.t1.ppm.….saving~` stays in the folder. The
   old film is safe, and the next save to that name removes it. But three stopped tries under three
   names left 600 MB that `ls` doesn't show, and neither README.md nor NOTES.md mentions it.
3. **One refusal names only one option.** `7 --rush 01 --wear roe,salmon --swaps 4` exits with 2 and
   says "--swaps must be 0 to 3". The ticket has `--wear` with "any `--swaps`" name both options, so
   a user who follows this message is refused a second time.

## 2027-01-06, a second look
No bug was found. This review looked where the one above didn't, and that one's three points stand.

### What was tried
- **"Stays the same, byte for byte."** 60 sheets, 60 films and 1,200 cue lists were the same as those
  of a build from before `--wear`. Against a build from before the film, the sheets differed only in
  the titles of swapped ones, and only where the board had been bare, even with the longest seeds.
- **Rare seeds.** In every frame of seeds 0 to 9,999, each on one of its four sheets, no edge cut a
  commuter, or a topping that wasn't crossing. For 2,000 of them, every egg could be counted in the
  pixels of each hurrying frame, of losing frames 0 to 4, and of catching frames 9 to 11.
- **The title, the pileup and the seams.** On those 60 sheets, no paint but the belt touched an edge
  of the title or the pileup. Five pileups, roe crossing between two frames, and 12 pictures around a
  film's loop with `--hurry 0` were looked at. Toppings, belt and junction met at every seam.
- **Arguments.** About 70 command lines, with signs, leading zeros, other digits, numbers that would
  wrap, missing values, `--` and a negative seed after an option. Each was read rightly, or exited
  with 2 and printed only its message.
- **Saving.** A hard link, a name of 255 bytes, names with a newline or not in UTF-8, and descriptors
  that append to a log. During a save, its folder was moved or removed, and its file was replaced by
  a folder. Each save was whole or exited with 1, and nothing else was lost. A file that the user may
  not write wasn't tried, since this review ran as root.
- **Slow readers.** A film came whole through a socket, through outputs that don't block, and when it
  was stopped and resumed. The largest held under 9 MB while its reader waited for 10 seconds.

### For the owner to decide
1. **A space in a `--wear` list is blamed on the seed.** `7 --rush 01 --wear roe, salmon` exits with 2
   and writes nothing, but says "too many arguments for SEED: expected 1". The ticket has a bad
   list's message name `--wear`, and a space after a comma is an easy slip. It isn't counted as a bug,
   since the shell does make `salmon` a stray argument. In quotes, the list gets the right message.
