# Reviews

## 2027-01-06, after `--wear`
No bug was found.

### What was tried
- 4,000 random `--wear` lists, with 2 to 10 places, every `--hurry`, repeating queues and lists, and
  the smallest and largest seeds. The 3,356 good ones gave the cues of a separate model, written from
  the tickets, and the rest were refused. 1,000 of them also matched their `--swaps`.
- 12 `--wear` films, on random seeds, were byte for byte the sheets cut up by that model.
- 600 sheets, over all four `--swaps`. None panicked. No paint touched a frame's top or bottom, or a
  label's sides. Above the belt, only a crossing topping or the junction's sign touched a frame's
  side. One whole sheet, parts of three more and 24 pictures of a film were looked at.
- Odd names in `--wear`: empty, capitalized, spaced, not UTF-8, with escape codes, and 100,000 bytes
  long. Each exited with 2 and listed the four toppings. Options were also left out and given twice.
- The largest film with `--wear`: 852 MB in 5 seconds, and at most 14 MB of memory. A smaller film
  was the same on one core as on four.
- `--out` to a link, a dangling link, a loop of links, a named pipe, a folder and an appended standard
  output. Also a closed output, two saves of one file at once, and a save that was killed. No old
  file was lost, and none was left half written.

### For the owner to decide
1. **Some lists that the ticket seems to allow are refused.** `7 --rush 0123 --wear
   salmon,salmon,roe,roe` and `7 --rush 012 --wear roe,salmon,roe` exit with 2, though "a topping may
   be named more than once". A plate would catch what it had just lost, which the film's ticket
   forbids, so the refusal looks right. It's the open question in NOTES.md.
2. **Stopping a save leaves a large hidden file.** Interrupt `7 --rush 0123012312 --hurry 5 --out
   t1.ppm` after a second, as Ctrl-C does, and a 196 MB `.t1.ppm.….saving~` stays in the folder. The
   old film is safe, and the next save to that name removes it. But three stopped tries under three
   names left 600 MB that `ls` doesn't show, and neither README.md nor NOTES.md mentions it.
3. **One refusal names only one option.** `7 --rush 01 --wear roe,salmon --swaps 4` exits with 2 and
   says "--swaps must be 0 to 3". The ticket has `--wear` with "any `--swaps`" name both options, so
   a user who follows this message is refused a second time.
