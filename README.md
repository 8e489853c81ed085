# Wrong Fish, Wrong Rice

Paints a PPM sprite sheet of sushi commuters who take a conveyor junction too fast, lose their
toppings and are flattened by somebody else's. A sample pileup runs along the bottom. It also plays
the strips as an endless rush hour, in a looping film or a list of cues for a game.

    stet build                            # writes tmp/main
    tmp/main 7 --out sheet.ppm
    tmp/main 7 --swaps 1 > swapped.ppm
    tmp/main 7 --rush 0123 --out film.ppm
    tmp/main 7 --rush 0123 --cues
    tmp/main 7 --rush 0101 --wear salmon,roe,omelette,mackerel --out film.ppm

The seed is a whole number from −2⁶³ to 2⁶³ − 1. It picks four commuters, their plates and gaits, the
color of the board, and the special (prawn, octopus or mackerel) that joins the salmon, omelette and
roe.

## Cutting up the sheet
The sheet is 2608 by 4096 pixels, with 20 labeled strips of 12 frames. Counting from 0, frame `f` of
row `r` is 192 by 176, at x = 208 + 200`f` and y = 144 + 184`r`. Plate `p` hurries in row 5`p` and
loses its topping in the next. The three rows after that have it flattened by the others' toppings,
in the order of their plates. About 12 frames a second suits them.

## Chaining the strips
- A plate plays its hurrying loop as often as you like, then its losing strip, then a catching strip.
- Put the catcher's frame right next to the thrower's, on its right, and start the catching strip 6
  frames after the losing strip starts. Losing frames 6 to 11 and catching frames 0 to 5 then show
  one topping crossing between them. So each plate hits the switch 6 frames before the one behind it.
- To keep going in a caught topping, change sheets. With the same seed and `--swaps N`, plate `p`
  starts in the topping of plate `p` − N, counting around the four. For N from 1 to 3, the title
  says SHEET N.

## The film
`--rush QUEUE` does that chaining for you, and makes a film in place of the sheet. QUEUE is 2 to 10
digits, each a plate from 0 to 3, and each fills a place, numbered from 0 on the left. Neighboring
digits must differ, and so must the first and last, or a plate would catch what it had just lost.

The film is whole PPM pictures, one straight after another, 176 high and 192 wide per place. Each
place shows a frame from one of the seed's four sheets.
- In a round, each place loses its topping, catches the one from the place on its left, and hurries
  in that for `--hurry N` loops (0 to 5, and 2 by default). The leftmost place catches what the
  rightmost lost in the same round, which comes in over the left edge.
- Places start in the toppings that `--wear` names, or else in those of the sheet that `--swaps`
  names. The rightmost place begins losing its own in picture 0, and each other place 6 pictures after
  the place on its right, counting around the loop. Before that, it shows what it would if the film
  had been looping forever.
- The film lasts the fewest rounds, at least one, after which every place wears its starting topping.

`--wear LIST` has one name for each place, from left to right, with commas between and no spaces. The
names are those in the seed's cues, in lower case. A topping may be named more than once, or not at
all, but neighboring names must differ, and so must the first and last, for the same reason as digits
must. A place's first loss is from the sheet on which its plate starts in the named topping. `--wear`
needs `--rush`, and can't go with `--swaps`, whatever its value.

A space in the list splits it into two words. So whenever `--wear` is given and there's a stray word
besides the seed, wherever it stands, the message says that there's an extra argument, and that
`--wear` takes its names with commas between and no spaces.

The longest film has 840 pictures and is 852 MB. On four cores it took 7 seconds to save, and 12 MB of
memory, about as much as a film of 48 pictures that's as wide.

## The cues
With `--cues` as well, you get text in place of the film. The first line is like
`pictures 192 width 768 height 176`. Then each place has a line for picture 0, and one whenever it
later begins a strip, including each hurrying loop. Lines go by picture, then by place:

    12 3 coach catches roe 0 19 0

That's the picture, place, commuter, deed (`hurries`, `loses` or `catches`), topping, sheet (its
`--swaps` number), row and frame. A place goes on along that row, a frame in each picture, until its
next line. A catch is taken from the sheet on which that place just lost.

## Stopping a save
`--out` writes a hidden file beside yours, and renames it once it's whole. If Ctrl-C, a plain `kill` or
a hang-up stops the save, that file is removed, so the folder is as it was, unless the save had just
finished. The program says nothing, and ends by that signal. Under `nohup`, it carries on through a
hang-up.

Nothing can clean up after `kill -9` or a power cut. They leave the old file or the whole new one, but
may also leave the hidden file, which can be as large as the film. So may any other signal, or a
second Ctrl-C while a stuck disk is holding up the first. For `f.ppm`, it has a name like
`.f.ppm.ab693ace3d74b770.saving~`, which `ls -A` shows. If `--out` named a link, it's beside the file
that the link leads to. The next save to the same name usually removes it. To be rid of all of them,
run this in the folder while nothing is being saved there:

    rm -f .*.saving~

## What's proved
These hold for every seed, in any run that doesn't panic. Three jobs around them are only tested:
- **Drawing.** The proofs say where things go. They don't say that the right topping, or anything
  else, is then drawn there.
- **Passing on a film's options.** The proofs cover reading a queue, reading a list and making a
  timetable, each alone. They don't say that your seed and options are what those steps are given.
- **Writing.** They don't say that the bytes are saved or printed, that a film has all its pictures in
  order, or what the cue list says.

Of a sheet:
- **The handoff.** While a topping's losing strip and any of its catching strips both play, they put
  it at the same height and tilt, exactly one frame's width apart. Once it's on its way, it goes 24
  pixels a frame. It flies the same way whatever `--swaps` is. For roe, this is about the point that
  the eggs scatter around. The late egg has a point of its own.
- **The landing.** Every piece of a topping, and so every egg, is on the thrower through losing frame
  4, and then in the air. It's on the catcher from catching frame 6 on, or from frame 9 if it's the
  late egg.
- **The loops.** A hurrying pose repeats with every bounce, and the belt moves 32 pixels a frame, even
  across the loop's join. The junction moves with the belt, and two plates in a chain agree on where
  both are. That a bounce has no jump in it, and that one strip leads smoothly into another, is only
  tested.
- **The strips.** Each plate has exactly one row for hurrying, one for losing, and one for each other
  plate's topping. A row is given its own strip's label and frames, in order, and the title and the
  pileup each get their own panel. That the row numbers and pixel positions are the ones under
  "Cutting up the sheet" is only tested.
- **No stray paint.** No two frames or other panels overlap. The finished sheet holds each one pixel
  for pixel as it was painted alone, and all the rest is bare gutter.
- **The file.** A picture's PPM bytes are its header and then every pixel, in order.
- **The seed and the swaps.** A sheet depends only on the seed and the `--swaps` that you gave. No two
  plates start in the same topping. A swap moves each topping N plates on, and changes nothing else
  on the menu but the sheet's number.

Of a film, for every queue, `--hurry` and choice of starting toppings:
- **The queue.** It's accepted just when it has 2 to 10 digits from 0 to 3, neighbors differ, and so
  do the first and last. It's read digit for digit.
- **The `--wear` list.** It's accepted just when it has one name from the menu for each place,
  neighbors differ, and so do the first and last. Each name is read as that place's starting topping.
  That `--wear` is refused without `--rush`, or with `--swaps`, is only tested.
- **The timetable,** which says what frame of what sheet each place shows:
  - Each place plays whole strips of its own plate, in the rounds and at the times under "The film".
  - In the round that the rightmost place begins in picture 0, each place loses its starting topping.
    With `--swaps`, that loss is from the sheet that it names.
  - Starting in the toppings that a `--swaps` would have given makes the same timetable.
  - A place is in losing frames 6 to 11 just when the place on its right is in catching frames 0 to
    5, of the same topping. The leftmost catches what the rightmost lost in the same round.
  - A catch is from the sheet of the loss before it, and is never of the topping that was just
    lost. The place then keeps what it caught until its next loss.
  - The film has the fewest rounds that bring every topping back, and the picture that would follow
    its last is its first.
- **The pictures.** Each place holds the frame that the timetable gives it, pixel for pixel as it is
  on that sheet.

## What's only tested
Most of these are tried on generated seeds. Those marked † use a few fixed seeds.
- The saved file has every label and frame where this page says, in the swapped toppings.†
- A strip shows its own topping and no other. Two frames side by side show one whole topping, and no
  other edge cuts a topping or a commuter.
- The omelette's pixels are at the proved height and tilt, and other pieces are placed in the same
  way. The omelette tumbles, the salmon flaps, and the roe scatters and regroups.
- A roe strip draws every egg in every frame, and as many can be seen on the catcher at the end as
  could be on the thrower at the start. In between, one egg may pass behind another.
- A commuter's step across a loop's join is one that it also takes inside the loop, and no part of it
  snaps back between bounces. Where strips meet, it looks as it would in a hurrying loop, apart from
  its face and its topping.
- The painted belt and junction slide 32 pixels in every frame, across every join, and two losing
  frames side by side show one junction.†
- A losing plate turns and follows the siding, its rice leans, and a catcher is flattened.
- The rice has a vermilion outline, and it and its topping cast shadows.
- Labels name the right commuter, deed and topping,† and the title gives the seed. A swapped sheet's
  title also gives its number, clear of the other lettering.
- The pileup shows the strips' own frames,† and nobody in its heap has the topping that they start
  that sheet in.
- The menu always has salmon, omelette, roe and a special, and exactly one egg is late.
- The sheet is refused if it would reach a terminal, by any of some fifty names and links.†
- A film is refused on a terminal too, and cues aren't. A bad option's message names it and says why,
  and an unknown topping's lists the seed's four.†
- A refusal tells of an extra argument just when there's a stray word and `--wear`. Otherwise, `--wear`
  with any `--swaps` gets the message that names both.
- Cutting up the four sheets as the cues say gives exactly the film, for five films, two of them
  with `--wear` and one as large as can be.† Nine cue lists are the owner's, byte for byte.†
- `--wear` reaches the timetable: the cues have each place first lose what's named for it, and naming
  the toppings of a `--swaps` gives the same timetable, and the same film byte for byte.†
- The timetable agrees with one made by passing the toppings along by hand, and a topping is whole as
  it crosses between two places of a film.
- A film stops at a failed write, and a failed save leaves the old file.†
- A sheet, a film or cues whose save is stopped by any of the three signals leave what was there or the
  whole new file, and nothing else. A run that's waiting on a pipe stops too, and a signal that was
  ignored stays ignored.†
- The exit codes are right, and seed 7's sheet still has the checksum that's in test/run.sh.†

Nothing checks that the pictures look good, so look at a sheet before you change that checksum.
A film's memory was only measured by hand.

## What's checked as it runs
It isn't proved that the program never panics. An index or a sum that the compiler can't prove safe
is checked as it runs, and so is that a letter is in the sign writer's alphabet, and that a topping
which the pileup asks for is on the menu. Nothing is written until the whole sheet is painted, but a
film is written a picture at a time. A saved file is only replaced once all of it has been written.
