# Wrong Fish, Wrong Rice

This command paints sprite sheets for a game or an animation. Sushi commuters take a conveyor junction
too fast, lose their toppings and are flattened by somebody else's. It can also chain the sheet's
strips into an endless rush hour, as a looping film or as a list of cues for a game to follow.

## Making a sheet
Run these from the project's top. The first builds the program as tmp/main, and the second saves the
sheet for seed 7.

    stet build
    tmp/main 7 --out sheet.ppm

The sheet is a 32 MB picture in PPM format, with five strips for each of four plates and a sample
pileup along the bottom. The seed is any whole number from −2⁶³ to 2⁶³ − 1. It picks four commuters,
their plates and gaits, the color of the board, and the special (prawn, octopus or mackerel) that joins
the salmon, omelette and roe.

The other options are explained below, and `--help` lists them all.

| Command | What it makes |
|-|-|
| `tmp/main 7 --swaps 1 --out swapped.ppm` | It saves the same sheet with every topping passed one plate along. |
| `tmp/main 7 --rush 0123 --out film.ppm` | It saves a looping film of plates 0 to 3 trading toppings, in 192 pictures. |
| `tmp/main 7 --rush 0123 --cues` | It prints that film's cues, which say what frames to show and when. |
| `tmp/main 7 --rush 01 --wear roe,salmon --out pair.ppm` | It saves a film of two plates that start in roe and salmon. |

Without `--out` (or `-o`), the result goes to standard output. Cues may go to a terminal, but a sheet or
a film is refused there. That refusal, or a bad argument, exits with 2 and writes only its message.
Output that can't be written exits with 1, or quietly with 141 if a pipe's reader has gone.

## Cutting up the sheet
The sheet is 2608 by 4096 pixels, with 20 labeled strips of 12 frames. Counting from 0, frame `f` of
row `r` is 192 by 176, at x = 208 + 200`f` and y = 144 + 184`r`. Plate `p` hurries in row 5`p` and
loses its topping in the next. The three rows after that have it flattened by the others' toppings,
in the order of their plates. About 12 frames a second suits them.

## Chaining the strips
- A plate plays its hurrying loop as often as you like, then its losing strip, then a catching strip.
- Put the catcher's frame right next to the thrower's, on its right, and start the catching strip 6
  frames after the losing strip starts. Losing frames 6 to 11 and catching frames 0 to 5 then show
  one topping crossing between them. So each plate hits the switch 6 frames before the one behind it.
- To keep going in a caught topping, change sheets. With the same seed and `--swaps N`, plate `p`
  starts in the topping of plate `p` − N, counting around the four. For N from 1 to 3, the title
  says SHEET N.

## The film
`--rush QUEUE` does that chaining for you, and makes a film in place of the sheet. QUEUE is 2 to 10
digits, each a plate from 0 to 3, and each fills a place, numbered from 0 on the left. Neighboring
digits must differ, and so must the first and last, or a plate would catch what it had just lost.

The film is whole PPM pictures, one straight after another, 176 high and 192 wide per place. Each
place shows a frame from one of the seed's four sheets.
- In a round, each place loses its topping, catches the one from the place on its left, and hurries
  in that for `--hurry N` loops (0 to 5, and 2 by default). The leftmost place catches what the
  rightmost lost in the same round, which comes in over the left edge.
- Places start in the toppings that `--wear` names, or else in those of the sheet that `--swaps`
  names. The rightmost place begins losing its own in picture 0, and each other place 6 pictures after
  the place on its right, counting around the loop. Before that, it shows what it would if the film
  had been looping forever.
- The film lasts the fewest rounds, at least one, after which every place wears its starting topping.

`--wear LIST` has one name for each place, from left to right, with commas between and no spaces. The
names are those in the seed's cues, in lower case. A topping may be named more than once, or not at
all, but neighboring names must differ, and so must the first and last, for the same reason as digits
must. A place's first loss is from the sheet on which its plate starts in the named topping. `--wear`
can't go with `--swaps`, whatever its value. Like `--hurry` and `--cues`, it needs `--rush`.

A space in the list splits it into two words. So whenever `--wear` is given and there's a stray word
besides the seed, wherever it stands, the message says that there's an extra argument, and that
`--wear` takes its names with commas between and no spaces.

A film is written a picture at a time. The longest has 840 pictures and is 852 MB. On four cores it took
7 seconds to save, and 12 MB of memory, about as much as a film of 48 pictures that's as wide.

## The cues
With `--cues` as well, you get text in place of the film. The first line is like
`pictures 192 width 768 height 176`. Then each place has a line for picture 0, and one whenever it
later begins a strip, including each hurrying loop. Lines go by picture, then by place:

    12 3 coach catches roe 0 19 0

That's the picture, place, commuter, deed (`hurries`, `loses` or `catches`), topping, sheet (its
`--swaps` number), row and frame. A place goes on along that row, a frame in each picture, until its
next line. A catch is taken from the sheet on which that place just lost.

## Stopping a save
`--out` writes a hidden file beside yours, and renames it once it's whole. If Ctrl-C, a plain `kill` or
a hang-up stops the save, that file is removed, so the folder is as it was, unless the save had just
finished. The program says nothing, and ends by that signal. It carries on through a signal that was
being ignored when it started, as a hang-up is under `nohup`.

Nothing can clean up after `kill -9` or a power cut. They leave the old file or the whole new one, but
may also leave the hidden file, which can be as large as the film. So may any other signal, or a
second Ctrl-C while a stuck disk is holding up the first. For `f.ppm`, it has a name like
`.f.ppm.ab693ace3d74b770.saving~`, which `ls -A` shows. If `--out` named a link, it's beside the file
that the link leads to. The next save to the same name usually removes it. To be rid of all of them,
run this in the folder while nothing is being saved there:

    rm -f .*.saving~

## What's proved and what's only tested
`stet prove --thorough` checks the proofs, and `stet test --thorough --scripts` runs the tests. A proof
holds for every seed, in any run that doesn't panic. A test tries generated seeds or a few fixed ones.
Each promise below names the files in src/ that hold its proofs.

- **A topping enters a strip as it left the other** (scene.stet, flight.stet). It's proved that a losing
  strip and any catching strip put it at the same height and tilt, a frame's width apart, whatever
  `--swaps` is. Once on its way it goes 24 pixels a frame, and it reaches the edge while both play. For
  roe, this is about the point that the eggs scatter around, and the late egg has its own. That the
  right topping is then drawn there, whole, is only tested.
- **Every egg lands** (scene.stet, hats.stet). It's proved that each piece of a topping is on the thrower
  through losing frame 4, then in the air, and on the catcher from catching frame 6, or 9 for the late
  egg. That every egg is drawn is only tested.
- **Loops join without a jump** (acting.stet, track.stet). It's proved that a hurrying pose repeats with
  every bounce, and that the belt and the junction keep a steady pace. That a bounce is smooth, and that
  one strip leads smoothly into the next, is only tested.
- **Each plate has all its strips** (strips.stet, sheet.stet). It's proved that each strip has exactly
  one row, which is given its label and its frames in order. The labels' words, and the row numbers and
  positions on this page, are only tested.
- **No paint strays** (layout.stet, sheet.stet). It's proved that no two frames or other panels overlap,
  that the sheet holds each just as it was painted alone, and that the rest is bare gutter. That an edge
  cuts no commuter, and no topping but one that's crossing, is only tested.
- **A seed always gives the same sheet** (main.stet, menu.stet). It's proved that a sheet depends only on
  your seed and `--swaps`, that no two plates start in the same topping, and that a swap moves each
  topping N plates on. A checksum of seed 7's sheet tests that it stays the same from build to build.
- **Bad arguments are refused** (queue.stet, wear.stet). It's proved that a queue or a `--wear` list is
  read just when its length and its digits or names are right, neighbors differ, and so do the first
  and last, and that it's read as written. The other refusals and all the messages are only tested, as
  is passing your seed and options on to the film.
- **A film hands its toppings along, and loops** (rush.stet, rush_promises.stet). It's proved that its
  timetable has the rounds, starting toppings and length under "The film", and that its first picture
  follows its last. Each place catches what the one before it lost, never what it lost itself, and
  keeps that until its next loss. Naming the toppings of a `--swaps` gives the same timetable.
- **The cues and the sheets give exactly the film** (film.stet). It's proved that each place in a picture
  holds the frame that the timetable names, pixel for pixel. The text of the cues, and that a film has
  all its pictures in order, are only tested.
- **A save is all or nothing** (picture.stet). It's only proved that a picture's PPM bytes are its header
  and then every pixel. Writing them, the exit codes, and what a failed or stopped save leaves are only
  tested.

The acting and the style, such as the salmon's flapping and the drop shadows, are only tested. Nothing
checks that the pictures look good, so look at a sheet before you change the checksum in test/run.sh. A
film's memory was only measured by hand.

It isn't proved that the program never panics. An index or a sum that the compiler can't prove safe is
checked as it runs. So is that a letter is in the sign writer's alphabet, and that a topping which the
pileup asks for is on the menu.
