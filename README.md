# Wrong Fish, Wrong Rice

Paints a PPM sprite sheet of sushi commuters who take a conveyor junction too fast, lose their
toppings and are flattened by somebody else's. A sample pileup runs along the bottom.

    stet build                            # writes tmp/main
    tmp/main 7 --out sheet.ppm
    tmp/main 7 --swaps 1 > swapped.ppm

The seed is any 64-bit whole number. It picks four commuters, their plates and gaits, the color of
the board, and the special (prawn, octopus or mackerel) that joins the salmon, omelette and roe.

## Cutting up the sheet
The sheet is 2608 by 4096 pixels, with 20 labeled strips of 12 frames. Counting from 0, frame `f` of
row `r` is 192 by 176, at x = 208 + 200`f` and y = 144 + 184`r`. Plate `p` hurries in row 5`p` and
loses its topping in the next. The three rows after that have it flattened by the others' toppings,
in the order of their plates. About 12 frames a second suits them.

## Chaining the strips
- A plate plays its hurrying loop as often as you like, then its losing strip, then a catching strip.
- Put the catcher's frame right next to the thrower's, on its right, and start the catching strip 6
  frames after the losing strip starts. Losing frames 6 to 11 and catching frames 0 to 5 then show
  one topping crossing between them. So each plate hits the switch 6 frames before the one behind it.
- To keep going in a caught topping, change sheets. With the same seed and `--swaps N`, plate `p`
  starts in the topping of plate `p` − N, counting around the four.

## What's proved
- While a topping's losing strip and any of its catching strips both play, they put it at the same
  height and tilt, exactly one frame's width apart.
- Every piece of a topping, even the late egg, is on the thrower when the losing strip starts and on
  the catcher when the catching strip ends.
- No two frames or other panels overlap, and pasting one into the sheet changes nothing outside it.
- The clocks that drive the bounce and the belt advance as far across a loop's join as between any
  other two frames.
- Each plate has exactly one row for hurrying, one for losing, and one for each other plate's topping.

## What's only tested
The proofs are about where things go, and the painting is only tested:
- Two frames side by side show one whole topping, and no other edge cuts a topping or a commuter.
- As many eggs can be seen on the catcher as could be on the thrower.
- No step across a loop's join, or from one strip to the next, is bigger than a step of hurrying.
- The sheet holds each frame as it was painted alone, with bare gutters between.
- The same seed gives the same file.
