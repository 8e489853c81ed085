import cli
import io
import ./cues
import ./film
import ./menu { Menu, Swaps }
import ./output
import ./queue
import ./rush { Hurry, Rush }
import ./sheet
import ./slips
import ./wear

const default_hurry = 2

// Paints a PPM sprite sheet, or a looping film, of sushi that take a conveyor junction too fast.
data Options {
  seed: Int,       // a signed 64-bit number, which picks the menu and the commuters
  swaps: Swaps?,   // start with every topping passed N plates along, instead of 0
  rush: Text?,     // make a film of these 2 to 10 plates, each 0 to 3, as in 0123
  wear: Text?,     // start the film's places in these toppings, as in roe,salmon
  hurry: Hurry?,   // hurry for N loops in each round of the film, instead of 2
  cues: Bool,      // list the film's cues instead of painting it
  out: cli.File?,  // save it here instead of printing it
}
  where wear is none or swaps is none,  // `reworded` gives this its message.
    wear is none or rush is not none, "--wear needs --rush, since only a film has places",
    hurry is none or rush is not none, "--hurry needs --rush, since only a film has rounds",
    not cues or rush is not none, "--cues needs --rush, since only a film has cues"

Options is cli.Cli {
  seed as "SEED",
  swaps as "--swaps N",
  rush as "--rush QUEUE",
  wear as "--wear LIST",
  hurry as "--hurry N",
  out as "-o --out FILE"
}

fn Options.rush_hour(self) -> Rush? {
  plates = queue.parse(try @rush) catch e { fail cli.invalid("wrong-fish", "--rush {e.message()}") }
  hurry = @hurry else default_hurry
  list = @wear else return Rush.from_sheet(plates, hurry, @swaps else 0)
  owners = wear.parse(list, Menu(@seed), plates.size) catch e {
    fail cli.invalid("wrong-fish", "--wear {e.message()}")
  }

  Rush { queue: plates, hurry, owners }
}

// This is none for standard output, which `io.save_or_print` also takes these two names to mean.
fn Options.destination(self) -> Path? {
  if @out?.text() is some("/dev/stdout" | "/dev/fd/1") { none } else { @out?.path() }
}

// Whether pixels would end up on a terminal.
fn Options.floods_terminal(self) -> Bool {
  if @cues { return false }
  path = @destination() else return Terminal.is_terminal(:output)

  // Only a standard stream can be asked if it's a terminal, so any device but /dev/null counts.
  target = io.stat(path) else return false
  target.kind == :char_device and not io.is_same_file(path, "/dev/null")
}

fn Options.write(self, rush_hour: Rush?) {
  out = @destination()
  match rush_hour {
    none => {
      file = sheet.paint(Menu(@seed).swapped(@swaps else 0)).ppm()
      output.write(out, add => add(file))
    }
    some(rush) if @cues => output.write(out, add => add(cues.list(@seed, rush)))
    some(rush) => output.write(out, add => film.play(@seed, rush, add))
  }
}

// A slip changes only what a refusal says, and never what's refused.
fn reworded(take refusal: cli.Error) -> cli.Error {
  slip = slips.find(Env.args().map(word => "{word}")) else return refusal
  cli.invalid("wrong-fish", slip.message)
}

fn main() -> u8 {
  // The seed and the swaps are all that decide what's painted on a sheet.
  claim before sheet.paint(menu) {
    any cli.read<Options>(_, _, _, _, _) returned asked {
      identical(menu, Menu(asked.seed).swapped(asked.swaps else 0))
    }
  }

  // No file is changed by a route that doesn't clean up after a signal.
  claim never uses files except [files.read, output.write]

  options = cli.read<Options>("wrong-fish") catch e { return cli.report(reworded(e)) }
  rush_hour = options.rush_hour() catch e { return cli.report(e) }
  floods_terminal = options.floods_terminal() catch e { return io.report(1, "wrong-fish: {e}") }
  if floods_terminal {
    why: LogLine = if rush_hour is none { "the sheet is a picture" } else { "the film is pictures" }
    return cli.report(cli.invalid("wrong-fish", "{why}: redirect it, or give --out a file"))
  }

  options.write(rush_hour) catch e { return io.report(1, "wrong-fish: {e}") }

  0
}
