// Reads what the command line asks for. Every refusal is made in this file.
import cli
import io
import ./menu { Menu, Swaps }
import ./outline { Outline }
import ./queue
import ./rush { Hurry, Rush }
import ./wear

pub const program: Literal = "wrong-fish"

const default_hurry = 2

// `out` is none for standard output.
pub data Request { seed: Int, job: Job, out: Path? }
pub type Job = sheet(Swaps) | film(Rush) | cues(Rush)

// Paints a PPM sprite sheet, or a looping film, of sushi that take a conveyor junction too fast.
pub data Options {
  seed: Int,       // a signed 64-bit number, which picks the menu and the commuters
  swaps: Swaps?,   // start with every topping passed N plates along, instead of 0
  rush: Text?,     // make a film of these 2 to 10 plates, each 0 to 3, as in 0123
  wear: Text?,     // start the film's places in these toppings, as in roe,salmon
  hurry: Hurry?,   // hurry for N loops in each round of the film, instead of 2
  cues: Bool,      // list the film's cues instead of painting it
  out: cli.File?,  // save it here instead of printing it
}

// The options that take no value. A new Bool in Options has to be listed here too, or a stray word
// after it would be taken for its value. A test compares this with `--help`.
const flags: List<Text> = ["--cues", "-h", "--help"]

Options is cli.Cli {
  seed as "SEED",
  swaps as "--swaps N",
  rush as "--rush QUEUE",
  wear as "--wear LIST",
  hurry as "--hurry N",
  out as "-o --out FILE"
}

// Only the first fault is reported, so the order of the checks in this file matters.
pub fn read() -> Request {
  options = read_options()
  request = Request { seed: options.seed, job: options.job(), out: options.destination() }
  request.spare_terminal()
  request
}

fn refusal(why: LogLine) -> cli.Error { cli.invalid(program, why) }

fn read_options() -> Options {
  slip = wear_slip(Outline(Env.args().map(word => "{word}"), flags))

  // A slip comes before any fault that std/cli finds, but std/cli still gets to answer `--help`.
  options = cli.read<Options>(program) catch e { fail slip else e }
  if slip is some(refused) { fail refused }
  options
}

// std/cli would blame these on the seed, or on the value of `--swaps`.
fn wear_slip(given: Outline) -> cli.Error? {
  if not given.options.has("--wear") {
    none
  } else if given.operand_count > 1 {
    refusal("there's an extra argument: --wear takes its names with commas between and no spaces")
  } else if given.options.has("--swaps") {
    refusal("--wear and --swaps can't both say what a --rush starts in")
  } else {
    none
  }
}

fn Options.job(self) -> Job {
  if @rush is some(digits) {
    rush_hour = @rush_hour(digits)
    return if @cues { :cues(rush_hour) } else { :film(rush_hour) }
  }

  if @wear is not none {
    fail refusal("--wear needs --rush, since only a film has places")
  }

  if @hurry is not none {
    fail refusal("--hurry needs --rush, since only a film has rounds")
  }

  if @cues {
    fail refusal("--cues needs --rush, since only a film has cues")
  }

  :sheet(@swaps else 0)
}

fn Options.rush_hour(self, digits: Str) -> Rush {
  plates = queue.parse(digits) catch e { fail refusal("--rush {e.message()}") }
  hurry = @hurry else default_hurry
  list = @wear else return Rush.from_sheet(plates, hurry, @swaps else 0)
  owners = wear.parse(list, Menu(@seed), plates.size) catch e {
    fail refusal("--wear {e.message()}")
  }

  Rush { queue: plates, hurry, owners }
}

// This is none for standard output, which `io.save_or_print` also takes these two names to mean.
fn Options.destination(self) -> Path? {
  if @out?.text() is some("/dev/stdout" | "/dev/fd/1") { none } else { @out?.path() }
}

// Refuses to send pixels to a terminal.
fn Request.spare_terminal(self) {
  why: LogLine = match @job {
    :sheet(_) => "the sheet is a picture"
    :film(_) => "the film is pictures"
    :cues(_) => return
  }

  if is_terminal(@out) { fail refusal("{why}: redirect it, or give --out a file") }
}

fn is_terminal(out: Path?) -> Bool {
  path = out else return Terminal.is_terminal(:output)

  // Only a standard stream can be asked if it's a terminal, so any device but /dev/null counts.
  target = io.stat(path) else return false
  target.kind == :char_device and not io.is_same_file(path, "/dev/null")
}
