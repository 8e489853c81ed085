import cli
import io
import ./menu { Menu, Swaps }
import ./sheet

// Paints a PPM sprite sheet of sushi that take a conveyor junction too fast.
data Options {
  seed: Int,         // a signed 64-bit number, which picks the menu and the commuters
  swaps: Swaps = 0,  // start with every topping passed N plates along
  out: cli.File?,    // save the sheet here instead of printing it
}

Options is cli.Cli { seed as "SEED", swaps as "--swaps N", out as "-o --out FILE" }

// Whether the sheet would end up on a terminal.
fn Options.reaches_terminal(self) -> Bool {
  file = @out else return Terminal.is_terminal(:output)

  // `io.save_or_print` prints when it's given one of these, and doesn't open it.
  if file.text() is "/dev/stdout" | "/dev/fd/1" { return Terminal.is_terminal(:output) }

  // Only a standard stream can be asked if it's a terminal, so any device but /dev/null counts.
  target = io.stat(file.path()) else return false
  target.kind == :char_device and not io.is_same_file(file.path(), "/dev/null")
}

fn main() -> u8 {
  // The seed and the swaps are all that decide what's painted.
  claim before sheet.paint(menu) {
    any cli.read<Options>(_, _, _, _, _) returned asked {
      identical(menu, Menu(asked.seed).swapped(asked.swaps))
    }
  }

  options = cli.read<Options>("wrong-fish") catch e { return cli.report(e) }
  reaches_terminal = options.reaches_terminal() catch e { return io.report(1, "wrong-fish: {e}") }
  if reaches_terminal {
    return cli.report(
      cli.invalid("wrong-fish", "the sheet is a picture: redirect it, or give --out a file")
    )
  }

  file = sheet.paint(Menu(options.seed).swapped(options.swaps)).ppm()
  io.save_or_print(options.out?.path(), add => add(file)) catch e {
    return io.report(1, "wrong-fish: {e}")
  }

  0
}
