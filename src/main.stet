import cli
import io
import ./cues
import ./film
import ./menu { Menu }
import ./output
import ./request { Options, Request }
import ./sheet

fn carry_out(asked: Request) {
  match asked.job {
    :sheet(swaps) => {
      file = sheet.paint(Menu(asked.seed).swapped(swaps)).ppm()
      output.write(asked.out, add => add(file))
    }
    :film(rush) => output.write(asked.out, add => film.play(asked.seed, rush, add))
    :cues(rush) => output.write(asked.out, add => add(cues.list(asked.seed, rush)))
  }
}

fn main() -> u8 {
  // The seed and the swaps are all that decide what's painted on a sheet.
  claim before sheet.paint(menu) {
    any cli.read<Options>(_, _, _, _, _) returned asked {
      identical(menu, Menu(asked.seed).swapped(asked.swaps else 0))
    }
  }

  // No file is changed by a route that doesn't clean up after a signal.
  claim never uses files except [files.read, output.write]

  carry_out(request.read()) catch e {
    return match e {
      cli.Error(refusal) => cli.report(refusal)
      io.Error(failure) => io.report(1, "{request.program}: {failure}")
    }
  }

  0
}
