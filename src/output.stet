// Saves or prints what the program makes, so that a save that's stopped leaves nothing behind.
import io
import sockets
import tasks

// A save looks for a signal at least this often, so that it stops promptly on a slow disk too.
const piece_bytes = 256 * 1024

// Does what `io.save_or_print` does. But if Ctrl-C, a `kill` or a hang-up stops a save, this
// removes the unfinished file and returns, and the program ends by that signal when main does.
pub fn write(out: Path?, fill: fn(fn([u8]) fails io.Error) fails io.Error) {
  if out is some(path) and not is_stream(path) {
    // The cleanup gets all the time that it needs, since cutting it short would leave the file.
    (_, received) = sockets.until_signal([:int, :term, :hup], forever, () => save(path, fill))
    if received is some(signal) { Signals.exit_with_signal(signal) }
  } else {
    // A stream leaves nothing to remove, and a caught signal wouldn't end a wait for its reader.
    io.save_or_print(out, fill)
  }
}

fn is_stream(path: Path) -> Bool {
  // If the name can't be looked up, the save fails too, and says why.
  target = io.stat(path) catch _ { return false }
  target is some(found) and found.kind != :file
}

// Gives up without a failure if its task is canceled.
fn save(path: Path, fill: fn(fn([u8]) fails io.Error) fails io.Error) {
  io.save_or_print(path, add => fill(bytes => {
    for piece in bytes.chunks(piece_bytes) {
      // A cancel is only noticed at a wait, and neither painting nor `add` has one.
      if not tasks.yield_now() { fail io.error(path, :canceled) }
      add(piece)
    }
  })) catch e {
    if not tasks.is_canceled() { fail e }
  }
}
