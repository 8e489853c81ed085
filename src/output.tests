import unix
import server/scenarios { CommandResult, run_command, start_command }
import ./helpers { files_on_disk }
import ./main

test "a save to a folder that's missing fails, and says so" with scenarios {
  scenarios.run(main.main, autostart: false, () => {
    stderr = "wrong-fish: \"missing/cues.txt\": no such file or folder\n"
    expect run_command("7 --rush 02 --cues --out missing/cues.txt")
      == CommandResult { exit_code: 1, stderr }
  })
}

const cues_0123: [u8] = embed "golden/0123.cues"

// Real cues are saved too quickly for test/stop.py to aim at.
test "a save that's stopped at any step leaves the old file or the whole new one" with scenarios {
  (signal, exit_code) = each((unix.SignalKind.int, 130), (:term, 143), (:hup, 129))
  had_file = each(false, true)

  // The save waits for the disk to take the file's bytes, and then to take its name.
  (delay, is_replaced) = each((100ms, false), (500ms, true))
  scenarios.run(main.main, autostart: false, () => {
    if had_file { scenarios.write_file("cues.txt", "old") }
    var expected = files_on_disk()
    if is_replaced { expected["cues.txt"] = cues_0123 }

    scenarios.set_disk_fault(:slow(400ms))
    process = start_command("7 --rush 0123 --cues --out cues.txt")
    scenarios.wait(delay)
    process.signal(signal)
    expect process.wait_for_exit(1s) == exit_code
    expect process.stdout() == "" and process.stderr() == ""
    expect files_on_disk() == expected
  })
}
