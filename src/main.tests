// These run the real main, and cut up what it saves with README.md's numbers.
import random
import unix
import server/scenarios { CommandResult, read_file_bytes, run_command, start_command }
import ./helpers { painted }
import ./picture { Picture }
import ./scene
import ./signs
import ./strips { Act, Strip }

const header = "P6\n2608 4096\n255\n"

fn holds(file: [u8], part: Picture, left: Int, top: Int) -> Bool {
  for y, row in part.rows {
    start = header.size + 3 * (2608 * (top + y) + left)
    bytes = row.flat_map(color => [color.red, color.green, color.blue])
    if file[start..start + bytes.size] != bytes { return false }
  }

  true
}

test "the saved sheet has every strip where README.md says, in the swapped toppings"
    with scenarios {
  set_time_limit(120s)

  // With `--swaps 1`, plate p starts in the topping of plate p - 1.
  var menu = Menu { ..Menu(7), swaps: 1 }
  for plate, from in [3, 0, 1, 2] {
    menu.commuters[plate].topping = Menu(7).commuters[from].topping
  }

  scenarios.run(main, autostart: false, () => {
    expect run_command("7 --swaps 1 --out sheet.ppm").exit_code == 0
    file = read_file_bytes("sheet.ppm") else panic("nothing was saved")
    expect file.starts_with(header) and file.size == header.size + 3 * 2608 * 4096
    var title = Picture(2592, 128, menu.board)
    signs.title(menu).paint_on(edit title)
    expect holds(file, title, 8, 8)
    for plate in 0..4 {
      var acts: List<Act> = [:hurrying, :losing]
      for other in 0..4 {
        if other != plate { acts.push(:catching(other)) }
      }

      for nth, act in acts {
        (strip, top) = (Strip { plate, act }, 144 + 184 * (5 * plate + nth))
        expect holds(file, painted(signs.label(menu, strip), board: menu.board), 8, top)
        for at in 0..12 {
          frame = painted(scene.frame(menu, strip, at), board: menu.board)
          expect holds(file, frame, 208 + 200 * at, top)
        }
      }
    }
  })
}

test "the sheet isn't printed to a terminal" with scenarios {
  scenarios.run(main, autostart: false, () => {
    process =
      start_command(each("7", "7 --out /dev/stdout", "7 --out /dev/fd/1"), has_terminal: true)
    expect process.wait_for_exit(1s) == 2
    expect not process.terminal_output().contains("P6")
  })
}

test "a film isn't printed to a terminal" with scenarios {
  scenarios.run(main, autostart: false, () => {
    out = each("", " --out /dev/stdout", " --out /dev/fd/1")
    process = start_command("7 --rush 02{out}", has_terminal: true)
    expect process.wait_for_exit(1s) == 2
    expect not process.terminal_output().contains("P6")
  })
}

const extra_argument =
  "there's an extra argument: --wear takes its names with commas between and no spaces"

test "a bad rush hour is refused, with the option and the reason" with scenarios {
  (args, message) = each(
    ("7 --rush 0120", "--rush needs its first and last digits to differ"),
    ("7 --rush 0112", "--rush needs neighboring digits to differ"),
    ("7 --rush 1", "--rush takes 2 to 10 digits"),
    ("7 --rush=", "--rush takes 2 to 10 digits"),
    ("7 --rush 04", "--rush takes only the digits 0 to 3"),
    ("7 --rush -12", "--rush takes only the digits 0 to 3"),
    ("7 --rush 0123 --hurry 6", "--hurry must be 0 to 5"),
    ("7 --rush 0123 --hurry -1", "--hurry must be 0 to 5"),
    ("7 --rush 0123 --hurry fast", "--hurry has to be an integer"),
    ("7 --hurry 2", "--hurry needs --rush"),
    ("7 --rush 01230123012 --cues", "--rush takes 2 to 10 digits"),
    ("7 --cues", "--cues needs --rush"),
    ("7 --rush 012 --wear salmon,roe --cues", "--wear takes one name for each of the 3 places"),
    ("7 --rush 02 --wear salmon,roe,omelette", "each of the 2 places, but has 3"),
    ("7 --rush 02 --wear salmon,prawn", "--wear names prawn, which isn't on this seed's menu"),
    ("7 --rush 02 --wear tuna", "menu: salmon, mackerel, roe, omelette"),
    ("7 --rush 02 --wear=", `--wear names "", which isn't`),
    ("7 --rush 012 --wear roe,roe,salmon", "--wear needs neighboring names to differ"),
    ("7 --rush 012 --wear roe,salmon,roe", "--wear needs its first and last names to differ"),
    ("7 --rush 00 --wear salmon,roe", "--rush needs neighboring digits to differ"),
    ("7 --rush 010 --wear tuna", "--rush needs its first and last digits to differ"),
    ("7 --wear salmon,roe", "--wear needs --rush"),
    ("7 --wear salmon,roe --hurry 1 --cues", "--wear needs --rush"),
    ("7 --rush 02 --swaps 0 --wear roe,salmon --cues", "--wear and --swaps can't both"),
    ("7 --rush 02 --wear roe,salmon --swaps 3", "--wear and --swaps can't both"),
    ("7 --wear roe,salmon --swaps 1", "--wear and --swaps can't both say what a --rush"),
    ("7 --rush 012 --wear roe,salmon,roe --cues", "first and last"),
    ("7 --rush 01 --wear roe, salmon", extra_argument),
    ("--rush 012 --wear roe salmon omelette --cues 7", extra_argument),
    ("7 8 --rush 01 --cues", "too many arguments for SEED: expected 1"),
    ("7 --rush 01 --wear roe,salmon --swaps 4", "--wear and --swaps can't both"),
    ("7 --rush 01 --swaps x --wear roe,salmon --cues", "--wear and --swaps can't both"),
    ("7 --rush 01 --swaps 4 --cues", "--swaps must be 0 to 3"),
    ("7 --rush 01 --swaps x --cues", "--swaps has to be an integer"),
    ("7 --rush 0110", "--rush needs neighboring digits to differ"),
    ("7 --rush 0123 --wear roe,salmon,salmon,roe", "--wear needs neighboring names to differ"),
    ("7 --rush 012 --wear roe,roe", "--wear takes one name for each of the 3 places"),
    ("7 --rush 01 --wear roe,salmon --hury 1", "unknown option --hury"),
  )

  scenarios.run(main, autostart: false, () => {
    for out in ["", " --out film.ppm"] {
      refused = run_command("{args}{out}")
      expect refused.exit_code == 2 and refused.stdout == ""
      expect refused.stderr.contains(message)
      expect read_file_bytes("film.ppm") is none
    }
  })
}

// A command line with all of `parts` and some other options, good and bad, in any order.
fn command_with(edit rng: random.Rng, take parts: List<Text>) -> Text {
  others: List<List<Text>> = [
    ["--rush 01", "--rush=012", "--rush 00", "--rush -12"],
    ["--hurry 1", "--hurry=9", "--hurry -1", "--hurry fast"],
    ["--cues", "--cues=yes"],
    ["--out f", "--out=f", "-o f", "-of", "--out=--wear", "--out=--swaps"],
    ["--hury 1", "--wearing=roe", "-rush 01", "-out f"],
  ]

  for choices in others {
    if rng.below(2) == 0 { parts.push(one_of(edit rng, choices)) }
  }

  rng.shuffle(edit parts)
  parts.join(" ")
}

fn one_of(edit rng: random.Rng, choices: [Text]) -> Text { choices[rng.below(choices.size)] }

// Checks that the command is refused and writes nothing, and returns its message.
fn refusal_of(command: Str) -> Text {
  refused = run_command(command)
  expect refused.exit_code == 2 and refused.stdout == "" and files_on_disk().is_empty()
  refused.stderr
}

const wear_options: List<Text> = [
  "--wear roe,salmon", "--wear=roe,salmon", "--wear roe,", "--wear=",
]

test "a refusal tells of an extra argument just when there's a stray word and --wear" (seed: Int)
    with scenarios {
  (has_wear, has_stray) = (each(true, false), each(true, false))
  var rng = random.new(seed), parts: List<Text> = ["{seed}"], ending = ""
  if has_wear { parts.push(one_of(edit rng, wear_options)) }
  if has_stray and rng.below(4) == 0 {
    ending = one_of(edit rng, [" -- salmon", " -- --wear", " -- --", " salmon --hurry"])
  } else if has_stray {
    parts.push(one_of(edit rng, ["salmon", ", salmon", "8", "-3", "-.5", "-", "''", "'- roe'"]))
  }

  command = command_with(edit rng, parts) + ending
  scenarios.run(main, autostart: false, () => {
    if has_stray {
      expect refusal_of(command).contains(extra_argument) == has_wear
    } else {
      expect not refusal_of("{command} --hurry 6").contains("extra argument")
    }
  })
}

test "--wear with any --swaps gets the message that names both" (seed: Int, number: Int)
    with scenarios {
  var rng = random.new(seed)
  value = one_of(edit rng, ["{number}", "{rng.below(4)}", "1.5", "x", "-x", "''", "9".repeat(30)])
  swaps = one_of(edit rng, ["--swaps {value}", "--swaps={value}", "--swaps 1 --swaps {value}"])
  wear = one_of(edit rng, wear_options)
  with_wear = command_with(edit rng, ["{seed}", swaps, wear])
  without_wear = command_with(edit rng, ["{seed}", swaps])
  scenarios.run(main, autostart: false, () => {
    expect refusal_of(with_wear)
      == "wrong-fish: --wear and --swaps can't both say what a --rush starts in (see --help)\n"
    expect not refusal_of("{without_wear} --hurry 6").contains("can't both")
  })
}

// The owner wrote these.
const cues_02: [u8] = embed "golden/02.cues"
const cues_0123: [u8] = embed "golden/0123.cues"
const cues_310: [u8] = embed "golden/310.cues"
const cues_121212: [u8] = embed "golden/121212.cues"
const cues_30: [u8] = embed "golden/30.cues"
const cues_02_wear: [u8] = embed "golden/02-wear.cues"
const cues_0101_wear: [u8] = embed "golden/0101-wear.cues"
const cues_0123_wear: [u8] = embed "golden/0123-wear.cues"
const cues_310_wear: [u8] = embed "golden/310-wear.cues"
const cues_01_wear: [u8] = embed "golden/01-wear.cues"
const cues_0123012312_wear: [u8] = embed "golden/0123012312-wear.cues"

test "the cues are the owner's, whether they're printed or saved" with scenarios {
  ten_names = "roe,salmon,".repeat(4) + "roe,salmon"
  (args, expected) = each(
    ("7 --rush 02 --hurry 0 --cues", cues_02),
    ("7 --rush 0123 --cues", cues_0123),
    ("-3 --rush 310 --hurry 1 --swaps 2 --cues", cues_310),
    ("11 --rush 121212 --hurry 0 --cues", cues_121212),
    ("11 --rush 30 --hurry 5 --swaps 3 --cues", cues_30),
    ("7 --rush 02 --hurry 0 --wear omelette,mackerel --cues", cues_02_wear),
    ("7 --rush 0101 --hurry 0 --wear salmon,roe,omelette,mackerel --cues", cues_0101_wear),
    ("11 --rush 0123 --hurry 1 --wear prawn,salmon,prawn,salmon --cues", cues_0123_wear),
    ("-3 --rush 310 --wear roe,salmon,octopus --cues", cues_310_wear),
    ("--rush 01 --hurry 0 --cues --wear roe,salmon 7", cues_01_wear),
    ("7 --rush 0123012312 --hurry 0 --wear {ten_names} --cues", cues_0123012312_wear),
  )

  scenarios.run(main, autostart: false, () => {
    expect run_command(args) == CommandResult { stdout: expected.utf8_lossy() }
    expect run_command("{args} {each("--out", "-o")} cues.txt") == CommandResult {}
    expect read_file_bytes("cues.txt") is some(saved) and saved == expected
  })
}

test "a save to a folder that's missing fails, and says so" with scenarios {
  scenarios.run(main, autostart: false, () => {
    stderr = "wrong-fish: \"missing/cues.txt\": no such file or folder\n"
    expect run_command("7 --rush 02 --cues --out missing/cues.txt")
      == CommandResult { exit_code: 1, stderr }
  })
}

test "cues may be printed to a terminal" with scenarios {
  scenarios.run(main, autostart: false, () => {
    out = each("", " --out /dev/stdout")
    process = start_command("7 --rush 0123 --cues{out}", has_terminal: true)
    expect process.wait_for_exit(1s) == 0
    expect process.terminal_output().contains("12 3 coach catches roe 0 19 0")
  })
}

fn files_on_disk() -> Map<Text, List<u8>> { scenarios.main_host().edit_disk(disk => disk.files) }

// Real cues are saved too quickly for test/stop.py to aim at.
test "a save that's stopped at any step leaves the old file or the whole new one" with scenarios {
  (signal, exit_code) = each((unix.SignalKind.int, 130), (:term, 143), (:hup, 129))
  had_file = each(false, true)

  // The save waits for the disk to take the file's bytes, and then to take its name.
  (delay, is_replaced) = each((100ms, false), (500ms, true))
  scenarios.run(main, autostart: false, () => {
    if had_file { scenarios.write_file("cues.txt", "old") }
    var expected = files_on_disk()
    if is_replaced { expected["cues.txt"] = cues_0123 }

    scenarios.set_disk_fault(:slow(400ms))
    process = start_command("7 --rush 0123 --cues --out cues.txt")
    scenarios.wait(delay)
    process.signal(signal)
    expect process.wait_for_exit(1s) == exit_code
    expect process.stdout() == "" and process.stderr() == ""
    expect files_on_disk() == expected
  })
}
