import random
import server/scenarios { run_command, start_command }
import ./cues
import ./helpers { files_on_disk, random_rush }
import ./main

test "`flags` lists just the options that --help shows with no value" with scenarios {
  scenarios.run(main.main, autostart: false, () => {
    var shown = List<Text>()
    for line in run_command("--help").stdout.lines() {
      // An option's line starts like `-o, --out FILE`, and two spaces come before the rest.
      words = line.trim().cut_text("  ").0.words().map(word => word.trim_suffix(","))
      if words.all(word => word.starts_with("-")) { shown.append(words.map(word => "{word}")) }
    }

    expect shown.sorted() == flags.sorted()
  })
}

// The rush hour that these options ask for.
fn asked_for(seed: Int, shape: Rush, swaps: Swaps? = none, wear: Text? = none) -> Rush {
  digits = shape.queue.map(plate => "{plate}").join("")
  options = Options { seed, swaps, rush: digits, wear, hurry: shape.hurry, cues: true, out: none }
  :cues(rush) = options.job() else panic("--cues was given")
  rush
}

test "in the first round, the cues have each place lose what was named for it" (seed: Int) {
  shape = random_rush(seed)
  names = shape.owners.map(plate => Menu(seed).swapped(1).commuters[plate].topping.name)
  rush = asked_for(seed, shape, wear: names.join(","))
  listed = cues.list(seed, rush)
  for place, name in names {
    picture = 6 * (names.size - 1 - place) % rush.picture_count()
    persona = Menu(seed).commuters[shape.queue[place]].persona
    expect listed.contains("\n{picture} {place} {persona.name} loses {name} ")
  }
}

test "naming the toppings of a --swaps asks for the same rush hour" (seed: Int, swaps: Swaps) {
  shape = random_rush(seed)
  names = shape.queue.map(plate => Menu(seed).swapped(swaps).commuters[plate].topping.name)
  expect asked_for(seed, shape, wear: names.join(",")) == asked_for(seed, shape, swaps)
}

// Checks that the command is refused and writes nothing, and returns its message.
fn refusal_of(command: Str) -> Text {
  refused = run_command(command)
  expect refused.exit_code == 2 and refused.stdout == "" and files_on_disk().is_empty()
  refused.stderr
}

// Checks that the refusal gives that reason, whether the output was to be printed or saved.
fn expect_refused(args: Str, reason: Str) {
  scenarios.run(main.main, autostart: false, () => {
    for out in ["", " --out film.ppm"] { expect refusal_of("{args}{out}").contains(reason) }
  })
}

test "a bad queue is refused, and is reported before a bad list" with scenarios {
  (args, reason) = each(
    ("7 --rush 1", "--rush takes 2 to 10 digits"),
    ("7 --rush=", "--rush takes 2 to 10 digits"),
    ("7 --rush 04", "--rush takes only the digits 0 to 3"),
    ("7 --rush -12", "--rush takes only the digits 0 to 3"),
    ("7 --rush 01230123012 --cues", "--rush takes 2 to 10 digits"),
    ("7 --rush 0120", "--rush needs its first and last digits to differ"),
    ("7 --rush 0112", "--rush needs neighboring digits to differ"),
    ("7 --rush 00 --wear salmon,roe", "--rush needs neighboring digits to differ"),
    ("7 --rush 010 --wear tuna", "--rush needs its first and last digits to differ"),
    ("7 --rush 0110", "--rush needs neighboring digits to differ"),
  )

  expect_refused(args, reason)
}

test "a bad --wear list is refused" with scenarios {
  (args, reason) = each(
    ("7 --rush 012 --wear salmon,roe --cues", "--wear takes one name for each of the 3 places"),
    ("7 --rush 02 --wear salmon,roe,omelette", "each of the 2 places, but has 3"),
    ("7 --rush 012 --wear roe,roe", "--wear takes one name for each of the 3 places"),
    ("7 --rush 02 --wear salmon,prawn", "--wear names prawn, which isn't on this seed's menu"),
    ("7 --rush 02 --wear tuna", "menu: salmon, mackerel, roe, omelette"),
    ("7 --rush 02 --wear=", `--wear names "", which isn't`),
    ("7 --rush 012 --wear roe,roe,salmon", "--wear needs neighboring names to differ"),
    ("7 --rush 0123 --wear roe,salmon,salmon,roe", "--wear needs neighboring names to differ"),
    ("7 --rush 012 --wear roe,salmon,roe", "--wear needs its first and last names to differ"),
    ("7 --rush 012 --wear roe,salmon,roe --cues", "first and last"),
  )

  expect_refused(args, reason)
}

test "a bad number or an unknown option is refused" with scenarios {
  (args, reason) = each(
    ("7 --rush 0123 --hurry 6", "--hurry must be 0 to 5"),
    ("7 --rush 0123 --hurry -1", "--hurry must be 0 to 5"),
    ("7 --rush 0123 --hurry fast", "--hurry has to be an integer"),
    ("7 --rush 01 --swaps 4 --cues", "--swaps must be 0 to 3"),
    ("7 --rush 01 --swaps x --cues", "--swaps has to be an integer"),
    ("7 --rush 01 --wear roe,salmon --hury 1", "unknown option --hury"),
  )

  expect_refused(args, reason)
}

test "a film's options are refused without --rush" with scenarios {
  (args, reason) = each(
    ("7 --hurry 2", "--hurry needs --rush"),
    ("7 --cues", "--cues needs --rush"),
    ("7 --wear salmon,roe", "--wear needs --rush"),
    ("7 --wear salmon,roe --hurry 1 --cues", "--wear needs --rush"),
  )

  expect_refused(args, reason)
}

test "--wear is refused with --swaps" with scenarios {
  (args, reason) = each(
    ("7 --rush 02 --swaps 0 --wear roe,salmon --cues", "--wear and --swaps can't both"),
    ("7 --rush 02 --wear roe,salmon --swaps 3", "--wear and --swaps can't both"),
    ("7 --wear roe,salmon --swaps 1", "--wear and --swaps can't both say what a --rush"),
    ("7 --rush 01 --wear roe,salmon --swaps 4", "--wear and --swaps can't both"),
    ("7 --rush 01 --swaps x --wear roe,salmon --cues", "--wear and --swaps can't both"),
  )

  expect_refused(args, reason)
}

const extra_argument =
  "there's an extra argument: --wear takes its names with commas between and no spaces"

test "a stray word is blamed on --wear if there is one, or else on the seed" with scenarios {
  (args, reason) = each(
    ("7 --rush 01 --wear roe, salmon", extra_argument),
    ("--rush 012 --wear roe salmon omelette --cues 7", extra_argument),
    ("7 8 --rush 01 --cues", "too many arguments for SEED: expected 1"),
  )

  expect_refused(args, reason)
}

// A command line with all of `parts` and some other options, good and bad, in any order.
fn command_with(edit rng: random.Rng, take parts: List<Text>) -> Text {
  others: List<List<Text>> = [
    ["--rush 01", "--rush=012", "--rush 00", "--rush -12"],
    ["--hurry 1", "--hurry=9", "--hurry -1", "--hurry fast"],
    ["--cues", "--cues=yes"],
    ["--out f", "--out=f", "-o f", "-of", "--out=--wear", "--out=--swaps"],
    ["--hury 1", "--wearing=roe", "-rush 01", "-out f"],
  ]

  for choices in others {
    if rng.below(2) == 0 { parts.push(one_of(edit rng, choices)) }
  }

  rng.shuffle(edit parts)
  parts.join(" ")
}

fn one_of(edit rng: random.Rng, choices: [Text]) -> Text { choices[rng.below(choices.size)] }

const wear_options: List<Text> = [
  "--wear roe,salmon", "--wear=roe,salmon", "--wear roe,", "--wear=",
]

test "a refusal tells of an extra argument just when there's a stray word and --wear" (seed: Int)
    with scenarios {
  (has_wear, has_stray) = (each(true, false), each(true, false))
  var rng = random.new(seed), parts: List<Text> = ["{seed}"], ending = ""
  if has_wear { parts.push(one_of(edit rng, wear_options)) }
  if has_stray and rng.below(4) == 0 {
    ending = one_of(edit rng, [" -- salmon", " -- --wear", " -- --", " salmon --hurry"])
  } else if has_stray {
    parts.push(one_of(edit rng, ["salmon", ", salmon", "8", "-3", "-.5", "-", "''", "'- roe'"]))
  }

  command = command_with(edit rng, parts) + ending
  scenarios.run(main.main, autostart: false, () => {
    if has_stray {
      expect refusal_of(command).contains(extra_argument) == has_wear
    } else {
      expect not refusal_of("{command} --hurry 6").contains("extra argument")
    }
  })
}

test "--wear with any --swaps gets the message that names both" (seed: Int, number: Int)
    with scenarios {
  var rng = random.new(seed)
  value = one_of(edit rng, ["{number}", "{rng.below(4)}", "1.5", "x", "-x", "''", "9".repeat(30)])
  swaps = one_of(edit rng, ["--swaps {value}", "--swaps={value}", "--swaps 1 --swaps {value}"])
  wear = one_of(edit rng, wear_options)
  with_wear = command_with(edit rng, ["{seed}", swaps, wear])
  without_wear = command_with(edit rng, ["{seed}", swaps])
  scenarios.run(main.main, autostart: false, () => {
    expect refusal_of(with_wear)
      == "wrong-fish: --wear and --swaps can't both say what a --rush starts in (see --help)\n"
    expect not refusal_of("{without_wear} --hurry 6").contains("can't both")
  })
}

test "a sheet or a film isn't printed to a terminal" with scenarios {
  args = each("7", "7 --rush 02")
  out = each("", " --out /dev/stdout", " --out /dev/fd/1")
  scenarios.run(main.main, autostart: false, () => {
    process = start_command("{args}{out}", has_terminal: true)
    expect process.wait_for_exit(1s) == 2
    expect not process.terminal_output().contains("P6")
  })
}

test "cues may be printed to a terminal" with scenarios {
  out = each("", " --out /dev/stdout")
  scenarios.run(main.main, autostart: false, () => {
    process = start_command("7 --rush 0123 --cues{out}", has_terminal: true)
    expect process.wait_for_exit(1s) == 0
    expect process.terminal_output().contains("12 3 coach catches roe 0 19 0")
  })
}
