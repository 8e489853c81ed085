import server/scenarios { CommandResult, read_file_bytes, run_command }
import ./main

// The owner wrote these.
const cues_02: [u8] = embed "golden/02.cues"
const cues_0123: [u8] = embed "golden/0123.cues"
const cues_310: [u8] = embed "golden/310.cues"
const cues_121212: [u8] = embed "golden/121212.cues"
const cues_30: [u8] = embed "golden/30.cues"
const cues_02_wear: [u8] = embed "golden/02-wear.cues"
const cues_0101_wear: [u8] = embed "golden/0101-wear.cues"
const cues_0123_wear: [u8] = embed "golden/0123-wear.cues"
const cues_310_wear: [u8] = embed "golden/310-wear.cues"
const cues_01_wear: [u8] = embed "golden/01-wear.cues"
const cues_0123012312_wear: [u8] = embed "golden/0123012312-wear.cues"

test "the cues are the owner's, whether they're printed or saved" with scenarios {
  ten_names = "roe,salmon,".repeat(4) + "roe,salmon"
  (args, expected) = each(
    ("7 --rush 02 --hurry 0 --cues", cues_02),
    ("7 --rush 0123 --cues", cues_0123),
    ("-3 --rush 310 --hurry 1 --swaps 2 --cues", cues_310),
    ("11 --rush 121212 --hurry 0 --cues", cues_121212),
    ("11 --rush 30 --hurry 5 --swaps 3 --cues", cues_30),
    ("7 --rush 02 --hurry 0 --wear omelette,mackerel --cues", cues_02_wear),
    ("7 --rush 0101 --hurry 0 --wear salmon,roe,omelette,mackerel --cues", cues_0101_wear),
    ("11 --rush 0123 --hurry 1 --wear prawn,salmon,prawn,salmon --cues", cues_0123_wear),
    ("-3 --rush 310 --wear roe,salmon,octopus --cues", cues_310_wear),
    ("--rush 01 --hurry 0 --cues --wear roe,salmon 7", cues_01_wear),
    ("7 --rush 0123012312 --hurry 0 --wear {ten_names} --cues", cues_0123012312_wear),
  )

  scenarios.run(main.main, autostart: false, () => {
    expect run_command(args) == CommandResult { stdout: expected.utf8_lossy() }
    expect run_command("{args} {each("--out", "-o")} cues.txt") == CommandResult {}
    expect read_file_bytes("cues.txt") is some(saved) and saved == expected
  })
}
