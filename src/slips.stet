// Slips with `--wear` that std/cli would blame on something else. It stops at the first fault that
// it meets, and doesn't say what else was given, so these are found in the words of the command
// line.

pub table Slip | message: LogLine {
  stray_word   | "there's an extra argument: --wear takes its names with commas between and no spaces"
  with_swaps   | "--wear and --swaps can't both say what a --rush starts in"
}

pub fn find(words: [Text]) -> Slip? {
  outline = Outline(words)
  if not outline.options.has("--wear") { return none }
  if outline.operand_count > 1 { return :stray_word }
  if outline.options.has("--swaps") { return :with_swaps }
  none
}

// The names of a command line's options, whatever their values, and how many other words it has.
type Outline { options: List<Text>, operand_count: Int }

fn Outline.new(words: [Text]) -> Outline {
  var outline = Outline { options: [], operand_count: 0 }
  var is_value_due = false, are_options_over = false
  for word in words {
    if are_options_over or not looks_like_option(word) {
      if not is_value_due { outline.operand_count += 1 }
      is_value_due = false
    } else {
      outline.options.push(word.cut('=').0)
      are_options_over = word == "--"
      is_value_due = takes_next_word(word)
    }
  }

  outline
}

// As std/cli has it, these don't: a lone dash, a dash and a space, and a negative number.
fn looks_like_option(word: Str) -> Bool {
  match word.bytes {
    ['-'] | ['-', ' ' | '0'..='9', ..] | ['-', '.', '0'..='9', ..] => false
    ['-', ..] => true
    else => false
  }
}

// Any option but a flag may have a value, even a misspelled one. So a new flag has to be listed
// here.
fn takes_next_word(option: Str) -> Bool {
  has_joined_value = option.has('=') or (option.starts_with("-o") and option is not "-o" | "-out")
  not has_joined_value and option is not "--" | "--cues" | "--help" | "-h"
}
