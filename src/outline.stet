// A rough reading of a command line, which works on a bad one too. std/cli stops at the first fault
// that it meets, and doesn't say what else was given.

// The names of a command line's options, whatever their values, and how many other words it has.
pub data Outline { options: List<Text>, operand_count: Int }

// `flags` names the options that take no value.
pub fn Outline.new(words: [Text], flags: [Text]) -> Outline {
  var outline = Outline { options: [], operand_count: 0 }
  var is_value_due = false, are_options_over = false
  for word in words {
    if are_options_over or not looks_like_option(word) {
      if not is_value_due { outline.operand_count += 1 }
      is_value_due = false
    } else {
      outline.options.push(word.cut('=').0)
      are_options_over = word == "--"
      is_value_due = takes_next_word(word, flags)
    }
  }

  outline
}

// As std/cli has it, these don't: a lone dash, a dash and a space, and a negative number.
fn looks_like_option(word: Str) -> Bool {
  match word.bytes {
    ['-'] | ['-', ' ' | '0'..='9', ..] | ['-', '.', '0'..='9', ..] => false
    ['-', ..] => true
    else => false
  }
}

// Any option but a flag may have a value, even a misspelled one.
fn takes_next_word(option: Str, flags: [Text]) -> Bool {
  option != "--" and not flags.has(option) and not has_joined_value(option)
}

// As in `--out=FILE` or `-oFILE`. std/cli doesn't read `-out` as `-o ut`, but refuses it as `--out`
// with a dash missing, so the word after it was meant as its value.
fn has_joined_value(option: Str) -> Bool {
  option.has('=') or (option.starts_with("-o") and option is not "-o" | "-out")
}
