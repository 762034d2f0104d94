// What may be a roll's name, and when two names are one roll.
//
// A name has three forms. Each is made from the one before, and ignores more of how it was typed.
// - `as_seen` ignores what can't be seen. Names that are equal in this form are one roll, in the
//   file and in --reserve.
// - `folded` also ignores case and letters' forms. This form shows whether it's a name at all, or a
//   ditto mark or a word for a total.
// - `key_of` also ignores spaces, leading zeros and the kind of dash. Names with different keys are
//   different rolls. Two that share a key, but don't look the same, get the file refused.
//
// None of these is printed. The report spells a name as its roll's first row does.
import unicode

pub type Name = Text
  where not as_seen(it).is_empty(), "can't be blank",
    not it.chars.any(char => char.is_unsafe_to_print()), "can't have control characters"

// Says why a name can't be a new roll's, if it can't.
pub fn problem_with_new(name: Str) -> Text? {
  if not has_letter_or_digit(name) { return "the roll name {name} has no letter or digit" }
  if is_summary(name) { return "{name} is a total or an average, not a roll" }
  none
}

// Says why a name that has the same key as a known roll's can't be taken for it, if it can't.
pub fn problem_with_repeated(known: Str, name: Str) -> Text? {
  if as_seen(known) == as_seen(name) { none } else { "roll {known} is also spelled {name}" }
}

const blank_braille_cell: Char = '\u{2800}'

fn is_hyphen(char: Char) -> Bool { char is '-' | '\u{2010}' | '\u{2011}' }

// These are longer than a hyphen. The last is a minus sign.
fn is_dash(char: Char) -> Bool { char is '\u{2012}'..='\u{2015}' | '\u{2212}' }

// A name as it looks on a screen. Pasting can leave characters in one that nobody can see.
pub fn as_seen(name: Str) -> Text {
  var seen = ""
  for char in name.chars {
    if char.is_space() or char == blank_braille_cell {
      seen.push(' ')
    } else if is_hyphen(char) {
      seen.push('-')
    } else if not unicode.is_default_ignorable(char) {
      seen.push_char(char)
    }
  }

  unicode.nfc(seen.trim())
}

// A name without its case, or its letters' forms, such as full width.
fn folded(name: Str) -> Text { unicode.name_key(unicode.nfkc(as_seen(name))) }

// Names with one key might be meant for one roll. A key is folded, and has one kind of dash and no
// leading zeros. Its only spaces are one before each number, which keeps "1 12" apart from "11 2".
pub fn key_of(name: Str) -> Text {
  chars = folded(name).char_list()
  var key = "", is_in_number = false
  for at, char in chars {
    if unicode.is_digit(char) and not is_in_number {
      has_more_digits = chars.get(at + 1) is some(next) and unicode.is_digit(next)
      if unicode.digit_value(char) == 0 and has_more_digits { continue }
      key.push(' ')
    }

    is_in_number = unicode.is_digit(char)
    if char != ' ' {
      key.push_char(if is_dash(char) { '-' } else { char })
    }
  }

  unicode.nfc(key)  // A space may have stood between a letter and its accent.
}

// Unicode's modifier letters aren't enough, since some are ditto marks, as U+02BA and 々 are.
pub fn has_letter_or_digit(name: Str) -> Bool {
  folded(name).chars.any(char => match unicode.category(char) {
    :decimal_number | :letter_number | :other_number => true
    :modifier_letter => false
    else => unicode.is_letter(char)
  })
}

const summary_words: List<Text> = [
  "total", "totals", "subtotal", "grand total", "sum", "average", "avg", "mean",
]

pub fn is_summary(name: Str) -> Bool {
  summary_words.has(unicode.words(folded(name).trim_suffix(":")).join(" "))
}
