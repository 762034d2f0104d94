// These go through `parse`, since what matters is how many rolls a file's names make.
import random
import ./dye_run { header, line_break_on, parse, problem_with }
import ./reserving { rolls_to_reserve }

pub fn two_rows(first: Str, second: Str) -> Text {
  header + "\"{first}\",60,1,2,3\n\"{second}\",60,4,5,6"
}

fn problem_with_name(name: Str) -> Text { problem_with(two_rows("A", name.replace(`"`, `""`))) }

type Taken = one_roll | refused | two_rolls

// What a file makes of two names. It also checks that `--reserve` agrees.
fn taken_as(first: Str, second: Str) -> Taken {
  is_found = (rolls_to_reserve(parse(two_rows(first, first)), [second]).size == 1) catch _ { false }
  rolls = parse(two_rows(first, second)) catch e {
    expect e.message == "roll {first} is also spelled {second}, on line 3" and not is_found
    return :refused
  }

  expect is_found == (rolls.size == 1)
  if rolls.size == 1 { :one_roll } else { :two_rolls }
}

fn chars_that_are(property: Str) -> List<Char> {
  ranges = unicode.property_ranges(property) else panic("Unicode has this property")
  var chars = List<Char>()
  for at in 0..ranges.size by 2 {
    for code in ranges[at]..=ranges[at + 1] {
      chars.push(Char.of(u32(code)) else panic("it's a character"))
    }
  }

  chars
}

// A blank Braille cell looks like a space, though Unicode doesn't call it one.
fn spaces() -> List<Char> { chars_that_are("White_Space") + ['\u{2800}'] }

// Other ways to type "Écru 1" that a person would take for the same roll.
pub fn retypings() -> List<Text> {
  var names: List<Text> = [
    "éCRU 1",
    "E\u{301}cru 1",
    "Écru １",
    "Éｃｒｕ 1",
    "Écru1",
    "Écru 01",
    "Éc ru 1",
  ]
  for space in spaces() {
    names.extend(["{space}Écru 1", "Écru{space}1", "Écru {space}1", "Écru 1{space}"])
  }

  for unseen in chars_that_are("Default_Ignorable_Code_Point") {
    names.extend(["{unseen} Écru 1", "E{unseen}\u{301}cru 1", "Écru {unseen} 1", "Écru 1{unseen}"])
  }

  names
}

// The broader tests below mostly allow a retyped name to be either one roll or refused. These two
// say which it has to be.
test "a difference that can't be seen doesn't make another roll" {
  (first, second, shown) = each(
    ("A\u{a0}", "A", "A"),
    ("N 1", "N 1\u{200b}", "N 1"),
    ("N 1", "\u{feff}N 1", "N 1"),
    ("N 1", "N\u{a0}1", "N 1"),
    ("É", "E\u{301}", "É"),
  )
  expect parse(header + "{first},60,1,2,3\n{second},60,4,5,6") == parse(two_rows(shown, shown))
}

test "names that differ in case, in spaces or in a letter's form are refused" {
  (first, second) = each(("A", "a"), ("Écru", "écru"), ("A 1", "A  1"), ("A 1", "A １"))
  expect taken_as(first, second) == :refused
}

test "however a name is retyped, its roll is never counted twice" {
  for name in retypings() {
    for text in [two_rows("Écru 1", name), two_rows(name, "Écru 1")] {
      rolls = parse(text) catch _ { continue }
      expect rolls.size == 1 and rolls[0].readings.size == 2
    }
  }
}

const hyphens = "-\u{2010}\u{2011}"

// After the five dashes come their raised, lowered, upright, small and full-width forms.
const dashes = "\u{2012}\u{2013}\u{2014}\u{2015}\u{2212}"
  + "\u{207b}\u{208b}\u{fe31}\u{fe32}\u{fe58}\u{fe63}\u{ff0d}"

test "any two hyphens or gaps make one roll, and any other two dashes are refused" {
  (gap, other_gap) = (each(" ", "\u{2800}"), each(" ", "\u{a0}", "\u{2800}"))
  for dash in (hyphens + dashes).chars {
    for other in (hyphens + dashes).chars {
      look_alike = dash == other or [dash, other].all(char => hyphens.contains("{char}"))
      expect taken_as("Vat{gap}N{dash}1", "Vat{other_gap}N{other}1")
        == if look_alike { :one_roll } else { :refused }
    }
  }
}

// What names are made of, however they're typed. The last two numbers are an Arabic 0 and 1.
type Part = letter(Text) | dash | number(Text)

const parts: List<Part> = [
  :letter("n"),
  :letter("é"),
  :dash,
  :number("0"),
  :number("1"),
  :number("10"),
  :number("11"),
  :number("101"),
  :number("\u{660}"),
  :number("\u{661}"),
]

// Types a name with its gaps, case, dashes and leading zeros chosen by chance.
fn typed(name: [Part], edit rng: random.Rng) -> Text {
  any_dash = (hyphens + dashes).char_list()
  var text = ""
  for at, part in name {
    if at > 0 {
      fewest = if name[at - 1] is :number(_) and part is :number(_) { 1 } else { 0 }
      gap = if rng.chance(0.5) { " " } else { "\u{2800}\u{200b}" }
      text.add(gap.repeat(rng.between(fewest, 2)))
    }

    match part {
      :letter(letter) => text.add(if rng.chance(0.5) { unicode.upper(letter) } else { letter })
      :dash => text.push_char(any_dash[rng.below(any_dash.size)])
      :number(digits) =>
        text.add(["0", "０", "\u{660}"][rng.below(3)].repeat(rng.below(3)) + digits)
    }
  }

  text
}

test "names are two rolls exactly when their letters, dashes or numbers differ" (seed: u32) {
  var rng = random.new(seed), names = List<List<Part>>()
  for _ in 0..12 {
    var name = List.filled_by(1 + rng.below(3), _ => parts[rng.below(parts.size)])
    if name.all(part => part is :dash) { name.push(:letter("n")) }
    names.push(name)
  }

  for first in names {
    for second in names {
      (one, other) = (typed(first, edit rng), typed(second, edit rng))
      expect (taken_as(one, other) == :two_rolls) == (first != second)
    }
  }
}

test "a gap between digits counts, and so does a zero that doesn't lead other digits" {
  (first, second) = each(("1 2", "12"), ("0 7", "07"), ("1 02", "102"), ("N0", "N"), ("10", "1"))
  expect taken_as(first, second) == :two_rolls
}

test "names that differ only by a leading zero, or a gap that parts no digits, are refused" {
  (first, second) = each(("1 02", "1  2"), ("00", "0"), ("1.05", "1.5"), ("É", "E \u{301}"))
  expect taken_as(first, second) == :refused
}

test "names that read differently are different rolls" {
  name = each("Ecru 1", "Écru-1", "Écru 11", "生成 1")
  expect parse(two_rows("Écru 1", name)).map(roll => roll.name) == ["Écru 1", name]
}

test "names in different alphabets are different rolls, even if they look alike" {
  name = each("\u{410}1", "\u{391}1")  // These begin with a Cyrillic A and a Greek Alpha.
  expect parse(two_rows("A1", name)).map(roll => roll.name) == ["A1", name]
}

test "a name needs something that can be seen" {
  for char in spaces() + chars_that_are("Default_Ignorable_Code_Point") {
    expected = if char is '\n' | '\r' {
      line_break_on(3)
    } else {
      "roll: can't be blank, on line 3"
    }

    expect problem_with(two_rows("A", "{char}")) == expected
  }
}

test "marks alone aren't a name, but they are with a letter or digit of any alphabet" {
  lookalikes = "\u{2b9}\u{2ba}\u{2dd}\u{2ee}\u{30b}々ゝヽー`´^=+~|↑⬆"
  for mark in chars_that_are("Punctuation") + lookalikes.char_list() {
    // U+3164 is a letter that can't be seen.
    for name in ["{mark}", "{mark} {mark}", "-{mark}\u{3164}"] {
      expect problem_with_name(name) == "the roll name {name} has no letter or digit, on line 3"
    }

    for letter in "z7Жλ生ひبक٣〇Ⅷ①Ⓐ№ᵃ".chars {
      expect problem_with_name("{mark}{letter}") == "accepted"
    }
  }
}

test "a word for a total is refused however it's typed, but only as a whole name" {
  word = each("Total", "Totals", "Subtotal", "Grand Total", "Sum", "Average", "Avg", "Mean")
  spellings: List<Text> = [
    word,
    word.lower_ascii(),
    word.upper_ascii(),
    "\u{feff}{word[..1]}\u{ad}{word[1..]}",
    word.replace(" ", "\u{a0}\u{2800}").replace("a", "ａ"),
  ]
  for spelling in spellings {
    for ending in ["", ":", " :", "：", "\u{2800}", "\u{200b}:\u{2800}"] {
      expect problem_with_name(spelling + ending)
        == "{spelling}{ending} is a total or an average, not a roll, on line 3"
    }

    for name in ["{spelling} 2", "{spelling}:2", "{spelling}mer", "N {spelling}"] {
      expect problem_with_name(name) == "accepted"
    }
  }
}

test "other words for a total are rolls" {
  name = each("Sub-total", "Sub total", "GrandTotal", "Sums", "Grand", "Gesamt")
  expect problem_with_name(name) == "accepted"
}
