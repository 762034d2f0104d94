import random

const header = "roll,yards,X,Y,Z\n"

fn problem_with(text: Str) -> Text {
  _ = parse(text) catch e { return e.message }
  "accepted"
}

test "a roll's rows needn't be together, or repeat its length" {
  expect parse(header + "B,50.5,1,2,3\nA,40,4,5,6\nB,,7,8,9\nB,50.50,0,0,1000\n") == [
    MeasuredRoll {
      name: "B",
      yards: 50.5,
      readings: [
        Xyz { x: 1.0, y: 2.0, z: 3.0 },
        Xyz { x: 7.0, y: 8.0, z: 9.0 },
        Xyz { x: 0.0, y: 0.0, z: 1000.0 },
      ],
    },
    MeasuredRoll { name: "A", yards: 40, readings: [Xyz { x: 4.0, y: 5.0, z: 6.0 }] },
  ]
}

test "a spreadsheet's export is read" {
  expect parse("\u{feff}Z, Y ,X,Where,Roll,Yards\r\n3, 2 ,1,head,\"Vat 2, A \", 40\r\n,,,,,\r\n")
    == [MeasuredRoll { name: "Vat 2, A", yards: 40, readings: [Xyz { x: 1.0, y: 2.0, z: 3.0 }] }]
}

test "other columns are ignored, even if they share a name" {
  others = each("note,note", "Note, note", ",")
  expect parse("roll,yards,{others},X,Y,Z\nA,50,head,7,1,2,3") == parse(header + "A,50,1,2,3")
}

test "an empty row is ignored wherever it is, and still counts as a line" {
  empty = each("", "  ", ",", ",,,,", " ,\"\",,,,,") + each("\n", "\r\n")
  text = "{empty}{header}{empty}A,50,1,2,3\n{empty}"
  expect parse(text) == parse(header + "A,50,1,2,3")
  expect problem_with(text + "A,60,1,2,3") == "roll A changes from 50.00 to 60.00 yards, on line 6"
}

test "a note of two lines is refused before the rows after it are read" {
  expect problem_with("roll,yards,X,Y,Z,note\nA,50,1,2,3,\"torn,\nmended\"\n,\nB,,1,2,3,")
    == line_break_on(2)
}

// What might be typed in a column of notes, whether or not it's good CSV.
const notes: List<Text> = [
  "",
  "x",
  `"`,
  `""`,
  `"""`,
  `""""`,
  `"x`,
  `x"`,
  `"x"`,
  `","`,
  `",`,
  `,"`,
  ` "`,
]

test "every line is a swatch of its roll, or else the file is refused" {
  is_note_first = each(false, true)
  ending = each("\n", "\r\n", "\r")
  for top in notes {
    for middle in notes {
      for bottom in notes {
        lines = [("roll,yards,X,Y,Z", top), ("A,50,1,2,3", middle), ("B,60,4,5,6", bottom)].map(
          ((cells, note)) => if is_note_first { "{note},{cells}" } else { "{cells},{note}" }
        )
        last = if is_note_first { ",A,,7,8,9" } else { "A,,7,8,9," }
        rolls = parse(lines.join(ending) + "\n" + last) catch _ { continue }
        expect rolls == parse(header + "A,50,1,2,3\nB,60,4,5,6\nA,,7,8,9")
      }
    }
  }
}

fn line_break_on(line: Int) -> Text {
  "a cell has a line break or isn't closed, on line {line} (a lone \" can cause this)"
}

// The header, a swatch, an empty row and another swatch, with one cell retyped.
fn with_cell(row: Size, column: Size, retype: fn(Str) -> Text) -> Text {
  var rows = ["roll,yards,X,Y,Z,note", "A,50,1,2,3,torn", ",,,,,", "B,60,4,5,6,"].map(
    line => line.split(',').map(cell => "{cell}")
  )
  rows[row][column] = retype(rows[row][column])
  rows.map(cells => cells.join(",") + "\n").join("")
}

test "a line break in any cell is refused, on the line where that cell starts" {
  (row, column, gap) = (each(0..4), each(0..6), each("\n", "\r\n", "\r", "\n\n"))
  expect problem_with(with_cell(row, column, cell => "\"{cell}{gap}\"")) == line_break_on(row + 1)
  expect problem_with(with_cell(row, column, cell => "\"{gap}{cell}\"")) == line_break_on(row + 1)
}

test "so is a lone quote, whether or not a later quote closes it" {
  (row, column) = (each(0..4), each(0..6))
  later = each("", `C,70,7,8,9,"`, `C,70,7,8,9,"wet"`, "C,70,7,8,9,\"\nD,80,7,8,9,\"\n")
  expect problem_with(with_cell(row, column, _ => `"`) + later) == line_break_on(row + 1)
}

test "other mistakes in the CSV keep their own messages and lines" {
  (row, message) = each(
    (`A,50,1,2,3"`, "an unquoted cell contains a quote"),
    (`"A"B,50,1,2,3`, "there's text after a cell's closing quote"),
    ("A,50,1,2,3\rB,60,4,5,6", "a CR isn't followed by an LF"),
  )
  expect problem_with("{header}\n{row}\n").starts_with("{message}, on line 3")
}

test "any cell may be quoted on one line" {
  expect parse(with_cell(each(0..4), each(0..6), cell => "\"{cell}\""))
    == parse(header + "A,50,1,2,3\nB,60,4,5,6")
}

test "rows that might be about two rolls are refused" {
  expect problem_with(header + "A,50,1,2,3\nA,60,1,2,3")
    == "roll A changes from 50.00 to 60.00 yards, on line 3"
  expect problem_with(header + "A,50,1,2,3\nA,49.99,1,2,3")
    == "roll A changes from 50.00 to 49.99 yards, on line 3"
  expect problem_with(header + "A,50,1,2,3\na,50,1,2,3") == "roll A is also spelled a, on line 3"
  expect problem_with(header + "Écru,50,1,2,3\nécru,50,1,2,3")
    == "roll Écru is also spelled écru, on line 3"
  name = each("A  1", "A １")
  expect problem_with(two_rows("A 1", name)) == "roll A 1 is also spelled {name}, on line 3"
}

test "a no-break space after a name doesn't make another roll" {
  expect parse(header + "A\u{a0},50,1,2,3\nA,50,4,5,6") == parse(header + "A,50,1,2,3\nA,50,4,5,6")
}

test "nor does a character that can't be seen" {
  expect parse(header + "N 1,60,1,2,3\n{each("N 1\u{200b}", "\u{feff}N 1", "N\u{a0}1")},60,4,5,6")
    == parse(header + "N 1,60,1,2,3\nN 1,60,4,5,6")
}

test "nor does an accent that's typed by itself" {
  expect parse(two_rows("É", "E\u{301}")) == parse(two_rows("É", "É"))
}

fn chars_that_are(property: Str) -> List<Char> {
  ranges = unicode.property_ranges(property) else panic("Unicode has this property")
  var chars = List<Char>()
  for at in 0..ranges.size by 2 {
    for code in ranges[at]..=ranges[at + 1] {
      chars.push(Char.of(u32(code)) else panic("it's a character"))
    }
  }

  chars
}

// A blank Braille cell looks like a space, though Unicode doesn't call it one.
fn spaces() -> List<Char> { chars_that_are("White_Space") + ['\u{2800}'] }

// Other ways to type "Écru 1" that a person would take for the same roll.
fn retypings() -> List<Text> {
  var names: List<Text> = [
    "éCRU 1",
    "E\u{301}cru 1",
    "Écru １",
    "Éｃｒｕ 1",
    "Écru1",
    "Écru 01",
    "Éc ru 1",
  ]
  for space in spaces() {
    names.extend(["{space}Écru 1", "Écru{space}1", "Écru {space}1", "Écru 1{space}"])
  }

  for unseen in chars_that_are("Default_Ignorable_Code_Point") {
    names.extend(["{unseen} Écru 1", "E{unseen}\u{301}cru 1", "Écru {unseen} 1", "Écru 1{unseen}"])
  }

  names
}

fn two_rows(first: Str, second: Str) -> Text {
  header + "\"{first}\",60,1,2,3\n\"{second}\",60,4,5,6"
}

test "however a name is retyped, its roll is never counted twice" {
  for name in retypings() {
    for text in [two_rows("Écru 1", name), two_rows(name, "Écru 1")] {
      rolls = parse(text) catch _ { continue }
      expect rolls.size == 1 and rolls[0].readings.size == 2
    }
  }
}

type Taken = one_roll | refused | two_rolls

// What a file makes of two names. It also checks that `--reserve` agrees.
fn taken_as(first: Str, second: Str) -> Taken {
  is_found = (exact_names(parse(two_rows(first, first)), [second]).size == 1) catch _ { false }
  rolls = parse(two_rows(first, second)) catch e {
    expect e.message == "roll {first} is also spelled {second}, on line 3" and not is_found
    return :refused
  }

  expect is_found == (rolls.size == 1)
  if rolls.size == 1 { :one_roll } else { :two_rolls }
}

const hyphens = "-\u{2010}\u{2011}"

// After the five dashes come their raised, lowered, upright, small and full-width forms.
const dashes = "\u{2012}\u{2013}\u{2014}\u{2015}\u{2212}"
  + "\u{207b}\u{208b}\u{fe31}\u{fe32}\u{fe58}\u{fe63}\u{ff0d}"

test "any two hyphens or gaps make one roll, and any other two dashes are refused" {
  (gap, other_gap) = (each(" ", "\u{2800}"), each(" ", "\u{a0}", "\u{2800}"))
  for dash in (hyphens + dashes).chars {
    for other in (hyphens + dashes).chars {
      look_alike = dash == other or [dash, other].all(char => hyphens.contains("{char}"))
      expect taken_as("Vat{gap}N{dash}1", "Vat{other_gap}N{other}1")
        == if look_alike { :one_roll } else { :refused }
    }
  }
}

// What names are made of, however they're typed. The last two numbers are an Arabic 0 and 1.
type Part = letter(Text) | dash | number(Text)

const parts: List<Part> = [
  :letter("n"),
  :letter("é"),
  :dash,
  :number("0"),
  :number("1"),
  :number("10"),
  :number("11"),
  :number("101"),
  :number("\u{660}"),
  :number("\u{661}"),
]

// Types a name with its gaps, case, dashes and leading zeros chosen by chance.
fn typed(name: [Part], edit rng: random.Rng) -> Text {
  any_dash = (hyphens + dashes).char_list()
  var text = ""
  for at, part in name {
    if at > 0 {
      fewest = if name[at - 1] is :number(_) and part is :number(_) { 1 } else { 0 }
      gap = if rng.chance(0.5) { " " } else { "\u{2800}\u{200b}" }
      text.add(gap.repeat(rng.between(fewest, 2)))
    }

    match part {
      :letter(letter) => text.add(if rng.chance(0.5) { unicode.upper(letter) } else { letter })
      :dash => text.push_char(any_dash[rng.below(any_dash.size)])
      :number(digits) =>
        text.add(["0", "０", "\u{660}"][rng.below(3)].repeat(rng.below(3)) + digits)
    }
  }

  text
}

test "names are two rolls exactly when their letters, dashes or numbers differ" (seed: u32) {
  var rng = random.new(seed), names = List<List<Part>>()
  for _ in 0..12 {
    var name = List.filled_by(1 + rng.below(3), _ => parts[rng.below(parts.size)])
    if name.all(part => part is :dash) { name.push(:letter("n")) }
    names.push(name)
  }

  for first in names {
    for second in names {
      (one, other) = (typed(first, edit rng), typed(second, edit rng))
      expect (taken_as(one, other) == :two_rolls) == (first != second)
    }
  }
}

test "a gap between digits counts, and so does a zero that doesn't lead other digits" {
  (first, second) = each(("1 2", "12"), ("0 7", "07"), ("1 02", "102"), ("N0", "N"), ("10", "1"))
  expect taken_as(first, second) == :two_rolls
}

test "no other gap or zero does" {
  (first, second) = each(("1 02", "1  2"), ("00", "0"), ("1.05", "1.5"), ("É", "E \u{301}"))
  expect taken_as(first, second) == :refused
}

test "names that read differently are different rolls" {
  name = each("Ecru 1", "Écru-1", "Écru 11", "生成 1")
  expect parse(two_rows("Écru 1", name)).map(roll => roll.name) == ["Écru 1", name]
}

test "so are names in different alphabets, even if they look alike" {
  name = each("\u{410}1", "\u{391}1")  // These begin with a Cyrillic A and a Greek Alpha.
  expect parse(two_rows("A1", name)).map(roll => roll.name) == ["A1", name]
}

test "a roll is found by just the names that the file would take for it" {
  measured = parse(header + "Écru 1,60,1,2,3")
  for name in retypings() + ["Ecru 1", "Écru", "Écru 11"] {
    if name.chars.any(char => char.is_unsafe_to_print()) { continue }  // No file has this name.
    is_one_roll = (parse(two_rows("Écru 1", name)).size == 1) catch _ { false }
    if is_one_roll {
      expect exact_names(measured, [name]).keys() == ["Écru 1"]
    } else {
      expect exact_names(measured, [name]) fails UnknownRoll { .. }
    }
  }
}

test "what can't be seen may be in the file's name, or in the one that's looked up" {
  measured = parse(two_rows("A", "E\u{301}cru\u{a0}1\u{200b}"))
  name = each("Écru 1", " Écru 1\r", "\u{202a}Écru 1\u{202c}")
  expect exact_names(measured, [name]).keys() == [measured[1].name]
}

test "a name needs something that can be seen" {
  for char in spaces() + chars_that_are("Default_Ignorable_Code_Point") {
    expected = if char is '\n' | '\r' {
      line_break_on(3)
    } else {
      "roll: can't be blank, on line 3"
    }

    expect problem_with(two_rows("A", "{char}")) == expected
  }
}

fn problem_with_name(name: Str) -> Text { problem_with(two_rows("A", name.replace(`"`, `""`))) }

test "marks alone aren't a name, but they are with a letter or digit of any alphabet" {
  lookalikes = "\u{2b9}\u{2ba}\u{2dd}\u{2ee}\u{30b}々ゝヽー`´^=+~|↑⬆"
  for mark in chars_that_are("Punctuation") + lookalikes.char_list() {
    // U+3164 is a letter that can't be seen.
    for name in ["{mark}", "{mark} {mark}", "-{mark}\u{3164}"] {
      expect problem_with_name(name) == "the roll name {name} has no letter or digit, on line 3"
    }

    for letter in "z7Жλ生ひبक٣〇Ⅷ①Ⓐ№ᵃ".chars {
      expect problem_with_name("{mark}{letter}") == "accepted"
    }
  }
}

test "a word for a total is refused however it's typed, but only as a whole name" {
  word = each("Total", "Totals", "Subtotal", "Grand Total", "Sum", "Average", "Avg", "Mean")
  spellings: List<Text> = [
    word,
    word.lower_ascii(),
    word.upper_ascii(),
    "\u{feff}{word[..1]}\u{ad}{word[1..]}",
    word.replace(" ", "\u{a0}\u{2800}").replace("a", "ａ"),
  ]
  for spelling in spellings {
    for ending in ["", ":", " :", "：", "\u{2800}", "\u{200b}:\u{2800}"] {
      expect problem_with_name(spelling + ending)
        == "{spelling}{ending} is a total or an average, not a roll, on line 3"
    }

    for name in ["{spelling} 2", "{spelling}:2", "{spelling}mer", "N {spelling}"] {
      expect problem_with_name(name) == "accepted"
    }
  }
}

test "other words for a total are rolls" {
  name = each("Sub-total", "Sub total", "GrandTotal", "Sums", "Grand", "Gesamt")
  expect problem_with_name(name) == "accepted"
}

test "a row is only ignored if all of it is empty" {
  expect problem_with("note,{header}torn,,,,,") == "roll: can't be blank, on line 2"
  expect parse("note,{header},A,50,1,2,3") == parse(header + "A,50,1,2,3")
}

test "one swatch with Y above 1.1 shows that its own roll has white at 100" {
  dark = header + "A,50,9,1.1,9\nB,50,1,0.5,1\n"
  expect parse(dark).map(roll => roll.is_nearly_black()) == [true, true]
  expect parse(dark + "B,50,1,1.101,1").map(roll => roll.is_nearly_black()) == [true, false]
}

test "a roll needs a name and a length" {
  expect problem_with(header + " ,50,1,2,3") == "roll: can't be blank, on line 2"
  expect problem_with(header + "\"A\nB\",50,1,2,3") == line_break_on(2)
  expect problem_with(header + "A\u{1b}B,50,1,2,3")
    == "roll: can't have control characters, on line 2"
  expect problem_with(header + "A,,1,2,3") == "the first row of roll A needs its yards, on line 2"
  expect problem_with(header + "A,{each("0", "-5", "1.234", "long")},1,2,3")
    .starts_with("yards: must be")
}

test "a reading that no fabric could give is refused" {
  reading = each("-0.01", "1000.01", "NaN", "inf", "1e999", "", "blue")
  expect problem_with(header + "A,50,1,{reading},3").starts_with("y: ")
}

const zeros: List<Text> = ["0", "0.000", "-0", "+0", "-0.0", ".0", "0.", "00", "0e5", " 0 ", `"0"`]

test "a swatch is refused if it's all zeros, however they're written, and taken if it isn't" {
  (before, line) = each(("", 2), ("A,50,1,2,3\n", 3), ("B,60,1,2,3\n\n", 4))
  expected = "a swatch of roll A reads 0, 0, 0, which no cloth does, on line {line}"
  numbers = zeros + ["0.001", "1e-300"]
  for x in numbers {
    for y in numbers {
      for z in numbers {
        expect problem_with("{header}{before}A,50,{x},{y},{z}\nA,50,4,5,6")
          == if zeros.has(x) and zeros.has(y) and zeros.has(z) { expected } else { "accepted" }
      }
    }
  }
}

test "lengths that can't be added up are refused" {
  expect problem_with(header + "A,90000000000000000,1,2,3\nB,90000000000000000,1,2,3")
    == "there are too many yards to add up, on line 3"
}

test "a file with no rolls, or without a column, is refused" {
  expect problem_with(each("", header)) == "there are no rolls"
  expect problem_with("roll,yards,X,Y\nA,50,1,2")
    == "z: there's no column with this name, on line 2"
  expect problem_with("roll,yards,X,Y,Z,x\nA,50,1,2,3,4")
    == "two columns have the same name, on line 1"
  expect problem_with(header + "A,50,1,2")
    == "a row has a different number of cells than the header, on line 2"
}

test "damaged input is read or refused, with no panic" (position: u16, new_byte: u8?) {
  var bytes = copy (header + "\"A\",50.25,11.5,12,1e1\nB,7,1,2,3\nA,,4,5,6\n").bytes
  at = Int(position) % bytes.size
  if new_byte is some(byte) { bytes[at] = byte } else { bytes.truncate(at) }
  _ = problem_with(bytes.utf8_lossy())
}

test "each roll gets the colors of its own readings" (rows: List<(u8, Xyz)>, white: Illuminant) {
  var text = header + "R0,1,1,2,3\n", taken = List<(u8, Xyz)>()
  for (number, xyz) in rows {
    line = "R{number % 4},{number % 4 + 1},{xyz.x},{xyz.y},{xyz.z}\n"
    if xyz.x + xyz.y + xyz.z == 0.0 {
      expect problem_with(text + line).contains("roll R{number % 4} reads 0, 0, 0")
    } else {
      text.add(line)
      taken.push((number, xyz))
    }
  }

  rolls = with_colors(parse(text), white)
  expect rolls.sum(roll => roll.swatches.size) == taken.size + 1
  for roll in rolls[1..] {
    own = taken.filter(row => "R{row.0 % 4}" == roll.name)
    expect roll.swatches == cielab.convert(own.map(row => row.1), white)
    expect roll.yards == Yards(own[0].0 % 4 + 1)
  }
}
