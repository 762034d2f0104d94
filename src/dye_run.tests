pub const header = "roll,yards,X,Y,Z\n"

pub fn problem_with(text: Str) -> Text {
  _ = parse(text) catch e { return e.message }
  "accepted"
}

pub fn line_break_on(line: Int) -> Text {
  "a cell has a line break or isn't closed, on line {line} (a lone \" can cause this)"
}

test "a roll's rows needn't be together, or repeat its length" {
  expect parse(header + "B,50.5,1,2,3\nA,40,4,5,6\nB,,7,8,9\nB,50.50,0,0,1000\n") == [
    MeasuredRoll {
      name: "B",
      yards: 50.5,
      readings: [
        Xyz { x: 1.0, y: 2.0, z: 3.0 },
        Xyz { x: 7.0, y: 8.0, z: 9.0 },
        Xyz { x: 0.0, y: 0.0, z: 1000.0 },
      ],
    },
    MeasuredRoll { name: "A", yards: 40, readings: [Xyz { x: 4.0, y: 5.0, z: 6.0 }] },
  ]
}

test "a spreadsheet's export is read" {
  expect parse("\u{feff}Z, Y ,X,Where,Roll,Yards\r\n3, 2 ,1,head,\"Vat 2, A \", 40\r\n,,,,,\r\n")
    == [MeasuredRoll { name: "Vat 2, A", yards: 40, readings: [Xyz { x: 1.0, y: 2.0, z: 3.0 }] }]
}

test "other columns are ignored, even if they share a name" {
  others = each("note,note", "Note, note", ",")
  expect parse("roll,yards,{others},X,Y,Z\nA,50,head,7,1,2,3") == parse(header + "A,50,1,2,3")
}

test "an empty row is ignored wherever it is, and still counts as a line" {
  empty = each("", "  ", ",", ",,,,", " ,\"\",,,,,") + each("\n", "\r\n")
  text = "{empty}{header}{empty}A,50,1,2,3\n{empty}"
  expect parse(text) == parse(header + "A,50,1,2,3")
  expect problem_with(text + "A,60,1,2,3") == "roll A changes from 50.00 to 60.00 yards, on line 6"
}

test "a row is only ignored if all of it is empty" {
  expect problem_with("note,{header}torn,,,,,") == "roll: can't be blank, on line 2"
  expect parse("note,{header},A,50,1,2,3") == parse(header + "A,50,1,2,3")
}

test "a note of two lines is refused before the rows after it are read" {
  expect problem_with("roll,yards,X,Y,Z,note\nA,50,1,2,3,\"torn,\nmended\"\n,\nB,,1,2,3,")
    == line_break_on(2)
}

// What might be typed in a column of notes, whether or not it's good CSV.
const notes: List<Text> = [
  "",
  "x",
  `"`,
  `""`,
  `"""`,
  `""""`,
  `"x`,
  `x"`,
  `"x"`,
  `","`,
  `",`,
  `,"`,
  ` "`,
]

test "every line is a swatch of its roll, or else the file is refused" {
  is_note_first = each(false, true)
  ending = each("\n", "\r\n", "\r")
  for top in notes {
    for middle in notes {
      for bottom in notes {
        lines = [("roll,yards,X,Y,Z", top), ("A,50,1,2,3", middle), ("B,60,4,5,6", bottom)].map(
          ((cells, note)) => if is_note_first { "{note},{cells}" } else { "{cells},{note}" }
        )
        last = if is_note_first { ",A,,7,8,9" } else { "A,,7,8,9," }
        rolls = parse(lines.join(ending) + "\n" + last) catch _ { continue }
        expect rolls == parse(header + "A,50,1,2,3\nB,60,4,5,6\nA,,7,8,9")
      }
    }
  }
}

// The header, a swatch, an empty row and another swatch, with one cell retyped.
fn with_cell(row: Size, column: Size, retype: fn(Str) -> Text) -> Text {
  var rows = ["roll,yards,X,Y,Z,note", "A,50,1,2,3,torn", ",,,,,", "B,60,4,5,6,"].map(
    line => line.split(',').map(cell => "{cell}")
  )
  rows[row][column] = retype(rows[row][column])
  rows.map(cells => cells.join(",") + "\n").join("")
}

test "a line break in any cell is refused, on the line where that cell starts" {
  (row, column, gap) = (each(0..4), each(0..6), each("\n", "\r\n", "\r", "\n\n"))
  expect problem_with(with_cell(row, column, cell => "\"{cell}{gap}\"")) == line_break_on(row + 1)
  expect problem_with(with_cell(row, column, cell => "\"{gap}{cell}\"")) == line_break_on(row + 1)
}

test "a lone quote is refused, whether or not a later quote closes it" {
  (row, column) = (each(0..4), each(0..6))
  later = each("", `C,70,7,8,9,"`, `C,70,7,8,9,"wet"`, "C,70,7,8,9,\"\nD,80,7,8,9,\"\n")
  expect problem_with(with_cell(row, column, _ => `"`) + later) == line_break_on(row + 1)
}

test "other mistakes in the CSV keep their own messages and lines" {
  (row, message) = each(
    (`A,50,1,2,3"`, "an unquoted cell contains a quote"),
    (`"A"B,50,1,2,3`, "there's text after a cell's closing quote"),
    ("A,50,1,2,3\rB,60,4,5,6", "a CR isn't followed by an LF"),
  )
  expect problem_with("{header}\n{row}\n").starts_with("{message}, on line 3")
}

test "any cell may be quoted on one line" {
  expect parse(with_cell(each(0..4), each(0..6), cell => "\"{cell}\""))
    == parse(header + "A,50,1,2,3\nB,60,4,5,6")
}

test "a roll needs a name and a length" {
  expect problem_with(header + " ,50,1,2,3") == "roll: can't be blank, on line 2"
  expect problem_with(header + "\"A\nB\",50,1,2,3") == line_break_on(2)
  expect problem_with(header + "A\u{1b}B,50,1,2,3")
    == "roll: can't have control characters, on line 2"
  expect problem_with(header + "A,,1,2,3") == "the first row of roll A needs its yards, on line 2"
  expect problem_with(header + "A,{each("0", "-5", "1.234", "long")},1,2,3")
    .starts_with("yards: must be")
}

test "a roll with two lengths is refused" {
  expect problem_with(header + "A,50,1,2,3\nA,60,1,2,3")
    == "roll A changes from 50.00 to 60.00 yards, on line 3"
  expect problem_with(header + "A,50,1,2,3\nA,49.99,1,2,3")
    == "roll A changes from 50.00 to 49.99 yards, on line 3"
}

test "lengths that can't be added up are refused" {
  expect problem_with(header + "A,90000000000000000,1,2,3\nB,90000000000000000,1,2,3")
    == "there are too many yards to add up, on line 3"
}

test "a reading that no fabric could give is refused" {
  reading = each("-0.01", "1000.01", "NaN", "inf", "1e999", "", "blue")
  expect problem_with(header + "A,50,1,{reading},3").starts_with("y: ")
}

const zeros: List<Text> = ["0", "0.000", "-0", "+0", "-0.0", ".0", "0.", "00", "0e5", " 0 ", `"0"`]

test "a swatch is refused if it's all zeros, however they're written, and taken if it isn't" {
  (before, line) = each(("", 2), ("A,50,1,2,3\n", 3), ("B,60,1,2,3\n\n", 4))
  expected = "a swatch of roll A reads 0, 0, 0, which no cloth does, on line {line}"
  numbers = zeros + ["0.001", "1e-300"]
  for x in numbers {
    for y in numbers {
      for z in numbers {
        expect problem_with("{header}{before}A,50,{x},{y},{z}\nA,50,4,5,6")
          == if zeros.has(x) and zeros.has(y) and zeros.has(z) { expected } else { "accepted" }
      }
    }
  }
}

test "one swatch with Y above 1.1 shows that its own roll has white at 100" {
  dark = header + "A,50,9,1.1,9\nB,50,1,0.5,1\n"
  expect parse(dark).map(roll => roll.is_nearly_black()) == [true, true]
  expect parse(dark + "B,50,1,1.101,1").map(roll => roll.is_nearly_black()) == [true, false]
}

test "a file with no rolls, or without a column, is refused" {
  expect problem_with(each("", header)) == "there are no rolls"
  expect problem_with("roll,yards,X,Y\nA,50,1,2")
    == "z: there's no column with this name, on line 2"
  expect problem_with("roll,yards,X,Y,Z,x\nA,50,1,2,3,4")
    == "two columns have the same name, on line 1"
  expect problem_with(header + "A,50,1,2")
    == "a row has a different number of cells than the header, on line 2"
}

test "damaged input is read or refused, with no panic" (position: u16, new_byte: u8?) {
  var bytes = copy (header + "\"A\",50.25,11.5,12,1e1\nB,7,1,2,3\nA,,4,5,6\n").bytes
  at = Int(position) % bytes.size
  if new_byte is some(byte) { bytes[at] = byte } else { bytes.truncate(at) }
  _ = problem_with(bytes.utf8_lossy())
}
