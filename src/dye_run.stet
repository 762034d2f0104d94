// Reads a dye run from CSV, which has a row for each swatch.
import csv
import unicode
import ./cielab { Tristimulus, Xyz }
import ./roll_names { Name, has_letter_or_digit, is_summary, key_of }
import ./rolls { Length, Yards }

// A roll as it was measured, before its readings are converted.
pub type MeasuredRoll {
  pub readonly name: Text,
  pub readonly yards: Length,
  pub readonly readings: List<Xyz>,
}
  // Every swatch reflected some light, so no roll is sorted on a reading that failed.
  claim every reading in @readings { reading.x > 0.0 or reading.y > 0.0 or reading.z > 0.0 }

  // A mark that stands for the row above is never taken for another roll.
  claim has_letter_or_digit(@name)

  // Nor is a row that sums up the others.
  claim not is_summary(@name)

pub fn MeasuredRoll.is_nearly_black(self) -> Bool {
  @readings.all(reading => reading.is_nearly_black())
}

pub data BadInput { message: Text }

data Row { roll: Name, yards: Length?, x: Tristimulus, y: Tristimulus, z: Tristimulus }
Row is csv.Csv

// Why a row is refused. `parse` adds its line.
data BadRow { problem: Text }

fn Row.checked_reading(self, name: Str) -> Xyz {
  reading = Xyz { x: @x, y: @y, z: @z }
  if reading.has_failed() {
    fail BadRow { problem: "a swatch of roll {name} reads 0, 0, 0, which no cloth does" }
  }

  reading
}

// Checks a roll's first row, and returns the length that it gives.
fn Row.check_as_first(self, name: Str) -> Length {
  if roll_names.problem_with_new(name) is some(problem) { fail BadRow { problem } }
  @yards else fail BadRow { problem: "the first row of roll {name} needs its yards" }
}

// A row that might be about another roll is refused, since a guess would lose or invent yardage.
fn Row.check_as_later(self, name: Str, roll: MeasuredRoll) {
  if roll_names.problem_with_repeated(roll.name, name) is some(problem) { fail BadRow { problem } }
  if @yards is some(yards) and yards != roll.yards {
    fail BadRow { problem: "roll {name} changes from {roll.yards} to {yards} yards" }
  }
}

// The rolls so far, by the keys of their names.
type Tally { rolls: Map<Text, MeasuredRoll> = Map(), yards: Yards = 0 }

fn Tally.add(edit self, row: Row) {
  name = unicode.trim(row.roll)
  key = key_of(name)
  reading = row.checked_reading(name)
  if edit @rolls.get(key) is some(roll) {
    row.check_as_later(name, roll)
    roll.readings.push(reading)
  } else {
    yards = row.check_as_first(name)
    @yards = checked_total(@yards, yards)
    @rolls[key] = MeasuredRoll { name, yards, readings: [reading] }
  }
}

// Every later sum of lengths is part of the tally's, so none of them can overflow.
fn checked_total(total: Yards, yards: Length) -> Yards {
  total.checked_add(yards) else fail BadRow { problem: "there are too many yards to add up" }
}

// A name may be repeated if its column is ignored. The reader allows that only of a blank name.
fn column_names(header: [Text]) -> List<Text> {
  names = header.map(name => name.trim().lower_ascii())
  var seen = Set<Text>(), repeated = Set<Text>()
  for name in names {
    if not seen.add(name) { repeated.add(name) }
  }

  names.map(name => {
    if repeated.has(name) and not csv.column_names<Row>().has(name) { "" } else { name }
  })
}

// A row is one line. CSV lets a quoted cell run on, but then two ditto marks would make one cell of
// all the rows between them.
fn cells_of(row: Str, line: Size) -> List<Text> {
  // This reader leaves a byte-order mark alone, as it should after the start of the file.
  var reader = csv.reader_with_blank_lines(row, ',')
  _ = reader.next() catch e {
    if e.kind is :unclosed_quote { fail broken_cell(line) }
    fail csv.ParseError { line, kind: e.kind }
  }

  if row.has('\r') { fail broken_cell(line) }  // The reader allows a CR by itself inside quotes.
  reader.row
}

fn broken_cell(line: Int) -> BadInput {
  BadInput {
    message: "a cell has a line break or isn't closed, on line {line} (a lone \" can cause this)",
  }
}

// Puts the header in the form that Row expects, and clears the empty rows, which a spreadsheet
// saves as lines of commas. Every row stays on its line, for the sake of messages.
fn tidied(text: Str) -> Text {
  var tidy = "", has_header = false
  for index, row in text.lines() {
    cells = cells_of(row, index + 1)
    if cells.all(cell => cell.is_blank()) {
      tidy.push('\n')
    } else {
      csv.add_exact_row(edit tidy, if has_header { cells } else { column_names(cells) }, ',', :lf)
      has_header = true
    }
  }

  tidy
}

// Returns the rolls in the order of their first rows.
pub fn parse(text: Str) -> List<MeasuredRoll> {
  var tally = Tally {}
  {
    tidy = tidied(text)
    var reader = csv.named_reader(tidy, ',')
    while reader.next() {
      row = reader.decode<Row>(csv.RecordOptions { trim_cells: true })
      tally.add(row) catch bad {
        fail BadInput { message: "{bad.problem}, on line {reader.line}" }
      }
    }
  } catch e {
    fail match e {
      BadInput(problem) => problem
      csv.ParseError(problem) => BadInput { message: "{problem}" }
      csv.RecordError(problem) => BadInput { message: "{problem}" }
    }
  }

  if tally.rolls.is_empty() { fail BadInput { message: "there are no rolls" } }
  tally.rolls.values()
}
