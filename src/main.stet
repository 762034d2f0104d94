// shadelots FILE --tolerance DELTA_E --min-lot YARDS
//
// Reads a dye run's swatch readings, and prints the lots that can be sold together.
import cli
import io
import system
import ./ciede2000 { DeltaE }
import ./cielab { Illuminant, Xyz }
import ./conversion
import ./cube_roots
import ./dye_run { MeasuredRoll }
import ./plan { Terms }
import ./report
import ./reserving { UnknownRoll, rolls_to_reserve }
import ./rolls { Yards }
import ./sorter
import ./standard { Standard }

// The C library is only reached through the function that checks its answers.
claim never uses cube_roots.Libm except [cube_roots.checked]

type Tolerance = DeltaE where it >= 0, "can't be negative"
type MinLot = Yards where it >= 0, "can't be negative"
type Reading = Xyz where not it.has_failed(), "can't be all zero"

// Groups dyed rolls into lots that match closely enough to sell together.
data Options {
  file: cli.FileOrDash,  // CSV with the columns roll, yards, X, Y and Z, or - for standard input
  tolerance: Tolerance,  // the most that two rolls in a lot may differ, by CIEDE2000
  min_lot: MinLot,  // the smallest lot that the buyer accepts
  swatch_tolerance: Tolerance?,  // a tighter limit for one roll's own swatches
  standard: Reading?,  // the reading of the buyer's approved swatch, under the same light
  standard_tolerance: Tolerance?,  // the most that a roll may differ from it, if not the tolerance
  reserve: List<Text>,  // the whole name of a roll to keep out of the lots
  illuminant: Illuminant = :d65_10,  // the light and observer of the readings
}
  where (swatch_tolerance else tolerance) <= tolerance, "--swatch-tolerance is above --tolerance",
    standard is not none or standard_tolerance is none, "--standard-tolerance needs --standard"

Options is cli.Cli {
  file as "FILE",
  tolerance as "-t --tolerance DELTA_E",
  min_lot as "-m --min-lot YARDS",
  swatch_tolerance as "--swatch-tolerance DELTA_E",
  standard as "--standard X,Y,Z",
  standard_tolerance as "--standard-tolerance DELTA_E",
  reserve as "--reserve ROLL",
  illuminant as "--illuminant"
}

fn Options.terms(self, take reserved: Set<Text>) -> Terms {
  Terms {
    tolerance: @tolerance,
    swatch_tolerance: @swatch_tolerance else @tolerance,
    min_lot: @min_lot,
    standard: @standard.map(reading => Standard {
      color: cielab.convert([reading], @illuminant)[0],
      tolerance: @standard_tolerance else @tolerance,
    }),
    reserved,
  }
}

fn read_rolls(file: cli.FileOrDash) -> List<MeasuredRoll> {
  bytes = io.reader_or_stdin(file.path()).read_all()
  dye_run.parse(bytes.utf8() else fail dye_run.BadInput { message: "the input isn't UTF-8" })
}

fn warn_of_nearly_black(measured: [MeasuredRoll], standard: Xyz?) {
  dark = measured.filter(roll => roll.is_nearly_black())
  if dark.size == measured.size {
    Log.line("shadelots: warning: every swatch is nearly black. Is white Y = 100 in this file?")
  } else if not dark.is_empty() {
    names = system.unquoted_line(dark.map(roll => roll.name).join(", "))
    Log.line(
      "shadelots: warning: these rolls are nearly black: {names}. Is white Y = 100 in their rows?"
    )
  }

  if standard is some(reading) and reading.is_nearly_black() {
    Log.line("shadelots: warning: the standard is nearly black. Is white Y = 100 in its reading?")
  }
}

fn run(options: Options) -> Text {
  measured = read_rolls(options.file)
  reserved = rolls_to_reserve(measured, options.reserve)
  warn_of_nearly_black(measured, options.standard)
  rolls = conversion.with_colors(measured, options.illuminant)
  report.text(sorter.sort_rolls(rolls, options.terms(reserved)), options.illuminant)
}

fn complain(exit_code: u8, message: Str) -> u8 {
  io.report(exit_code, "shadelots: {system.unquoted_line(message)}")
}

fn main() -> u8 {
  options = cli.read<Options>("shadelots") catch e { return cli.report(e) }
  text = run(options) catch e {
    return match e {
      dye_run.BadInput(problem) => complain(1, problem.message)
      UnknownRoll(unknown) => complain(2, "--reserve: no roll is named \"{unknown.name}\"")
      io.Error(problem) => complain(2, "{problem}")
      cube_roots.WrongAnswer(wrong) => complain(4, "{wrong.message()}, so nothing was sorted")
    }
  }

  io.with_stdout(print => print(text)) catch e {
    return complain(3, "the report is incomplete: {e}")
  }

  0
}
