import ./cielab { Xyz }
import ./dye_run { header, parse, problem_with }
import ./rolls { Yards }

test "each roll gets the colors of its own readings" (rows: List<(u8, Xyz)>, white: Illuminant) {
  var text = header + "R0,1,1,2,3\n", taken = List<(u8, Xyz)>()
  for (number, xyz) in rows {
    line = "R{number % 4},{number % 4 + 1},{xyz.x},{xyz.y},{xyz.z}\n"
    if xyz.x + xyz.y + xyz.z == 0.0 {
      expect problem_with(text + line).contains("roll R{number % 4} reads 0, 0, 0")
    } else {
      text.add(line)
      taken.push((number, xyz))
    }
  }

  rolls = with_colors(parse(text), white)
  expect rolls.sum(roll => roll.swatches.size) == taken.size + 1
  for roll in rolls[1..] {
    own = taken.filter(row => "R{row.0 % 4}" == roll.name)
    expect roll.swatches == cielab.convert(own.map(row => row.1), white)
    expect roll.yards == Yards(own[0].0 % 4 + 1)
  }
}
