import ./dye_run { header, parse }
import ./roll_names { retypings, two_rows }

test "a roll is found by just the names that the file would take for it" {
  measured = parse(header + "Écru 1,60,1,2,3")
  for name in retypings() + ["Ecru 1", "Écru", "Écru 11"] {
    if name.chars.any(char => char.is_unsafe_to_print()) { continue }  // No file has this name.
    is_one_roll = (parse(two_rows("Écru 1", name)).size == 1) catch _ { false }
    if is_one_roll {
      expect rolls_to_reserve(measured, [name]).keys() == ["Écru 1"]
    } else {
      expect rolls_to_reserve(measured, [name]) fails UnknownRoll { .. }
    }
  }
}

test "what can't be seen may be in the file's name, or in the one that's looked up" {
  measured = parse(two_rows("A", "E\u{301}cru\u{a0}1\u{200b}"))
  name = each("Écru 1", " Écru 1\r", "\u{202a}Écru 1\u{202c}")
  expect rolls_to_reserve(measured, [name]).keys() == [measured[1].name]
}
