// Looks up the rolls that --reserve names.
import ./dye_run { MeasuredRoll }
import ./roll_names { as_seen }

pub data UnknownRoll { name: Text }

// Returns the file's own spelling of each of these names. It fails at the first that no roll has.
pub fn rolls_to_reserve(measured: [MeasuredRoll], names: [Text]) -> Set<Text> {
  claim succeeds == every name in names {
    any roll in measured { as_seen(roll.name) == as_seen(name) }
  }

  claim if succeeds {
    every roll in measured {
      result.has(roll.name) == any name in names { as_seen(roll.name) == as_seen(name) }
    }
  }

  known = Set.of(measured.map(roll => as_seen(roll.name)))
  for name in names {
    if not known.has(as_seen(name)) { fail UnknownRoll { name } }
  }

  wanted = Set.of(names.map(as_seen))

  // Without this step, the second claim is only proved by a long search.
  prove every roll in measured {
    wanted.has(as_seen(roll.name)) == any name in names { as_seen(roll.name) == as_seen(name) }
  }

  Set.of(measured.map(roll => roll.name).filter(name => wanted.has(as_seen(name))))
}
