// Cube roots from the GNU C library, which runs in a sandbox. cube_roots.c answers the port.
// Nothing is known about that code, so each of its answers is cubed before it's used.

pub port Libm {
  // Returns `cbrt` of each number. One call takes a whole list, since each crosses to a process.
  cbrt(numbers: [F64]) readonly -> List<F64>
}

pub type WrongAnswer = wrong_count(asked: Size, answered: Size) | wrong_root(number: F64, root: F64)

pub fn WrongAnswer.message(self) -> Text {
  match self {
    :wrong_count(asked, answered) => "the C library gave {answered} cube roots for {asked} numbers"
    :wrong_root(number, root) => "the C library gave {root} as the cube root of {number}"
  }
}

// glibc's cbrt may be off by 4 units in the last place, and cubing triples that. This allows about
// 45, which is still far below anything that a color reading can show.
const relative_error = 1e-14

// Floats below the smallest normal one lose their precision, so that much is always allowed.
fn cubes_to(root: F64, number: F64) -> Bool {
  (root * root * root - number).abs() <= number.abs() * relative_error + F64.smallest_normal()
}

// Returns the cube root of each number, in order. The numbers have to be finite.
pub fn checked(numbers: [F64]) -> List<F64> {
  claim if succeeds { result.size == numbers.size }
  claim if succeeds {
    every at in 0..numbers.size { cubes_to(result[at], numbers[at]) }
  }

  roots = Libm.cbrt(numbers)
  if roots.size != numbers.size { fail WrongAnswer.wrong_count(numbers.size, roots.size) }
  for at, number in numbers {
    if not cubes_to(roots[at], number) { fail WrongAnswer.wrong_root(number, roots[at]) }
  }

  roots
}
