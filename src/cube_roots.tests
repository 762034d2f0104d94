// These tests call the real C library, in its sandbox, unless they set its answer.

test "roots come back in order" {
  // glibc doesn't round correctly: its root of 0.125 is one step below 0.5.
  expect checked([8.0, 0.0, 1.0, 0.125]).map(root => root.round_to(15)) == [2.0, 0.0, 1.0, 0.5]
  expect checked([]).is_empty()
}

test "the library's root of any finite number passes the check" (numbers: List<F64>) {
  // A reading that isn't finite is refused when it's read.
  finite = numbers.filter(number => number.is_finite())
  expect checked(finite).size == finite.size
}

test "the library's roots pass the check across the range of readings" {
  numbers = List.filled_by(200_000, step => F64(step) / 7_001.0)
  expect checked(numbers).size == numbers.size
}

test "a wrong root is refused" {
  wrong = each(3.000000000001, 2.999999999999, -3.0, 0.0, 1e200, F64.infinity(), F64.nan())
  Libm.cbrt.answer_next([2.0, wrong])
  expect checked([8.0, 27.0]) fails :wrong_root(_, _)
}

// The claims use `cubes_to` too, so only a test can notice if it's loosened.
test "the check allows one part in 10^14, for the darkest readings as for the lightest" {
  root = each(2.0, 0.25, 0.001, 1e-30)
  number = root * root * root
  direction = each(1.0, -1.0)

  // Cubing triples an error.
  Libm.cbrt.answer_next([root * (1.0 + direction * 0.25e-14)])
  expect checked([number]) succeeds
  Libm.cbrt.answer_next([root * (1.0 + direction * 0.4e-14)])
  expect checked([number]) fails :wrong_root(_, _)
}

test "roots in the wrong order are refused" {
  Libm.cbrt.answer_next([3.0, 2.0])
  expect checked([8.0, 27.0]) fails :wrong_root(_, _)
}

test "too few or too many roots are refused" {
  count = each(0, 1, 3)
  Libm.cbrt.answer_next(List.filled(count, 2.0))
  expect checked([8.0, 8.0]) fails :wrong_count(2, _)
}

expect WrongAnswer.wrong_count(6, 3).message() == "the C library gave 3 cube roots for 6 numbers"
