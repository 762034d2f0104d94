// These tests call the real C library, in its sandbox, unless they set its answer.

test "roots come back in order" {
  // glibc doesn't round correctly: its root of 0.125 is one step below 0.5.
  expect checked([8.0, 0.0, 1.0, 0.125]).map(root => root.round_to(15)) == [2.0, 0.0, 1.0, 0.5]
  expect checked([]).is_empty()
}

test "the library's root of any finite number passes the check" (numbers: List<F64>) {
  // A reading that isn't finite is refused when it's read.
  finite = numbers.filter(number => number.is_finite())
  expect checked(finite).size == finite.size
}

test "so do its roots across the range of readings" {
  numbers = List.filled_by(200_000, step => F64(step) / 7_001.0)
  expect checked(numbers).size == numbers.size
}

test "a wrong root is refused" {
  wrong = each(3.000000000001, 2.999999999999, -3.0, 0.0, 1e200, F64.infinity(), F64.nan())
  Libm.cbrt.answer_next([2.0, wrong])
  expect checked([8.0, 27.0]) fails :wrong_root(_, _)
}

test "roots in the wrong order are refused" {
  Libm.cbrt.answer_next([3.0, 2.0])
  expect checked([8.0, 27.0]) fails :wrong_root(_, _)
}

test "too few or too many roots are refused" {
  count = each(0, 1, 3)
  Libm.cbrt.answer_next(List.filled(count, 2.0))
  expect checked([8.0, 8.0]) fails :wrong_count(2, _)
}
