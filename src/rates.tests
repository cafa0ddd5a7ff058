test "a tie is rounded away from zero" {
  expect change(100, 100.005) == 0.01 and change(100, 99.995) == -0.01
  expect change(100, 100.004999) == 0 and change(100, 99.995001) == 0
}

test "the widest changes fit" {
  expect change(0.01, 1_000_000_000) == 9_999_999_999_900
  expect change(1_000_000_000, 0.01) == -100
}
