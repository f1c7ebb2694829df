// The sums of 1234567890 are 285 and 232, which leave 10 and 1, so it has no
// label. Those of 4006381333 are 179 and 114, which leave 3 and 4.
const good = "400638133334"

expect problem(good) is none
expect problem("000000000000") is none
expect problem("400638133343") == :wrong_check_digits
expect problem("") == :too_short
expect problem("40063813333") == :too_short
expect problem("4006381333340") == :too_long
expect problem("400638133334 ") == :too_long
expect problem(" 400638133334") == :stray_character(1)
expect problem("4O06") == :stray_character(2)
expect problem("40063813333é") == :stray_character(12)

test "a serial number whose check digit would be 10 has no label" {
  for ending in 0..100 {
    expect problem("1234567890{ending.zero_pad(2)}") == :wrong_check_digits
  }

  expect problem("1234567890:1") == :stray_character(11)  // The character after '9'
}

test "three mistakes can cancel out" {
  expect problem("500638133345") is none  // `good`, with its first and last two digits changed
}
