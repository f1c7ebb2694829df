// Why a line number can be put together from a cached start and a table.
part of report

spec fn three_digits(n: Int) -> [u8] {
  require 0 <= n < 1000

  [u8('0' + n / 100), u8('0' + n / 10 % 10), u8('0' + n % 10)]
}

proof fn last_three_digits(number: Int) {
  require number >= 1000
  claim signed_decimal(number) == signed_decimal(number / 1000) + three_digits(number % 1000)
}
