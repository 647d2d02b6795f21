// The numbers that budgets and forecasts are written in.

// Whole requests per second.
pub type Rate = Int where it >= 0

pub type Weight = Int where it >= 1

pub type Percent = Int where 0 <= it <= 100

// Reads a whole number such as 12000 or 12_000. Returns none if it's malformed or too large.
pub fn parse_rate(text: Str) -> Rate? {
  claim result == rate_in(text)

  if text.split('_').any(group => group.is_empty()) { return none }
  Rate.of(try text.replace("_", "").parse_digits(10))
}

// The number that some digits spell, if they have only single underscores between them.
pub spec fn rate_in(word: [u8]) -> Rate? {
  if any group in word.parts('_') { group.is_empty() } { return none }
  Rate.of(try word.replace("_", "").parse_digits(10))
}

expect parse_rate("0") == 0 and parse_rate("12_000") == 12_000
expect parse_rate("9223372036854775807") == Int.max_value()

test "anything but digits with underscores between them is refused" {
  text = each("", "_1", "1_", "1__0", "-1", "+1", "1.5", "1,000", "10k", "9223372036854775808")
  expect parse_rate(text) is none
}
