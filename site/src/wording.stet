// How the page words its numbers.

// With a true minus sign, which is wider than a hyphen.
pub fn signed(number: Int) -> Text {
  if number < 0 { "−{-number}" } else { "{number}" }
}
