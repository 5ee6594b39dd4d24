// Numbers with a fixed count of decimal places, as the baker reads and types them. Each is held as
// a count of its last place, so 72.5 with one place is 725.

pub type Places = Int where 1 <= it <= 2

pub fn format(count: Int, places: Places) -> Text {
  one = 10.pow(places)
  sign = if count < 0 { "-" } else { "" }
  "{sign}{count.abs() / one}.{(count.abs() % one).zero_pad(places)}"
}

// A count of tenths as a baker would write it, such as 72.5 or 100.
pub spec fn written_tenths(count: Int) -> [u8] {
  sign = if count < 0 { "-" } else { "" }
  whole = sign + signed_decimal(count.abs() / 10)
  if count % 10 == 0 { whole } else { whole + "." + signed_decimal(count.abs() % 10) }
}

// The same as `format`, without zeros after the point.
pub fn format_short(count: Int, places: Places) -> Text {
  claim if places == 1 { result == written_tenths(count) }

  one = if places == 1 { 10 } else { 100 }
  if count % one == 0 { return "{count / one}" }
  if count % 10 == 0 { format(count / 10, 1) } else { format(count, places) }
}

pub type Problem = not_a_number | negative | too_precise(Places) | too_large(Text)

pub fn Problem.message(self) -> Text {
  match self {
    :not_a_number => "Type a number, such as 72.5."
    :negative => "Nothing in a recipe can be negative."
    :too_precise(places) =>
      "That figure has only {places.with_noun("decimal place", "decimal places")}."
    :too_large(limit) => "That figure can't be more than {limit}."
  }
}

// Reads a number from 0 to `max_count`.
pub fn parse(text: Str, places: Places, max_count: Size) -> Int {
  claim if succeeds { 0 <= result <= max_count }

  if text.starts_with("-") { fail Problem.negative }
  (whole, after_point) = text.cut('.')
  fraction = after_point else ""
  if (whole.is_empty() and fraction.is_empty())
      or not (whole + fraction).bytes.all(byte => byte.is_digit()) {
    fail Problem.not_a_number
  }

  padded = fraction.pad_end(places, '0')
  if padded.bytes[places..].any(digit => digit != '0') { fail Problem.too_precise(places) }
  if (whole + padded[..places]).to_int() is some(count) and 0 <= count <= max_count { return count }
  fail Problem.too_large(format_short(max_count, places))
}
