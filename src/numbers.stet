// Numbers with a fixed count of decimal places, as the baker reads and types them. Each is held as
// a count of its last place, so 72.5 with one place is 725.

pub type Places = Int where 1 <= it <= 2

pub fn format(count: Int, places: Places) -> Text {
  one = 10.pow(places)
  sign = if count < 0 { "-" } else { "" }
  "{sign}{count.abs() / one}.{(count.abs() % one).zero_pad(places)}"
}

// The same, without zeros after the point.
pub fn format_short(count: Int, places: Places) -> Text {
  var text = format(count, places)
  while text.ends_with("0") { text.truncate(text.size - 1) }
  text.trim_suffix(".")
}

expect format(725, 1) == "72.5" and format(5, 2) == "0.05" and format(-3, 1) == "-0.3"
expect format_short(1000, 2) == "10" and format_short(1250, 2) == "12.5"
expect format_short(0, 1) == "0"
