expect format(725, 1) == "72.5" and format(5, 2) == "0.05" and format(-3, 1) == "-0.3"
expect format_short(1000, 2) == "10" and format_short(1250, 2) == "12.5"
expect format_short(0, 1) == "0"

expect parse("72", 1, 1000) == 720 and parse(".5", 2, 1000) == 50 and parse("7.", 1, 1000) == 70
expect parse("072.500", 1, 1000) == 725 and parse("100", 1, 1000) == 1000
expect parse("-1", 1, 1000) fails :negative
expect parse("1.25", 1, 1000) fails :too_precise(1)

test "what isn't a plain number is refused" {
  expect parse(each("", ".", "1,200", "1e3", "1.2.3", "+4", "1.é"), 1, 1000) fails :not_a_number
  expect parse(each("100.1", "9".repeat(30)), 1, 1000) fails :too_large("100")
}

test "a number reads back" (count: u32, places: Places) {
  expect parse(each(format(count, places), format_short(count, places)), places, 1 << 32) == count
}
