// A Session runs the view with no terminal.
import ./sample

fn screen_after(keys: Str) -> Text {
  var app = App.new(sample.sourdough()), session = ui.Session.new((100, 24))
  session.send_keys(keys)
  session.render((edit provider) => with ui.View = edit provider { show(edit app) }).text()
}

// The line that starts with this heading, with single spaces between its words.
fn line_of(screen: Str, heading: Str) -> Text {
  line = screen.lines().first_where(each => each.trim().starts_with(heading))
  (line else panic("no {heading} in\n{screen}")).words().list().join(" ")
}

test "each ingredient has its grams in each stage, and its total" {
  expect line_of(screen_after(""), "Bread flour") == "Bread flour 100% · 600.0 4600.0 5200.0 85.49%"
  expect line_of(screen_after(""), "Salt") == "Salt · · · 120.0 120.0 2.00%"
}

test "each stage has its weight, flour, water and wetness" {
  screen = screen_after("")
  expect line_of(screen, "Earlier stages") == "Earlier stages · 1500.0"
  expect line_of(screen, "Weight") == "Weight 1700.0 10800.0"
  expect line_of(screen, "All flour") == "All flour 850.0 6000.0"
  expect line_of(screen, "Wetness") == "Wetness 100.0% 75.0%"
  expect line_of(screen, "Loaves") == "Loaves 12"
}
