// A Session runs the view with no terminal.
import ./sample

fn screen_after(keys: Str) -> Text {
  var app = App.new(sample.sourdough()), session = ui.Session.new((80, 24))
  session.send_keys(keys)
  session.render((edit provider) => with ui.View = edit provider { show(edit app) }).text()
}

// The line that starts with this heading, with single spaces between its words.
fn line_of(screen: Str, heading: Str) -> Text {
  line = screen.lines().first_where(each => each.trim().starts_with(heading))
  (line else panic("no {heading} in\n{screen}")).words().list().join(" ")
}

test "each ingredient has its grams in each stage, and its total" {
  expect line_of(screen_after(""), "Bread flour") == "Bread flour 600.0 4600.0 5200.0"
  expect line_of(screen_after(""), "Salt") == "Salt · 120.0 120.0"
}
