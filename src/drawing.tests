import ./sample

// Each figure as the table has it, alone or with a lock's mark.
fn whole_figures(app: App) -> Set<Text> {
  recipe = app.sheet.recipe
  texts = grid.layout(recipe).flat_map(row => row.map(spot => spot.text(recipe)))
  Set.of(texts + texts.map(text => text + "*"))
}

test "at any width, a figure is drawn whole or ends in an ellipsis" {
  var app = App.new(sample.starting_sheet())
  app.move(0, each(-4..=2))
  whole = whole_figures(app)
  for columns in 0..80 {
    var frame = Frame.new((columns, 20))
    draw_table(edit frame, app)
    drawn = frame.text().words().filter(word => word.bytes.any(byte => byte.is_digit()))
    expect drawn.filter(word => not whole.has(word) and not word.ends_with("…")) == []
  }
}
