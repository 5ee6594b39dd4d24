// What the screen shows, and what each key does.
import extra/term_ui as ui
import extra/tui { Frame, Style }
import ./app { App }
import ./grid

// This runs again after every key, so the state only changes inside a handler.
pub fn show(edit app: App) {
  ui.label(app.recipe.title, style: Style { bold: true })
  ui.canvas((edit frame) => draw_table(edit frame, app))
  if ui.is_pressed(:char('q'), help: "quit") { ui.quit() }
  ui.key_help()
}

fn draw_table(edit frame: Frame, app: App) {
  for y, row in grid.layout(app.recipe) {
    for x, spot in row {
      text = spot.text(app.recipe)
      frame.put(
        if x == 0 { 0 } else { x * 12 + 2 },
        y,
        if x == 0 { text } else { text.pad_start(12) },
        Style {},
      )
    }
  }
}
