// What the screen shows, and what each key does.
import extra/term_ui as ui
import extra/tui { Key, Style }
import ./app { App, Question }
import ./cards
import ./drawing
import ./hints
import ./recipe { Name, Recipe }

const page_rows = 10
const alarm = Style { color: :red, bold: true }

const moves: List<(Key, Int, Int)> = [
  (:up, -1, 0),
  (:down, 1, 0),
  (:left, 0, -1),
  (:right, 0, 1),
  (:char('k'), -1, 0),
  (:char('j'), 1, 0),
  (:char('h'), 0, -1),
  (:char('l'), 0, 1),
  (:page_up, -page_rows, 0),
  (:page_down, page_rows, 0),
]

const key_list = """
  Keys

  Arrows, h j k l   move, as do Home, Page Up and Page Down
  w, n              go to the dough's wetness, or the number of loaves
  0 to 9            overtype a figure. Enter rebalances, and Esc cancels
  Space             lock or unlock a figure
  Enter             rename an ingredient or a stage, or pick where a stage goes
  a, s              add an ingredient, or a stage
  x, Delete         empty a cell, or remove an ingredient or a stage
  f                 fill the dough's mixer with whole loaves, in each load
  t                 change the title
  u, r              undo, redo
  c                 see the weighing cards
  p                 print the cards and quit
  q                 quit

  Marks

  *                 locked
  !                 a lock that stopped the last change
  ·                 empty, and stays so until you type in it
  cyan              moved by the last change
  """

// This runs again after every key, so the state only changes inside a handler.
pub fn show(edit app: App) {
  stop_rerouting_on_other_keys(edit app)
  if app.save_failure is some(reason) { ui.text(" Not saved: {reason}", style: alarm) }
  match app.page {
    :table => table_page(edit app)
    :cards => text_page(edit app, "cards", cards.text(app.sheet.recipe))
    :keys => text_page(edit app, "keys", key_list)
  }
}

// Any key but Enter ends a run of Enters, even one that does nothing. So this sees each key ahead
// of the handlers, and then passes it on.
fn stop_rerouting_on_other_keys(edit app: App) {
  ui.intercept_keys(event => {
    if event is not :key(:enter, _) { app.stop_rerouting() }
    false
  })
}

fn text_page(edit app: App, name: Str, text: Str) {
  lines = text.lines()
  ui.scroll_list(name, lines.size, at => ui.label(" {lines[at]}"))
  ui.column(padding: (1, 0), () => {
    if ui.is_pressed(:char('j')) { ui.scroll_by(name, 1) }
    if ui.is_pressed(:char('k')) { ui.scroll_by(name, -1) }
    if ui.is_pressed(:escape, help: "back")
        or ui.is_pressed(:char('c'))
        or ui.is_pressed(:char('?')) {
      app.page = :table
    }

    leaving_keys(edit app, print_help: "print the cards and quit")
    ui.key_help()
  })
}

fn leaving_keys(edit app: App, print_help: Str) {
  if ui.is_pressed(:char('p'), help: print_help) {
    app.prints_on_exit = true
    ui.quit()
  }

  if ui.is_pressed(:char('q'), help: "quit") { ui.quit() }
}

fn table_page(edit app: App) {
  ui.label(" {app.sheet.recipe.title}", style: Style { bold: true, color: :green })
  ui.canvas((edit frame) => drawing.draw_table(edit frame, app))
  ui.column(padding: (1, 0), () => {
    match app.notice {
      some(:done(text)) => ui.text(text)
      some(:refused(text)) => ui.text(text, style: alarm)
      none => ui.text(hints.about(app.spot(), app.sheet.recipe))
    }

    if app.prompt is none { table_keys(edit app) } else { prompt_line(edit app) }
    ui.key_help()
  })
}

fn table_keys(edit app: App) {
  for (key, down, right) in moves {
    if ui.is_pressed(key) { app.move(down, right) }
  }

  if ui.is_pressed(:escape) { app.cancel() }
  if ui.is_pressed(:home) { app.move(0, -app.column) }
  if ui.is_pressed(:char('w')) { app.go_to(:figure(:wetness(app.sheet.recipe.dough()))) }
  if ui.is_pressed(:char('n')) { app.go_to(:figure(:loaves)) }
  for char in "0123456789.-".chars {
    if ui.is_pressed(:char(char)) { app.start_typing("{char}") }
  }

  if ui.is_pressed(:enter, help: "type") { app.open() }
  if ui.is_pressed(:char(' '), help: "lock") { app.toggle_lock() }
  if ui.is_pressed(:char('a'), help: "add") { app.ask_new_ingredient() }
  if ui.is_pressed(:char('s'), help: "stage") { app.ask_new_stage() }
  if ui.is_pressed(:char('f')) { app.fill_mixer() }
  if ui.is_pressed(:char('t')) { app.ask_title() }
  if ui.is_pressed(:char('x')) or ui.is_pressed(:delete) { app.remove() }
  if ui.is_pressed(:char('u'), help: "undo") { app.undo() }
  if ui.is_pressed(:char('r')) { app.redo() }
  if ui.is_pressed(:char('c'), help: "cards") { app.page = :cards }
  if ui.is_pressed(:char('?'), help: "keys") { app.page = :keys }
  leaving_keys(edit app, print_help: "")
}

// The longest number is "10000000.0 g", with a gap before it and the cursor after it.
const answer_columns = 14

fn prompt_line(edit app: App) {
  edit prompt = app.prompt else return
  var is_submitted = false
  ui.with_size(height: :fixed(1), (columns, _) => ui.row(gap: 1, () => {
    label = fitted_label(prompt.question, app.sheet.recipe, max(columns - answer_columns, 0))
    ui.label(label, style: Style { bold: true })
    is_submitted = ui.text_input("answer", edit prompt.answer)
  }))

  if is_submitted { app.submit() }
  if ui.is_pressed(:escape, help: "cancel") { app.cancel() }
}

// Shortens the longest names first, so that the label still says which figure it's for.
fn fitted_label(question: Question, take recipe: Recipe, room: Size) -> Text {
  for width in reverse 1..room {
    if tui.display_width(question.label(recipe)) <= room { break }
    for edit each in recipe.ingredients { each.name = shortened(each.name, width) }
    for edit each in recipe.stages { each.name = shortened(each.name, width) }
  }

  tui.truncate(question.label(recipe), room)
}

fn shortened(name: Name, width: Size) -> Name {
  Name.of(tui.truncate(name, width)) else panic("an ellipsis is printable, and isn't blank")
}
