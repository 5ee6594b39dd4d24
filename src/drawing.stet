// Draws the table, scrolled so that the cursor is in sight.
import extra/tui { Frame, Style }
import ./app { App }
import ./grid { Spot }

const max_name_width = 24
const least_stage_width = 7

// A space before each spot, and a mark such as a lock's after it.
const margins = 2

const faint = Style { dim: true }

pub fn draw_table(edit frame: Frame, app: App) {
  recipe = app.sheet.recipe
  spots = grid.layout(recipe)
  texts = spots.map(row => row.map(spot => tui.truncate(spot.text(recipe), max_name_width)))
  widths = List.filled_by(spots[0].size, column => {
    widest = texts.map(row => tui.display_width(row[column])).max() else 0
    margins + if spots[0][column] is :stage(_) { max(widest, least_stage_width) } else { widest }
  })

  // The headings stay put. Below them, a rule takes a line after the last ingredient.
  rule_line = recipe.ingredients.size + 1
  cursor_line = if app.row < rule_line { app.row } else { app.row + 1 }
  hidden_lines = (cursor_line - frame.rows / 2).clamp(0, max(spots.size + 1 - frame.rows, 0))
  first_column = first_column_shown(widths, app.column, frame.columns)

  for y in 0..min(frame.rows, spots.size + 1) {
    line = if y == 0 { 0 } else { y + hidden_lines }
    if line == rule_line {
      frame.put(1, y, "─".repeat(widths[0] + widths[first_column..].sum() - margins), faint)
      continue
    }

    row = if line < rule_line { line } else { line - 1 }
    var x = 0
    for column, spot in spots[row] {
      if 0 < column < first_column { continue }

      // The edge of the screen would make 240.0 read as 24. So a column that doesn't fit is left
      // out, unless it's the only one.
      room = max(frame.columns - x, 0)
      if column > first_column and widths[column] > room { break }

      (mark, style) = look(app, spot)
      padding = " ".repeat(widths[column] - margins - tui.display_width(texts[row][column]))
      text = if column == 0 { texts[row][column] + padding } else { padding + texts[row][column] }
      frame.put(x, y, tui.truncate(" {text}{mark}", room), Style {
        ..style,
        reverse: (row, column) == (app.row, app.column),
      })

      x += widths[column]
    }
  }

  // Arrows at the edges say where there's more.
  if first_column > 1 { frame.put(widths[0], 0, "<", faint) }
  if widths[0] + widths[first_column..].sum() > frame.columns {
    frame.put(frame.columns - 1, 0, ">", faint)
  }

  if hidden_lines > 0 { frame.put(0, 1, "↑", faint) }
  if hidden_lines + frame.rows <= spots.size { frame.put(0, frame.rows - 1, "↓", faint) }
}

fn first_column_shown(widths: [Int], cursor: Size, room: Int) -> Size {
  var first = 1
  while first < cursor and widths[0] + widths[first..cursor + 1].sum() > room { first += 1 }
  first
}

// Locks have a mark as well as a color, for terminals that have none.
fn look(app: App, spot: Spot) -> (Str, Style) {
  match spot {
    :figure(figure) if app.blocking.has(figure) => ("!", Style { color: :red, bold: true })
    :figure(figure) if app.sheet.locks.has(figure) => ("*", Style { color: :yellow, bold: true })
    _ if app.moved.has(spot) => (" ", Style { color: :cyan })
    :figure(_) | :mixer(_) | :loads(_) | :ingredient(_) | :blank => (" ", Style {})
    :stage(_) | :label(_) => (" ", Style { bold: true })
    :content(_, _) | :carried_in(_) | :destination(_) => (" ", faint)
  }
}
