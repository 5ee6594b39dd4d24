// The state of the interface, and what the baker can do to it. There are no ports here.
import ./figures { Figure }
import ./grid { Spot }
import ./sheet { Sheet }

pub type Notice = done(Text) | refused(Text)

pub data App {
  sheet: Sheet,
  // The cursor's place in `grid.layout`.
  row: Size = 0,
  column: Size = 0,
  notice: Notice? = none,
  // The figures that the last change moved.
  moved: Set<Figure> = Set(),
  // The locks that the last refusal named.
  blocking: List<Figure> = [],
}

pub fn App.new(take sheet: Sheet) -> App {
  var app = App { sheet }
  app.go_to(:figure(:wetness(app.sheet.recipe.dough())))
  app
}

pub fn App.spot(self) -> Spot { grid.layout(@sheet.recipe)[@row][@column] }

// The cursor stops at the edges of the table.
pub fn App.move(edit self, down: Int, right: Int) {
  spots = grid.layout(@sheet.recipe)
  @row = (@row + down).clamp(0, spots.size - 1)
  @column = (@column + right).clamp(0, spots[0].size - 1)

  // A refusal stays in view while the baker goes to the locks that it names.
  if @blocking.is_empty() { @notice = none }
}

pub fn App.go_to(edit self, spot: Spot) {
  for row, spots in grid.layout(@sheet.recipe) {
    if spots.find(spot) is some(column) { return @move(row - @row, column - @column) }
  }
}

pub fn App.toggle_lock(edit self) {
  :figure(figure) =
    @spot() else return @refuse("That can't be locked. It never moves unless you change it.")
  @sheet = @sheet.with_lock_toggled(figure) catch _ {
    return @refuse("There's no figure there to lock.")
  }

  verb = if @sheet.locks.has(figure) { "Locked" } else { "Unlocked" }
  @tell("{verb} {figure.name(@sheet.recipe)}.")
}

fn App.tell(edit self, text: Str) { (@notice, @blocking) = (:done(text), []) }

fn App.refuse(edit self, text: Str) { (@notice, @blocking) = (:refused(text), []) }
