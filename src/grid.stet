// Lays a recipe out as rows and columns, and says what each spot shows.
import ./numbers
import ./recipe { IngredientId, Recipe, Slot }

pub type Spot = blank | label(Text) | amount(Slot) | total(IngredientId)

// Every row has the same number of spots. The first row and the first column are headings.
pub fn layout(recipe: Recipe) -> List<List<Spot>> {
  var rows: List<List<Spot>> = [
    row([:blank], recipe.stages.map(stage => :label(stage.name)), [:label("Total")]),
  ]
  for ingredient in recipe.ingredients {
    cells = recipe.stages.map(stage => Spot.amount(:cell(ingredient.id, stage.id)))
    rows.push(row([:label(ingredient.name)], cells, [:total(ingredient.id)]))
  }

  rows
}

fn row(left: [Spot], stages: [Spot], right: [Spot]) -> List<Spot> {
  [left, stages, right].flat_map(part => copy part)
}

pub fn Spot.text(self, recipe: Recipe) -> Text {
  match self {
    :blank => ""
    :label(text) => text
    :amount(slot) if not recipe.amounts.has(slot) => "·"
    :amount(slot) => numbers.format(recipe.tenths(slot), 1)
    :total(ingredient) => numbers.format(recipe.total(ingredient), 1)
  }
}
