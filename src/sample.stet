// The recipes that a new file can start with.
import ./figures { Figure }
import ./sheet { Sheet }
import ./recipe { Amount, Ingredient, IngredientId, Recipe, Slot, Stage, StageId, Tenths }

pub const bread_flour = IngredientId(1)
pub const whole_wheat = IngredientId(2)
pub const water = IngredientId(3)
pub const starter = IngredientId(4)
pub const milk = IngredientId(5)
pub const egg = IngredientId(6)
pub const salt = IngredientId(7)

pub const levain = StageId(1)
pub const dough = StageId(2)

const weights: List<(Slot, Tenths)> = [
  (:cell(bread_flour, levain), 600_0),
  (:cell(whole_wheat, levain), 150_0),
  (:cell(water, levain), 750_0),
  (:cell(starter, levain), 200_0),
  (:kept(levain), 200_0),
  (:cell(bread_flour, dough), 4600_0),
  (:cell(whole_wheat, dough), 650_0),
  (:cell(water, dough), 2730_0),
  (:cell(milk, dough), 1000_0),
  (:cell(egg, dough), 200_0),
  (:cell(salt, dough), 120_0),
]

pub fn sourdough() -> Recipe {
  Recipe {
    title: "Milk sourdough",
    ingredients: [
      Ingredient { id: bread_flour, name: "Bread flour", flour: 1000, water: 0 },
      Ingredient { id: whole_wheat, name: "Whole wheat", flour: 1000, water: 0 },
      Ingredient { id: water, name: "Water", flour: 0, water: 1000 },
      Ingredient { id: starter, name: "Starter", flour: 500, water: 500 },
      Ingredient { id: milk, name: "Milk", flour: 0, water: 870 },
      Ingredient { id: egg, name: "Egg", flour: 0, water: 750 },
      Ingredient { id: salt, name: "Salt", flour: 0, water: 0 },
    ],
    stages: [
      Stage { id: levain, name: "Levain", into: dough },
      Stage { id: dough, name: "Final dough", into: none },
    ],
    amounts: Map.of(weights, ((slot, tenths)) => (slot, Amount.of_tenths(tenths))),
    loaf: Amount.of_tenths(900_0).nanograms,
  }
}

// The sourdough, with the locks that most bakers would want.
pub fn starting_sheet() -> Sheet {
  sheet_of(sourdough(), [:loaf_weight, :percent(salt), :amount(:kept(levain))])
}

pub fn blank_sheet() -> Sheet {
  stages: List<Stage> = [Stage { id: dough, name: "Final dough", into: none }]
  sheet_of(
    Recipe { ..sourdough(), title: "New bread", ingredients: [], stages, amounts: Map() },
    [],
  )
}

fn sheet_of(take recipe: Recipe, take locks: List<Figure>) -> Sheet {
  Sheet.new(recipe, locks) catch flaw { panic("a sample has a flaw: {flaw.message}") }
}
