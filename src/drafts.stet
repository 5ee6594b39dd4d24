// Changes to the shape of a recipe. Each gives a draft, which `Sheet.reshaped` then balances.
import ./pantry
import ./recipe {
  Amount, Ingredient, IngredientId, Name, Part, PerThousand, Recipe, Slot, Stage, StageId,
}

// It starts at 0 g in the dough, so that its percentage can be typed at once.
pub fn add_ingredient(take recipe: Recipe, name: Name) -> Recipe {
  id = IngredientId(unused(recipe.ingredients.map(each => Int(each.id))))
  (flour, water) = pantry.flour_and_water(name)
  recipe.ingredients.push(Ingredient { id, name, flour, water })
  recipe.amounts[:cell(id, recipe.dough())] = Amount.of_tenths(0)
  recipe
}

pub fn remove_ingredient(take recipe: Recipe, id: IngredientId) -> Recipe {
  recipe.ingredients.retain(each => each.id != id)
  recipe.amounts.retain((slot, _) => not (slot is :cell(ingredient, _) and ingredient == id))
  recipe
}

pub fn rename_ingredient(take recipe: Recipe, id: IngredientId, name: Name) -> Recipe {
  for edit each in recipe.ingredients {
    if each.id == id { each.name = name }
  }

  recipe
}

// Returns none if its flour and water would come to more than its weight.
pub fn set_content(
  take recipe: Recipe,
  id: IngredientId,
  part: Part,
  share: PerThousand,
) -> Recipe? {
  for edit each in recipe.ingredients {
    if each.id != id { continue }
    (flour, water) = if part is :flour { (share, each.water) } else { (each.flour, share) }
    if flour + water > 1000 { return none }
    each = Ingredient { ..each, flour, water }
  }

  recipe
}

// The new stage is empty, and goes into the dough.
pub fn add_stage(take recipe: Recipe, name: Name, before: StageId) -> Recipe {
  id = StageId(unused(recipe.stages.map(each => Int(each.id))))
  recipe.stages.insert(recipe.position(before), Stage { id, name, into: recipe.dough() })
  recipe
}

// What went into it goes where it went. Returns none for the dough, which has to stay.
pub fn remove_stage(take recipe: Recipe, id: StageId) -> Recipe? {
  next = try recipe.stage(id).into
  recipe.stages = recipe.stages
    .filter(each => each.id != id)
    .map(each => if each.into == some(id) { Stage { ..each, into: next } } else { each })
  recipe.amounts.retain((slot, _) => match slot {
    :cell(_, stage) | :kept(stage) => stage != id
  })

  recipe
}

pub fn rename_stage(take recipe: Recipe, id: StageId, name: Name) -> Recipe {
  at = recipe.position(id)
  recipe.stages[at].name = name
  recipe
}

// Sends a stage into the next of the stages after it, going round to the first of them after the
// dough. Returns none if there's no other choice.
pub fn reroute(take recipe: Recipe, id: StageId) -> Recipe? {
  at = recipe.position(id)
  current = recipe.position(try recipe.stages[at].into)
  next = if current + 1 < recipe.stages.size { current + 1 } else { at + 1 }
  if next == current { return none }
  recipe.stages[at].into = recipe.stages[next].id
  recipe
}

pub fn empty_slot(take recipe: Recipe, slot: Slot) -> Recipe {
  recipe.amounts.retain((other, _) => other != slot)
  recipe
}

fn unused(ids: [Int]) -> Int {
  var id = 1
  while ids.has(id) { id += 1 }
  id
}
