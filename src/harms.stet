// What an answer can spoil, even though it keeps the locks and gives the figure that was typed.
import ./figures { Figure }
import ./recipe { Recipe, Stage }
import ./roles

// Whether typing this figure is meant to leave every other wetness alone. Typing an ingredient's
// grams or the wettest one's percentage is a way to change a wetness.
pub fn spares_wetness(typed: Figure, recipe: Recipe) -> Bool {
  match typed {
    :amount(:cell(_, _)) | :total(_) => false
    :percent(id) => not roles.is_wettest(recipe.ingredient(id), recipe)
    else => true
  }
}

// The stages whose wetness wasn't typed, and no longer reads as it did.
pub fn wetness_changes(before: Recipe, after: Recipe, typed: Figure) -> List<Stage> {
  before.stages.filter(stage => {
    wetness = Figure.wetness(stage.id)
    wetness != typed and wetness.reading(after) != wetness.reading(before)
  })
}

// These are worst first, so that the lesser harm compares as less.
pub data Harm { changes_dough: Bool = false, changed_count: Size = 0 }

pub Harm is Ordered

pub fn harm(before: Recipe, after: Recipe, typed: Figure) -> Harm {
  changed = wetness_changes(before, after, typed)
  Harm {
    changes_dough: changed.any(stage => stage.id == before.dough()),
    changed_count: changed.size,
  }
}
