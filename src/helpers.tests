// What the tests of several modules share.
import ./balance { Change, Entry }
import ./figures { Figure }
import ./recipe { Recipe }
import ./sample
import ./sheet { Sheet }
import ./wishes

pub fn sample_with(locks: [Figure]) -> Sheet { Sheet.new(sample.sourdough(), copy locks) }

// What the solver is asked when a figure is typed.
pub fn typed_change(before: Recipe, figure: Figure, reading: Int, locks: [Figure]) -> Change {
  preference = wishes.preference_after(figure, locks)
  Change { before, draft: before, typed: Entry { figure, reading }, preference }
}

// Some figures as a baker would read them, as in "12, 900 g, 75%".
pub fn shown(recipe: Recipe, wanted: [Figure]) -> Text {
  wanted
    .map(figure => if figure.reading(recipe) is some(reading) {
      figure.quantity(reading)
    } else {
      "none"
    })
    .join(", ")
}
