// What the tests of several modules share.
import ./figures { Figure }
import ./recipe { Recipe }
import ./sample
import ./sheet { Sheet }

pub fn sample_with(locks: [Figure]) -> Sheet { Sheet.new(sample.sourdough(), copy locks) }

// Some figures as a baker would read them, as in "12, 900 g, 75%".
pub fn shown(recipe: Recipe, wanted: [Figure]) -> Text {
  wanted
    .map(figure => if figure.reading(recipe) is some(reading) {
      figure.quantity(reading)
    } else {
      "none"
    })
    .join(", ")
}
