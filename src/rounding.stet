// Rounds the solver's grams to the tenths that a baker weighs.
//
// Rounding each by itself would move a locked total. But grams flow from ingredients through stages
// to the dough, and every corner of a flow with whole-number bounds is whole. So the simplex method
// can choose which way each amount goes, and never lands between two tenths.
import ./measures { Measure, Space }
import ./recipe { Amount, Nanograms, Recipe, Slot, Tenths, max_tenths }
import ./region { Region, dot }

pub data TooHeavy {}

// A weight that has to show exactly this many tenths.
pub data Pin { measure: Measure, tenths: Int }

// The recipe with its amounts moved to `point`.
pub fn round(space: Space, point: [F64], pins: [Pin]) -> Recipe {
  if point.any(grams => grams * 10 > F64(max_tenths)) { fail TooHeavy {} }

  var recipe = copy space.recipe
  tenths = whole_tenths(space, point, pins)
  for variable, slot in space.recipe.amounts.keys() {
    before = space.recipe.nanograms(slot)
    recipe.amounts[slot] = Amount {
      tenths: Tenths.of(nearest(tenths[variable])) else fail TooHeavy {},
      nanograms: if is_same(before, point[variable]) {
        before
      } else {
        to_nanograms(point[variable])
      },
    }
  }

  // A stage that's kept back whole can come out a nanogram short.
  for stage in space.recipe.stages {
    weight = recipe.exact_weight(stage.id)
    if edit recipe.amounts.get(:kept(stage.id)) is some(kept) and kept.nanograms > weight {
      kept.nanograms = weight
    }
  }

  recipe
}

// The solver's last digits are noise, so an amount that's this close hasn't changed.
const noise_grams = 1e-7

fn is_same(nanograms: Nanograms, grams: F64) -> Bool {
  (measures.grams(nanograms) - grams).abs() < noise_grams
}

fn to_nanograms(grams: F64) -> Nanograms {
  if grams < noise_grams { 0 } else { nearest(grams * F64(measures.nanograms_per_gram)) }
}

fn nearest(value: F64) -> Int { value.round().to_int() else panic("a weight is in range") }

fn whole_tenths(space: Space, point: [F64], pins: [Pin]) -> List<F64> {
  recipe = space.recipe
  exact = point.map(grams => grams * 10)
  slots = recipe.amounts.keys()
  cells = slots.map(slot => space.form(:amount(slot), point))
  dough = space.form(:weight(recipe.dough()), point)

  var region = Region.new(point.size)
  for stage in recipe.stages { region.at_least(space.form(:passed_on(stage.id), point), 0) }
  for pin in pins {
    region.approach(space.form(pin.measure, point), F64(pin.tenths))
  }

  for cell in cells { stay_close(edit region, cell, exact) }

  // A dough that should come to a round weight does, and beyond that, no last digit changes
  // without a reason.
  if is_whole(dot(dough, exact)) { stay_close(edit region, dough, exact) }
  for variable, slot in slots {
    if is_same(recipe.nanograms(slot), point[variable]) {
      region.approach(cells[variable], F64(recipe.tenths(slot)))
    }
  }

  for stage in recipe.stages {
    stay_close(edit region, space.form(:weight(stage.id), point), exact)
  }

  for each in recipe.ingredients {
    stay_close(edit region, space.form(:total(each.id), point), exact)
  }

  // A tenth of a gram matters most in the lightest, such as yeast, so they choose first.
  for form in [dough] + cells.sorted_by(cell => dot(cell, exact)) {
    region.approach(form, dot(form, exact).round())
  }

  region.point()
}

fn is_whole(tenths: F64) -> Bool { (tenths - tenths.round()).abs() < 1e-4 }

// Keeps a weight to one of the tenths on either side of its exact value, as far as the pins allow.
fn stay_close(edit region: Region, form: [F64], exact: [F64]) {
  tenths = dot(form, exact)
  if is_whole(tenths) { return region.approach(form, tenths.round()) }
  region.at_least(form, tenths.floor())
  region.at_most(form, tenths.ceil())
}
