// Splits a stage into loads that its mixer can hold.
import ./figures { Figure, to_tenths }
import ./recipe { Capacity, Nanograms, Recipe, Stage, StageId, nanograms_per_tenth }

pub const max_loads = 50

// A load's weight, and the whole loaves that it's divided into. An early stage's have none.
pub data Load { tenths: Int, loaves: Int }

// A stage's loads, in order. Returns none if its mixer can't take it in `max_loads`.
pub fn of(recipe: Recipe, stage: Stage) -> List<Load>? {
  claim if result is some(loads) {
    1 <= loads.size <= max_loads and loads.sum(load => load.tenths) == recipe.weight(stage.id)
  }

  // **The mixer is never overfilled.**
  claim if result is some(loads) and stage.mixer is some(holds) {
    every load in loads { 0 <= load.tenths <= holds }
  }

  tenths = recipe.weight(stage.id)
  mix: StageMix = if stage.into is none {
    :dough(tenths, whole_loaves(recipe), recipe.loaf)
  } else {
    :early(tenths)
  }

  mix.in_fewest(stage.mixer else return mix.shared(1))
}

// The same, for a recipe that has no `misfit`, such as a sheet's.
pub fn planned(recipe: Recipe, stage: Stage) -> List<Load> {
  of(recipe, stage) else panic("a sheet's stages suit their mixers")
}

pub fn count_for(recipe: Recipe, stage: StageId) -> Int {
  planned(recipe, recipe.stage(stage)).size
}

// Why a recipe can't be mixed in its mixers.
pub type Misfit = heavy_loaf | too_many_loads(StageId)

pub fn misfit(recipe: Recipe) -> Misfit? {
  claim if result is none and recipe.stages[recipe.stages.size - 1].mixer is some(holds) {
    to_tenths(recipe.loaf) <= holds
  }

  claim if result is none {
    every stage in recipe.stages { of(recipe, stage) is not none }
  }

  if recipe.dough_mixer() is some(holds) and to_tenths(recipe.loaf) > holds { return :heavy_loaf }
  :too_many_loads((try recipe.stages.first_where(stage => of(recipe, stage) is none)).id)
}

// The loaves that the dough is divided into. A count that's shown as 12 has 12, even if it's short.
pub fn whole_loaves(recipe: Recipe) -> Int {
  (Figure.loaves.reading(recipe) else panic("a loaf weighs something")) / 100
}

// The most whole loaves that the dough's present loads can hold, or none if it has no mixer.
// `weigh` gives the tenths of a gram that their dough comes to once it's rounded, if it knows.
pub fn loaves_to_fill(recipe: Recipe, weigh: fn(Int) -> Int?) -> Int? {
  holds = try recipe.dough_mixer()
  count = count_for(recipe, recipe.dough())

  // Each load's weight is rounded, and the last takes up the difference. So this counts down from
  // the most that could fit, and only asks for the weight where a tenth of a gram would matter.
  var loaves = count * ((holds + 1) * nanograms_per_tenth / recipe.loaf)
  loop {
    nearest = to_tenths(loaves * recipe.loaf)
    is_close = fits_in(count, holds, :dough(nearest - 1, loaves, recipe.loaf))
      != fits_in(count, holds, :dough(nearest + 1, loaves, recipe.loaf))
    tenths = if is_close { weigh(loaves) else nearest } else { nearest }
    if fits_in(count, holds, :dough(tenths, loaves, recipe.loaf)) { return loaves }
    loaves -= 1
  }
}

fn fits_in(count: Int, holds: Capacity, mix: StageMix) -> Bool {
  mix.in_fewest(holds) is some(loads) and loads.size <= count
}

// All that's mixed in a stage.
type StageMix = early(tenths: Int) | dough(tenths: Int, loaves: Int, loaf: Nanograms)

fn StageMix.in_fewest(self, holds: Capacity) -> List<Load>? {
  // **No more loads than it takes.**
  claim if result is some(loads) {
    1 <= loads.size <= max_loads and loads == @shared(loads.size) and fit(loads, holds)
  }

  claim every count in 1..(result?.size else max_loads + 1) { not fit(@shared(count), holds) }

  for count in 1..max_loads + 1 {
    loads = @shared(count)
    if fit(loads, holds) { return loads }
  }

  none
}

// If the loaves weigh only a gram or so, the rounding of the others can leave the last load less
// than nothing. That's no way to mix it either.
fn fit(loads: [Load], holds: Capacity) -> Bool { loads.all(load => 0 <= load.tenths <= holds) }

fn StageMix.shared(self, count: Int) -> List<Load> {
  require count > 0

  claim result.size == count
  claim match self {
    :early(tenths) | :dough(tenths, _, _) => result.sum(load => load.tenths) == tenths
  }

  match self {
    :early(tenths) => evenly(tenths, count).map(part => Load { tenths: part, loaves: 0 })
    :dough(tenths, loaves, loaf) => {
      parts = evenly(loaves, count)
      full = parts[..count - 1].map(part => Load { tenths: to_tenths(part * loaf), loaves: part })
      rest = tenths - full.sum(load => load.tenths)
      full + [Load { tenths: rest, loaves: parts[count - 1] }]
    }
  }
}

// Parts that differ by one at most, with the larger first.
fn evenly(total: Int, count: Int) -> List<Int> {
  require count > 0

  claim result.size == count and result.sum() == total
  claim every at, part in result {
    every later in at..count { 0 <= part - result[later] <= 1 }
  }

  (each, extra) = (total.floor_div(count), total.floor_mod(count))
  List.filled(extra, each + 1) + List.filled(count - extra, each)
}
