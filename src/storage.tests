import ./cards
import ./grid
import ./sample

test "a sheet reads back exactly, with its locks and its unrounded weights" {
  sheet = sample.starting_sheet().overtyped(:wetness(sample.dough), each(70_0..70_9))
  expect decode(encode(sheet)) == sheet
}

test "a file that has been edited into nonsense is refused" {
  (good, bad) = each(
    (`"tenths": 1200`, `"tenths": -1200`),
    (`"tenths": 1200`, `"tenths": 1300`),
    (`"into": 2`, `"into": 1`),
    (`"water": 870`, `"water": 870, "fat": 40`),
    (`"flour": 500`, `"flour": 600`),
    (`"Salt"`, `"Salt\u001b[2J"`),
    (`"percent": 7`, `"percent": 8`),
  )
  text = encode(sample.starting_sheet())
  expect text.contains(good)
  expect decode(text.replace(good, bad)) fails Problem { .. }
}

test "any recipe is either refused or can be shown" (saved: Saved) {
  sheet = decode(json.encode(saved)) catch _ { return }
  for figure in figures.all(sheet.recipe) { _ = figure.reading(sheet.recipe) }
}

fn with_mixers() -> Sheet {
  sample.starting_sheet().with_mixer(sample.levain, 34_0).with_mixer(sample.dough, 900_0)
}

test "mixers are saved, and a recipe with none is written as it always was" {
  expect decode(encode(with_mixers())) == with_mixers()
  expect not encode(sample.starting_sheet()).contains("mixer")
}

test "a file whose mixer is too small is damaged" {
  (good, bad) = each((`"mixer": 340`, `"mixer": 339`), (`"mixer": 9000`, `"mixer": 8999`))
  damaged = encode(with_mixers()).replace(good, bad)
  _ = decode(damaged) catch problem {
    expect "{problem.message}".contains("damaged: a mixer is too small")
    return
  }

  panic("it was opened")
}

test "a file whose mixer holds nothing is refused" {
  expect decode(encode(with_mixers()).replace(`"mixer": 340`, `"mixer": 0`)) fails Problem { .. }
}

// The program saved this, apart from its spacing, before there were mixers.
const older_file = """
  \{"recipe": \{
    "title": "Milk sourdough",
    "ingredients": [
      \{"id": 1, "name": "Bread flour", "flour": 1000, "water": 0},
      \{"id": 2, "name": "Whole wheat", "flour": 1000, "water": 0},
      \{"id": 3, "name": "Water", "flour": 0, "water": 1000},
      \{"id": 4, "name": "Starter", "flour": 500, "water": 500},
      \{"id": 5, "name": "Milk", "flour": 0, "water": 870},
      \{"id": 6, "name": "Egg", "flour": 0, "water": 750},
      \{"id": 7, "name": "Salt", "flour": 0, "water": 0}
    ],
    "stages": [
      \{"id": 1, "name": "Levain", "into": 2},
      \{"id": 2, "name": "Final dough"}
    ],
    "amounts": [
      [\{"cell": [1, 1]}, \{"tenths": 17030, "nanograms": 1702941176471}],
      [\{"cell": [2, 1]}, \{"tenths": 4257, "nanograms": 425735294118}],
      [\{"cell": [3, 1]}, \{"tenths": 21287, "nanograms": 2128676470588}],
      [\{"cell": [4, 1]}, \{"tenths": 5676, "nanograms": 567647058824}],
      [\{"kept": 1}, \{"tenths": 2000, "nanograms": 200000000000}],
      [\{"cell": [1, 2]}, \{"tenths": 141833, "nanograms": 14183333333333}],
      [\{"cell": [2, 2]}, \{"tenths": 20042, "nanograms": 2004166666667}],
      [\{"cell": [3, 2]}, \{"tenths": 84175, "nanograms": 8417500000000}],
      [\{"cell": [5, 2]}, \{"tenths": 30833, "nanograms": 3083333333333}],
      [\{"cell": [6, 2]}, \{"tenths": 6167, "nanograms": 616666666667}],
      [\{"cell": [7, 2]}, \{"tenths": 3700, "nanograms": 370000000000}]
    ],
    "loaf": 900000000000
  }, "locks": ["loaf_weight", \{"percent": 7}, \{"amount": \{"kept": 1}}]}
  """

test "a file from before there were mixers opens with none, and has the cards that it had" {
  recipe = decode(older_file).recipe
  bottom = grid.layout(recipe).last() else panic("a table has rows")
  expect bottom.map(spot => spot.text(recipe)) == ["Mixer holds", "", "", "·", "·", "", ""]
  expect cards.text(recipe) == """
    ==================================================
    Milk sourdough: Levain (stage 1 of 2)
    ==================================================
                                    Weigh  Scale reads
    [ ] Bread flour              1703.0 g     1703.0 g
    [ ] Whole wheat               425.7 g     2128.7 g
    [ ] Water                    2128.7 g     4257.4 g
    [ ] Starter                   567.6 g     4825.0 g
    --------------------------------------------------
    Mixes to 4825.0 g, at 100% wetness.
    Keep back 200.0 g for tomorrow.
    Put 4625.0 g into Final dough.

    ==================================================
    Milk sourdough: Final dough (stage 2 of 2)
    ==================================================
                                    Weigh  Scale reads
    [ ] Levain (mixed)           4625.0 g     4625.0 g
    [ ] Bread flour             14183.3 g    18808.3 g
    [ ] Whole wheat              2004.2 g    20812.5 g
    [ ] Water                    8417.5 g    29230.0 g
    [ ] Milk                     3083.3 g    32313.3 g
    [ ] Egg                       616.7 g    32930.0 g
    [ ] Salt                      370.0 g    33300.0 g
    --------------------------------------------------
    Mixes to 33300.0 g, at 75% wetness.
    Divide into 37 loaves of 900.0 g.

    """
}
