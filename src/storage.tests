import ./sample

test "a sheet reads back exactly, with its locks and its unrounded weights" {
  sheet = sample.starting_sheet().overtyped(:wetness(sample.dough), each(70_0..70_9))
  expect decode(encode(sheet)) == sheet
}

test "a file that has been edited into nonsense is refused" {
  (good, bad) = each(
    (`"tenths": 1200`, `"tenths": -1200`),
    (`"tenths": 1200`, `"tenths": 1300`),
    (`"into": 2`, `"into": 1`),
    (`"water": 870`, `"water": 870, "fat": 40`),
    (`"flour": 500`, `"flour": 600`),
    (`"Salt"`, `"Salt\u001b[2J"`),
    (`"percent": 7`, `"percent": 8`),
  )
  text = encode(sample.starting_sheet())
  expect text.contains(good)
  expect decode(text.replace(good, bad)) fails Problem { .. }
}

test "any recipe is either refused or can be shown" (saved: Saved) {
  sheet = decode(json.encode(saved)) catch _ { return }
  for figure in figures.all(sheet.recipe) { _ = figure.reading(sheet.recipe) }
}

fn with_mixers() -> Sheet {
  sample.starting_sheet().with_mixer(sample.levain, 34_0).with_mixer(sample.dough, 900_0)
}

test "mixers are saved, and a recipe with none is written as it always was" {
  expect decode(encode(with_mixers())) == with_mixers()
  expect not encode(sample.starting_sheet()).contains("mixer")
}

test "a file whose mixer is too small is damaged" {
  (good, bad) = each((`"mixer": 340`, `"mixer": 339`), (`"mixer": 9000`, `"mixer": 8999`))
  damaged = encode(with_mixers()).replace(good, bad)
  _ = decode(damaged) catch problem {
    expect "{problem.message}".contains("damaged: a mixer is too small")
    return
  }

  panic("it was opened")
}

test "a file whose mixer holds nothing is refused" {
  expect decode(encode(with_mixers()).replace(`"mixer": 340`, `"mixer": 0`)) fails Problem { .. }
}
