import ./sample

test "a sheet reads back exactly, with its locks and its unrounded weights" {
  sheet = sample.starting_sheet().overtyped(:wetness(sample.dough), each(70_0..70_9))
  expect decode(encode(sheet)) == sheet
}

test "a file that has been edited into nonsense is refused" {
  (good, bad) = each(
    (`"tenths": 1200`, `"tenths": -1200`),
    (`"tenths": 1200`, `"tenths": 1300`),
    (`"into": 2`, `"into": 1`),
    (`"water": 870`, `"water": 870, "fat": 40`),
    (`"flour": 500`, `"flour": 600`),
    (`"Salt"`, `"Salt\u001b[2J"`),
    (`"percent": 7`, `"percent": 8`),
  )
  text = encode(sample.starting_sheet())
  expect text.contains(good)
  expect decode(text.replace(good, bad)) fails Problem { .. }
}

test "any recipe is either refused or can be shown" (saved: Saved) {
  sheet = decode(json.encode(saved)) catch _ { return }
  for figure in figures.all(sheet.recipe) { _ = figure.reading(sheet.recipe) }
}
