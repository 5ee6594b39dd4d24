// Rules 1 to 4 in NOTES.md: grams add up, flour is counted once, locks hold and nothing is
// negative.
import random
import ../model { expect_cards_add_up, expect_sound }
import ../wild { random_figure, random_reading, random_sheet }

test "every figure of every stage agrees with the model" {
  for seed in 0..2000 {
    var rng = random.new(u64(seed))
    expect_sound(random_sheet(edit rng).recipe)
  }
}

test "an accepted change gives what was typed, moves no lock, and agrees with the model" (
  seed: u64,
) {
  var rng = random.new(seed)
  start = random_sheet(edit rng)
  var sheet = copy start
  for _ in 0..6 {
    figure = random_figure(edit rng, sheet)
    reading = random_reading(edit rng, sheet, figure)
    sheet = sheet.overtyped(figure, reading) catch _ { continue }
    expect figure.reading(sheet.recipe) == some(reading)
    expect start.locks.all(lock => lock.reading(sheet.recipe) == lock.reading(start.recipe))
    expect_sound(sheet.recipe)
    expect_cards_add_up(sheet.recipe)
  }
}
