import ./baker { Baker, cell }
import ./sample { bread_flour, dough, levain, whole_wheat }

fn told_after(toggled: [Figure], figure: Figure, answer: Str) -> Text {
  var baker = Baker()
  baker.toggle_locks(toggled)
  baker.overtype(figure, answer)
  baker.told()
}

test "the message ends with each share and percentage that moved by over a quarter" {
  expect told_after([:total(bread_flour)], :loaves, "10.2")
    == "Set Loaves at 10.2. Whole wheat went from 13.04% to 0%. Starter went from 2.94% to 0%."
  expect told_after([], :percent(whole_wheat), "0")
    == "Set Whole wheat percentage at 0%. Levain's share of flour went from 12.5% to 0%. "
      + "Starter went from 2.94% to 0%."
  expect told_after([:loaves, :flour(dough)], :wetness(dough), "70")
    == "Set Final dough wetness at 70%. Water went from 56.53% to 18.07%. "
      + "Milk went from 16.67% to 55.13%."
}

test "it leaves out the figure that was typed, and one that moved by less" {
  expect told_after([], :flour_share(levain), "20")
    == "Set Levain share of flour at 20%. Starter went from 2.94% to 4.71%."
  expect told_after([], :wetness(dough), "80") == "Set Final dough wetness at 80%."
}

test "a brioche doesn't lose its egg in silence" {
  var baker = Baker(sample.blank_sheet())
  sponge = baker.add_stage("Sponge")
  for (name, early, late) in [
    ("Flour", 1000, 4000),
    ("Milk", 700, 0),
    ("Yeast", 20, 50),
    ("Egg", 0, 2500),
    ("Butter", 0, 2500),
    ("Sugar", 0, 600),
    ("Salt", 0, 100),
  ] {
    id = baker.add_ingredient(name)
    if early > 0 { baker.overtype(cell(id, sponge), "{early}") }
    if late > 0 { baker.overtype(cell(id, dough), "{late}") } else { baker.empty(cell(id, dough)) }
  }

  baker.toggle_locks([:loaves, :loaf_weight])
  baker.overtype(:flour(dough), "5150")
  expect baker.told()
    == "Set Final dough flour at 5150 g. Sponge's share of flour went from 20% to 79.7%. "
      + "Milk went from 14% to 55.76%. Egg went from 50% to 1.56%."
}
