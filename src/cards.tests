import random
import ./baker { Baker, cell, two_builds }
import ./helpers { sample_with }
import ./model
import ./recipe { Amount, Slot }
import ./sample
import ./sheet { Sheet }
import ./wild

test "the sample has a card for the levain and one for the dough" {
  expect text(sample.sourdough()) == """
    ==================================================
    Milk sourdough: Levain (stage 1 of 2)
    ==================================================
                                    Weigh  Scale reads
    [ ] Bread flour               600.0 g      600.0 g
    [ ] Whole wheat               150.0 g      750.0 g
    [ ] Water                     750.0 g     1500.0 g
    [ ] Starter                   200.0 g     1700.0 g
    --------------------------------------------------
    Mixes to 1700.0 g, at 100% wetness.
    Keep back 200.0 g for tomorrow.
    Put 1500.0 g into Final dough.

    ==================================================
    Milk sourdough: Final dough (stage 2 of 2)
    ==================================================
                                    Weigh  Scale reads
    [ ] Levain (mixed)           1500.0 g     1500.0 g
    [ ] Bread flour              4600.0 g     6100.0 g
    [ ] Whole wheat               650.0 g     6750.0 g
    [ ] Water                    2730.0 g     9480.0 g
    [ ] Milk                     1000.0 g    10480.0 g
    [ ] Egg                       200.0 g    10680.0 g
    [ ] Salt                      120.0 g    10800.0 g
    --------------------------------------------------
    Mixes to 10800.0 g, at 75% wetness.
    Divide into 12 loaves of 900.0 g.

    """
}

test "dough that doesn't make a whole loaf is left over" {
  recipe = sample_with([]).overtyped(:weight(sample.dough), 1250_0).recipe
  expect text(recipe).ends_with("Divide into 1 loaf of 900.0 g, with 350.0 g left over.\n")
}

fn ending_for(dough_tenths: Int) -> Text {
  printed = text(sample_with([]).overtyped(:weight(sample.dough), dough_tenths).recipe)
  printed.lines().last() else panic("a card has lines")
}

test "a count that only rounds to whole loaves says what's over or short" {
  expect ending_for(10_796_0) == "Divide into 12 loaves of 900.0 g, which leaves you 4.0 g short."
  expect ending_for(10_804_0) == "Divide into 12 loaves of 900.0 g, with 4.0 g left over."
}

test "a loaf whose own weight is rounded needs no remark" {
  recipe = sample_with([:weight(sample.dough)]).overtyped(:loaves, 7_00).recipe
  expect text(recipe).ends_with("Divide into 7 loaves of 1542.9 g.\n")
}

// The text of each card, which ends without a newline.
fn cards_for(sheet: Sheet) -> List<Text> {
  text(sheet.recipe).trim_end().split_text("\n\n").map(card => "{card}")
}

fn endings(sheet: Sheet) -> List<Text> {
  cards_for(sheet).map(card => card.cut_text("Mixes to ").1 else panic("a card has its weight"))
}

test "a mixer that holds its whole stage leaves the cards as they were" {
  sheet = sample_with([]).with_mixer(sample.levain, 1700_0).with_mixer(sample.dough, 10_800_0)
  expect text(sheet.recipe) == text(sample.sourdough())
}

test "loads that repeat have one card, with the scale and loaves of one load" {
  [levain, dough] = cards_for(sample_with([]).with_mixer(sample.dough, each(6000_0, 10_799_9)))
    else panic("there should be two cards")
  expect levain == cards_for(sample_with([]))[0]
  expect dough == """
    ==================================================
    Milk sourdough: Final dough (stage 2 of 2, loads 1 to 2 of 2)
    ==================================================
    Mix this 2 times.
                                    Weigh  Scale reads
    [ ] Levain (mixed)            750.0 g      750.0 g
    [ ] Bread flour              2300.0 g     3050.0 g
    [ ] Whole wheat               325.0 g     3375.0 g
    [ ] Water                    1365.0 g     4740.0 g
    [ ] Milk                      500.0 g     5240.0 g
    [ ] Egg                       100.0 g     5340.0 g
    [ ] Salt                       60.0 g     5400.0 g
    --------------------------------------------------
    Mixes to 5400.0 g, at 75% wetness.
    Divide each load into 6 loaves of 900.0 g.
    """
}

// A line's weight in each of the dough's loads.
fn weights_of(name: Str, sheet: Sheet) -> List<Int> {
  printed = model.followed(text(sheet.recipe)).filter(card => card.contains("Final dough (stage"))
  printed.map(card => model.printed_sum(card, "[ ] {name} "))
}

test "loads with more loaves have more of every line" {
  sheet = sample.starting_sheet().with_mixer(sample.dough, 20_000_0).overtyped(:loaves, 37_00)
  expect weights_of("Levain (mixed)", sheet) == [2375_0, 2250_0]
  expect weights_of("Water", sheet) == [4322_5, 4095_0]
    and weights_of("Salt", sheet) == [190_0, 180_0]
  expect endings(sheet)[1..] == [
    "17100.0 g, at 75% wetness.\nDivide into 19 loaves of 900.0 g.",
    "16200.0 g, at 75% wetness.\nDivide into 18 loaves of 900.0 g.",
  ]
}

test "lines that don't divide evenly still add up, on each card and across them" {
  sheet = sample_with([]).with_mixer(sample.dough, 4000_0)
  expect weights_of("Levain (mixed)", sheet) == [500_0; 3]
  expect weights_of("Water", sheet) == [910_0; 3] and weights_of("Salt", sheet) == [40_0; 3]
  expect weights_of("Bread flour", sheet).sorted() == [1533_3, 1533_3, 1533_4]
  expect weights_of("Whole wheat", sheet).sorted() == [216_6, 216_7, 216_7]
  expect weights_of("Milk", sheet).sorted() == [333_3, 333_3, 333_4]
  expect weights_of("Egg", sheet).sorted() == [66_6, 66_7, 66_7]
  expect endings(sheet)[1..].all(ending => ending.starts_with("3600.0 g,"))
}

test "an early stage's loads are combined before any is kept back" {
  printed = cards_for(sample_with([]).with_mixer(sample.levain, 1600_0))
  lines = """
    ==================================================
    Mix this 2 times.
                                    Weigh  Scale reads
    [ ] Bread flour               300.0 g      300.0 g
    [ ] Whole wheat                75.0 g      375.0 g
    [ ] Water                     375.0 g      750.0 g
    [ ] Starter                   100.0 g      850.0 g
    --------------------------------------------------
    Mixes to 850.0 g, at 100% wetness.
    """
  expect printed[0].ends_with(
    "Levain (stage 1 of 2, loads 1 to 2 of 2)\n{lines}\nCombine all 2 loads.\n"
      + "Keep back 200.0 g for tomorrow.\nPut 1500.0 g into Final dough."
  )
  expect printed[1..] == cards_for(sample_with([]))[1..]
}

test "an early stage's load that's in no run is set aside" {
  sheet = sample_with([]).overtyped(:amount(:cell(sample.water, sample.levain)), 750_1)
  expect endings(sheet.with_mixer(sample.levain, 1600_0))[..2] == [
    "850.1 g, at 100% wetness.\nSet aside.",
    "850.0 g, at 100% wetness.\nCombine all 2 loads.\n"
      + "Keep back 200.0 g for tomorrow.\nPut 1500.1 g into Final dough.",
  ]
}

test "only the last load gives what's left over or short" {
  wetter = sample.starting_sheet().overtyped(:amount(:cell(sample.water, sample.dough)), 3000_0)
  expect endings(wetter.with_mixer(sample.dough, 10_800_0))[1..] == [
    "5400.0 g, at 79.5% wetness.\nDivide into 6 loaves of 900.0 g.",
    "5670.0 g, at 79.5% wetness.\nDivide into 6 loaves of 900.0 g, with 270.0 g left over.",
  ]
  expect endings(wetter.with_mixer(sample.dough, 900_0))[1..].last_items(2) == [
    "900.0 g, at 79.5% wetness.\nDivide each load into 1 loaf of 900.0 g.",
    "270.0 g, at 79.5% wetness.\nDivide into 0 loaves of 900.0 g, with 270.0 g left over.",
  ]

  short = sample_with([]).overtyped(:weight(sample.dough), 10_796_0)
  expect endings(short.with_mixer(sample.dough, 6000_0))[1..] == [
    "5400.0 g, at 75% wetness.\nDivide into 6 loaves of 900.0 g.",
    "5396.0 g, at 75% wetness.\nDivide into 6 loaves of 900.0 g, which leaves you 4.0 g short.",
  ]
}

test "loaves whose own weight is rounded need no remark in loads either" {
  sheet = sample_with([:weight(sample.dough)]).overtyped(:loaves, 7_00)
  expect endings(sheet.with_mixer(sample.dough, 2000_0)).last()
    == "1542.6 g, at 75% wetness.\nDivide into 1 loaf of 1542.9 g."
}

test "the cards of any recipe in any mixers add up, and each load is the same dough" {
  set_time_limit(120s)
  var split_count = 0, repeat_count = 0
  for seed in 0..1000 {
    var rng = random.new(u64(seed))
    var sheet = Sheet.new(wild.random_rounded_recipe(edit rng), [])
    for stage in copy sheet.recipe.stages {
      holds = wild.random_capacity(edit rng, sheet.recipe, stage.id)
      sheet = sheet.with_mixer(stage.id, holds) catch :misfit(_) { continue }
    }

    model.expect_cards_add_up(sheet.recipe)
    if cards(sheet.recipe).any(card => card.load_count >= 3) { split_count += 1 }
    if text(sheet.recipe).contains("Mix this ") { repeat_count += 1 }
  }

  expect split_count > 500 and repeat_count > 500
}

// Each card's stage and loads, as its heading gives them.
fn headings(sheet: Sheet) -> List<Text> {
  cards_for(sheet).map(card => "{card.lines()[1].trim_prefix("Milk sourdough: ")}")
}

// The grams to weigh, in a card's order.
fn lines_on(card: Str) -> Text {
  lines = card.lines().filter(line => line.starts_with("[ ] "))
  lines.map(line => line.words().list().reversed()[3]).join(", ")
}

fn large_loaves(hundredths: Int, holds: Int) -> Sheet {
  sheet = sample_with([:amount(:kept(sample.levain)), :percent(sample.salt)])
  sheet
    .overtyped(:loaf_weight, 1080_0)
    .overtyped(:loaves, hundredths)
    .with_mixer(sample.dough, holds)
}

test "loads with different numbers of loaves keep their own cards" {
  sheet = sample.starting_sheet().with_mixer(sample.dough, 20_000_0).overtyped(:loaves, 37_00)
  expect headings(sheet) == [
    "Levain (stage 1 of 2)",
    "Final dough (stage 2 of 2, load 1 of 2)",
    "Final dough (stage 2 of 2, load 2 of 2)",
  ]
  expect lines_on(cards_for(sheet)[1]) == "2375.0, 7283.4, 1029.2, 4322.5, 1583.3, 316.6, 190.0"
  expect not text(sheet.recipe).contains("Mix this")
}

test "each run of the dough's loads has a card" {
  sheet = large_loaves(22_00, 7000_0)
  expect headings(sheet)[1..] == [
    "Final dough (stage 2 of 2, loads 1 to 2 of 4)",
    "Final dough (stage 2 of 2, loads 3 to 4 of 4)",
  ]
  expect cards_for(sheet)[1..].map(lines_on) == [
    "900.0, 2760.0, 390.0, 1638.0, 600.0, 120.0, 72.0",
    "750.0, 2300.0, 325.0, 1365.0, 500.0, 100.0, 60.0",
  ]
  expect endings(sheet)[1..] == [
    "6480.0 g, at 75% wetness.\nDivide each load into 6 loaves of 1080.0 g.",
    "5400.0 g, at 75% wetness.\nDivide each load into 5 loaves of 1080.0 g.",
  ]
  expect cards_for(sheet)[1..].all(card => card.lines()[3] == "Mix this 2 times.")
}

test "a load after a run has the card that it would have alone" {
  sheet = large_loaves(23_00, 7000_0)
  expect headings(sheet)[1..]
    == ["Final dough (stage 2 of 2, loads 1 to 3 of 4)", "Final dough (stage 2 of 2, load 4 of 4)"]
  expect cards_for(sheet)[1].lines()[3] == "Mix this 3 times."
  expect cards_for(sheet)[2].lines()[3].ends_with("Weigh  Scale reads")
  expect endings(sheet)[2] == "5400.0 g, at 75% wetness.\nDivide into 5 loaves of 1080.0 g."
}

test "a last load with dough left over keeps a card of its own" {
  sheet = large_loaves(12_50, 5000_0)
  expect headings(sheet)[1..]
    == ["Final dough (stage 2 of 2, loads 1 to 2 of 3)", "Final dough (stage 2 of 2, load 3 of 3)"]
  expect endings(sheet)[1..] == [
    "4320.0 g, at 75% wetness.\nDivide each load into 4 loaves of 1080.0 g.",
    "4860.0 g, at 75% wetness.\nDivide into 4 loaves of 1080.0 g, with 540.0 g left over.",
  ]
}

test "it does so even if it's the same mix as the load before it" {
  // Two loaves of 0.93 g make a load of 1.9 g.
  amounts = Map.of_pairs([(Slot.cell(sample.bread_flour, sample.dough), Amount.of_tenths(3_8))])
  crumbs = Sheet.new(Recipe { ..sample.sourdough(), amounts, loaf: 930_000_000 }, [])
  expect endings(crumbs.with_mixer(sample.dough, 1_9))[1..] == [
    "1.9 g, at 0% wetness.\nDivide into 2 loaves of 0.9 g.",
    "1.9 g, at 0% wetness.\nDivide into 2 loaves of 0.9 g, with 0.2 g left over.",
  ]
}

test "a run with an early stage's last load ends as that load's card would" {
  sheet = sample.starting_sheet().with_mixer(sample.levain, 500_0)
  expect headings(sheet)
    == ["Levain (stage 1 of 2, loads 1 to 4 of 4)", "Final dough (stage 2 of 2)"]
  expect cards_for(sheet)[0].lines()[3] == "Mix this 4 times."
  expect lines_on(cards_for(sheet)[0]) == "150.0, 37.5, 187.5, 50.0"
  expect endings(sheet)[0] == """
    425.0 g, at 100% wetness.
    Combine all 4 loads.
    Keep back 200.0 g for tomorrow.
    Put 1500.0 g into Final dough.
    """
}

test "an early stage's run is set aside, if it doesn't have the last load" {
  var baker = Baker()
  soaker = baker.add_stage("Soaker")
  baker.overtype(cell(sample.water, soaker), "1000.1")
  baker.set_mixer(soaker, "400")
  [_, run, last, _] = cards_for(baker.app.sheet) else panic("there should be four cards")
  expect run.contains("Soaker (stage 2 of 3, loads 1 to 2 of 3)")
    and run.contains("Mix this 2 times.")
  expect model.printed_sum(run, "[ ] Water") == 333_4 and run.ends_with("\nSet each load aside.")
  expect last.contains("Soaker (stage 2 of 3, load 3 of 3)") and not last.contains("Mix this")
  expect model.printed_sum(last, "[ ] Water") == 333_3
  expect last.ends_with("\nCombine all 3 loads.\nPut 1000.1 g into Final dough.")
}

test "a run's card has each load's share of an earlier stage" {
  var baker = two_builds().0
  baker.set_mixer(sample.levain, "1000")
  [_, levain, _] = cards_for(baker.app.sheet) else panic("there should be three cards")
  expect levain == """
    ==================================================
    Milk sourdough: Levain (stage 2 of 3, loads 1 to 2 of 2)
    ==================================================
    Mix this 2 times.
                                    Weigh  Scale reads
    [ ] First build (mixed)       110.0 g      110.0 g
    [ ] Bread flour               300.0 g      410.0 g
    [ ] Whole wheat                75.0 g      485.0 g
    [ ] Water                     375.0 g      860.0 g
    --------------------------------------------------
    Mixes to 860.0 g, at 100% wetness.
    Combine all 2 loads.
    Keep back 200.0 g for tomorrow.
    Put 1520.0 g into Final dough.
    """
}

fn order(loaves: Int, holds: Int) -> Sheet {
  sample.starting_sheet().overtyped(:loaves, loaves * 100).with_mixer(sample.dough, holds)
}

test "a run whose lines don't divide evenly is split, so that its cards add up" {
  sheet = order(220, 20_000_0)
  expect sheet.recipe.tenths(:cell(sample.bread_flour, sample.dough)) == 84_333_3
  expect headings(sheet)[1..] == [
    "Final dough (stage 2 of 2, loads 1 to 3 of 10)",
    "Final dough (stage 2 of 2, loads 4 to 10 of 10)",
  ]
  expect cards_for(sheet)[1..].map(lines_on) == [
    "2750.0, 8433.4, 1191.6, 5005.0, 1833.4, 366.6, 220.0",
    "2750.0, 8433.3, 1191.7, 5005.0, 1833.3, 366.7, 220.0",
  ]
  model.expect_cards_add_up(sheet.recipe)
}

test "two runs trade their rounding, if that gives each one card" {
  sheet = order(97, 20_000_0)
  expect headings(sheet)[1..] == [
    "Final dough (stage 2 of 2, loads 1 to 2 of 5)",
    "Final dough (stage 2 of 2, loads 3 to 5 of 5)",
  ]
  model.expect_cards_add_up(sheet.recipe)
}
