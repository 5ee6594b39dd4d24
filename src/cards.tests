import ./helpers { sample_with }
import ./sample

test "the sample has a card for the levain and one for the dough" {
  expect text(sample.sourdough()) == """
    ==================================================
    Milk sourdough: Levain (stage 1 of 2)
    ==================================================
                                    Weigh  Scale reads
    [ ] Bread flour               600.0 g      600.0 g
    [ ] Whole wheat               150.0 g      750.0 g
    [ ] Water                     750.0 g     1500.0 g
    [ ] Starter                   200.0 g     1700.0 g
    --------------------------------------------------
    Mixes to 1700.0 g, at 100% wetness.
    Keep back 200.0 g for tomorrow.
    Put 1500.0 g into Final dough.

    ==================================================
    Milk sourdough: Final dough (stage 2 of 2)
    ==================================================
                                    Weigh  Scale reads
    [ ] Levain (mixed)           1500.0 g     1500.0 g
    [ ] Bread flour              4600.0 g     6100.0 g
    [ ] Whole wheat               650.0 g     6750.0 g
    [ ] Water                    2730.0 g     9480.0 g
    [ ] Milk                     1000.0 g    10480.0 g
    [ ] Egg                       200.0 g    10680.0 g
    [ ] Salt                      120.0 g    10800.0 g
    --------------------------------------------------
    Mixes to 10800.0 g, at 75% wetness.
    Divide into 12 loaves of 900.0 g.

    """
}

test "dough that doesn't make a whole loaf is left over" {
  recipe = sample_with([]).overtyped(:weight(sample.dough), 1250_0).recipe
  expect text(recipe).ends_with("Divide into 1 loaf of 900.0 g, with 350.0 g left over.\n")
}

fn ending_for(dough_tenths: Int) -> Text {
  printed = text(sample_with([]).overtyped(:weight(sample.dough), dough_tenths).recipe)
  printed.lines().last() else panic("a card has lines")
}

test "a count that only rounds to whole loaves says what's over or short" {
  expect ending_for(10_796_0) == "Divide into 12 loaves of 900.0 g, which leaves you 4.0 g short."
  expect ending_for(10_804_0) == "Divide into 12 loaves of 900.0 g, with 4.0 g left over."
}

test "a loaf whose own weight is rounded needs no remark" {
  recipe = sample_with([:weight(sample.dough)]).overtyped(:loaves, 7_00).recipe
  expect text(recipe).ends_with("Divide into 7 loaves of 1542.9 g.\n")
}
