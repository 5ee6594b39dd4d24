import ./baker { Baker, cell }
import ./sample { dough, levain, water }

const soaker = StageId(3)
const scald = StageId(4)
const weights = [soaker, levain, scald, dough].map(stage => Figure.weight(stage))

// A soaker with 1000 g of water before the levain, and a scald after it. Once these figures are
// locked, the cursor goes to the soaker's Goes into.
fn soaker_and_scald(locks: [Figure]) -> Baker {
  var baker = Baker()
  expect (baker.add_stage("Soaker", before: levain), baker.add_stage("Scald")) == (soaker, scald)
  baker.overtype(cell(water, soaker), "1000")
  baker.toggle_locks(locks)
  baker.at(:destination(soaker))
}

test "a stage that's sent past another keeps its weights, and comes back as it was" {
  start = soaker_and_scald([:wetness(levain)])
  sent = start.after("\r\r")
  expect sent.told()
    == "Mixing Soaker into Scald. Final dough's wetness went from 75% to 91.7%. "
      + "Loaves went from 12 to 13.11."
  expect sent.sees(weights) == "1000 g, 1700 g, 1000 g, 11800 g"
  expect start.after("\r\r\r").app.sheet == start.app.sheet
}

test "a stage can be sent past one that refuses it" {
  start = soaker_and_scald([:wetness(levain), :flour(levain), cell(water, soaker)])
  expect start.after("\r")
    .refusal()
    .starts_with("Refused: mixing Soaker into Levain would need -250 g of Water in Levain.")
  expect start.after("\r\r").told() == "Mixing Soaker into Scald."
}

test "a stage can be sent past one whose mixer is too small for it" {
  var baker = soaker_and_scald([])
  baker.set_mixer(levain, "34")
  refused = baker.at(:destination(soaker)).after("\r")
  expect refused.refusal() == "Refused: mixing Soaker into Levain would take Levain past 50 loads."
  sent = refused.after("\r")
  expect sent.told() == "Mixing Soaker into Scald." and sent.sees([:weight(scald)]) == "1000 g"
}

test "any other key makes the stage's last stop its starting point" {
  other_keys = each("jk", "\x1b", "cc", "z", " ", "ur")
  sent = soaker_and_scald([:wetness(levain)]).after("\r{other_keys}\r")
  expect sent.told() == "Mixing Soaker into Scald."
  expect sent.sees(weights) == "0 g, 1700 g, 0 g, 10800 g"
}

test "each stop that's accepted is a step to undo" {
  start = soaker_and_scald([:wetness(levain)])
  expect start.after("\r\ru").app.sheet == start.after("\r").app.sheet
  expect start.after("\r\ruu").app.sheet == start.app.sheet
}
