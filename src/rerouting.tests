import ./baker { Baker, cell }
import ./sample { levain, water }

test "a stage can be sent past one whose mixer is too small for it" {
  var baker = Baker()
  (soaker, scald) = (baker.add_stage("Soaker", before: levain), baker.add_stage("Scald"))
  baker.overtype(cell(water, soaker), "1000")
  baker.set_mixer(levain, "34")
  baker.go_to(:destination(soaker))
  baker.app.open()
  expect baker.refusal() == "Refused: mixing Soaker into Levain would take Levain past 50 loads."
  baker.app.open()
  expect baker.told() == "Mixing Soaker into Scald." and baker.sees([:weight(scald)]) == "1000 g"
}
