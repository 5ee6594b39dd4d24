// Picking where a stage goes, by a *run* of Enters on its Goes into. Each press tries the next
// stop, from the sheet as it was before the run, so the stops on the way leave no mark.
//
// Each press takes over the run so far, or starts one, and leaves it for the next press. It ends,
// by `stop_rerouting`, if anything comes between two presses: any other key, which `view.show`
// watches for, or another sheet, which `take_step` puts in place.
part of app

// `draft` is the recipe of `start` with the last route that was tried, even if that was refused.
type Rerouting { stage: StageId, start: Frozen<Sheet>, draft: Recipe }

fn App.reroute(edit self, id: StageId) {
  claim tells_of_changes(@notice, :other, old @sheet, @sheet)

  run = if @rerouting.take() is some(so_far) and so_far.stage == id {
    so_far
  } else {
    Rerouting { stage: id, start: Frozen.of(@sheet), draft: @sheet.recipe }
  }

  draft =
    drafts.reroute(run.draft, id) else return @refuse("There's no other stage after this one.")
  next = Rerouting { ..run, draft }
  @try_stop(next)
  @rerouting = next
}

fn App.try_stop(edit self, run: Rerouting) {
  proved require can_go_on(run, @sheet)

  claim can_go_on(run, @sheet)
  claim tells_of_changes(@notice, :other, old @sheet, @sheet)

  route = "{run.draft.stage(run.stage).name} into {Spot.destination(run.stage).text(run.draft)}"
  sheet = run.start.reshaped(run.draft) catch reason {
    return @refuse_change(reason, "mixing {route}")
  }

  if sheet == @sheet { @leave_as_is("Mixing {route}.") } else { @accept(sheet, "Mixing {route}.") }
}

pub fn App.stop_rerouting(edit self) { @rerouting = none }

// Going back to a run's start moves no lock of the sheet.
spec fn can_go_on(run: Rerouting, sheet: Sheet) -> Bool {
  run.start.locks == sheet.locks and holds_locks(run.start.value, sheet)
}
