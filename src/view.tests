// The keys and the screen. A test that isn't about reaching a spot has a Baker go there.
import ./baker { Baker, cell, mixing, typing }
import ./figures { Figure }
import ./grid { Spot }
import ./model
import ./recipe { StageId }
import ./sample { bread_flour, dough, egg, levain, milk, salt, starter }

// These press keys in a new file, where the cursor starts on the dough's wetness.
fn after(keys: Str) -> Baker { Baker().after(keys) }

fn screen_after(keys: Str, size: (Int, Int) = (80, 24)) -> Text {
  var baker = Baker()
  baker.press(keys, size).text()
}

fn Baker.selected(take self, size: (Int, Int) = (80, 24)) -> Text {
  ui.highlighted_text(@press("", size)).trim()
}

// The line that starts with this heading, with single spaces between its words.
fn line_of(screen: Str, heading: Str) -> Text {
  line = screen.lines().first_where(each => each.trim().starts_with(heading))
  (line else panic("no {heading} in\n{screen}")).words().list().join(" ")
}

test "each ingredient has its grams in each stage, and its total" {
  expect line_of(screen_after(""), "Bread flour") == "Bread flour 100% · 600.0 4600.0 5200.0 85.49%"
  expect line_of(screen_after(""), "Salt") == "Salt · · · 120.0 120.0 2.00%*"
}

test "each stage has its weight, flour, water and wetness" {
  screen = screen_after("")
  expect line_of(screen, "Earlier stages") == "Earlier stages · 1500.0"
  expect line_of(screen, "Weight") == "Weight 1700.0 10800.0"
  expect line_of(screen, "All flour") == "All flour 850.0 6000.0"
  expect line_of(screen, "Wetness") == "Wetness 100.0% 75.0%"
  expect line_of(screen, "Loaves") == "Loaves 12"
}

test "the cursor starts on the wetness, moves by arrows or letters, and stops at the edges" {
  expect after("").selected() == "75.0%"
    and after("n").selected() == "12"
    and after("nw").selected() == "75.0%"
  expect after("\x1b[D").selected() == "100.0%" and after("kk").selected() == "6000.0"
  expect after("k".repeat(40) + "l".repeat(9)).selected() == "Baker's %"
  expect after("j".repeat(40) + "\x1b[H").selected() == "Mixer holds"
}

test "Space locks and unlocks a figure" {
  expect after(" ").selected() == "75.0%*" and after("  ").selected() == "75.0%"
  expect screen_after(" ").contains("Locked Final dough wetness.")
  expect screen_after("j ").contains("can't be locked")
}

test "a small screen scrolls to the cursor, and keeps the headings" {
  expect after("nj").selected((40, 8)) == "900.0*"
  expect after("k".repeat(13) + "ll").selected((40, 8)) == "85.49%"
  screen = screen_after("nj", (40, 8))
  expect screen.contains("Final dough") and screen.contains("Loaf weight") and screen.contains("↑")
}

test "a total isn't cut short by the edge of the screen" {
  var baker = Baker()
  _ = baker.add_stage("Seed soaker", before: baker.add_stage("Rye sour"))
  baker.overtype(:loaves, "24")
  expect line_of(baker.screen(), "Salt") == "Salt · · · · · 240.0"
  expect line_of(baker.screen(), "Flour").ends_with("Final dough >")
}

test "a screen of any size can be drawn" (columns: u8, rows: u8, down: u8) {
  _ = screen_after("k".repeat(Int(down % 20)), (Int(columns), Int(rows)))
}

test "a digit starts overtyping, and Enter rebalances the table" {
  expect screen_after("8").contains("Final dough wetness (%): 8")
  screen = screen_after("80\rn24\r")
  expect line_of(screen, "Wetness") == "Wetness 100.0% 80.0%"
  expect line_of(screen, "Weight").ends_with(" 21600.0") and screen.contains("Set Loaves at 24.")
  expect line_of(screen, "Kept back") == "Kept back 200.0*"
}

test "the figures that moved are marked" {
  moved = typing([], :loaves, "24").app.moved
  expect moved.has(:figure(:total(salt))) and not moved.has(:figure(:percent(milk)))
}

test "a unit may be typed, and Esc or an empty line changes nothing" {
  expect after("\r80%\r").selected() == "80.0%"
  expect Baker().at(:figure(:flour(dough))).after("3000 g\r").selected() == "3000.0"
  expect after(each("80\x1b", "\r\r")).app == Baker().app
}

test "a number that can't be read stays open to be corrected" {
  expect screen_after("7x\r").contains("Type a number")
    and after("7x\r\x7f0\r").selected() == "70.0%"
  expect screen_after("-5\r").contains("can be negative")
}

test "a locked figure can't be overtyped" {
  baker = after(" 8")
  expect baker.app.prompt is none and baker.screen().contains("Final dough wetness is locked.")
}

fn with_flour_and_milk_locked() -> Baker {
  var baker = Baker()
  baker.toggle_locks([:flour(dough), :total(milk)])
  baker
}

test "a refusal names its locks, marks them in the table, and changes nothing" {
  before = with_flour_and_milk_locked()
  baker = before.at(:figure(:wetness(dough))).after("10\r")
  expect baker.refusal()
    == "Refused: Final dough wetness at 10% would need -1170 g of Water in Final dough. "
      + "Conflicting locks: Final dough flour (6000 g), Milk total (1000 g)."
  expect line_of(baker.at(:figure(:flour(dough))).screen(), "All flour")
    == "All flour 850.0 6000.0!"
  expect baker.app.sheet == before.app.sheet
}

test "the line under the table says where the flour and water are hidden" {
  expect Baker()
    .at(:figure(:wetness(dough)))
    .words()
    .contains(
      "The water in Final dough: 3391.8 g from Water, 88.2 g from Starter, 870 g from Milk, 150 g from Egg."
    )
  expect Baker()
    .at(:figure(:flour(levain)))
    .words()
    .contains(
      "The flour in Levain: 600 g from Bread flour, 150 g from Whole wheat, 100 g from Starter."
    )
  expect Baker()
    .at(:figure(:total(starter)))
    .words()
    .contains("176.5 g of Starter reaches the dough")
}

test "undo and redo go through changes and locks in order" {
  expect after("80\r u").selected() == "80.0%"
    and after("80\r uu").app.sheet == sample.starting_sheet()
  expect after("80\r uurr").selected() == "80.0%*"
  expect screen_after("u").contains("nothing to undo")
    and screen_after("80\ru70\rr").contains("nothing to redo")
}

test "a refusal, or typing what's already there, isn't a step to undo" {
  expect after(each("80\r80\ru", "80\rn0\rwu", "80\rt\ru")).selected() == "75.0%"
}

test "the cursor stays on the table when undo or redo takes a row or a column away" {
  expect after("aRye\r").at(:mixer(dough)).after("u").app.spot() == :mixer(dough)
  expect after("sSoaker\r").at(:label("Baker's %")).after("u").selected() == "Baker's %"
  egg_put_back = Baker().at(:ingredient(egg)).after("xu")
  expect egg_put_back.at(:mixer(dough)).after("r").app.spot() == :mixer(dough)
}

test "a new ingredient gets a row, a guess at its water, and the cursor" {
  added = after("aHoney\r")
  expect added.told().starts_with("Added Honey, as 0% flour and 17% water.")

  honey = added.recipe().ingredients[7].id
  screen = added.after("300\r").at(:content(honey, :water)).after("20\r").screen()
  expect line_of(screen, "Honey") == "Honey · 20% · 300.0 300.0 5.00%"
  expect line_of(screen, "Wetness") == "Wetness 100.0% 76.0%"
  expect added.at(:content(honey, :flour)).after("90\r").refusal().contains("more than 100%")
}

test "a new stage goes left of the cursor, and can be sent into another" {
  var baker = Baker().at(:figure(:wetness(levain))).after("sRefresh\r")
  refresh = baker.recipe().stages[0].id
  expect baker.app.spot() == :stage(refresh)

  baker.overtype(cell(bread_flour, refresh), "50")
  screen = baker.at(:destination(refresh)).after("\r").screen()
  expect line_of(screen, "Flour") == "Flour Water Refresh Levain Final dough Total Baker's %"
  expect line_of(screen, "Goes into") == "Goes into Levain dough"
  expect line_of(screen, "Earlier stages") == "Earlier stages · 50.0 1550.0"
}

// Ctrl-U clears the old name.
fn Baker.renamed(self, spot: Spot, name: Str) -> Baker { @at(spot).after("\r\x15{name}\r") }

test "things can be renamed, but not to a name that's taken" {
  expect Baker().renamed(:ingredient(bread_flour), "Spelt").screen().contains("Spelt")
  expect Baker()
    .renamed(:stage(levain), "Poolish")
    .after("t\x15Tin loaf\r")
    .screen()
    .starts_with(" Tin loaf")
  expect screen_after(each("asalt\r", "sLEVAIN\r")).contains("There's already one called")
}

const kept = Figure.amount(:kept(levain))

test "x removes an ingredient or a stage, or empties a cell" {
  expect not Baker().at(:ingredient(egg)).after("xj").screen().contains("Egg")
  expect Baker().at(:stage(levain)).after("x").refusal().contains("Levain kept back is locked")
  unlocked = Baker().at(:figure(kept)).after(" ")
  expect line_of(unlocked.at(:stage(levain)).after("x").screen(), "Weight") == "Weight 9285.0"
  expect line_of(Baker().at(:figure(cell(egg, dough))).after("x").screen(), "Egg")
    == "Egg · 75% · · 0.0 0.00%"
  expect Baker().at(:stage(dough)).after("x").refusal().contains("has to stay")
}

test "x on what's kept back leaves the dough as wet as it was, or says that it couldn't" {
  var baker = Baker()
  baker.toggle_locks([:loaves, cell(starter, levain), kept])
  screen = baker.at(:figure(kept)).after("x").screen()
  expect line_of(screen, "Kept back") == "Kept back ·"
  expect line_of(screen, "Wetness") == "Wetness 100.0% 75.0%"

  // All 1700 g of the levain has to go on, with just 750 g of flour in it.
  baker.toggle_locks([:flour_share(levain), :weight(levain)])
  expect baker.at(:figure(kept))
    .after("x")
    .told()
    .starts_with("Emptied Levain kept back. Levain's wetness went from 100% to 126.7%.")
}

test "no keys move the cursor off the table, or move a figure while it's locked" (
  choices: List<u8>,
) {
  // This keeps one Session throughout, as the program does.
  var app = App.new(sample.starting_sheet()), session = ui.Session.new((80, 24))
  for choice in choices.first_items(60) {
    before = copy app.sheet
    session.send_keys(keys_to_try[choice % keys_to_try.size])
    _ = session.render((edit provider) => with ui.View = edit provider { show(edit app) })
    for lock in before.locks {
      expect lock.reading(app.sheet.recipe) == lock.reading(before.recipe)
    }
  }
}

const keys_to_try: List<Text> = [
  "k", "kkkk", "j", "h", "l", "\x1b[H", "\x1b[5~", "w", "n", " ", "x", "u", "r", "\r", "\x1b",
  "0\r", "3\r", "65\r", "900\r", "aRye\r", "aButter\r", "sSoaker\r", "njj", "4000\r", "f",
]

test "c shows the cards, which scroll, and ? shows the keys" {
  expect screen_after("n24\rc").contains("Put 3000.0 g into Final dough.")
  expect screen_after("c" + "j".repeat(9)).contains("Divide into 12 loaves")
  expect screen_after("?").contains("lock or unlock")
  expect screen_after(each("c\x1b", "cc", "??")) == screen_after("")
}

test "a refusal stays while the cursor moves, until Esc or the next change" {
  refused = with_flour_and_milk_locked().at(:figure(:wetness(dough))).after("10\rkk")
  expect refused.screen().contains("Refused")
  screen = refused.after(each("\x1b", " ")).screen()
  expect not screen.contains("Refused") and not screen.contains("!")
}

test "a blank sheet says how to begin" {
  expect Baker(sample.blank_sheet()).screen().contains("Press a to add an ingredient.")
}

const long_name = "Stone-ground organic high-extraction bread flour from the mill up the valley"

test "a long name doesn't hide the grams that are typed for it" {
  expect screen_after("a{long_name}\r1234").contains("… in Final dough (g): 1234")
}

test "the longest number can be seen as it's typed, whatever the names and the screen's width" {
  name = each("Rye", long_name, "全粒粉".repeat(20))
  columns = each(20, 40, 80, 120)
  spot = each(
    Spot.content(bread_flour, :flour),
    :figure(cell(bread_flour, levain)),
    :figure(:percent(bread_flour)),
    :figure(:wetness(levain)),
    :mixer(levain),
  )
  var baker = Baker().renamed(:ingredient(bread_flour), name).renamed(:stage(levain), name).at(spot)
  screen = baker.press("10000000.0 g", (columns, 40)).text()

  // Where there's room, so can its unit.
  expect screen.contains(if columns >= 40 { "): 10000000.0 g" } else { " 10000000.0 g" })
}

// Presses some keys on what a stage's mixer holds, in a new file.
fn on_mixer(stage: StageId, keys: Str) -> Baker { Baker().at(:mixer(stage)).after(keys) }

test "the mixers start empty, and the loads are only shown while one is set" {
  expect line_of(screen_after(""), "Mixer holds") == "Mixer holds · ·"
  expect not on_mixer(dough, each("", "5000\rx", "5000\ru")).screen().contains("Loads")

  set = on_mixer(dough, "10800\r")
  expect set.told() == "Set Final dough mixer at 10800 g."
  expect line_of(set.screen(), "Loads") == "Loads 1 1"

  screen = on_mixer(levain, "\r600 g\r").screen()
  expect line_of(screen, "Mixer holds") == "Mixer holds 600.0 ·"
  expect line_of(screen, "Loads") == "Loads 3 1"
}

test "a mixer can be undone and redone, but isn't a step if it stays as it was" {
  expect on_mixer(dough, "5000\r" + each("xu", "ur", "6000\ru")).selected() == "5000.0"
  expect on_mixer(dough, "5000\r5000\ru").selected() == "·"
  expect on_mixer(dough, "x").told() == "Emptied Final dough mixer."
  expect on_mixer(dough, "xu").refusal() == "There's nothing to undo."
  expect mixing(dough, "5000").at(:loads(dough)).after("u").selected() == "·"
}

test "a mixer can't be 0 g or be locked, and the loads can't be typed, emptied or locked" {
  set = mixing(dough, "5000")
  (mixer, loads) = (set.at(:mixer(dough)), set.at(:loads(dough)))
  expect mixer.after("0\r").refusal() == "Refused: a mixer has to hold more than 0 g."
  expect each(mixer, loads).after(" ").refusal().starts_with("That can't be locked.")
  expect loads.after(each("2", "\r")).refusal() == "That isn't a figure that you can type."
  expect loads.after("x").app.sheet == set.app.sheet
}

test "a mixer and its loads are marked when they move" {
  expect mixing(dough, "5000").app.moved == Set.of([Spot.mixer(dough), :loads(dough)])
}

test "a stage can take 50 loads" {
  expect line_of(mixing(levain, "34").screen(), "Loads") == "Loads 50 1"

  var baker = mixing(dough, "20000")
  baker.overtype(:loaves, "1100")
  expect baker.at(:loads(dough)).selected() == "50"
}

test "a stage keeps its mixer when it's renamed, and a new one doesn't inherit a removed one's" {
  var baker = mixing(levain, "600")
  expect line_of(baker.renamed(:stage(levain), "Sour").at(:figure(:loaves)).screen(), "Loads")
    == "Loads 3 1"

  baker.toggle_locks([kept])
  baker.remove(:stage(levain))
  _ = baker.add_stage("Soaker")
  expect line_of(baker.at(:figure(:loaves)).screen(), "Mixer holds") == "Mixer holds · ·"
}

// The cursor is left on the loaves.
fn order_of_37() -> Baker {
  var baker = mixing(dough, "20000")
  baker.set_mixer(levain, "5000")
  baker.overtype(:loaves, "37")
  baker
}

test "f fills each of the dough's loads with whole loaves, in one step" {
  filled = order_of_37().after("f")
  expect filled.told() == "Set Loaves at 44. Levain's loads went from 1 to 2."
  printed = model.followed(cards.text(filled.recipe())).join("\n")
  expect printed.count("Mixes to 19800.0 g") == 2 and printed.count("Mixes to 2850.0 g") == 2
  expect printed.count("Keep back") == 1 and printed.contains("Keep back 200.0 g")
  expect filled.after(each("u", "fu")).selected() == "37"
  expect screen_after("?").contains("fill the dough's mixer")
}

test "f doesn't add a load when the loaves only just fill the mixer" {
  var baker = typing([:loaves, :loaf_weight], :weight(dough), "10000")
  baker.toggle_locks([:loaves])
  baker.set_mixer(dough, "3333.3")
  expect line_of(baker.screen(), "Loads") == "Loads 1 4"

  filled = baker.after("f")
  expect filled.told() == "Set Loaves at 15."
  printed = model.followed(cards.text(filled.recipe()))
  expect printed[1..].map(card => model.printed_sum(card, "Divide into ")) == [4, 4, 4, 3]
  again = filled.after("f").app
  expect (again.sheet, again.past) == (filled.app.sheet, filled.app.past)
}

test "f needs a mixer for the dough, and is refused where typing would be" {
  expect each(Baker(), mixing(levain, "5000")).after("f").refusal()
    == "Type what the dough's mixer holds first."
  expect order_of_37().after(each(" f", "f f")).refusal()
    == "Loaves is locked. Unlock it with Space first."

  var small_levain_mixer = mixing(dough, "20000")
  small_levain_mixer.set_mixer(levain, "34")
  expect small_levain_mixer.after("f").refusal()
    == "Refused: Loaves at 22 would take Levain past 50 loads."

  var crumbs = typing([:loaf_weight], :loaf_weight, "1")
  crumbs.set_mixer(dough, "10000000")
  refused = crumbs.after("f")
  expect refused.refusal() == "That figure can't be more than 1000000."
    and refused.app.prompt is none
}

test "the table and the message count loads, and not cards" {
  halved = mixing(dough, "6000")
  expect line_of(halved.screen(), "Loads") == "Loads 1 2"
  expect halved.at(:loads(dough)).screen().contains("Loads that repeat share a card.")

  var baker = typing([:loaf_weight], :loaf_weight, "1080")
  baker.overtype(:loaves, "900")
  baker.set_mixer(dough, "20000")
  expect baker.told() == "Set Final dough mixer at 20000 g. Final dough's loads went from 1 to 50."

  // The page of cards has just what's printed.
  shown = baker.press("c", (80, 40)).text().lines().map(line => line.trim()).join("\n")
  expect shown.starts_with(cards.text(baker.recipe()).lines().map(line => line.trim()).join("\n"))
  expect shown.count("Mixes to") == 2
}
