// A Session runs the view with no terminal.
import ./grid { Spot }
import ./sample
import ./model

fn render(edit session: ui.Session, edit app: App) -> tui.Frame {
  session.render((edit provider) => with ui.View = edit provider { show(edit app) })
}

fn after(keys: Str, size: (Int, Int) = (80, 24)) -> (App, tui.Frame) {
  var app = App.new(sample.starting_sheet()), session = ui.Session.new(size)
  session.send_keys(keys, uses_alt: false)
  frame = render(edit session, edit app)
  (app, frame)
}

fn screen_after(keys: Str) -> Text { after(keys).1.text() }

fn selected_after(keys: Str, size: (Int, Int) = (80, 24)) -> Text {
  ui.highlighted_text(after(keys, size).1).trim()
}

// The line that starts with this heading, with single spaces between its words.
fn line_of(screen: Str, heading: Str) -> Text {
  line = screen.lines().first_where(each => each.trim().starts_with(heading))
  (line else panic("no {heading} in\n{screen}")).words().list().join(" ")
}

test "each ingredient has its grams in each stage, and its total" {
  expect line_of(screen_after(""), "Bread flour") == "Bread flour 100% · 600.0 4600.0 5200.0 85.49%"
  expect line_of(screen_after(""), "Salt") == "Salt · · · 120.0 120.0 2.00%*"
}

test "each stage has its weight, flour, water and wetness" {
  screen = screen_after("")
  expect line_of(screen, "Earlier stages") == "Earlier stages · 1500.0"
  expect line_of(screen, "Weight") == "Weight 1700.0 10800.0"
  expect line_of(screen, "All flour") == "All flour 850.0 6000.0"
  expect line_of(screen, "Wetness") == "Wetness 100.0% 75.0%"
  expect line_of(screen, "Loaves") == "Loaves 12"
}

test "the cursor starts on the wetness, moves by arrows or letters, and stops at the edges" {
  expect selected_after("") == "75.0%"
    and selected_after("n") == "12"
    and selected_after("nw") == "75.0%"
  expect selected_after("\x1b[D") == "100.0%" and selected_after("kk") == "6000.0"
  expect selected_after("k".repeat(40) + "l".repeat(9)) == "Baker's %"
  expect selected_after("j".repeat(40) + "\x1b[H") == "Mixer holds"
}

test "Space locks and unlocks a figure" {
  expect selected_after(" ") == "75.0%*" and selected_after("  ") == "75.0%"
  expect screen_after(" ").contains("Locked Final dough wetness.")
  expect screen_after("j ").contains("can't be locked")
}

test "a small screen scrolls to the cursor, and keeps the headings" {
  expect selected_after("nj", (40, 8)) == "900.0*"
  expect selected_after("k".repeat(13) + "ll", (40, 8)) == "85.49%"
  screen = after("nj", (40, 8)).1.text()
  expect screen.contains("Final dough") and screen.contains("Loaf weight") and screen.contains("↑")
}

test "a total isn't cut short by the edge of the screen" {
  screen = screen_after("sRye sour\rsSeed soaker\rn24\r")
  expect line_of(screen, "Salt") == "Salt · · · · · 240.0"
  expect line_of(screen, "Flour").ends_with("Final dough >")
}

test "a screen of any size can be drawn" (columns: u8, rows: u8, down: u8) {
  _ = after("k".repeat(Int(down % 20)), (Int(columns), Int(rows)))
}

// The whole screen as one line, so that it doesn't matter where a message wraps.
fn words_after(keys: Str) -> Text { screen_after(keys).words().list().join(" ") }

test "a digit starts overtyping, and Enter rebalances the table" {
  expect screen_after("8").contains("Final dough wetness (%): 8")
  screen = screen_after("80\rn24\r")
  expect line_of(screen, "Wetness") == "Wetness 100.0% 80.0%"
  expect line_of(screen, "Weight").ends_with(" 21600.0") and screen.contains("Set Loaves at 24.")
  expect line_of(screen, "Kept back") == "Kept back 200.0*"
}

// The message after some keys, which has to be on an 80 by 24 screen in full.
fn told_after(keys: Str) -> Text {
  some(:done(text)) = after(keys).0.notice else panic("it was refused")
  expect words_after(keys).contains(text)
  text
}

test "the figures that moved are marked" {
  (app, _) = after("n24\r")
  expect app.moved.has(:figure(:total(sample.salt)))
  expect not app.moved.has(:figure(:percent(sample.milk)))
}

test "a unit may be typed, and Esc or an empty line changes nothing" {
  expect selected_after("\r80%\r") == "80.0%" and selected_after("kk3000 g\r") == "3000.0"
  expect after(each("80\x1b", "\r\r")).0 == after("").0
}

test "a number that can't be read stays open to be corrected" {
  expect screen_after("7x\r").contains("Type a number") and selected_after("7x\r\x7f0\r") == "70.0%"
  expect screen_after("-5\r").contains("can be negative")
}

test "a locked figure can't be overtyped" {
  (app, frame) = after(" 8")
  expect app.prompt is none and frame.text().contains("Final dough wetness is locked.")
}

const lock_flour_and_milk = "kk " + "kkkkkkkl "

test "a refusal names its locks, marks them in the table, and changes nothing" {
  keys = lock_flour_and_milk + "w10\r"
  expect words_after(keys).contains(
    "Refused: Final dough wetness at 10% would need -1170 g of Water in Final dough. "
      + "Conflicting locks: Final dough flour (6000 g), Milk total (1000 g)."
  )
  expect line_of(screen_after(keys + "kk"), "All flour") == "All flour 850.0 6000.0!"
  expect after(keys).0.sheet == after(lock_flour_and_milk).0.sheet
}

test "the line under the table says where the flour and water are hidden" {
  expect words_after("").contains(
    "The water in Final dough: 3391.8 g from Water, 88.2 g from Starter, 870 g from Milk, 150 g from Egg."
  )
  expect words_after("kkh").contains(
    "The flour in Levain: 600 g from Bread flour, 150 g from Whole wheat, 100 g from Starter."
  )
  expect words_after("k".repeat(10) + "l").contains("176.5 g of Starter reaches the dough")
}

test "undo and redo go through changes and locks in order" {
  expect selected_after("80\r u") == "80.0%" and after("80\r uu").0.sheet == sample.starting_sheet()
  expect selected_after("80\r uurr") == "80.0%*"
  expect screen_after("u").contains("nothing to undo")
    and screen_after("80\ru70\rr").contains("nothing to redo")
}

test "a refusal, or typing what's already there, isn't a step to undo" {
  expect selected_after(each("80\r80\ru", "80\rn0\rwu", "80\rt\ru")) == "75.0%"
}

test "the cursor stays on the table when undo or redo takes a row or a column away" {
  expect after("aRye\rnjju" + "\x1b").0.spot() == :mixer(sample.dough)
  expect selected_after("sSoaker\rllllu") == "Baker's %"
  expect after(top_left + "jjjjjjxu" + "njjr" + "\x1b").0.spot() == :mixer(sample.dough)
}

const top_left = "k".repeat(30) + "\x1b[H"

test "a new ingredient gets a row, a guess at its water, and the cursor" {
  expect words_after("aHoney\r").contains("Added Honey, as 0% flour and 17% water.")
  screen = screen_after("aHoney\r300\rh" + "h20\r")
  expect line_of(screen, "Honey") == "Honey · 20% · 300.0 300.0 5.00%"
  expect line_of(screen, "Wetness") == "Wetness 100.0% 76.0%"
  expect screen_after("aHoney\rhhh90\r").contains("more than 100%")
}

test "a new stage goes left of the cursor, and can be sent into another" {
  screen = screen_after("hsRefresh\rj50\r" + "j".repeat(10) + "\r")
  expect line_of(screen, "Flour") == "Flour Water Refresh Levain Final dough Total Baker's %"
  expect line_of(screen, "Goes into") == "Goes into Levain dough"
  expect line_of(screen, "Earlier stages") == "Earlier stages · 50.0 1550.0"
}

// A soaker with 1000 g of water before the levain, a scald after it, and the levain's wetness
// locked.
const soaker_and_scald = "sScald\r" + top_left + "lllsSoaker\rjjj1000\r" + "whh "
const soakers_route = "whhhkkk"

test "a stage that's sent past another keeps its weights, and comes back as it was" {
  keys = soaker_and_scald + soakers_route
  expect told_after(keys + "\r\r")
    == "Mixing Soaker into Scald. Final dough's wetness went from 75% to 91.7%. "
      + "Loaves went from 12 to 13.11."
  expect line_of(screen_after(keys + "\r\r"), "Weight") == "Weight 1000.0 1700.0 1000.0 11800.0"
  expect after(keys + "\r\r\r").0.sheet == after(keys).0.sheet
}

test "a stage can be sent past one that refuses it" {
  keys = soaker_and_scald + "kk " + top_left + "jjjlll " + soakers_route
  expect refusal_after(keys + "\r")
    .starts_with("Refused: mixing Soaker into Levain would need -250 g of Water in Levain.")
  expect told_after(keys + "\r\r") == "Mixing Soaker into Scald."
}

test "any other key makes the stage's last stop its starting point" {
  keys = soaker_and_scald + soakers_route + "\r" + each("jk", "\x1b", "cc", "z", " ", "ur") + "\r"
  expect told_after(keys) == "Mixing Soaker into Scald."
  expect line_of(screen_after(keys), "Weight") == "Weight 0.0 1700.0 0.0 10800.0"
}

test "each stop that's accepted is a step to undo" {
  keys = soaker_and_scald + soakers_route
  expect after(keys + "\r\ru").0.sheet == after(keys + "\r").0.sheet
  expect after(keys + "\r\ruu").0.sheet == after(keys).0.sheet
}

test "things can be renamed, but not to a name that's taken" {
  expect screen_after(top_left + "j\r\x15Spelt\r").contains("Spelt")
  expect screen_after(top_left + "lll\r\x15Poolish\rt\x15Tin loaf\r").starts_with(" Tin loaf")
  expect screen_after(each("asalt\r", "sLEVAIN\r")).contains("There's already one called")
}

test "x removes an ingredient or a stage, or empties a cell" {
  expect not screen_after(top_left + "jjjjjjxj").contains("Egg")
  expect screen_after(top_left + "lllx").contains("Levain kept back is locked")
  expect line_of(screen_after("hkkkk " + top_left + "lllx"), "Weight") == "Weight 9285.0"
  expect line_of(screen_after("k".repeat(8) + "x"), "Egg") == "Egg · 75% · · 0.0 0.00%"
  expect screen_after(top_left + "llllx").contains("has to stay")
}

test "x on what's kept back leaves the dough as wet as it was, or says that it couldn't" {
  lock_loaves_and_starter = "n " + top_left + "jjjjlll "
  screen = screen_after(lock_loaves_and_starter + "whkkkk x")
  expect line_of(screen, "Kept back") == "Kept back ·"
  expect line_of(screen, "Wetness") == "Wetness 100.0% 75.0%"

  // All 1700 g of the levain has to go on, with just 750 g of flour in it.
  lock_share_and_weight = "wjh " + "kkkkkk "
  expect words_after(lock_loaves_and_starter + lock_share_and_weight + "j x")
    .contains("Emptied Levain kept back. Levain's wetness went from 100% to 126.7%.")
}

test "no keys move the cursor off the table, or move a figure while it's locked" (
  choices: List<u8>,
) {
  var app = App.new(sample.starting_sheet()), session = ui.Session.new((80, 24))
  for choice in choices.first_items(60) {
    before = copy app.sheet
    session.send_keys(keys_to_try[choice % keys_to_try.size])
    _ = render(edit session, edit app)
    for lock in before.locks {
      expect lock.reading(app.sheet.recipe) == lock.reading(before.recipe)
    }
  }
}

const keys_to_try: List<Text> = [
  "k", "kkkk", "j", "h", "l", "\x1b[H", "\x1b[5~", "w", "n", " ", "x", "u", "r", "\r", "\x1b",
  "0\r", "3\r", "65\r", "900\r", "aRye\r", "aButter\r", "sSoaker\r", "njj", "4000\r", "f",
]

test "c shows the cards, which scroll, and ? shows the keys" {
  expect screen_after("n24\rc").contains("Put 3000.0 g into Final dough.")
  expect screen_after("c" + "j".repeat(9)).contains("Divide into 12 loaves")
  expect screen_after("?").contains("lock or unlock")
  expect screen_after(each("c\x1b", "cc", "??")) == screen_after("")
}

test "a refusal stays while the cursor moves, until Esc or the next change" {
  keys = lock_flour_and_milk + "w10\rkk"
  expect screen_after(keys).contains("Refused")
  screen = screen_after(keys + each("\x1b", " "))
  expect not screen.contains("Refused") and not screen.contains("!")
}

test "a blank sheet says how to begin" {
  var app = App.new(sample.blank_sheet()), session = ui.Session.new((80, 24))
  expect render(edit session, edit app).text().contains("Press a to add an ingredient.")
}

const long_name = "Stone-ground organic high-extraction bread flour from the mill up the valley"

test "a long name doesn't hide the grams that are typed for it" {
  expect screen_after("a{long_name}\r1234").contains("… in Final dough (g): 1234")
}

test "the longest number can be seen as it's typed, whatever the names and the screen's width" {
  name = each("Rye", long_name, "全粒粉".repeat(20))
  columns = each(20, 40, 80, 120)
  spot = each("jl", "jlll", "jllllll", "j".repeat(14) + "lll", "j".repeat(18) + "lll")
  rename_flour_and_levain = top_left + "j\r\x15{name}\r" + "klll\r\x15{name}\r"
  screen = after(rename_flour_and_levain + top_left + spot + "10000000.0 g", (columns, 40)).1.text()

  // Where there's room, so can its unit.
  expect screen.contains(if columns >= 40 { "): 10000000.0 g" } else { " 10000000.0 g" })
}

const doughs_mixer = "njj"
const levains_mixer = "njjh"

fn refusal_after(keys: Str) -> Text {
  some(:refused(text)) = after(keys).0.notice else panic("it wasn't refused")
  expect words_after(keys).contains(text)
  text
}

test "the mixers start empty, and the loads are only shown while one is set" {
  expect line_of(screen_after(""), "Mixer holds") == "Mixer holds · ·"
  expect not screen_after(doughs_mixer + each("", "5000\rx", "5000\ru")).contains("Loads")

  expect told_after(doughs_mixer + "10800\r") == "Set Final dough mixer at 10800 g."
  expect line_of(screen_after(doughs_mixer + "10800\r"), "Loads") == "Loads 1 1"

  screen = screen_after(levains_mixer + "\r600 g\r")
  expect line_of(screen, "Mixer holds") == "Mixer holds 600.0 ·"
  expect line_of(screen, "Loads") == "Loads 3 1"
}

test "a mixer can be undone and redone, but isn't a step if it stays as it was" {
  expect selected_after(doughs_mixer + "5000\r" + each("xu", "ur", "6000\ru")) == "5000.0"
  expect selected_after(doughs_mixer + "5000\r5000\ru") == "·"
  expect told_after(doughs_mixer + "x") == "Emptied Final dough mixer."
  expect refusal_after(doughs_mixer + "xu") == "There's nothing to undo."
  expect selected_after(doughs_mixer + "5000\rju") == "·"
}

test "a mixer can't be 0 g or be locked, and the loads can't be typed, emptied or locked" {
  set = doughs_mixer + "5000\r"
  expect refusal_after(set + "0\r") == "Refused: a mixer has to hold more than 0 g."
  expect refusal_after(set + each(" ", "j ")).starts_with("That can't be locked.")
  expect refusal_after(set + each("j2", "j\r")) == "That isn't a figure that you can type."
  expect after(set + "jx").0.sheet == after(set).0.sheet
}

test "a mixer and its loads are marked when they move" {
  expect after(doughs_mixer + "5000\r").0.moved
    == Set.of([Spot.mixer(sample.dough), :loads(sample.dough)])
}

test "a stage can take 50 loads" {
  expect line_of(screen_after(levains_mixer + "34\r"), "Loads") == "Loads 50 1"
  expect selected_after(doughs_mixer + "20000\rn1100\rjjj") == "50"
}

test "a stage keeps its mixer when it's renamed, and a new one doesn't inherit a removed one's" {
  set = levains_mixer + "600\r"
  expect line_of(screen_after(set + top_left + "lll\r\x15Sour\rn"), "Loads") == "Loads 3 1"
  screen = screen_after(set + "whkkkk " + top_left + "lllxsSoaker\rn")
  expect line_of(screen, "Mixer holds") == "Mixer holds · ·"
}

const order_of_37 = doughs_mixer + "20000\rh5000\rn37\r"

test "f fills each of the dough's loads with whole loaves, in one step" {
  expect told_after(order_of_37 + "f") == "Set Loaves at 44. Levain's loads went from 1 to 2."
  printed = model.followed(cards.text(after(order_of_37 + "f").0.sheet.recipe)).join("\n")
  expect printed.count("Mixes to 19800.0 g") == 2 and printed.count("Mixes to 2850.0 g") == 2
  expect printed.count("Keep back") == 1 and printed.contains("Keep back 200.0 g")
  expect selected_after(order_of_37 + each("fu", "ffu")) == "37"
  expect screen_after("?").contains("fill the dough's mixer")
}

test "f doesn't add a load when the loaves only just fill the mixer" {
  keys = "n j wkkkkk10000\rn " + doughs_mixer + "3333.3\r"
  expect line_of(screen_after(keys), "Loads") == "Loads 1 4"
  expect told_after(keys + "f") == "Set Loaves at 15."

  filled = after(keys + "f").0
  printed = model.followed(cards.text(filled.sheet.recipe))
  expect printed[1..].map(card => model.printed_sum(card, "Divide into ")) == [4, 4, 4, 3]
  again = after(keys + "ff").0
  expect (again.sheet, again.past) == (filled.sheet, filled.past)
}

test "f needs a mixer for the dough, and is refused where typing would be" {
  expect refusal_after(each("", levains_mixer + "5000\r") + "f")
    == "Type what the dough's mixer holds first."
  expect refusal_after(order_of_37 + each(" f", "f f"))
    == "Loaves is locked. Unlock it with Space first."
  expect refusal_after(doughs_mixer + "20000\rh34\rf")
    == "Refused: Loaves at 22 would take Levain past 50 loads."

  crumbs = "nj 1\rj10000000\rf"
  expect refusal_after(crumbs) == "That figure can't be more than 1000000."
    and after(crumbs).0.prompt is none
}

test "an early stage's run is set aside, if it doesn't have the last load" {
  keys = "sSoaker\r" + top_left + "jjjllll1000.1\r" + levains_mixer + "400\r"
  [_, run, last, _] = cards.text(after(keys).0.sheet.recipe).split_text("\n\n").list()
    else panic("there should be four cards")
  expect run.contains("Soaker (stage 2 of 3, loads 1 to 2 of 3)")
    and run.contains("Mix this 2 times.")
  expect model.printed_sum(run, "[ ] Water") == 333_4 and run.ends_with("\nSet each load aside.")
  expect last.contains("Soaker (stage 2 of 3, load 3 of 3)") and not last.contains("Mix this")
  expect model.printed_sum(last, "[ ] Water") == 333_3
  expect last.ends_with("\nCombine all 3 loads.\nPut 1000.1 g into Final dough.")
}

test "the table and the message count loads, and not cards" {
  expect line_of(screen_after(doughs_mixer + "6000\r"), "Loads") == "Loads 1 2"
  expect screen_after(doughs_mixer + "6000\rj").contains("Loads that repeat share a card.")

  keys = "nj 1080\rn900\r" + doughs_mixer + "20000\r"
  expect told_after(keys)
    == "Set Final dough mixer at 20000 g. Final dough's loads went from 1 to 50."

  // The page of cards has just what's printed.
  (app, frame) = after(keys + "c", (80, 40))
  shown = frame.text().lines().map(line => line.trim()).join("\n")
  expect shown.starts_with(cards.text(app.sheet.recipe).lines().map(line => line.trim()).join("\n"))
  expect shown.count("Mixes to") == 2
}
