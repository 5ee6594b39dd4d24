// These run the real main on a simulated machine, where the power can fail and two copies can run.
import extra/tui
import server/scenarios {
  HostProcess, becomes_true, power_loss, read_file, run_command, set_disk_fault, start_command,
}
import ./main as program

fn screen(app: HostProcess) -> Text {
  var pane = tui.Pane.new(80, 24, 0)
  _ = pane.push(app.terminal_output().bytes)
  pane.frame(0).text()
}

// Types the keys, and waits for the screen to show the text.
fn press(app: HostProcess, keys: Str, expected: Str) {
  app.type_text(keys)
  expect becomes_true(5s, () => screen(app).contains(expected))
}

fn open_table() -> HostProcess {
  app = start_command("bread.json", has_terminal: true)
  press(app, "", "Milk sourdough")
  app
}

fn saved_cards() -> Text { run_command("bread.json --cards").stdout }

test "a change that's on the screen outlasts a power cut" with scenarios {
  scenarios.run(program.main, autostart: false, () => {
    press(open_table(), "n6\r", "Set Loaves at 6")
    power_loss()
    expect saved_cards().contains("6 loaves")
  })
}

test "a power cut in the middle of a save leaves the old recipe or the new" with scenarios {
  scenarios.run(program.main, autostart: false, () => {
    app = open_table()
    press(app, "n6\r", "Set Loaves at 6")
    set_disk_fault(:slow(100ms))
    app.type_text("7\r")
    scenarios.wait(50ms * each(1..12))
    power_loss()
    set_disk_fault(:ok)
    cards = saved_cards()
    expect cards.contains("6 loaves") or cards.contains("7 loaves")
  })
}

test "a failed save is tried again at the next change" with scenarios {
  scenarios.run(program.main, autostart: false, () => {
    app = open_table()
    set_disk_fault(each(:full, :error))
    press(app, "n6\r", "Not saved")
    set_disk_fault(:ok)
    press(app, "7\r", "Set Loaves at 7")
    expect not screen(app).contains("Not saved") and saved_cards().contains("7 loaves")
  })
}

test "of two windows that change one file at once, one is saved and the other is told"
    with scenarios {
  scenarios.run(program.main, autostart: false, () => {
    first = open_table()
    second = open_table()
    first.type_text("n6\r")
    press(second, "n7\r", "Set Loaves at 7")
    press(first, "", "Set Loaves at 6")

    told = [first, second].map(app => screen(app).contains("another program has changed the file"))
    expect told[0] != told[1]
    expect saved_cards().contains(if told[0] { "7 loaves" } else { "6 loaves" })
  })
}
