// These tests run the real main on a fake terminal. Time is simulated, so waiting takes no time.
import sockets { FakeSignals }
import system { FakeDisk, FakeEnv, FakeLog, FakeStdin, FakeStdout }
import unix { FakeTerminal }
import ./figures

with Env = FakeEnv { vars: Map(), arguments: ["bread.json"] },
  Fs, Disk, FileInfo, FileControl = FakeDisk.new(),
  Log = FakeLog.new(),
  Signals = FakeSignals.new(),
  Stdin = FakeStdin { input: [], stays_open: true },
  Stdout, Console = FakeStdout.new(),
  Terminal = FakeTerminal.new()

test "q quits, and the terminal is put back" {
  // If the q were lost, the program would rightly keep running.
  run_as_written()
  Stdin.after(2s, "q")
  expect main() == 0 and Terminal.mode is :normal
  expect Stdout.out.contains("Levain")
}

test "Ctrl-C isn't a success" {
  run_as_written()
  Stdin.after(1s, "\x03")
  expect main() == 130
}

test "the terminal is put back after SIGTERM" {
  run_as_written()  // If the signal were lost, the program would rightly keep running.
  Signals.after(1s, :term)
  _ = main()
  expect Terminal.mode is :normal and Signals.exit_signal == :term
}

test "it says so if there's no terminal" {
  Terminal.attached = false
  expect main() == 1 and Log.lines.any(line => line.contains("can't use the terminal"))
}

test "p prints the cards after giving the terminal back" {
  run_as_written()
  Stdin.after(1s, "n6\rp")
  expect main() == 0 and Stdout.out.ends_with("Divide into 6 loaves of 900.0 g.\n")
}

const readme: [u8] = embed "../README.md"

test "README.md's example prints the cards that it shows" {
  run_as_written()
  Stdin.after(1s, "n24\r w80\rp")
  expect main() == 0
  on_exit = Stdout.out.utf8_lossy()

  Env.arguments = ["bread.json", "--cards"]
  expect main() == 0
  printed = Stdout.out[on_exit.size..].utf8_lossy()
  expect on_exit.ends_with(printed) and readme.contains("```\n{printed}```")
}

fn saved_loaves() -> Int? {
  (_, sheet) = storage.open("bread.json")
  figures.Figure.loaves.reading((try sheet).recipe)
}

test "each change is saved at once, and the next run carries on from it" {
  run_as_written()
  Stdin.after(1s, "n6\r")
  Signals.after(2s, :term)
  _ = main()
  expect saved_loaves() == 6_00

  Stdin.after(1s, "w80\rq")
  expect main() == 0 and saved_loaves() == 6_00
}

test "a recipe can be built from a blank sheet" {
  run_as_written()
  Env.arguments = ["bread.json", "--blank"]
  Stdin.after(1s, "aRye flour\r1000\raWater\rw80\raSalt\rll2\rn4\rp")
  expect main() == 0 and Stdout.out.contains("[ ] Rye flour                1978.0 g")
  expect main() == 1 and Log.lines.any(line => line.contains("that one exists"))
}

test "--cards prints a saved recipe's cards, with no terminal" {
  run_as_written()
  Terminal.attached = false
  Env.arguments = ["bread.json", "--cards"]
  expect main() == 1 and Log.lines.any(line => line.contains("no such recipe"))

  io.save("bread.json", storage.encode(sample.starting_sheet()))
  expect main() == 0 and Stdout.out == cards.text(sample.sourdough())
}

test "a mixer is saved, and --cards then prints the cards for its loads" {
  run_as_written()
  Stdin.after(1s, "njj10799.9\rxuq")
  expect main() == 0 and storage.open("bread.json").1?.recipe.dough_mixer() == 10_799_9

  Env.arguments = ["bread.json", "--cards"]
  printed = Stdout.out.size
  expect main() == 0 and Stdout.out[printed..].utf8_lossy().count("Mixes to") == 2
  expect Stdout.out[printed..].contains("Mix this 2 times.")
}

test "p and --cards print the same one card for 50 loads" {
  run_as_written()
  Stdin.after(1s, "nj 1080\rn900\rjj20000\rp")
  expect main() == 0
  on_exit = Stdout.out.utf8_lossy()

  Env.arguments = ["bread.json", "--cards"]
  expect main() == 0
  printed = Stdout.out[on_exit.size..].utf8_lossy()
  expect on_exit.ends_with(printed) and on_exit.count("Mixes to") == 2

  [levain, dough] = printed.split_text("\n\n").list() else panic("there should be two cards")
  expect levain.contains("Levain (stage 1 of 2)")
  expect dough.contains("loads 1 to 50 of 50)") and dough.contains("=\nMix this 50 times.\n")
  expect dough.ends_with(
    "Mixes to 19440.0 g, at 75% wetness.\nDivide each load into 18 loaves of 1080.0 g.\n"
  )
}

test "a file that isn't a recipe is left alone" {
  run_as_written()
  io.save("bread.json", "shopping list")
  expect main() == 1 and Fs.files["bread.json"] == "shopping list"
}

test "a recipe that can't be saved is printed at the end" {
  run_as_written()
  Fs.free_bytes = 0
  Stdin.after(1s, "aHoney\r")
  Stdin.after(2s, "q")
  expect main() == 1 and Stdout.out.contains("Not saved") and Stdout.out.contains(`"name": "Honey"`)
}
