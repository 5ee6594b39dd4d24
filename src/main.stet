// formula FILE
//
// Shows a baker's formula table on the terminal, and saves it in FILE as it changes.
import cli
import io
import screen_io { ScreenIo }
import terminal
import extra/term_ui as ui
import ./app { App }
import ./cards
import ./sample
import ./sheet { Sheet }
import ./storage { Problem, RecipeFile }
import ./view

// A baker's formula table. Edits the recipe in FILE, which starts as a sourdough if it's new.
data Options {
  file: cli.File,
  cards: Bool,  // print the weighing cards, without opening the table
  blank: Bool,  // start a new FILE with no ingredients
} where not (cards and blank), "--cards and --blank can't be used together"

Options is cli.Cli { file as "FILE" }

// **The file is only written by a save,** which replaces it whole and spares other people's work.
claim never uses files except [files.read, storage.RecipeFile.save]

// How long the program has to finish after a signal such as SIGTERM.
const time_to_stop = 5s

// `attempted` is the last sheet that was loaded, saved or that failed to be saved.
type State { app: App, file: RecipeFile, attempted: Sheet }

// The baker can go on working after a failure, and the next change tries again.
fn save(edit state: State) {
  state.attempted = state.app.sheet
  state.app.save_failure = none
  state.file.save(state.app.sheet) catch problem { state.app.save_failure = problem.message }
}

// Takes over the terminal, runs the view until it ends, and then puts the terminal back.
fn run_on_screen(edit state: State) -> ui.Ending {
  (ending, received) = terminal.full_screen(time_to_stop, screen => with ScreenIo = screen.io() {
    ui.run(
      edit state,
      ui.Options { uses_mouse: false, uses_alt: false },
      (edit draft, edit provider) => with ui.View = edit provider {
        view.show(edit draft.app)
        if draft.app.sheet != draft.attempted { save(edit draft) }
      },
    )
  }) catch e {
    fail Problem { message: "can't use the terminal: {e}" }
  }

  // If a signal stopped the program, it exits by that signal once main has returned.
  if received is some(signal) { Signals.exit_with_signal(signal) }
  ending
}

fn edit_recipe(take file: RecipeFile, sheet: Sheet) -> ui.Ending {
  var state = State { app: App.new(sheet), file, attempted: sheet }
  ending = run_on_screen(edit state)
  if state.app.save_failure is not none { save(edit state) }
  if state.app.save_failure is some(reason) {
    Console.print(storage.encode(state.app.sheet).trim_end())
    fail Problem { message: "can't save the recipe, so it's printed above: {reason}" }
  }

  if state.app.prints_on_exit { print_cards(state.app.sheet) }
  ending
}

fn print_cards(sheet: Sheet) { Console.print(cards.text(sheet.recipe).trim_end()) }

fn run(options: Options) -> ui.Ending {
  (file, saved) = storage.open(options.file.path())
  if options.cards {
    print_cards(saved else fail Problem { message: "there's no such recipe yet" })
    return :quit
  }

  if options.blank and saved is not none {
    fail Problem { message: "--blank is for a new file, and that one exists" }
  }

  edit_recipe(
    file,
    saved else if options.blank { sample.blank_sheet() } else { sample.starting_sheet() },
  )
}

fn main() -> u8 {
  options = cli.read<Options>("formula") catch e { return cli.report(e) }
  ending = run(options) catch problem { return io.report(1, "formula: {problem.message}") }
  match ending {
    :quit => 0
    :interrupted => 130  // as a shell reports Ctrl-C
  }
}
