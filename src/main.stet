// fairplay FOLDER
//
// Shows a team's playing time sheet on the terminal. Each change is saved at once in
// FOLDER/sheet.json, and the card to print is kept beside it in FOLDER/card.txt.
import cli
import io
import screen_io { ScreenIo }
import terminal
import extra/term_ui as ui
import ./app { App }
import ./card
import ./paint
import ./saved
import ./setup { Setup }
import ./sheet { Sheet }
import ./view

// Plans fair playing time for a youth soccer team. FOLDER holds the team's sheet and its
// substitution card, and is created if it's missing.
data Options { folder: cli.File }

Options is cli.Cli { folder as "FOLDER" }

// How long the program has to finish after a signal such as SIGTERM.
const time_to_stop = 5s
const retry_interval = 2s

type Failure { message: LogLine }

type State { app: App, save_error: Text? = none }

// What's in the team's folder. It's kept out of State, because a panic puts that back as it was,
// and doesn't put the files back.
shared port OnDisk = Contents { holds, set }

// `sheet` is none unless both files are known to match it. That has them written at the start,
// which mends a card that a crash left behind its sheet.
type Contents { sheet: Sheet? = none }

fn Contents.holds(self, sheet: Sheet) -> Bool { @sheet is some(written) and written == sheet }

fn Contents.set(edit self, take sheet: Sheet?) { @sheet = sheet }

// Two copies on one team would overwrite each other's changes.
fn lock(folder: Path) -> io.Lock {
  {
    io.make_folders(folder)
    io.lock("{folder}/", 0s)
  } catch e {
    if e.reason is :busy {
      fail Failure { message: "that team is already open in another window" }
    }

    fail Failure { message: "can't use the folder: {e}" }
  }
}

fn load(folder: Path) -> Sheet {
  bytes = io.read("{folder}/sheet.json") catch e {
    if e.reason is :missing { return Sheet(Setup.seven_a_side()) }
    fail Failure { message: "can't read the sheet: {e}" }
  }

  saved.decode(bytes) catch damage {
    fail Failure {
      message: "sheet.json isn't a valid sheet, so it's left as it is: {damage.reason}",
    }
  }
}

fn save(folder: Path, sheet: Sheet) {
  if OnDisk.holds(sheet) { return }
  OnDisk.set(none)
  io.save("{folder}/sheet.json", saved.encode(sheet))
  io.save("{folder}/card.txt", card.text(sheet))
  OnDisk.set(sheet)
}

// The match won't wait for a full disk, so the coach carries on while the save is tried again.
fn autosave(folder: Path, edit state: State) {
  if state.save_error is none {
    save(folder, state.app.sheet) catch e { state.save_error = "Not saved: {e}" }
  }

  if state.save_error is some(message) {
    ui.label(message, style: paint.problem)
    if ui.every("retry", retry_interval) { state.save_error = none }
  }
}

fn run(folder: Path) -> ui.Ending {
  _lock = lock(folder)
  var state = State { app: App(load(folder)) }
  options = ui.Options { uses_mouse: false, uses_alt: false }
  (ending, received) = terminal.full_screen(time_to_stop, screen => with ScreenIo = screen.io() {
    ui.run(edit state, options, (edit draft, edit provider) => with ui.View = edit provider {
      view.show(edit draft.app)
      autosave(folder, edit draft)
    })
  }) catch e {
    fail Failure { message: "can't use the terminal: {e}" }
  }

  // If a signal stopped the program, it exits by that signal once main has returned.
  if received is some(signal) { Signals.exit_with_signal(signal) }

  save(folder, state.app.sheet) catch e {
    Console.print(saved.encode(state.app.sheet))
    fail Failure { message: "can't save, so what belongs in sheet.json is printed above: {e}" }
  }

  ending
}

fn main() -> u8 {
  options = cli.read<Options>("fairplay") catch e { return cli.report(e) }
  ending = with OnDisk = Contents {} { run(options.folder.path()) } catch failure {
    return io.report(1, "fairplay: {failure.message}")
  }

  match ending {
    :quit => 0
    :interrupted => 130  // as a shell reports Ctrl-C
  }
}
