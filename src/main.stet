// fairplay FOLDER
//
// Shows a team's playing time sheet on the terminal. Each change is saved at once in
// FOLDER/sheet.json, and the card to print is kept beside it in FOLDER/card.txt.
import cli
import io
import screen_io { ScreenIo }
import terminal
import extra/term_ui as ui
import ./app { App }
import ./card
import ./paint
import ./saved
import ./setup { Setup }
import ./sheet { Sheet }
import ./view

// Plans fair playing time for a youth soccer team. FOLDER holds the team's sheet and its
// substitution card, and is created if it's missing.
data Options { folder: cli.File }

Options is cli.Cli { folder as "FOLDER" }

// How long the program has to finish after a signal such as SIGTERM.
const time_to_stop = 5s
const retry_interval = 2s

type Failure { message: LogLine }

type State { app: App, save_error: Text? = none }

// What's in the team's folder. It's kept out of State, because a panic puts that back as it was,
// and doesn't put the files back.
shared port OnDisk = Contents { holds, set, knows, set_known, copies, add_copy }

type Contents {
  // This is none unless both files are known to match it. That has them written at the start, which
  // mends a card that a crash left behind its sheet.
  sheet: Sheet? = none,
  // The bytes that sheet.json can have if nobody else has replaced it.
  known: List<List<u8>> = [],
  // The names under which replaced files have been kept.
  copy_names: List<Text> = [],
}

fn Contents.holds(self, sheet: Sheet) -> Bool { @sheet is some(written) and written == sheet }

fn Contents.set(edit self, take sheet: Sheet?) { @sheet = sheet }

fn Contents.knows(self, bytes: [u8]) -> Bool { @known.any(known => known == bytes) }

fn Contents.set_known(edit self, take known: List<List<u8>>) { @known = known }

fn Contents.copies(self) -> List<Text> { @copy_names }

fn Contents.add_copy(edit self, take name: Text) { @copy_names.push(name) }

// Two copies on one team would overwrite each other's changes.
fn lock(folder: Path) -> io.Lock {
  {
    io.make_folders(folder)
    io.lock("{folder}/", 0s)
  } catch e {
    if e.reason is :busy {
      fail Failure { message: "that team is already open in another window" }
    }

    fail Failure { message: "can't use the folder: {e}" }
  }
}

fn load(folder: Path) -> Sheet {
  bytes = io.read("{folder}/sheet.json") catch e {
    if e.reason is :missing { return Sheet(Setup.seven_a_side()) }
    fail Failure { message: "can't read the sheet: {e}" }
  }

  OnDisk.set_known([bytes])
  saved.decode(bytes) catch damage {
    fail Failure {
      message: "sheet.json isn't a valid sheet, so it's left as it is: {damage.reason}",
    }
  }
}

fn save(folder: Path, sheet: Sheet) {
  if OnDisk.holds(sheet) { return }
  OnDisk.set(none)
  save_sheet(folder, saved.encode(sheet).bytes)
  io.save("{folder}/card.txt", card.text(sheet))
  OnDisk.set(sheet)
}

fn save_sheet(folder: Path, bytes: [u8]) {
  path: Path = "{folder}/sheet.json"
  found: List<u8>? = io.read(path) catch io.Error { reason: :missing, .. } { none }
  var either: List<List<u8>> = [bytes]
  if found is some(previous) {
    if not OnDisk.knows(previous) { keep_copy(folder, previous) }
    either.push(previous)
  }

  // A save that fails may leave either file, and the next try shouldn't copy it.
  OnDisk.set_known(either)
  io.save(path, bytes)
  OnDisk.set_known([bytes])
}

fn copy_name(number: Int) -> Text { "sheet-found-{number}.json" }

fn keep_copy(folder: Path, bytes: [u8]) {
  var number = 1
  while io.exists("{folder}/{copy_name(number)}") { number += 1 }
  io.save_new("{folder}/{copy_name(number)}", bytes)
  OnDisk.add_copy(copy_name(number))
}

fn copy_notice(name: Str) -> Text { "Another sheet.json was found, and is kept as {name}." }

// The match won't wait for a full disk, so the coach carries on while the save is tried again.
fn autosave(folder: Path, edit state: State) {
  if state.save_error is none {
    save(folder, state.app.sheet) catch e { state.save_error = "Not saved: {e}" }
  }

  if OnDisk.copies().last() is some(name) { ui.text(copy_notice(name), style: paint.warning) }
  if state.save_error is some(message) {
    ui.label(message, style: paint.problem)
    if ui.every("retry", retry_interval) { state.save_error = none }
  }
}

fn run(folder: Path) -> ui.Ending {
  _lock = lock(folder)
  var state = State { app: App(load(folder)) }
  options = ui.Options { uses_mouse: false, uses_alt: false }
  (ending, received) = terminal.full_screen(time_to_stop, screen => with ScreenIo = screen.io() {
    ui.run(edit state, options, (edit draft, edit provider) => with ui.View = edit provider {
      view.show(edit draft.app)
      autosave(folder, edit draft)
    })
  }) catch e {
    fail Failure { message: "can't use the terminal: {e}" }
  }

  // If a signal stopped the program, it exits by that signal once main has returned.
  if received is some(signal) { Signals.exit_with_signal(signal) }

  var save_error: io.Error? = none
  save(folder, state.app.sheet) catch e { save_error = e }

  // A copy may have been made by that save, or just before the screen closed.
  for name in OnDisk.copies() { io.print_error("fairplay: {copy_notice(name)}") }
  if save_error is some(e) {
    Console.print(saved.encode(state.app.sheet))
    fail Failure { message: "can't save, so what belongs in sheet.json is printed above: {e}" }
  }

  ending
}

fn main() -> u8 {
  options = cli.read<Options>("fairplay") catch e { return cli.report(e) }
  ending = with OnDisk = Contents {} { run(options.folder.path()) } catch failure {
    return io.report(1, "fairplay: {failure.message}")
  }

  match ending {
    :quit => 0
    :interrupted => 130  // as a shell reports Ctrl-C
  }
}
