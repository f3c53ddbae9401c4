// fairplay FOLDER
//
// Shows a team's playing time sheet on the terminal. Each change is saved at once in
// FOLDER/sheet.json, and the card to print is kept beside it in FOLDER/card.txt.
import cli
import io
import screen_io { ScreenIo }
import terminal
import extra/term_ui as ui
import ./app { App }
import ./paint
import ./saved
import ./team_folder { Failure }
import ./view

// Plans fair playing time for a youth soccer team. FOLDER holds the team's sheet and its
// substitution card, and is created if it's missing.
data Options { folder: cli.File }

Options is cli.Cli { folder as "FOLDER" }

// How long the program has to finish after a signal such as SIGTERM.
const time_to_stop = 5s
const retry_interval = 2s

type State { app: App, save_error: Text? = none }

fn copy_notice(name: Str) -> Text { "Another sheet.json was found, and is kept as {name}." }

// The match won't wait for a full disk, so the coach carries on while the save is tried again.
fn autosave(folder: Path, edit state: State) {
  if state.save_error is none {
    team_folder.save(folder, state.app.sheet) catch e { state.save_error = "Not saved: {e}" }
  }

  if team_folder.copies().last() is some(name) { ui.text(copy_notice(name), style: paint.warning) }
  if state.save_error is some(message) {
    ui.label(message, style: paint.problem)
    if ui.every("retry", retry_interval) { state.save_error = none }
  }
}

fn run(folder: Path) -> ui.Ending {
  _lock = team_folder.lock(folder)
  var state = State { app: App(team_folder.load(folder)) }
  options = ui.Options { uses_mouse: false, uses_alt: false }
  (ending, received) = terminal.full_screen(time_to_stop, screen => with ScreenIo = screen.io() {
    ui.run(edit state, options, (edit draft, edit provider) => with ui.View = edit provider {
      view.show(edit draft.app)
      autosave(folder, edit draft)
    })
  }) catch e {
    fail Failure { message: "can't use the terminal: {e}" }
  }

  // If a signal stopped the program, it exits by that signal once main has returned.
  if received is some(signal) { Signals.exit_with_signal(signal) }

  var save_error: io.Error? = none
  team_folder.save(folder, state.app.sheet) catch e { save_error = e }

  // A copy may have been made by that save, or just before the screen closed.
  for name in team_folder.copies() { io.print_error("fairplay: {copy_notice(name)}") }
  if save_error is some(e) {
    Console.print(saved.encode(state.app.sheet))
    fail Failure { message: "can't save, so what belongs in sheet.json is printed above: {e}" }
  }

  ending
}

fn main() -> u8 {
  options = cli.read<Options>("fairplay") catch e { return cli.report(e) }
  ending = with team_folder.OnDisk = team_folder.Contents.new() {
    run(options.folder.path())
  } catch failure {
    return io.report(1, "fairplay: {failure.message}")
  }

  match ending {
    :quit => 0
    :interrupted => 130  // as a shell reports Ctrl-C
  }
}
