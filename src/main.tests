// These tests run the real main on a simulated machine, with a terminal and a disk.
import extra/tui
import server/scenarios {
  HostProcess, becomes_true, main_host, read_file, read_file_bytes, remove_file, run_command,
  start_command, write_file,
}
import ./card
import ./samples { column_lines, placed_by_hand, team, tigers, with_surnames }
import ./sheet { Sheet }

fn screen(program: HostProcess) -> Text {
  var pane = tui.Pane.new(80, 24, 0)
  _ = pane.push(program.terminal_output().bytes)
  pane.frame(0).text()
}

// Types the keys, and waits for the screen to show the text.
fn press(program: HostProcess, keys: Str, expected: Str) {
  program.type_text(keys)
  expect becomes_true(5s, () => screen(program).contains(expected))
}

fn open_team() -> HostProcess { start_command("team", has_terminal: true) }

fn on_disk() -> Sheet {
  saved.decode(read_file("team/sheet.json") else panic("there's no sheet"))
}

fn with_team(scene: fn()) {
  scenarios.run(main, autostart: false, () => {
    write_file("team/sheet.json", saved.encode(team(2, "D")))
    scene()
  })
}

test "a new team is saved as it's typed, and is still there after a kill" with scenarios {
  scenarios.run(main, autostart: false, () => {
    first = open_team()
    press(first, "Ann\rBo\r", "2 so far")
    first.signal(:kill)
    _ = first.wait_for_exit(1s)

    second = open_team()
    press(second, "", "Bo")
    second.type_text("q")
    expect second.wait_for_exit(1s) == 0 and on_disk().names() == ["Ann", "Bo"]
  })
}

test "the example in README.md runs as shown" with scenarios {
  scenarios.run(main, autostart: false, () => {
    program = open_team()
    press(program, "Ava\rBen\rCleo\rDev\rEli\r\r\x1b", "P1 0-10")
    press(program, "m\t\t\x15GK DEF FWD\r", "12 open places")
    press(program, "fl\x1b[B7\r", "Ben leaves at minute 7")
    press(program, "\rc", "Kick-off")
    program.type_text("q")
    expect program.wait_for_exit(1s) == 0
    expect read_file("team/card.txt") == """
      SUBSTITUTION CARD, 4 x 10 min

      Kick-off
        GK   Ava
        DEF  Ben
        FWD  Cleo

      Minute 7, during period 1
        DEF  Dev on for Ben

      Minute 10, start of period 2
        GK   Dev (from DEF) for Ava (to FWD)
        DEF  Eli on for Dev (to GK)
        FWD  Ava (from GK) for Cleo

      Minute 20, start of period 3
        GK   Eli (from DEF) for Dev (to FWD)
        DEF  Cleo on for Eli (to GK)
        FWD  Dev (from GK) for Ava

      Minute 30, start of period 4
        DEF  Ava on for Cleo (to FWD)
        FWD  Cleo (from DEF) for Dev

      """
  })
}

test "a change that's on the screen survives a power cut" with scenarios {
  with_team(() => {
    press(open_team(), "fl3\r\r", "played to minute 3")
    scenarios.power_loss()
    press(open_team(), "", "played to minute 3")
  })
}

test "the card on the disk follows the grid, but not a preview" with scenarios {
  with_team(() => {
    program = open_team()
    press(program, "fl3\r", "Preview")
    expect read_file("team/card.txt") == card.text(on_disk())
    expect column_lines(on_disk()) == ["Ann", "Bo", "Ann", "Bo"]
    press(program, "\r", "played to minute 3")
    expect read_file("team/card.txt") is some(text) and text.contains("Minute 3, during period 1")
  })
}

test "a card that's out of date is written again at the start" with scenarios {
  with_team(() => {
    write_file("team/card.txt", "last week's")
    press(open_team(), "", "Ann")
    expect read_file("team/card.txt") == card.text(on_disk())
  })
}

test "a team that was saved with full names gets a card of first names, and keeps its sheet"
    with scenarios {
  with_team(() => {
    sheet = with_surnames(placed_by_hand(tigers(), ["Ava Hana", "Eli Hana"]))
    write_file("team/sheet.json", saved.encode(sheet))
    write_file("team/card.txt", "  GK  Eli van der Berg on for Ava Lindqvist\n")
    program = open_team()
    press(program, "", "Ava Lindqvist")
    expect quit(program) == 0 and read_file("team/sheet.json") == saved.encode(sheet)
    expect read_file("team/card.txt") is some(text) and text.contains("  GK  Eli on for Ava\n")
  })
}

test "of two copies that open a team at once, one is refused" with scenarios {
  with_team(() => {
    copies = [open_team(), open_team()]
    expect copies.count(program => program.wait_for_exit(1s) == 1) == 1
    expect run_command("team").stderr.contains("already open")
  })
}

test "Ctrl-C isn't a success, but loses nothing" with scenarios {
  with_team(() => {
    program = open_team()
    press(program, "", "Ann")
    program.type_text("f\x03")
    expect program.wait_for_exit(1s) == 130
      and column_lines(on_disk()) == ["Ann", "Bo", "Ann", "Bo"]
  })
}

test "a save that fails is shown, and tried again" with scenarios {
  with_team(() => {
    program = open_team()
    press(program, "", "Ann")
    main_host().edit_disk(disk => disk.free_bytes = 0)
    press(program, "f", "Not saved")
    main_host().edit_disk(disk => disk.free_bytes = 1_000_000)
    expect becomes_true(5s, () => not screen(program).contains("Not saved"))
    expect column_lines(on_disk()) == ["Ann", "Bo", "Ann", "Bo"]
  })
}

test "a sheet that can't be saved is printed at the end" with scenarios {
  with_team(() => {
    main_host().edit_disk(disk => disk.free_bytes = 0)
    program = open_team()
    press(program, "f", "Not saved")
    program.type_text("q")
    expect program.wait_for_exit(1s) == 1 and program.terminal_output().contains(`"until": 40`)
  })
}

test "a damaged file is left alone" with scenarios {
  with_team(() => {
    write_file("team/sheet.json", "shopping list")
    result = run_command("team")
    expect result.exit_code == 1 and result.stderr.contains("isn't a valid sheet")
    expect read_file("team/sheet.json") == "shopping list"
  })
}

test "it says so if there's no terminal" with scenarios {
  with_team(() => {
    result = run_command("team")
    expect result.exit_code == 1 and result.stderr.contains("can't use the terminal")
  })
}

test "the terminal is put back after SIGTERM" with scenarios {
  with_team(() => {
    program = open_team()
    press(program, "", "Ann")
    program.signal(:term)
    expect program.wait_for_exit(1s) == 143

    // This leaves the alternate screen.
    expect program.terminal_output().contains("\x1b[?1049l")
  })
}

test "a sheet that can't be read isn't taken for a new team" with scenarios {
  scenarios.run(main, autostart: false, () => {
    write_file("team/sheet.json/notes", "a folder is in the way")
    result = run_command("team")
    expect result.exit_code == 1 and result.stderr.contains("can't read the sheet")
  })
}

// A key that meets a panic is lost, and the screen says so. Then the coach presses it again.
fn quit(program: HostProcess) -> Int? {
  for _ in 0..5 {
    program.type_text("q")
    if program.wait_for_exit(60s) is some(code) { return code }
    expect program.terminal_output().contains("A bug stopped the last change")
  }

  none
}

test "it can still be quit after panics have kept the first screen from being drawn"
    with scenarios {
  with_team(() => {
    simulate(
      replay: "task_panic(Disk.sync_yielding, 2), task_panic(Disk.open_to_change, 1)",
      () => {
        program = open_team()
        press(program, "f", "A bug stopped the last change")
        expect quit(program) == 0
      },
    )

    expect on_disk() == team(2, "D")
  })
}

test "a fault in the middle of a save leaves the old sheet or the new one" with scenarios {
  with_team(() => {
    var is_promised = false, exit_code: Int? = none
    simulate(() => {
      program = open_team()
      program.type_text("f")

      // A kill or a panic may lose the key, and then the screen never shows a full grid.
      is_shown = becomes_true(5s, () => screen(program).contains("Ann    D        20"))
      is_promised = is_shown and not screen(program).contains("Not saved")
      exit_code = quit(program)
      if exit_code == 0 and is_shown { is_promised = true }
    })

    is_filled = column_lines(on_disk()) == ["Ann", "Bo", "Ann", "Bo"]
    expect is_filled or on_disk() == team(2, "D")
    if is_promised { expect is_filled }

    // Its own files are never taken for somebody else's.
    expect found(1) is none

    // After a clean exit, the card that she prints is for the sheet that she'll open next.
    if exit_code == 0 { expect read_file("team/card.txt") == card.text(on_disk()) }
    press(open_team(), "", "Ann")
    expect read_file("team/card.txt") == card.text(on_disk())
  })
}

test "a change that a panic takes back is taken back on the disk too" with scenarios {
  with_team(() => {
    simulate(replay: "cut_short(file_write, 4), task_panic(Disk.unlink, 1)", () => {
      program = open_team()
      press(program, "f", "A bug stopped the last change")
      expect quit(program) == 0
    })

    expect on_disk() == team(2, "D") and read_file("team/card.txt") == card.text(on_disk())
  })
}

fn copy_file(number: Int) -> Text { "team/sheet-found-{number}.json" }

fn found(number: Int) -> Text? { read_file(copy_file(number)) }

test "a sheet.json that was replaced is kept under the first free number, and named"
    with scenarios {
  with_team(() => {
    program = open_team()
    press(program, "", "Ann")
    write_file("team/sheet.json", "backup")
    press(program, "f", "D  Ann")
    expect found(1) == "backup" and screen(program).contains("sheet-found-1.json")
    expect column_lines(on_disk()) == ["Ann", "Bo", "Ann", "Bo"]
    expect read_file("team/card.txt") == card.text(on_disk())

    press(program, "x", "1 open place")
    expect found(2) is none
    write_file("team/sheet.json", "second")
    press(program, "u", "sheet-found-2.json")
    expect found(2) == "second" and found(1) == "backup"
  })
}

type CopyNumber = Int where 1 <= it <= 4

// What happens to sheet.json between two saves. `restore` puts back one that the program saved.
type Meddling = overwrite(List<u8>) | restore(u8) | remove | leave

data Round { meddling: Meddling, takes_name: CopyNumber?, meets_full_disk: Bool }

const sheet_file = "team/sheet.json"

// Sets the clock, and waits until that's saved.
fn save_clock(program: HostProcess, minute: Int, meets_full_disk: Bool) {
  before = read_file_bytes(sheet_file)
  if meets_full_disk { main_host().edit_disk(disk => disk.free_bytes = 0) }
  press(program, "t{minute}\r", "played to minute {minute}")
  if meets_full_disk {
    expect screen(program).contains("Not saved") and read_file_bytes(sheet_file) == before
    main_host().edit_disk(disk => disk.free_bytes = 1_000_000)
    expect becomes_true(5s, () => not screen(program).contains("Not saved"))
  }

  expect on_disk().played == minute
}

test "just the files that others put there are kept, once each, and no copy is overwritten" (
  rounds: [Round; 6],
) with scenarios {
  set_time_limit(120s)
  with_team(() => {
    program = open_team()
    press(program, "", "Ann")
    var versions: List<List<u8>> = [read_file_bytes(sheet_file) else panic("there's no sheet")]
    var copies = Map<Int, List<u8>>()
    for round in rounds {
      match round.meddling {
        :overwrite(bytes) => write_file(sheet_file, bytes)
        :restore(version) => write_file(sheet_file, versions[version % versions.size])
        :remove => remove_file(sheet_file)
        :leave => {}
      }

      if round.takes_name is some(number) {
        write_file(copy_file(number), "from another day")
        copies[number] = copy "from another day".bytes
      }

      before = read_file_bytes(sheet_file)
      save_clock(program, versions.size, round.meets_full_disk)
      if before is some(bytes) and bytes != versions.last() {
        var number = 1
        while copies.has(number) { number += 1 }
        copies[number] = bytes
        expect screen(program).contains("sheet-found-{number}.json")
      }

      versions.push(read_file_bytes(sheet_file) else panic("there's no sheet"))
      for number in 1..=11 {
        expect read_file_bytes(copy_file(number)) == copies.get(number)
      }
    }
  })
}

test "no fault in a save destroys a sheet.json that was replaced before it" with scenarios {
  with_team(() => {
    program = open_team()
    press(program, "", "Ann")
    write_file(sheet_file, "backup")
    simulate(() => {
      program.type_text("f")
      _ = quit(program)
    })

    scenarios.power_loss()
    expect read_file(sheet_file) == "backup" or found(1) == "backup"
  })
}

test "a sheet that was edited before the team was opened isn't copied" with scenarios {
  with_team(() => {
    write_file(sheet_file, saved.encode(team(2, "D")).replace("\n", " "))
    program = open_team()
    press(program, "f", "D  Ann")
    expect found(1) is none
  })
}

test "if the copy can't be kept, the file is left alone and the save has failed" with scenarios {
  with_team(() => {
    program = open_team()
    press(program, "", "Ann")
    write_file(sheet_file, "backup")
    path = each(sheet_file, copy_file(1))
    main_host().edit_disk(disk => disk.denied = [path])
    press(program, "f", "Not saved")
    program.type_text("q")
    expect program.wait_for_exit(1s) == 1 and program.terminal_output().contains(`"until": 40`)
    expect read_file(sheet_file) == "backup" and found(1) is none
  })
}

test "a copy is made once, however often the save after it fails" with scenarios {
  with_team(() => {
    program = open_team()
    press(program, "", "Ann")
    write_file(sheet_file, "backup")
    main_host().edit_disk(disk => disk.free_bytes = 50)
    press(program, "f", "Not saved")
    expect not becomes_true(10s, () => found(2) is not none)
    expect found(1) == "backup" and screen(program).contains("sheet-found-1.json")
  })
}

test "a copy that's made by the last save is named after the screen has closed" with scenarios {
  with_team(() => {
    program = open_team()
    press(program, "", "Ann")
    main_host().edit_disk(disk => disk.free_bytes = 0)
    press(program, "f", "Not saved")
    write_file(sheet_file, "backup")
    main_host().edit_disk(disk => disk.free_bytes = 1_000_000)
    expect quit(program) == 0 and found(1) == "backup"
    (_, afterwards) = program.terminal_output().cut_text("\x1b[?1049l")
    expect afterwards is some(text) and text.contains("sheet-found-1.json")
  })
}
