// Keeps a team's folder, which has sheet.json, card.txt and a copy of any sheet.json that somebody
// else put there while the team was open.
import io
import ./card
import ./saved
import ./setup { Setup }
import ./sheet { Sheet }

pub data Failure { message: LogLine }

// What's in the folder. It's kept out of the screen's state, because a panic puts that back as it
// was, and doesn't put the files back.
pub shared port OnDisk = Contents {
  is_saved,
  set_saved_sheet,
  is_replacement,
  set_expected_files,
  copies,
  add_copy,
}

pub type Contents {
  // This is none unless both files are known to match it. That has them written at the start, which
  // mends a card that a crash left behind its sheet.
  saved_sheet: Sheet? = none,
  // The bytes that sheet.json can have if nobody else has replaced it.
  expected_files: List<List<u8>> = [],
  // The names under which replaced files have been kept.
  copy_names: List<Text> = [],
}

pub fn Contents.new() -> Contents { Contents {} }

fn Contents.is_saved(self, sheet: Sheet) -> Bool {
  @saved_sheet is some(written) and written == sheet
}

fn Contents.set_saved_sheet(edit self, take sheet: Sheet?) { @saved_sheet = sheet }

fn Contents.is_replacement(self, file: [u8]) -> Bool {
  not @expected_files.any(expected => expected == file)
}

fn Contents.set_expected_files(edit self, take files: List<List<u8>>) { @expected_files = files }

fn Contents.copies(self) -> List<Text> { @copy_names }

fn Contents.add_copy(edit self, take name: Text) { @copy_names.push(name) }

// Two copies on one team would overwrite each other's changes.
pub fn lock(folder: Path) -> io.Lock {
  {
    io.make_folders(folder)
    io.lock("{folder}/", 0s)
  } catch e {
    if e.reason is :busy {
      fail Failure { message: "that team is already open in another window" }
    }

    fail Failure { message: "can't use the folder: {e}" }
  }
}

pub fn load(folder: Path) -> Sheet {
  bytes = io.read("{folder}/sheet.json") catch e {
    if e.reason is :missing { return Sheet(Setup.seven_a_side()) }
    fail Failure { message: "can't read the sheet: {e}" }
  }

  OnDisk.set_expected_files([bytes])
  saved.decode(bytes) catch damage {
    fail Failure {
      message: "sheet.json isn't a valid sheet, so it's left as it is: {damage.reason}",
    }
  }
}

pub fn save(folder: Path, sheet: Sheet) {
  if OnDisk.is_saved(sheet) { return }
  OnDisk.set_saved_sheet(none)
  save_sheet(folder, saved.encode(sheet).bytes)
  io.save("{folder}/card.txt", card.text(sheet))
  OnDisk.set_saved_sheet(sheet)
}

fn save_sheet(folder: Path, bytes: [u8]) {
  path: Path = "{folder}/sheet.json"
  found: List<u8>? = io.read(path) catch io.Error { reason: :missing, .. } { none }
  var either: List<List<u8>> = [bytes]
  if found is some(previous) {
    if OnDisk.is_replacement(previous) { keep_copy(folder, previous) }
    either.push(previous)
  }

  // A save that fails may leave either file, and the next try shouldn't copy it.
  OnDisk.set_expected_files(either)
  io.save(path, bytes)
  OnDisk.set_expected_files([bytes])
}

fn copy_name(number: Int) -> Text { "sheet-found-{number}.json" }

fn keep_copy(folder: Path, bytes: [u8]) {
  var number = 1
  while io.exists("{folder}/{copy_name(number)}") { number += 1 }
  io.save_new("{folder}/{copy_name(number)}", bytes)
  OnDisk.add_copy(copy_name(number))
}

// The names of the copies that have been kept since the team was opened, with the latest last.
pub fn copies() -> List<Text> { OnDisk.copies() }
