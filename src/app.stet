// The state of the interface, and what the coach can do to it. This module knows nothing about the
// screen or the disk.
import ./setup { Minute, Place }
import ./sheet { Column, Sheet }

// The cursor is in the column that has this minute, however the columns are later cut or joined.
pub data Cursor { minute: Minute = 0, place: Place = 0 }

pub data App { sheet: Sheet, cursor: Cursor = Cursor {} }

pub fn App.new(take sheet: Sheet) -> App { App { sheet } }

pub fn App.column(self) -> Column { @sheet.column_at(@cursor.minute) }

pub fn App.move_up(edit self) {
  if @cursor.place > 0 { @cursor.place -= 1 }
}

pub fn App.move_down(edit self) {
  if @cursor.place + 1 < @sheet.setup.positions.size { @cursor.place += 1 }
}

pub fn App.move_left(edit self) {
  from = @column().from
  if from > 0 { @cursor.minute = from - 1 }
}

pub fn App.move_right(edit self) {
  to = @column().to
  if to < @sheet.lineups.size { @cursor.minute = to }
}
