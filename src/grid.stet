// Draws the grid of positions against turns.
import extra/tui { Frame, Style }
import ./app { Cursor }
import ./lineup { Lineup }
import ./paint { widest }
import ./sheet { Column, Sheet }

const gap = 2
const heading_rows = 1

pub fn height(sheet: Sheet) -> Size { heading_rows + sheet.setup.positions.size }

pub fn width(sheet: Sheet) -> Size {
  label_width(sheet) + sheet.columns().size * column_width(sheet)
}

fn label_width(sheet: Sheet) -> Size { widest(sheet.setup.positions) + gap }

fn column_width(sheet: Sheet) -> Size {
  widest(sheet.columns().map(column => heading(sheet, column)) + sheet.short_names()) + gap
}

fn heading(sheet: Sheet, column: Column) -> Text {
  times = "{column.from}-{column.to}"
  if not sheet.setup.starts_period(column.from) { return times }
  "P{sheet.setup.period_of(column.from)} {times}"
}

// What doesn't fit is scrolled to keep the cursor in sight, and arrows show where there's more.
// A cell stands out if it differs from `was`, which is empty except in a preview.
pub fn draw(edit frame: Frame, sheet: Sheet, cursor: Cursor, was: [Lineup]) {
  columns = sheet.columns()
  positions = sheet.setup.positions
  short_names = sheet.short_names()
  left = label_width(sheet)
  step = column_width(sheet)

  selected = columns.count(column => column.to <= cursor.minute)
  (first, end) = window(columns.size, selected, (frame.columns - left) / step)
  (top, bottom) = window(positions.size, cursor.place, frame.rows - heading_rows)

  for place in top..bottom {
    frame.put(0, heading_rows + place - top, positions[place], paint.heading)
  }

  for index in first..end {
    x = left + (index - first) * step
    frame.put(x, 0, heading(sheet, columns[index]), paint.heading)
    for place in top..bottom {
      holder = sheet.lineups[columns[index].from].places[place]
      name: Str = if holder is some(child) { short_names[child] } else { "·" }
      is_changed = not was.is_empty()
        and was[columns[index].from..columns[index].to].any(
          lineup => lineup.places[place] != holder
        )
      style = Style {
        ..if is_changed { paint.changed } else { Style {} },
        dim: columns[index].from < sheet.played,
        reverse: index == selected and place == cursor.place,
      }

      frame.put(x, heading_rows + place - top, paint.padded(name, step - gap), style)
    }
  }

  arrow = paint.accent
  if first > 0 { frame.put(left - 1, 0, "‹", arrow) }
  if end < columns.size { frame.put(left + (end - first) * step - 1, 0, "›", arrow) }
  if top > 0 { frame.put(left - 1, heading_rows, "↑", arrow) }
  if bottom < positions.size { frame.put(left - 1, frame.rows - 1, "↓", arrow) }
}

// Returns the range of items to show when there's only room for some. It always has `selected`.
fn window(count: Size, selected: Size, room: Int) -> (Size, Size) {
  shown = min(count, max(room, 1))
  first = max(selected + 1 - shown, 0)
  (first, first + shown)
}
