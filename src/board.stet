// The grid with each child's figures, and warnings about what needs attention.
import extra/term_ui as ui
import extra/tui { Run, Style }
import ./app { Cursor }
import ./grid
import ./lineup { Child, Lineup }
import ./paint { whole_minutes }
import ./sheet { Sheet }
import ./tally

const figure_width = 6
const gap = 2

// The figures go beside the grid if there's room, and otherwise below it. A preview passes the
// plan that it would replace as `was`.
pub fn show(sheet: Sheet, cursor: Cursor, was: [Lineup] = []) {
  ui.with_size((columns, rows) => {
    if grid.width(sheet) + gap + figures_width(sheet, was) <= columns {
      ui.row(height: :fill, gap: gap, () => {
        ui.canvas(
          width: :fixed(grid.width(sheet)),
          (edit frame) => grid.draw(edit frame, sheet, cursor, was),
        )
        figures(sheet, cursor, was)
      })
    } else {
      ui.column(height: :fill, gap: 1, () => {
        height = min(grid.height(sheet), rows * 2 / 3)
        ui.canvas(height: :fixed(height), (edit frame) => grid.draw(edit frame, sheet, cursor, was))
        figures(sheet, cursor, was)
      })
    }
  })

  for warning in warnings(sheet) { ui.text(warning, style: paint.warning) }
}

fn titles(was: [Lineup]) -> List<Text> {
  var all: List<Text> = ["Min", "Goal", "Bench", "Share", "Owed", "Short"]
  if not was.is_empty() { all.insert(0, "Was") }
  all
}

fn name_width(sheet: Sheet) -> Size { max(paint.widest(sheet.names()), "Child".size) + gap }

fn now_width(sheet: Sheet) -> Size { max(paint.widest(sheet.setup.positions), "bench".size) }

// The last column is for the scroll bar.
fn figures_width(sheet: Sheet, was: [Lineup]) -> Size {
  name_width(sheet) + now_width(sheet) + titles(was).size * figure_width + 1
}

fn figures(sheet: Sheet, cursor: Cursor, was: [Lineup]) {
  ui.column(width: :fill, height: :fill, () => {
    numbers = titles(was).map(title => title.pad_start(figure_width)).join("")
    ui.label(
      "Child".pad_end(name_width(sheet)) + "Now".pad_end(now_width(sheet)) + numbers,
      style: paint.heading,
    )
    ui.scroll_list("figures", sheet.squad.size, takes_focus: false, child => {
      var row = name_and_place(sheet, cursor, child)
      if not was.is_empty() {
        row.push(figure("{was.count(lineup => lineup.is_playing(child))}"))
      }

      ui.styled_text(row + totals(sheet, child), wraps: false)
    })
  })
}

fn name_and_place(sheet: Sheet, cursor: Cursor, child: Child) -> List<Run> {
  lineup = sheet.lineups[cursor.minute]
  is_selected = lineup.places[cursor.place] == some(child)
  [
    Run {
      text: paint.padded(sheet.squad[child].name, name_width(sheet)),
      style: if is_selected { paint.accent } else { Style {} },
    },
    Run {
      text: paint.padded(whereabouts(sheet, lineup, child), now_width(sheet)),
      style: Style { dim: not lineup.is_playing(child) },
    },
  ]
}

fn totals(sheet: Sheet, child: Child) -> List<Run> {
  bench_run = tally.bench_run(sheet, child)
  short = whole_minutes(tally.seconds_below_share(sheet, child))
  [
    figure("{tally.minutes(sheet, child)}"),
    figure("{tally.goal_minutes(sheet, child)}"),
    figure("{bench_run}", stands_out: bench_run > 1),
    figure("{whole_minutes(tally.share_seconds(sheet, child))}"),
    figure("{whole_minutes(tally.shortfall_seconds(sheet, child))}"),
    figure("{short}", stands_out: short >= sheet.setup.shortest_turn()),
  ]
}

fn figure(text: Str, stands_out: Bool = false) -> Run {
  Run {
    text: " " + text.pad_start(figure_width - 1),
    style: if stands_out { paint.warning } else { Style {} },
  }
}

pub fn whereabouts(sheet: Sheet, lineup: Lineup, child: Child) -> Text {
  if lineup.place_of(child) is some(place) { return sheet.setup.positions[place] }
  if lineup.is_here[child] { "bench" } else { "away" }
}

// Nobody is called squeezed out while there are still places that they could be given.
fn warnings(sheet: Sheet) -> List<Text> {
  var all = List<Text>()
  squeezed = sheet.children().filter(child => tally.is_squeezed_out(sheet, child))
  if not squeezed.is_empty() and not has_place_to_fill(sheet) {
    names = squeezed.map(child => sheet.squad[child].name)
    all.push("Less than half of today's share: " + names.join(", "))
  }

  lineups = sheet.columns().map(column => sheet.lineups[column.from])
  open = lineups.sum(lineup => lineup.places.size - lineup.playing_count())
  if open > 0 { all.push(open.with_noun("open place", "open places")) }
  all
}

// Whether a child on the bench may take an open place, in a minute that hasn't been played.
fn has_place_to_fill(sheet: Sheet) -> Bool {
  goal = sheet.setup.goal()
  for lineup in sheet.lineups[sheet.played..] {
    for place, holder in lineup.places {
      if holder is not none { continue }
      for child, player in sheet.squad {
        if lineup.is_on_bench(child) and (player.keeps_goal or goal != some(place)) { return true }
      }
    }
  }

  false
}
