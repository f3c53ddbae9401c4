// The sheet as JSON. A file may have been edited by hand, so it's entered again through the
// sheet's own checks.
import json { Json }
import ./lineup { Child, Lineup }
import ./refusal { Refusal }
import ./setup { Minute, Setup }
import ./sheet { Column, Player, Sheet }

data SavedSheet {
  periods: Int,
  period_minutes: Int,
  // Older sheets don't have this.
  turns: Int = 1,
  positions: List<Text>,
  squad: List<SavedPlayer>,
  played: Int,
  columns: List<SavedColumn>,
}

data SavedPlayer { name: Text, keeps_goal: Bool, carried_seconds: i32 }

// A column begins where the one before it ends.
data SavedColumn { until: Minute, places: List<Text?>, away: List<Text> }

SavedSheet is Json { is_saved = true }

pub data Damaged { reason: Text }

pub fn encode(sheet: Sheet) -> Text {
  saved = SavedSheet {
    periods: sheet.setup.periods,
    period_minutes: sheet.setup.period_minutes,
    turns: sheet.setup.turns,
    positions: sheet.setup.positions,
    squad: sheet.squad.map(player => SavedPlayer {
      name: player.name,
      keeps_goal: player.keeps_goal,
      carried_seconds: player.carried,
    }),
    played: sheet.played,
    columns: sheet.columns().map(column => saved_column(sheet, column)),
  }

  json.pretty(json.encode(saved)) + "\n"
}

fn saved_column(sheet: Sheet, column: Column) -> SavedColumn {
  lineup = sheet.lineups[column.from]
  away = sheet.children().filter(child => not lineup.is_here[child])
  SavedColumn {
    until: column.to,
    places: lineup.places.map(holder => holder.map(child => copy sheet.squad[child].name)),
    away: away.map(child => sheet.squad[child].name),
  }
}

pub fn decode(bytes: [u8]) -> Sheet {
  rebuilt(json.decode_saved<SavedSheet>(bytes)) catch e {
    reason = match e {
      json.Error(problem) => "{problem}"
      Refusal(refusal) => refusal.text()
      Damaged(damage) => damage.reason
    }

    fail Damaged { reason }
  }
}

fn rebuilt(saved: SavedSheet) -> Sheet {
  var sheet = Sheet(Setup(saved.periods, saved.period_minutes, saved.positions, saved.turns))
  for player in saved.squad {
    sheet.add_player(Player {
      name: player.name,
      keeps_goal: player.keeps_goal,
      carried: player.carried_seconds,
    })
  }

  uneven = Damaged { reason: "The columns don't cover the match in order." }
  var from: Minute = 0
  for column in saved.columns {
    if not from < column.until <= sheet.lineups.size { fail uneven }
    sheet.set_lineup(Column { from, to: column.until }, lineup_of(sheet, column))
    from = column.until
  }

  if from != sheet.lineups.size { fail uneven }
  sheet.set_played(saved.played)
  sheet
}

fn lineup_of(sheet: Sheet, column: SavedColumn) -> Lineup {
  if column.places.size != sheet.setup.positions.size {
    fail Damaged { reason: "A column doesn't have one entry for each position." }
  }

  var lineup = Lineup(column.places.size, List.filled(sheet.squad.size, true))
  for name in column.away { lineup.set_here(child_named(sheet, name), false) }
  for place, holder in column.places {
    name = holder else continue
    child = child_named(sheet, name)
    if not lineup.is_on_bench(child) { fail Damaged { reason: "{name} is in a column twice." } }

    lineup.put(place, child)
  }

  lineup
}

fn child_named(sheet: Sheet, name: Str) -> Child {
  sheet.squad.find_where(player => player.name == name)
    else fail Damaged { reason: "{name} isn't in the squad." }
}
