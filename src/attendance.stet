// Reads the children's departures and arrivals from who is there in each minute.
import ./lineup { Child }
import ./repair { Event }
import ./setup { Count, Minute }
import ./sheet { Sheet }

pub data Entry { child: Child, event: Event, minute: Minute }

// The departures and arrivals that a match of this length would end at or before. They're in the
// order of their minutes, and then of the squad.
pub fn cut_off(sheet: Sheet, length: Count) -> List<Entry> {
  claim result.is_empty() == every minute in length..sheet.lineups.size {
    every child in 0..sheet.squad.size {
      sheet.lineups[minute].is_here[child] == sheet.lineups[minute - 1].is_here[child]
    }
  }

  var entries = List<Entry>()
  for minute in length..sheet.lineups.size {
    for child in 0..sheet.squad.size {
      is_here = sheet.lineups[minute].is_here[child]
      if is_here != sheet.lineups[minute - 1].is_here[child] {
        entries.push(Entry { child, event: if is_here { :arrives } else { :leaves }, minute })
      }
    }
  }

  entries
}

// Goes by the clock's minute, or by the last one once the match is over.
pub fn is_away_now(sheet: Sheet, child: Child) -> Bool {
  not sheet.lineups[min(sheet.played, sheet.lineups.size - 1)].is_here[child]
}

// A child who is away and isn't due back comes first, then one who is away, and then one who is due
// to leave.
pub fn likely_arrival(sheet: Sheet) -> Child? {
  away = sheet.children().filter(child => is_away_now(sheet, child))
  if away.is_empty() {
    return sheet.lineups[sheet.lineups.size - 1].is_here.find(false)
  }

  away.first_where(child => not is_due_back(sheet, child)) else away[0]
}

fn is_due_back(sheet: Sheet, child: Child) -> Bool {
  sheet.lineups[sheet.played..].any(lineup => lineup.is_here[child])
}
