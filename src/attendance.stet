// Reads the children's departures and arrivals from who is there in each minute.
import ./lineup { Child }
import ./setup { Count, Minute }
import ./sheet { Sheet }

pub type Event = leaves | arrives

pub data Entry { child: Child, event: Event, minute: Minute }

// The departures and arrivals that a match of this length would end at or before. They're in the
// order of their minutes, and then of the squad.
pub fn cut_off(sheet: Sheet, length: Count) -> List<Entry> {
  claim result.is_empty() == every minute in length..sheet.lineups.size {
    every child in 0..sheet.squad.size {
      sheet.lineups[minute].is_here[child] == sheet.lineups[minute - 1].is_here[child]
    }
  }

  var entries = List<Entry>()
  for minute in length..sheet.lineups.size {
    for child in 0..sheet.squad.size {
      is_here = sheet.lineups[minute].is_here[child]
      if is_here != sheet.lineups[minute - 1].is_here[child] {
        entries.push(Entry { child, event: if is_here { :arrives } else { :leaves }, minute })
      }
    }
  }

  entries
}

// Goes by the clock's minute, or by the last one once the match is over.
pub fn is_away_now(sheet: Sheet, child: Child) -> Bool {
  not sheet.lineups[min(sheet.played, sheet.lineups.size - 1)].is_here[child]
}

// A child who is away and isn't due back comes first, then one who is away, and then one who is due
// to leave.
pub fn likely_arrival(sheet: Sheet) -> Child? {
  away = sheet.children().filter(child => is_away_now(sheet, child))
  if away.is_empty() {
    return sheet.lineups[sheet.lineups.size - 1].is_here.find(false)
  }

  away.first_where(child => not is_expected_from(sheet, child, sheet.played)) else away[0]
}

// Whether the child is there for any of the match from this minute on.
pub fn is_expected_from(sheet: Sheet, child: Child, minute: Minute) -> Bool {
  sheet.lineups[minute..].any(lineup => lineup.is_here[child])
}

// The first minute from now that the child isn't there for, or else the end of the match.
pub fn next_departure(sheet: Sheet, child: Child, now: Minute) -> Int {
  stay = sheet.lineups[now..].find_where(lineup => not lineup.is_here[child])
    else return sheet.lineups.size
  now + stay
}

// Whether the minutes before the clock have the child both there and away.
pub fn has_come_or_gone(sheet: Sheet, child: Child) -> Bool {
  played = sheet.lineups[..sheet.played]
  played.any(lineup => lineup.is_here[child]) and played.any(lineup => not lineup.is_here[child])
}

// Whether the child leaves after kick-off and before this minute, wherever the clock is.
pub fn leaves_before(sheet: Sheet, child: Child, minute: Minute) -> Bool {
  first_there =
    sheet.lineups[..minute].find_where(lineup => lineup.is_here[child]) else return false
  sheet.lineups[first_there..minute].any(lineup => not lineup.is_here[child])
}
