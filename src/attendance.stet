// Reads the children's departures and arrivals from who is there in each minute.
import ./lineup { Child }
import ./repair { Event }
import ./setup { Count, Minute }
import ./sheet { Sheet }

pub data Entry { child: Child, event: Event, minute: Minute }

// The departures and arrivals that a match of this length would end at or before. They're in the
// order of their minutes, and then of the squad.
pub fn cut_off(sheet: Sheet, length: Count) -> List<Entry> {
  claim result.is_empty() == every minute in length..sheet.lineups.size {
    every child in 0..sheet.squad.size {
      sheet.lineups[minute].is_here[child] == sheet.lineups[minute - 1].is_here[child]
    }
  }

  var entries = List<Entry>()
  for minute in length..sheet.lineups.size {
    for child in 0..sheet.squad.size {
      is_here = sheet.lineups[minute].is_here[child]
      if is_here != sheet.lineups[minute - 1].is_here[child] {
        entries.push(Entry { child, event: if is_here { :arrives } else { :leaves }, minute })
      }
    }
  }

  entries
}
