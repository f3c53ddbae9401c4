// Sheets that several modules' tests start from.
import ./setup { Setup }
import ./sheet { Player, Sheet }

const children: List<Text> = ["Ann", "Bo", "Cy", "Dev", "Eli", "Fay", "Gus", "Hal", "Ivy", "Jo"]

// An empty grid of four periods of ten minutes.
pub fn team(size: Size, positions: Str = "GK LB RB LM CM RM ST") -> Sheet {
  var sheet = Sheet(Setup(4, 10, positions.words().map(word => copy word)))
  for name in children[..size] { sheet.add_player(Player { name }) }
  sheet
}

// The owner's squad of ten, with an empty grid for seven a side.
pub fn tigers() -> Sheet {
  var sheet = Sheet(Setup.seven_a_side())
  for name in "Ava Ben Cleo Dev Eli Fay Gus Hana Ivo Jo".words() {
    sheet.add_player(Player { name })
  }

  sheet
}

// Fills a period from each line of names, in which "-" leaves a place open.
pub fn filled(take sheet: Sheet, periods: [Str]) -> Sheet {
  for period, line in periods {
    for place, name in line.words().list() {
      holder = sheet.squad.find_where(player => player.name == name)
      sheet.assign(period * sheet.setup.period_minutes, place, holder)
    }
  }

  sheet
}

pub fn names_at(sheet: Sheet, minute: Size) -> Text {
  places = sheet.lineups[minute].places
  places.map(holder => if holder is some(child) { sheet.squad[child].name } else { "-" }).join(" ")
}

// A line for each column, in the form that `filled` takes.
pub fn periods(sheet: Sheet) -> List<Text> {
  sheet.columns().map(column => names_at(sheet, column.from))
}
