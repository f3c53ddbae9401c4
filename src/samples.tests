// Sheets that several modules' tests start from, and ways to read them.
import ./planner
import ./setup { Setup }
import ./sheet { Player, Sheet }

const children: List<Text> = ["Ann", "Bo", "Cy", "Dev", "Eli", "Fay", "Gus", "Hal", "Ivy", "Jo"]

// A time in a match of four periods of ten minutes.
pub type Upto40 = Int where 0 <= it <= 40

// An empty grid of four periods of ten minutes.
pub fn team(size: Size, positions: Str = "GK LB RB LM CM RM ST", turns: Int = 1) -> Sheet {
  var sheet = Sheet(Setup(4, 10, positions.words().map(word => copy word), turns))
  for name in children[..size] { sheet.add_player(Player { name }) }
  sheet
}

// Three children share the goal and one other place, and every period is planned.
pub fn match_day() -> Sheet {
  placed_by_hand(team(3, "GK D"), ["Ann Bo", "Cy Ann", "Bo Cy", "Ann Bo"])
}

// For each of three children and every fifth minute, whether the child then leaves or comes back.
// The minutes are few, so that they often tie with each other and with the end of a match.
pub type Flips = [[Bool; 8]; 3]

pub fn empty_with_attendance(flips: Flips) -> Sheet {
  var sheet = team(3, "D")
  for fifth in 0..8 {
    minute = 5 * fifth
    for child in 0..3 {
      if not flips[child][fifth] { continue }
      is_here = sheet.lineups[minute].is_here[child]
      if is_here { sheet.mark_away(child, minute) } else { sheet.mark_back(child, minute) }
    }
  }

  sheet
}

// The owner's squad of ten, with an empty grid for seven a side.
pub fn tigers() -> Sheet {
  var sheet = Sheet(Setup.seven_a_side())
  for name in "Ava Ben Cleo Dev Eli Fay Gus Hana Ivo Jo".words() {
    sheet.add_player(Player { name })
  }

  sheet
}

// The same squad and any `others`, in a match of two periods.
pub fn halves(minutes: Int = 20, turns: Int = 2, others: Str = "") -> Sheet {
  var sheet = tigers()
  sheet.set_setup(Setup(2, minutes, sheet.setup.positions, turns))
  for name in others.words() { sheet.add_player(Player { name }) }
  sheet
}

const surnames: List<Text> = [
  "Lindqvist", "Okafor", "Papadopoulos", "Ramaswamy", "van der Berg", "Chen", "O'Neill",
  "Kowalczyk-Smith", "Petrov", "Baker",
]

// Names the owner's squad as the association lists them.
pub fn with_surnames(take sheet: Sheet) -> Sheet {
  for child, surname in surnames { sheet.rename(child, "{sheet.squad[child].name} {surname}") }
  sheet
}

// The sheet as `f` leaves it.
pub fn filled(take sheet: Sheet) -> Sheet {
  planner.fill(edit sheet)
  sheet
}

// Puts each line's children into a column, as the coach would. "-" leaves a place open.
pub fn placed_by_hand(take sheet: Sheet, lines: [Str]) -> Sheet {
  columns = sheet.columns()
  for index, line in lines {
    for place, name in line.words().list() {
      holder = sheet.squad.find_where(player => player.name == name)
      sheet.assign(columns[index].from, place, holder)
    }
  }

  sheet
}

pub fn names_at(sheet: Sheet, minute: Size) -> Text {
  places = sheet.lineups[minute].places
  places.map(holder => if holder is some(child) { sheet.squad[child].name } else { "-" }).join(" ")
}

// Who holds the first position, in each column.
pub fn keepers(sheet: Sheet) -> Text {
  column_lines(sheet).map(line => copy line.cut(' ').0).join(" ")
}

// A line for each column, in the form that `placed_by_hand` takes.
pub fn column_lines(sheet: Sheet) -> List<Text> {
  sheet.columns().map(column => names_at(sheet, column.from))
}

pub fn minutes_there(sheet: Sheet, child: Size) -> List<Int> {
  List
    .filled_by(sheet.lineups.size, minute => Int(minute))
    .filter(minute => sheet.lineups[minute].is_here[child])
}

// The minutes from `from` up to `to`.
pub fn span(from: Size, to: Size) -> List<Int> { List.filled_by(to - from, index => from + index) }
