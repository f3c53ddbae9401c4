import ./samples {
  Flips, Upto40, empty_with_attendance, halves, keepers, match_day, minutes_there, names_at,
  placed_by_hand, span, team, tigers,
}
import ./setup { Setup }
import ./touchline { fields_of }
import ./screens/screen { Screen, down, erase, escape, just_filled, left, right, up }

test "a repair is previewed, and changes nothing until it's accepted" {
  var screen = Screen(match_day())
  text = screen.press("l17\r")
  expect text.contains("Preview: Ann leaves at minute 17; keep the plan")
  expect text.contains("GK Ann Cy Cy Bo Cy\nD Bo Ann Bo Cy Bo")
  expect text.contains("Child Now Was Min") and text.contains("Ann away 30 17 10")
  expect text.contains("Right now: D Bo on for Ann")
  expect screen.press("ufxX").contains("Preview") and screen.app.sheet == match_day()

  expect screen.press(escape).contains("D Bo Ann Cy Bo") and screen.app.sheet == match_day()
  expect screen.press("{left}l17\r\r").contains("played to minute 17")
  expect screen.press("c").contains("Minute 17, during period 2\nD Bo on for Ann")
  expect not screen.press("u").contains("Minute 17") and screen.app.sheet == match_day()
}

test "a child who leaves from the bench cuts the period, and changes nothing on the field" {
  var screen = just_filled(tigers())
  text = screen.preview("Jo", :leaves, 35)
  expect text.contains("No change on the field right now.") and text.contains("P4 30-35 35-40\n")
  expect screen.app.page is :preview(preview)
    and names_at(preview.revised, 30) == names_at(preview.revised, 35)
  expect screen.figures("Min")[9] == 20 and screen.figures("Share")[9] == 25
}

test "undo can't reach behind a preview" {
  var screen = Screen(match_day())
  expect screen.press("t5\rl17\ru").contains("Preview") and screen.app.sheet.played == 5
}

test "a preview marks just the places that it changes" {
  var screen = Screen(match_day())
  _ = screen.press("l17\r")
  expect screen.words_in(paint.changed) == ["Cy", "Bo"]
}

test "r goes round the ways to revise, and the one on the screen is accepted" {
  var screen = Screen(match_day())
  expect screen.press("l17\rrrrr").contains("fill its gaps")
  expect screen.press("rrr").contains("leave the gaps")
  expect screen.press("\r").contains("GK Ann Cy Cy Bo ·\nD Bo Ann · Cy Bo")
}

test "the child who is away is suggested as the one who arrives" {
  var screen = Screen(match_day())
  expect screen.press("l{down}{down}0\r\ra").contains("Cy (away)")
  expect screen.press("12\r").contains("Cy arrives at minute 12")
}

// The children whom the open list marks as away.
fn marked_away(edit screen: Screen) -> List<Text> {
  text = screen.press("")
  screen.app.sheet.names().filter(name => text.contains("{name} (away)"))
}

test "a child who is only due to leave isn't marked away, or offered as the one who arrives" {
  var screen = Screen(tigers())
  _ = screen.press("f")
  screen.record("Ivo", :leaves, 30)
  _ = screen.press("t0\r")
  screen.record("Jo", :leaves, 0)
  _ = screen.press("a")
  expect marked_away(edit screen) == ["Jo"]
  expect screen.press("5\r").contains("Jo arrives at minute 5")
  _ = screen.press("\r")
  expect minutes_there(screen.app.sheet, 9) == span(5, 40) and screen.figures("Min")[9] == 20
  expect minutes_there(screen.app.sheet, 8) == span(0, 30)
  _ = screen.press("t40\rl")
  expect marked_away(edit screen) == ["Ivo"]
}

test "a child who is due back is marked away, but one who isn't is offered first" {
  var screen = Screen(tigers())
  screen.record("Ava", :leaves, 0)
  screen.record("Ava", :arrives, 20)
  screen.record("Jo", :leaves, 0)
  _ = screen.press("a")
  expect marked_away(edit screen) == ["Ava", "Jo"] and screen.app.choice == 9
  screen.move_to("Ava")
  _ = screen.press("25\r\r")
  expect minutes_there(screen.app.sheet, 0) == span(25, 40)
}

test "the lists mark just those who are away now, and start on the likeliest to arrive" (
  flips: Flips,
  clock: Upto40,
) {
  var sheet = empty_with_attendance(flips)
  sheet.set_played(clock)
  now = if clock == 40 { 39 } else { clock }
  away = sheet.children().filter(child => not minutes_there(sheet, child).has(now))
  for_good = away.filter(child => minutes_there(sheet, child).all(minute => minute < now))
  due_to_leave = sheet.children().filter(child => not minutes_there(sheet, child).has(39))

  var screen = Screen(sheet)
  for keys in ["l", "{escape}a"] {
    _ = screen.press(keys)
    expect marked_away(edit screen) == away.map(child => sheet.squad[child].name)
  }

  expect screen.app.choice == (for_good + away + due_to_leave + [0])[0]
}

test "a repeated arrival is refused, even before the clock has started" {
  var screen = Screen(tigers())
  screen.record("Ava", :leaves, 10)
  screen.record("Ava", :arrives, 20)
  before = copy screen.app.sheet
  expect screen.preview("Ava", :arrives, each(20, 25)).contains("Ava is already here.")
  expect screen.press("\r").contains("Ava is already here.") and screen.app.sheet == before
  _ = screen.press("{escape}f")
  expect screen.figures("Min") == [20] + List.filled(8, 30) + [20]
}

test "with no squad, nobody can leave or arrive" {
  var screen = Screen(team(0), (80, 30))
  text = screen.press("\r{escape}{each("l", "a")}")
  expect text.contains("There's nobody in the squad.") and screen.app.dialog is none
}

test "a minute that's refused can be corrected" {
  var screen = Screen(match_day())
  expect screen.press("l\r").contains("whole number")
  expect screen.press("170\r").contains("from 0 to 39")
  expect screen.press("\x7f\r").contains("Preview")
}

test "renaming positions keeps the grid, and a new shape empties it" {
  var screen = Screen(match_day())
  expect screen.press("m\t\tEF\r").contains("DEF Bo Ann Cy Bo")
  text = screen.press("l0\r\r{down}{right}{right}{right}m{erase}2\t{erase}7\t{erase}L,R\r")
  expect text.contains("P1 0-7 P2 7-14") and text.contains("L · ·") and text.contains("Ann away")
}

test "putting the positions in another order doesn't send an unwilling child into goal" {
  var sheet = placed_by_hand(team(2, "GK D"), ["Ann Bo", "Ann Bo", "Ann Bo", "Ann Bo"])
  sheet.set_keeps_goal(1, false)
  var screen = Screen(sheet)
  text = screen.press("m\t\t{erase}{each("D GK", "d gk", "F GK")}\r")
  expect screen.app.sheet.lineups.all(lineup => lineup.places[1] is none)
  expect text.contains("8 open places")
}

test "a new shape doesn't keep out a child who was only to leave early" {
  var screen = Screen(match_day())
  expect screen.press("l20\r\rt0\rm{erase}2\ry").contains("Ann bench")
  expect screen.app.sheet.lineups.all(lineup => lineup.is_here[0])
}

test "a child who has to leave early isn't picked after that under a new shape" {
  var screen = Screen(match_day())
  expect screen.press("l20\r\rt0\rm\t\t{erase}D\rf").contains("D Ann Bo Cy Bo")
  expect not screen.app.sheet.lineups[20..].any(lineup => lineup.is_here[0])
}

test "a setup that would forget a departure asks first, and n or Esc goes back to the form" {
  var screen = Screen(tigers())
  screen.record("Ava", :leaves, 30)
  before = copy screen.app.sheet
  text = screen.press("m{erase}2\r")
  expect text.contains("Ava leaves at minute 30") and not text.contains("other")
  expect screen.press("\rufq").contains("Ava leaves at minute 30")
  expect screen.press(each("n", escape)).contains("Periods 2 ") and screen.app.sheet == before

  expect screen.press("\t{erase}20\r").contains("2 × 20 min") and screen.app.dialog is none
  _ = screen.press("f")
  expect minutes_there(screen.app.sheet, 0) == span(0, 30) and screen.figures("Min")[0] == 30
}

test "y forgets what falls outside a shorter match, and one undo brings it all back" {
  var screen = Screen(tigers())
  screen.record("Jo", :leaves, 0)
  screen.record("Jo", :arrives, 20)
  screen.record("Ava", :leaves, 30)
  before = copy screen.app.sheet
  text = screen.press("m{erase}2\r")
  expect text.contains("Jo arrives at minute 20") and text.contains("1 other ")
  expect screen.press("y").contains("2 × 10 min") and screen.app.dialog is none
  expect minutes_there(screen.app.sheet, 9) == []
  expect minutes_there(screen.app.sheet, 0) == span(0, 20)
  expect screen.press("u").contains("4 × 10 min") and screen.app.sheet == before

  expect screen.press("m{erase}5\t{erase}7\r").contains("5 × 7 min") and screen.app.dialog is none
  expect minutes_there(screen.app.sheet, 9) == span(20, 35)
  expect minutes_there(screen.app.sheet, 0) == span(0, 30)
}

// One of the match's stretches of five minutes.
type Fifth = Int where 0 <= it < 8

test "the question names the earliest that would be lost and counts the rest, or isn't asked" (
  flips: Flips,
  last_fifth: Fifth,
  is_a_minute_longer: Bool,
) {
  sheet = empty_with_attendance(flips)
  length = 5 * (last_fifth + 1) + if is_a_minute_longer { 1 } else { 0 }
  var lost = List<Text>()
  for fifth in 0..8 {
    for child, name in sheet.names() {
      if not flips[child][fifth] or 5 * fifth < length { continue }
      verb = if flips[child][..fifth].count(flip => flip) % 2 == 0 { "leaves" } else { "arrives" }
      lost.push("{name} {verb} at minute {5 * fifth}.")
    }
  }

  var screen = Screen(sheet)
  text = screen.press("m{erase}1\t{erase}{length}\r")
  if lost.first() is some(earliest) {
    expect text.contains(earliest) and screen.app.sheet == sheet
    expect text.contains(if lost.size == 1 { "that?" } else { "and {lost.size - 1} other " })
    _ = screen.press("y")
  }

  expect screen.app.dialog is none and screen.app.sheet.lineups.size == length
}

test "n goes back to the field that Enter was pressed in" {
  var screen = Screen(tigers())
  screen.record("Ava", :leaves, 30)
  expect screen.press("m\t{erase}2\rn0\r").contains("4 × 20 min")
}

test "a shorter setup that's refused anyway asks nothing" {
  var screen = Screen(tigers())
  (clock, fields, reason) = each(
    (5, "", "has been played up to minute 5"),
    (0, "\t\t gk", "already taken"),
    (0, "\t\t\t1", "from 1 to 10"),
  )
  screen.record("Ava", :leaves, 30)
  _ = screen.press("t{clock}\r")
  before = copy screen.app.sheet
  expect screen.press("m{erase}2{fields}\r").contains(reason)
  expect screen.app.dialog is some(:setup(_)) and screen.app.sheet == before
}

test "accepting the setup as it stands keeps the grid, even if a file gave a position two words" {
  var sheet = match_day()
  sheet.set_setup(Setup(4, 10, ["GK", each("Left back", "L,B")]))
  var screen = Screen(sheet)
  _ = screen.press("m\r")
  expect screen.app.sheet == sheet and screen.app.dialog is none
}

test "a setup is refused if it's impossible, or the match has begun" {
  var screen = Screen(match_day())
  expect screen.press("m{erase}0\r").contains("A match needs a period")
  expect screen.press("{escape}t5\rm0\r").contains("has been played up to")
  expect screen.app.sheet.setup == match_day().setup
}

test "turns that don't fit are refused with the reason, and the grid stays" {
  var screen = Screen(halves())
  _ = screen.press("f")
  before = copy screen.app.sheet
  (keys, reason) = each(
    ("\t\t\t{erase}0", "from 1 to 20"),
    ("\t\t\t{erase}21", "from 1 to 20"),
    ("\t\t\t{erase}1.5", "whole number"),
    ("\t\t\t{erase}", "whole number"),
    ("\t{erase}1", "from 1 to 1,"),
  )
  text = screen.press("m{keys}\r")
  expect text.contains("Turns each") and text.contains(reason) and screen.app.sheet == before
}

test "new turns empty the grid, can be undone, and are refused once the clock has started" {
  var screen = Screen(halves(), (100, 24))
  _ = screen.press("f")
  before = copy screen.app.sheet
  four_turns = "m\t\t\t{erase}4\r"
  expect screen.press(four_turns).contains("\nGK · · · · · · · ·\n")
  expect screen.app.sheet == halves(turns: 4)
  expect screen.press("u").contains("2 turns each") and screen.app.sheet == before
  expect screen.press("t5\r{four_turns}").contains("has been played up to minute 5")
  expect screen.app.sheet.setup == before.setup and screen.app.sheet.lineups == before.lineups
}

test "a departure on an empty grid locks nothing, and one on a filled grid moves the clock" {
  var screen = Screen(tigers())
  screen.record("Jo", :leaves, 10)
  expect not screen.press("").contains("played to")
  expect not screen.press("f").contains("open place")
  expect screen.preview("Ava", :leaves, 17).contains("Ava leaves at minute 17")
  expect screen.press("\r").contains("played to minute 17")
}

test "an arrival offers a new plan from the next turn, which with one turn is the next break" {
  (turns, words, minute) = each((1, "break", 20), (2, "turn", 10))
  var screen = Screen(halves(turns: turns))
  screen.record("Jo", :leaves, 0)
  _ = screen.press("f")
  before = copy screen.app.sheet
  expect screen.press("a4\r").contains("Jo arrives at minute 4; plan afresh from the next {words}")
  _ = screen.press("\r")
  lineups = screen.app.sheet.lineups
  expect lineups[..minute].all(lineup => lineup.places == before.lineups[0].places)
  expect lineups[minute].is_playing(9) and screen.figures("Min")[9] == 20
}

test "the child who takes over from a hurt keeper stays in goal, and his later place is filled" {
  var screen = Screen(halves())
  _ = screen.press("f")
  before = copy screen.app.sheet
  expect screen.press("l5\r").contains("Ava leaves at minute 5; keep the plan")
  _ = screen.press("\r")
  sheet = screen.app.sheet
  expect keepers(sheet) == "Ava Ivo Ivo Eli Eli" and sheet.lineups[..5] == before.lineups[..5]
  expect names_at(before, 10) == "Ava Ben Cleo Dev Hana Ivo Jo"
  expect sheet.column_at(10).to == 20 and names_at(sheet, 10) == "Ivo Ben Cleo Dev Hana Eli Jo"
}

test "an arrival doesn't take the goal from the keeper, from the next turn or from that minute" {
  var screen = Screen(halves())
  screen.record("Jo", :leaves, 0)
  _ = screen.press("fa4\r{each("", "r")}\r")
  expect screen.app.sheet.played == 4
  expect screen.app.sheet.lineups[..20].all(lineup => lineup.places[0] == 0)
}

test "a keeper who is picked by hand stays, unless she's down for an outfield place" {
  var screen = Screen(halves())
  _ = screen.pick("Jo")
  expect screen.press("f").contains("GK Jo Jo ")
  _ = screen.press("u{right}{down.repeat(6)}")
  expect screen.pick("Jo").contains("ST · Jo · ·")
  expect screen.press("f").contains("GK Jo Gus ")
  expect names_at(screen.app.sheet, 10).ends_with(" Jo")
}

test "with one turn too, a new plan from this minute leaves the keeper in goal" {
  var screen = Screen(halves(turns: 1, others: "Kai Lea Max Nia"))
  text = screen.press("fl{down}10\rrr")
  expect text.contains("Ben leaves at minute 10; plan afresh from this minute")
  _ = screen.press("\r")
  expect keepers(screen.app.sheet).starts_with("Ava Ava ")
}

// This is the lineup that was picked before there were turns.
test "with one turn, a keeper who would have stayed anyway changes nobody's position" {
  var screen = Screen(halves(turns: 1))
  _ = screen.press("fl{down}10\rrr\r")
  expect names_at(screen.app.sheet, 10) == "Ava Ivo Cleo Dev Eli Hana Jo"
}

// Only Ava keeps goal, and she and Jo are away. The coach picks a keeper for each period, and
// fills.
fn keepers_by_hand() -> Screen {
  var sheet = placed_by_hand(tigers(), ["Ben", "Cleo", "Dev", "Eli"])
  for child in 1..10 { sheet.set_keeps_goal(child, false) }
  var screen = Screen(sheet)
  screen.record("Ava", :leaves, 0)
  screen.record("Jo", :leaves, 0)
  _ = screen.press("f")
  screen
}

test "with no willing keeper there, a new plan keeps the keepers who were picked by hand" {
  var screen = keepers_by_hand()
  text = screen.preview("Jo", :arrives, 5)
  expect text.contains("Jo arrives at minute 5; plan afresh from the next break")
  expect text.contains("\nGK Ben Ben Cleo Dev Eli\n") and not text.contains("open place")
  expect screen.press("r").contains("from this minute")
  expect screen.press("").contains("\nGK Ben Ben Cleo Dev Eli\n")
  _ = screen.press("rrr\r")
  expect screen.figures("Min") == [0, 40] + List.filled(8, 30)
}

test "a willing keeper takes the goal in a new plan, and one who leaves opens only her own" {
  var screen = keepers_by_hand()
  screen.record("Ava", :arrives, 5)
  expect screen.press("").contains("\nGK Ben Ben Ava Ava Ava\n")
  _ = screen.press("u")
  _ = screen.preview("Cleo", :leaves, 5)
  text = screen.press("r")
  expect text.contains("Cleo leaves at minute 5; plan afresh from the next break")
  expect text.contains("\nGK Ben Ben · Dev Eli\n") and text.contains("\n1 open place\n")
}

test "X empties the goal too, even with no willing keeper there" {
  var screen = keepers_by_hand()
  _ = screen.press("X")
  expect screen.app.sheet.has_empty_grid()
}

// Digits and Enter are listed more than once, so that dialogs are often answered.
const any_key = [
  up,
  down,
  left,
  right,
  escape,
  erase,
  "\t",
  "\r",
  "\r",
  "\r",
  "0\r",
  "2\r",
  "17\r",
  "1",
  "a",
  "c",
  "d",
  "f",
  "g",
  "l",
  "m",
  "n",
  "o",
  "r",
  "s",
  "t",
  "u",
  "x",
  "X",
  "y",
  "?",
]

test "no keys break the interface, on a screen of any size" (
  keys: List<u8>,
  columns: u8,
  rows: u8,
) {
  set_time_limit(120s)
  var screen = Screen(match_day(), (Int(columns), Int(rows) / 4))
  for key in keys {
    _ = screen.press(any_key[key % any_key.size])
    expect screen.app.cursor.minute < screen.app.sheet.lineups.size
    expect screen.app.cursor.place < screen.app.sheet.setup.positions.size
  }

  while not screen.app.earlier.is_empty() { screen.app.undo() }
  expect screen.app.sheet == match_day()
}

type Gesture = key(u8) | repair(is_arrival: Bool, row: u8, minute: u8) | revise | accept
type Gestures = List<Gesture> where it.size <= 25

fn keys_of(gesture: Gesture) -> List<Text> {
  match gesture {
    :key(key) => [any_key[key % any_key.size]]
    :repair(is_arrival, row, minute) => {
      who = up.repeat(3) + down.repeat(row % 3)
      [escape, if is_arrival { "a" } else { "l" }, who, "{minute % 40}\r"]
    }
    :revise => ["r"]
    :accept => ["\r"]
  }
}

// Each row of the grid, as `press` gives it.
fn grid_rows(sheet: Sheet) -> List<Text> {
  fields = fields_of(sheet)
  List.filled_by(sheet.setup.positions.size, place => {
    names = sheet.columns().map(column => fields[column.from][place] else "·")
    "\n{sheet.setup.positions[place]} {names.join(" ")}"
  })
}

// The claims on App don't say which of its methods a key calls, or what's drawn.
test "only Enter accepts a preview, as it was drawn, and no key rewrites the past" (
  gestures: Gestures,
) {
  set_time_limit(120s)
  var screen = Screen(match_day(), (400, 16))
  var shown = screen.press("")
  for key in gestures.flat_map(gesture => keys_of(gesture)) {
    was = copy screen.app
    was_shown = replace(edit shown, screen.press(key))
    sheet = screen.app.sheet
    if was.page is :preview(_) {
      if key.ends_with("\r") {
        expect not shown.contains("Preview:")
        expect grid_rows(sheet).all(row => was_shown.contains(row) and shown.contains(row))
      } else {
        expect sheet == was.sheet
      }
    }

    is_undo = key == "u" and was.dialog is none
    if not is_undo and was.dialog is not some(:next_week | :question(:name(_))) {
      expect fields_of(sheet)[..was.sheet.played] == fields_of(was.sheet)[..was.sheet.played]
    }
  }
}
