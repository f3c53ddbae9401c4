// The pocket card, which says who comes on for whom and where.
import ./lineup { Child, Lineup }
import ./names
import ./paint
import ./setup { Place }
import ./sheet { Sheet }

// At this minute, `on` takes this place from `off`. Either is none if the place is open.
pub data Change { minute: Size, place: Place, on: Child?, off: Child? }

// Who holds a place at a minute, for someone who starts with an empty field and follows the card
// from the top.
spec fn holder_by_card(card: [Change], minute: Int, place: Int) -> Child? {
  last = card.last() else return none
  if last.minute <= minute and last.place == place { return last.on }
  holder_by_card(card[..card.size - 1], minute, place)
}

spec fn holder_before(lineups: [Lineup], minute: Int, place: Int) -> Child? {
  if minute <= 0 { none } else { lineups[minute - 1].places[place] }
}

// The starting lineup is given as changes at minute 0.
pub fn changes(sheet: Sheet) -> List<Change> {
  // **The card is the grid.** Following it gives each place's holder in each minute.
  claim every minute in 0..sheet.lineups.size {
    every place in 0..sheet.setup.positions.size {
      holder_by_card(result, minute, place) == sheet.lineups[minute].places[place]
    }
  }

  // It's in order of time, and only ever takes off the child who is really in that place.
  claim every at in 1..result.size { result[at - 1].minute <= result[at].minute }
  claim every change in result { is_real(change, sheet) }

  var card = List<Change>()
  for minute, lineup in sheet.lineups {
    for place, on in lineup.places {
      invariant is_written_up_to(card, sheet, minute, place)

      off = if minute > 0 { sheet.lineups[minute - 1].places[place] } else { none }
      if on != off { card.push(Change { minute, place, on, off }) }
    }
  }

  card
}

spec fn is_real(change: Change, sheet: Sheet) -> Bool {
  change.minute < sheet.lineups.size
    and change.place < sheet.setup.positions.size
    and change.on == sheet.lineups[change.minute].places[change.place]
    and change.off == holder_before(sheet.lineups, change.minute, change.place)
    and change.on != change.off
}

// The card has every change before this minute, and this minute's for the places before `next`.
spec fn is_written_up_to(card: [Change], sheet: Sheet, now: Int, next: Int) -> Bool {
  (every change in card { is_real(change, sheet) and change.minute <= now })
    and (every at in 1..card.size { card[at - 1].minute <= card[at].minute })
    and every minute in 0..sheet.lineups.size {
      every place in 0..sheet.setup.positions.size {
        holder_by_card(card, minute, place)
          == if minute < now {
            sheet.lineups[minute].places[place]
          } else if place < next {
            sheet.lineups[now].places[place]
          } else {
            holder_before(sheet.lineups, now, place)
          }
      }
    }
}

pub fn text(sheet: Sheet) -> Text {
  var card = "SUBSTITUTION CARD, {sheet.setup.periods} x {sheet.setup.period_minutes} min\n"
  positions = sheet.setup.positions.map(position => spelled(position))
  width = paint.widest(positions)
  short_names = sheet.short_names()
  all = changes(sheet)
  if all.is_empty() { card.add("\nNobody has been picked yet.\n") }
  for together in all.chunks_by(change => change.minute) {
    card.add("\n{heading(sheet, together[0].minute)}\n")
    for change in together {
      position = paint.padded(positions[change.place], width)
      card.add("  {position}  {instruction(sheet, short_names, change)}\n")
    }
  }

  card
}

fn heading(sheet: Sheet, minute: Size) -> Text {
  if minute == 0 { return "Kick-off" }
  when = if sheet.setup.starts_period(minute) { "start of" } else { "during" }
  "Minute {minute}, {when} period {sheet.setup.period_of(minute)}"
}

// A child who only changes position is never said to come on or go off.
pub fn instruction(sheet: Sheet, short_names: [Text], change: Change) -> Text {
  incoming = change.on.map(child => coming(sheet, short_names, change.minute, child))
  outgoing = change.off.map(child => going(sheet, short_names, change.minute, child))
  match (incoming, outgoing) {
    (some(on), some(off)) => "{on} for {off}"
    (some(on), none) => on
    (none, some(off)) => "nobody for {off}"
    (none, none) => panic("a change has a child in it")
  }
}

fn coming(sheet: Sheet, short_names: [Text], minute: Size, child: Child) -> Text {
  name = spelled(short_names[child])
  if minute == 0 { return name }
  from = sheet.lineups[minute - 1].place_of(child) else return "{name} on"
  "{name} (from {spelled(sheet.setup.positions[from])})"
}

fn going(sheet: Sheet, short_names: [Text], minute: Size, child: Child) -> Text {
  name = spelled(short_names[child])
  to = sheet.lineups[minute].place_of(child) else return name
  "{name} (to {spelled(sheet.setup.positions[to])})"
}

// A name that could be read as part of an instruction is put in quotes, and its own are doubled.
pub fn spelled(name: Str) -> Text {
  if name.split(' ').all(word => is_plain(word)) { return name }
  `"` + name.replace(`"`, `""`) + `"`
}

const own_words: List<Text> = ["nobody", "on", "for"]

// An empty word stands for two spaces, which end a line's position. A preview puts semicolons
// between instructions.
fn is_plain(word: Str) -> Bool {
  key = names.visible_key(word)
  not key.is_empty()
    and not own_words.has(key)
    and not word.char_list().any(char => char is '"' | '(' | ')' | ';' or char.is_space())
}
