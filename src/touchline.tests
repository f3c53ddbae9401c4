// Does what the printed card says, as a helper on the touchline would. The helper has only the card
// and the full names of the children and the positions, and calls none of the code that wrote it.
import unicode
import ./sheet { Sheet }

// The full name of the child in each position.
pub type Field = List<Text?>

// What a person sees on paper, where every kind of space looks the same.
pub fn printed(text: Str) -> Text {
  var seen = ""
  for char in text.chars {
    if unicode.is_default_ignorable(char) { continue }
    seen.push_char(if char.is_space() and char != '\n' { ' ' } else { char })
  }

  seen
}

// What's left to read of a line.
type Line { rest: Text }

fn Line.skip(edit self, words: Str) -> Bool {
  after = copy (@rest.strip_prefix(words) else return false)
  @rest = after
  true
}

// Skips whole words only, so that " on" isn't found in "Ann only".
fn Line.skip_word(edit self, word: Str) -> Bool {
  (@rest == word or @rest.starts_with("{word} ")) and @skip(word)
}

// A name in quotes ends at a quote that isn't doubled. Any other ends at the card's own words.
fn Line.name(edit self) -> Text {
  var name = ""
  if @skip(`"`) {
    loop {
      (part, some(after)) = @rest.cut('"') else panic("a quote isn't closed")
      name.add(part)
      @rest = copy after
      if not @skip(`"`) { return name }
      name.add(`"`)
    }
  }

  padded = "{@rest}  "
  end = ["  ", " on ", " for ", " (", ")"].filter_map(stop => padded.find_bytes(stop)).min() else 0
  @rest = copy @rest[end..]
  copy padded[..end]
}

fn Line.place(edit self, positions: [Text]) -> Size {
  position = @name()
  positions.find(position) else panic("there's no position {position}")
}

// Anything but a full name has to be a first name that only one child would answer to.
fn Line.child(edit self, squad: [Text]) -> Text {
  said = @name()
  if squad.has(said) { return said }
  heard = unicode.name_key(printed(said))
  answering = squad.filter(name => unicode.name_key(printed(name).words().first() else "") == heard)
  [child] = answering else panic("{answering} answer to {said}")
  child
}

// Reads a note such as " (from GK)", if there is one.
fn Line.note(edit self, opening: Str, positions: [Text]) -> Size? {
  if not @skip(opening) { return none }
  place = @place(positions)
  expect @skip(")")
  place
}

data Instruction { place: Size, on: Text?, from: Size?, off: Text?, to: Size? }

fn read(text: Str, squad: [Text], positions: [Text], is_kick_off: Bool) -> Instruction {
  var line = Line { rest: text.trim_start() }
  place = line.place(positions)
  while line.skip(" ") {}

  on: Text? = if line.skip_word("nobody") { none } else { line.child(squad) }
  from = line.note(" (from ", positions)
  expect line.skip_word(" on") == (on is not none and from is none and not is_kick_off)

  off: Text? = if line.skip(" for ") { line.child(squad) } else { none }
  to = line.note(" (to ", positions)
  expect line.rest == ""
  Instruction { place, on, from, off, to }
}

// Returns each minute's field. It also checks each child's way on to the field, off it or across
// it.
pub fn follow(card: Str, squad: [Text], positions: [Text], length: Size) -> List<Field> {
  var field: Field = List.filled<Text?>(positions.size, none), minutes = List<Field>()
  for section in card.split_text("\n\n").list()[1..] {
    lines = section.lines()
    if lines[0].strip_prefix("Minute ") is some(rest) {
      due = rest.cut(',').0.to_int() else panic("no minute in {lines[0]}")
      expect minutes.size < due < length
      minutes.grow_to(due, field)
    }

    instructions = lines[1..].map(line => read(line, squad, positions, minutes.is_empty()))
    at_whistle = copy field
    for said in instructions { field[said.place] = said.on }
    for said in instructions {
      expect said.off == at_whistle[said.place]
      expect said.from == if said.on is none { none } else { at_whistle.find(said.on) }
      expect said.to == if said.off is none { none } else { field.find(said.off) }
    }
  }

  minutes.grow_to(length, field)
  minutes
}

pub fn fields_of(sheet: Sheet) -> List<Field> {
  sheet.lineups.map(
    lineup => lineup.places.map(holder => holder.map(child => copy sheet.squad[child].name))
  )
}
