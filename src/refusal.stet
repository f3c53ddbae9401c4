// Why the sheet wouldn't do what the coach asked, in the words that she sees.

pub type Refusal =
  | bad_length
  | bad_turns(most: Int)
  | no_positions
  | bad_name
  | name_taken(Text)
  | not_a_number
  | too_large
  | minute_outside(last: Int)
  | already_played(until: Int)
  | has_played(Text)
  | already_away(Text)
  | already_here(Text)
  | plays_before_arriving(Text)

pub Refusal is Shown {
  fn text(self) -> Text {
    match self {
      :bad_length => "A match needs a period of a minute or more, and has to fit in a day."
      :bad_turns(most) => "The turns have to be from 1 to {most}, the minutes in a period."
      :no_positions => "A match needs at least one position."
      :bad_name => "A name can't be blank or hold control characters."
      :name_taken(name) => "The name {name} is already taken."
      :not_a_number => "That has to be a whole number."
      :too_large => "That number is too large to keep."
      :minute_outside(last) => "The minute has to be from 0 to {last}."
      :already_played(until) => "The match has been played up to minute {until}. To correct that part, set the clock back with t."
      :has_played(name) => "{name} has already played in this match."
      :already_away(name) => "{name} is already away."
      :already_here(name) => "{name} is already here."
      :plays_before_arriving(name) => "The grid has {name} playing before then. First have {name} leave at minute 0, to record who stood in."
    }
  }
}
