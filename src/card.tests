import ./samples { filled, halves, placed_by_hand, team, with_surnames }
import ./saved
import ./setup { Setup }
import ./sheet { Player }
import ./touchline { fields_of, follow }

test "the card names who comes on, who goes off and who moves" {
  var sheet = placed_by_hand(team(3, "GK D"), ["Ann Bo", "Bo Cy", "Bo Cy", "Bo -"])
  sheet.set_played(34)
  sheet.assign(34, 1, 0)
  expect text(sheet) == """
    SUBSTITUTION CARD, 4 x 10 min

    Kick-off
      GK  Ann
      D   Bo

    Minute 10, start of period 2
      GK  Bo (from D) for Ann
      D   Cy on for Bo (to GK)

    Minute 30, start of period 4
      D   nobody for Cy

    Minute 34, during period 4
      D   Ann on

    """
}

expect text(team(3)).contains("Nobody has been picked yet.")

// A match whose card has the first child in every kind of instruction.
fn busy_match(names: [Text], positions: [Text]) -> Sheet {
  var sheet = Sheet(Setup(9, 1, positions))
  for name in names { sheet.add_player(Player { name }) }
  plan: List<[Child?; 2]> = [
    [0, 1],
    [1, 0],
    [1, none],
    [1, 0],
    [none, 1],
    [0, none],
    [1, none],
    [0, none],
    [none, 0],
  ]
  for minute, holders in plan {
    for place, holder in holders { sheet.assign(minute, place, holder) }
  }

  sheet
}

fn check_reads_back(sheet: Sheet) {
  expect follow(text(sheet), sheet.names(), sheet.setup.positions, sheet.lineups.size)
    == fields_of(sheet)
  expect saved.decode(saved.encode(sheet)) == sheet
}

test "a child called nobody isn't taken for an open place" {
  called_nobody = busy_match(["nobody", "Bo"], ["GK", "D"])
  check_reads_back(called_nobody)
  expect text(called_nobody).contains(`D   nobody for "nobody"`)
}

test instruction_for {
  "Ann Lee"        => "Ann on for Bo"
  "Ji On"          => "Ji on for Bo"
  "Fay (Fei) Chen" => "Fay on for Bo"
  `Jo "Ace" Lee`   => "Jo on for Bo"
  "Ann  Lee"       => "Ann on for Bo"
  "On Ji"          => `"On" on for Bo`
  "Nobody Else"    => `"Nobody" on for Bo`
  "Sam(big) Lee"   => `"Sam(big)" on for Bo`
  `"Ace" Lee`      => `"""Ace""" on for Bo`
}

fn instruction_for(name: Str) -> Text { first_comes_on([name, "Bo Li"]) }

test instruction_with_namesake {
  "Ann Lee"        => "Ann Lee on for Bo"
  "Ron Ford"       => "Ron Ford on for Bo"
  "D'Arcy-Zoë"     => "D'Arcy-Zoë on for Bo"
  "Nobody"         => `"Nobody" on for Bo`
  "Ji On"          => `"Ji On" on for Bo`
  "Al for Cy"      => `"Al for Cy" on for Bo`
  "Sam (big)"      => `"Sam (big)" on for Bo`
  "Ann  Lee"       => `"Ann  Lee" on for Bo`
  "Al\u{a0}on"     => "\"Al\u{a0}on\" on for Bo"
  "Al; Cy"         => `"Al; Cy" on for Bo`
  "nobody\u{2060}" => "\"nobody\u{2060}\" on for Bo"
  `Jo "Ace" Lee`   => `"Jo ""Ace"" Lee" on for Bo`
}

fn instruction_with_namesake(name: Str) -> Text { first_comes_on([name, "Bo Li", namesake(name)]) }

// A child with the same first name, who has the other printed in full.
fn namesake(name: Str) -> Text { "{name} Jr" }

fn first_comes_on(squad: [Text]) -> Text {
  sheet = busy_match(squad, ["GK", "D"])
  instruction(sheet, sheet.short_names(), Change { minute: 7, place: 0, on: 0, off: 1 })
}

test "two children with the same first name aren't taken for each other" {
  other = each("Ava Smith", "ava Smith", "Ava", "Ava\u{200b} Smith", "Ava\u{a0}Smith")
  sheet = busy_match(["Ava Lindqvist", other], ["GK", "D"])
  check_reads_back(sheet)
  expect text(sheet).contains("Kick-off\n  GK  Ava Lindqvist\n")
}

test "the card is the same as for a squad that was entered by first names alone" {
  full = filled(with_surnames(halves()))
  short = filled(halves())
  expect text(full) == text(short)
  expect text(full).contains(
    "Minute 10, during period 1\n  CM  Hana on for Eli\n  RM  Ivo on for Fay\n  ST  Jo on for Gus\n"
  )
  expect text(full).contains("start of period 2\n  GK  Eli on for Ava (to LM)\n")
  expect text(full).contains("\n  LM  Ava (from GK) for Dev\n")
}

test "a position isn't shortened" {
  expect text(busy_match(["Ann Lee", "Bo Li"], ["GK", "Left back"]))
    .contains("  GK         Bo (from Left back) for Ann (to Left back)\n")
}

// Everything that means something on the card, and an ordinary name.
const pieces: List<Text> = [
  "Bo",
  "nobody",
  " ",
  " on",
  " for ",
  "on",
  " (from ",
  " (to ",
  ")",
  `"`,
  "Minute 3,",
]

test "the card can be followed with any name of up to three pieces, for a child or a position" {
  set_time_limit(120s)
  endings = [""] + pieces
  for first in pieces {
    for second in endings {
      for third in endings {
        name = first + second + third
        if name.is_blank() { continue }
        check_reads_back(busy_match([name, "Cy"], [name, "D"]))
        check_reads_back(busy_match([name, namesake(name)], [name, "D"]))
      }
    }
  }
}

test "the card can be followed with any names that are accepted" (a: Text, b: Text, c: Text) {
  check_reads_back(busy_match([a, b], [c, "GK"]) catch _ { return })
  check_reads_back(busy_match([a, "{a} {b}"], [c, "GK"]) catch _ { return })
}
