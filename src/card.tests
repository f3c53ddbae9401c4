import ./samples { filled, team }
import ./saved
import ./setup { Setup }
import ./sheet { Player }
import ./touchline { fields_of, follow }

test "the card names who comes on, who goes off and who moves" {
  var sheet = filled(team(3, "GK D"), ["Ann Bo", "Bo Cy", "Bo Cy", "Bo -"])
  sheet.set_played(34)
  sheet.assign(34, 1, 0)
  expect text(sheet) == """
    SUBSTITUTION CARD, 4 x 10 min

    Kick-off
      GK  Ann
      D   Bo

    Minute 10, start of period 2
      GK  Bo (from D) for Ann
      D   Cy on for Bo (to GK)

    Minute 30, start of period 4
      D   nobody for Cy

    Minute 34, during period 4
      D   Ann on

    """
}

expect text(team(3)).contains("Nobody has been picked yet.")

// A match whose card has the first child in every kind of instruction.
fn busy_match(names: [Text], positions: [Text]) -> Sheet {
  var sheet = Sheet(Setup(9, 1, positions))
  for name in names { sheet.add_player(Player { name }) }
  plan: List<[Child?; 2]> = [
    [0, 1],
    [1, 0],
    [1, none],
    [1, 0],
    [none, 1],
    [0, none],
    [1, none],
    [0, none],
    [none, 0],
  ]
  for minute, holders in plan {
    for place, holder in holders { sheet.assign(minute, place, holder) }
  }

  sheet
}

fn check_reads_back(sheet: Sheet) {
  expect follow(text(sheet), sheet.setup.positions, sheet.lineups.size) == fields_of(sheet)
  expect saved.decode(saved.encode(sheet)) == sheet
}

test "a child called nobody isn't taken for an open place" {
  called_nobody = busy_match(["nobody", "Bo"], ["GK", "D"])
  check_reads_back(called_nobody)
  expect text(called_nobody).contains(`D   nobody for "nobody"`)
}

test instruction_for {
  "Ann Lee"        => "Ann Lee on for Bo"
  "Ron Ford"       => "Ron Ford on for Bo"
  "D'Arcy-Zoë"     => "D'Arcy-Zoë on for Bo"
  "Nobody"         => `"Nobody" on for Bo`
  "Ji On"          => `"Ji On" on for Bo`
  "Al for Cy"      => `"Al for Cy" on for Bo`
  "Sam (big)"      => `"Sam (big)" on for Bo`
  "Ann  Lee"       => `"Ann  Lee" on for Bo`
  "Al\u{a0}on"     => "\"Al\u{a0}on\" on for Bo"
  "Al; Cy"         => `"Al; Cy" on for Bo`
  "nobody\u{2060}" => "\"nobody\u{2060}\" on for Bo"
  `Jo "Ace" Lee`   => `"Jo ""Ace"" Lee" on for Bo`
}

fn instruction_for(name: Str) -> Text {
  sheet = busy_match([name, "Bo"], ["GK", "D"])
  instruction(sheet, Change { minute: 7, place: 0, on: 0, off: 1 })
}

// Everything that means something on the card, and an ordinary name.
const pieces: List<Text> = [
  "Bo",
  "nobody",
  " ",
  " on",
  " for ",
  "on",
  " (from ",
  " (to ",
  ")",
  `"`,
  "Minute 3,",
]

test "the card can be followed with any name of up to three pieces, for a child or a position" {
  set_time_limit(120s)
  endings = [""] + pieces
  for first in pieces {
    for second in endings {
      for third in endings {
        name = first + second + third
        if not name.is_blank() { check_reads_back(busy_match([name, "Cy"], [name, "D"])) }
      }
    }
  }
}

test "the card can be followed with any names that are accepted" (a: Text, b: Text, c: Text) {
  check_reads_back(busy_match([a, b], [c, "GK"]) catch _ { return })
}
