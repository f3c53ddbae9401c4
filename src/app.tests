import unicode
import ./card
import ./samples { placed_by_hand, team }
import ./touchline { fields_of, follow, printed }

fn check_typed_name(name: Str) {
  var app = App(team(1, "D"))
  for typed in ["Ann Lee", name] {
    app.typed = typed
    app.answer(:new_name)
  }

  seen = printed(name).words().list().join(" ")
  is_new = not ["", "Ann", "Ann Lee"].has(seen)
  expect app.sheet.squad.size == if is_new { 3 } else { 2 }
  if not is_new { return }

  var sheet = placed_by_hand(app.sheet, ["-", "Ann"])
  for minute in [0, 20] { sheet.assign(minute, 0, 2) }
  grid = fields_of(sheet).map(field => field.map(holder => holder.map(held => printed(held))))
  squad = sheet.names().map(full_name => printed(full_name))
  expect follow(printed(card.text(sheet)), squad, ["D"], 40) == grid
}

fn looks(name: Str) -> Text { unicode.lower(printed(name).words().list().join(" ")) }

test "no two children of a typed squad go by names that look alike, and none by a blank" {
  set_time_limit(120s)
  pieces: List<Text> = ["", "Al", "AL", "Li", " ", "\u{a0}", "\u{200b}"]
  typed_names = pieces.flat_map(a => pieces.flat_map(b => pieces.map(c => a + b + c)))
  for first in typed_names {
    for second in ["Al", "Al Li", "Li Al", "AlLi Li"] {
      var app = App(team(0, "D"))
      for typed in [first, second, "Li\u{a0}Li"] {
        app.typed = typed
        app.answer(:new_name)
      }

      seen = app.sheet.short_names().map(name => looks(name))
      expect Set.of(seen).size == app.sheet.squad.size and not seen.has("")
    }
  }
}

test "a name is accepted just if it looks new, and the card can then be followed on paper" {
  set_time_limit(120s)
  unseen = each("\u{ad}", "\u{200b}", "\u{200d}", "\u{2060}", "\u{3164}", "\u{fe0f}", "\u{feff}")
  pieces: List<Text> = ["", "Ann", "Lee", "nobody", " on", " ", "\u{a0}", unseen]
  for first in pieces {
    for second in pieces {
      for third in pieces { check_typed_name(first + second + third) }
    }
  }
}
