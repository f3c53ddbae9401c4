import ./samples { filled, team }

test "the card names who comes on, who goes off and who moves" {
  var sheet = filled(team(3, "GK D"), ["Ann Bo", "Bo Cy", "Bo Cy", "Bo -"])
  sheet.set_played(34)
  sheet.assign(34, 1, 0)
  expect text(sheet) == """
    SUBSTITUTION CARD, 4 x 10 min

    Kick-off
      GK  Ann
      D   Bo

    Minute 10, start of period 2
      GK  Bo (from D) for Ann
      D   Cy on for Bo (to GK)

    Minute 30, start of period 4
      D   nobody for Cy

    Minute 34, during period 4
      D   Ann on

    """
}

expect text(team(3)).contains("Nobody has been picked yet.")
