import ./samples

const example = `{"periods":2,"period_minutes":10,"positions":["GK","D"],"squad":[`
  + `{"name":"Ann","keeps_goal":true,"carried_seconds":90},`
  + `{"name":"Bo","keeps_goal":false,"carried_seconds":-5}],"played":4,"columns":[`
  + `{"until":4,"places":["Ann","Bo"],"away":[]},{"until":20,"places":["Ann",null],"away":["Bo"]}]}`

test "a saved sheet is read" {
  sheet = decode(example)
  expect samples.column_lines(sheet) == ["Ann Bo", "Ann -", "Ann -"] and sheet.played == 4
  expect sheet.squad
    == [Player { name: "Ann", carried: 90 }, Player { name: "Bo", keeps_goal: false, carried: -5 }]
  expect sheet.lineups[4].is_here == [true, false]
  expect decode(encode(sheet)) == sheet
}

test "the turns are saved, and a sheet from before there were any has one" {
  expect decode(example).setup.turns == 1
  expect decode(encode(samples.halves(25, 3))) == samples.halves(25, 3)
}

test "a team that was saved with names that look alike still opens" {
  expect decode(example.replace("Bo", "Ann\u{200b}")).names() == ["Ann", "Ann\u{200b}"]
}

test "a file that breaks a rule is refused" {
  (good, bad, reason) = each(
    (`["Ann","Bo"]`, `["Ann","Ann"]`, "Ann is in a column twice"),
    (`["Ann",null]`, `["Ann","Bo"]`, "Bo is in a column twice"),
    (`["Ann",null]`, `["Ann","Cy"]`, "Cy isn't in the squad"),
    (`["Ann",null]`, `["Ann"]`, "one entry for each position"),
    (`"until":4`, `"until":20`, "in order"),
    (`"until":20`, `"until":19`, "in order"),
    (`"until":20`, `"until":21`, "in order"),
    (`"played":4`, `"played":21`, "from 0 to 20"),
    (`"name":"Bo"`, `"name":"ann"`, "already taken"),
    (`"periods":2`, `"periods":0`, "needs a period"),
    (`"periods":2`, `"periods":2,"turns":0`, "from 1 to 10"),
    (`"periods":2`, `"periods":2,"turns":11`, "from 1 to 10"),
    (`"played":4`, `"played":4,"score":1`, "isn't known to this version"),
  )
  _ = decode(example.replace(good, bad)) catch damage {
    expect damage.reason.contains(reason)
    return
  }

  expect false
}
