// For each row that's visited, whether its name has more than spaces, and whether it's visible.
fn blankness(cells: Str) -> List<(Bool, Bool)> {
  var found = List<(Bool, Bool)>()
  each_row("name,memo\n{cells}\n", ["name"], row => {
    found.push((row.has_more_than_spaces("name"), row.has_visible_text("name")))
  })

  found
}

test "a cell of only invisible characters has more than spaces, but no visible text" {
  expect blankness("{each("", " ", "\u{a0}\t")},memo") == [(false, false)]
  expect blankness("{each("\u{200b}", " \u{200e}", "\u{ad}")},memo") == [(true, false)]
  expect blankness("\u{200b}a,memo") == [(true, true)]
}

test "a row of spaces and zero-width characters is passed over, but not one with other marks" {
  expect blankness(" ,{each("", "\u{a0}", "\u{200b}", "\u{2060}", "\u{feff}")}") == []
  expect blankness(" ,{each("\u{200e}", "\u{ad}")}") == [(false, false)]
}
