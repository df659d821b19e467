import ./playing { get_ready_to_sail }

fn lines(rows: [Row]) -> List<Text> {
  rows.map(row => Text(row.map(run => run.text).join("").trim_end()))
}

fn plain_cell(text: Str, gloss: Str) -> Cell { Cell { spelling: [Run { text }], gloss } }

test "guesses line up beneath their words, and wrap with them" {
  cells = [plain_cell("ka", "fish"), plain_cell("mulo-ti", "?-?"), plain_cell("su", "two")]
  expect lines(sentence_rows(cells, 20)) == ["  ka    mulo-ti  su", "  fish  ?-?      two"]
  expect lines(sentence_rows(cells, 19)) == ["  ka    mulo-ti", "  fish  ?-?", "  su", "  two"]
}

test "an entry has its speaker, its words, your guesses, the action and a picture" {
  var played = Game.new(1)
  played.set_guess(played.met[0], "some sort of shell")
  rows = lines(entry_rows(played, played.journal[0], none, 50))
  expect rows[0].starts_with("The child, to the ") and rows[0].ends_with(" @)")
  expect rows[1..] == [
    "  {played.lexicon.spell(played.met[0])}",
    "  some sort…",
    "The child points at a plain shell.",
  ]
}

test "every entry fits a narrow panel" (number: Size) {
  var played = Game.new(number)
  get_ready_to_sail(edit played)
  for entry in played.journal {
    expect entry_rows(played, entry, none, 30).all(row => tui.row_width(row) <= 30)
  }
}
