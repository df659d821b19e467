import ./meaning { Color }
import ./playing { get_ready_to_sail }

fn lines(rows: [Row]) -> List<Text> {
  rows.map(row => Text(row.map(run => run.text).join("").trim_end()))
}

fn plain_cell(text: Str, gloss: Str) -> Cell { Cell { spelling: [Run { text }], gloss } }

test "guesses line up beneath their words, and wrap with them" {
  cells = [plain_cell("ka", "fish"), plain_cell("mulo-ti", "?-?"), plain_cell("su", "two")]
  expect lines(sentence_rows(cells, 20)) == ["  ka    mulo-ti  su", "  fish  ?-?      two"]
  expect lines(sentence_rows(cells, 19)) == ["  ka    mulo-ti", "  fish  ?-?", "  su", "  two"]
}

test "an entry has its speaker, its words, your guesses, the action and a picture" {
  var played = Game.new(1)
  played.set_guess(played.met[0], "some sort of shell")
  rows = lines(entry_rows(played, played.journal[0], none, 50))
  expect rows[0].starts_with("The child, to the ") and rows[0].ends_with(" @)")
  expect rows[1..] == [
    "  {played.lexicon.spell(played.met[0])}",
    "  some sort…",
    "The child points at a plain shell.",
  ]
}

test "every entry fits a narrow panel" (number: Size) {
  var played = Game.new(number)
  get_ready_to_sail(edit played)
  for entry in played.journal {
    expect entry_rows(played, entry, none, 30).all(row => tui.row_width(row) <= 30)
  }
}

fn words_in(text: Str) -> List<Text> { text.words().map(word => Text(word)) }

test "an entry shows all of its heading, picture, sentence and caption" (number: Size) {
  var played = Game.new(number)
  get_ready_to_sail(edit played)
  width: Size = each(30, 55)
  for entry in played.journal {
    caption = story.caption(played, entry)
    drawn = if caption.goods is some(goods) { picture(goods).text } else { "" }
    sentence = played.lexicon.write(entry.sentence(played.grammar))
    answer = Text(played.lexicon.write(played.words_of(entry)).trim_prefix(sentence))

    // With no guesses, the rows beneath the words have only question marks.
    rows = lines(entry_rows(played, entry, none, width)).filter(row => not row.starts_with("  ?"))
    expect words_in(rows.join(" "))
      == words_in("{caption.heading} {drawn} {sentence} {caption.action} {answer}")
  }
}

test "a picture has as many things as were meant, in their color" {
  expect picture(Goods { noun: :fish, count: 3 }).text == " ><> ><> ><>"
  expect Set.of(Noun.all.map(noun => picture(Goods { noun }).text)).size == Noun.all.size

  // These are the terminal's bright red, green and blue.
  inks = Color.all.map(color => picture(Goods { noun: :egg, color }).style.color)
  expect inks == [:numbered(9), :numbered(10), :numbered(12)]
  expect picture(Goods { noun: :egg }).style.color is :usual
}
