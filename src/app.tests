// The keys for guesses, comparing and notes, and any keys at all. Those for speaking and crossing
// out are in speaking.tests and crossing_out.tests.
import ./player { Player, down, escape, left, page_up, right, shell, up }
import ./playing { usual_guesses, watched }
import ./story

test "a guess appears in the notebook and beneath its word, and can be changed" {
  var player = Player.new(Game.new(1))
  expect player.press("gquahog 1?\r").count("quahog 1?") == 2
  expect player.state.game.guess(shell) == "quahog 1?" and not player.session.has_quit()

  _ = player.press("g\x15clam{escape}")
  expect player.state.game.guess(shell) == "clam" and not player.state.is_guessing
}

fn range_of(size: Size) -> List<Text> { List.filled_by(size, number => "{number}") }

test "Tab goes through a sentence, so that each piece can be guessed in turn" {
  var player = Player.new(Game.new(1))
  _ = player.press("    ")
  pieces = lexicon.pieces_of(player.state.game.words_of(player.state.game.journal[4]))
  while player.state.marked != pieces[0] { _ = player.press("\t") }

  _ = player.press("g{range_of(pieces.size).join("\t")}\r")
  expect pieces.map(piece => Text(player.state.game.guess(piece))) == range_of(pieces.size)
}

test "the arrows reach every entry of a notebook that's longer than the screen" {
  var played = watched(1)
  var player = Player.new(played), reached = Set<Piece>()
  arrow = each(up, down)
  for _ in played.met {
    screen = player.press(arrow)
    reached.add(player.state.marked)
    expect screen.contains("│{played.lexicon.spell(player.state.marked)} ")
  }

  expect reached.size == played.met.size
}

test "comparing shows a word's sentences from every stall" {
  var played = watched(1)
  var player = Player.new(played, (200, 80))
  screen = player.press("c")
  expect screen.contains("12 sentences with {played.lexicon.spell(shell)}")
  for entry in played.entries_with(shell) {
    expect screen.contains(story.caption(played, entry).action)
  }

  expect player.press(escape).contains("1 Beach")
}

test "walking closes a comparison, and the harbor marks each friend and each errand" {
  var player = Player.new(watched(77))
  expect player.press("c").contains("sentences with")
  screen = player.press("2")
  expect screen.contains("Fish stall: 8 of 8 scenes") and not screen.contains("sentences with")
  expect screen.contains("Voyage 77, dusk")

  harbor_rows = screen.lines()[1..=harbor.height].join("\n")
  expect harbor_rows.count("♥") == 1 and harbor_rows.count("!") == 6
}

test "the notes take any keys, on several lines" {
  var player = Player.new(Game.new(1))
  _ = player.press("nverb last?\rq 1 é{escape}")
  expect player.state.game.notes == "verb last?\nq 1 é"
  expect player.press("n").contains("verb last?")
}

const some_keys = [
  "1",
  "2",
  "7",
  " ",
  " ",
  "g",
  "c",
  "s",
  "s",
  "r",
  "x",
  "n",
  "?",
  "-",
  "k",
  "界",
  "\x1bb",
  "\t",
  "\r",
  "\r",
  "\x7f",
  escape,
  escape,
  up,
  down,
  left,
  right,
  page_up,
]

test "no keys at any size panic, or lose a note that isn't being edited" (
  columns: u8,
  rows: u8,
  picks: List<u8>,
) {
  var played = Game.new(1)
  played.set_guess(shell, "clam")
  played.notes = "verb last"
  var player = Player.new(played, (columns, rows % 50))
  for pick in picks.first_items(60) {
    before = copy player.state
    _ = player.press(some_keys[pick % some_keys.size])
    expect before.is_guessing or player.state.game.guess(shell) == before.game.guess(shell)
    expect before.screen is :notes or player.state.game.notes == before.game.notes
  }
}

test "after any keys, Backspace does the same whichever byte it sends" (picks: List<u8>) {
  set_time_limit(120s)
  opening = each("", "sloo mei-wu the ", "gclam", "nverb last")
  played = watched(77, usual_guesses)
  var one = Player.new(played), other = Player.new(played)
  expect one.press(opening) == other.press(opening)
  for pick in picks.first_items(8) {
    key = some_keys[pick % some_keys.size]
    expect one.press("\x7f{key}") == other.press("\x08{key}")
    expect one.state.game == other.state.game
  }
}
