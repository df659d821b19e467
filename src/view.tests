import ./lexicon
import ./meaning { Color, Goods, Noun, Query }
import ./player { Player, down, escape, left, page_up, right, shell, three_blue_shells, up }
import ./playing {
  before_questions, get_ready_to_sail, latest_caption, passage_home, request, say_at, usual_guesses,
  watched, write_deed,
}
import ./saves
import ./town { Place }
import ./way_home

test "the first screen has the harbor, what you need and what you have" {
  var player = Player.new(Game.new(1))
  screen = player.press("")
  expect screen.contains("1 Beach") and screen.contains("7 Pier")
  expect screen.contains("Need: a cooked supper   Bag:  1 plain coin")
}

test "digits and arrows walk along the quay, and stop at its ends" {
  var player = Player.new(Game.new(1))
  _ = player.press("{left}{right}")
  expect player.state.game.place is :fish_stall
  _ = player.press("7{right}9")
  expect player.state.game.place is :pier and player.state.is_walking()

  for _ in 0..40 {
    player.session.advance(stride_time)
    _ = player.press("")
  }

  expect not player.state.is_walking()
}

test "Space shows the next scene, even after you've scrolled back" {
  var player = Player.new(Game.new(1), (120, 24))
  expect player.press("").contains("Beach: 1 of 9 scenes")
  expect not player.press("     ").contains("points at a plain shell")
  expect player.press(page_up.repeat(5)).contains("points at a plain shell")

  screen = player.press(" ")
  expect screen.contains("Beach: 7 of 9 scenes")
    and screen.contains(latest_caption(player.state.game).action)
}

test "a guess appears in the notebook and beneath its word, and can be changed" {
  var player = Player.new(Game.new(1))
  expect player.press("gquahog 1?\r").count("quahog 1?") == 2
  expect player.state.game.guess(shell) == "quahog 1?" and not player.session.has_quit()

  _ = player.press("g\x15clam{escape}")
  expect player.state.game.guess(shell) == "clam" and not player.state.is_guessing
}

test "a guess that's pasted with a tab leaves the next guess beneath its word" {
  var played = Game.new(1)
  played.set_guess(:stem(:person(:speaker)), "me")
  for _ in 0..4 { played.watch() }
  var player = Player.new(played)
  rows = player.press("g\x1b[200~a\tb\x1b[201~\r").lines()
  at = rows.find_last_where(row => row.contains(" pel-cha ")) else panic("it isn't shown")
  expect rows[at + 1].find_bytes(" me-? ") == rows[at].find_bytes(" pel-cha ")
}

// The column at which `text` last appears in a row of the screen.
fn column_of(text: Str, row: Str) -> Size {
  tui.display_width(row[..row.find_last_bytes(text) else panic("no {text} in {row}")])
}

test "whatever one guess is, the next is beneath its own word" (guess: Text) {
  // Drawn text seldom has a control character early enough to be shown, so each is tried too.
  var played = Game.new(1)
  played.set_guess(shell, each(guess, "a{Char(u8(each(0..32)))}b{guess}"))
  played.set_guess(:stem(:person(:speaker)), "me")
  scene = played.town.scenes_at(:beach)[4]  // "suk mire pel-cha chun xip-oy"
  var session = ui.Session.new((80, 4))
  frame = session.render((edit provider) => with ui.View = edit provider {
    entry_list("scene", played, [:overheard(scene)], none, is_live: false)
  })

  screen = frame.text()
  rows = screen.lines()
  expect column_of("me-?", rows[2]) == column_of("pel-cha", rows[1])
}

test "Tab goes through a sentence, so that each piece can be guessed in turn" {
  var player = Player.new(Game.new(1))
  _ = player.press("    ")
  pieces = lexicon.pieces_of(player.state.game.words_of(player.state.game.journal[4]))
  while player.state.marked != pieces[0] { _ = player.press("\t") }

  _ = player.press("g{range_of(pieces.size).join("\t")}\r")
  expect pieces.map(piece => Text(player.state.game.guess(piece))) == range_of(pieces.size)
}

fn range_of(size: Size) -> List<Text> { List.filled_by(size, number => "{number}") }

test "the arrows reach every entry of a notebook that's longer than the screen" {
  var played = watched(1)
  var player = Player.new(played), reached = Set<Piece>()
  arrow = each(up, down)
  for _ in played.met {
    screen = player.press(arrow)
    reached.add(player.state.marked)
    expect screen.contains("│{played.lexicon.spell(player.state.marked)} ")
  }

  expect reached.size == played.met.size
}

test "comparing shows a word's sentences from every stall" {
  var played = watched(1)
  var player = Player.new(played, (200, 80))
  screen = player.press("c")
  expect screen.contains("12 sentences with {played.lexicon.spell(shell)}")
  for entry in played.entries_with(shell) {
    expect screen.contains(story.caption(played, entry).action)
  }

  expect player.press(escape).contains("1 Beach")
}

test "walking closes a comparison, and the harbor marks each friend and each errand" {
  var player = Player.new(watched(77))
  expect player.press("c").contains("sentences with")
  screen = player.press("2")
  expect screen.contains("Fish stall: 8 of 8 scenes") and not screen.contains("sentences with")
  expect screen.contains("Voyage 77, dusk")

  harbor_rows = screen.lines()[1..=harbor.height].join("\n")
  expect harbor_rows.count("♥") == 1 and harbor_rows.count("!") == 6
}

test "the notes take any keys, on several lines" {
  var player = Player.new(Game.new(1))
  _ = player.press("nverb last?\rq 1 é{escape}")
  expect player.state.game.notes == "verb last?\nq 1 é"
  expect player.press("n").contains("verb last?")
}

test "the help fits a small terminal, and explains asking and answering" {
  var player = Player.new(Game.new(1))
  screen = player.press("?")
  for words in [
    "put ashore",
    "Ask the captain",
    "To ask,",
    "To answer,",
    "x          Cross out",
    "Quit.",
  ] {
    expect screen.contains(words)
  }

  expect player.press(escape).contains("1 Beach")
}

test "the help for a voyage from before questions names the ship home, as does what you need" {
  var played = before_questions()
  get_ready_to_sail(edit played)
  var player = Player.new(played)
  screen = player.press("?")
  expect screen.contains("green sails")
    and screen.contains("Quit.")
    and not screen.contains("To ask")
  expect screen.contains("Need: passage on the green ship")
}

// It's the same in every cell, and so in every color too.
test "the help screen doesn't depend on the ship home, whatever you need" {
  var played = watched(77, usual_guesses)
  if each(false, true) { get_ready_to_sail(edit played) }
  text = saves.encode(played).replace(`"home":"green"`, `"home":"red"`)
  frames = [played, saves.decode_complete(text)].map(voyage => {
    var player = Player.new(voyage)
    _ = player.press("?")
    player.draw("")
  })

  expect frames[0].runs() == frames[1].runs() and not frames[0].text().contains("green s")
}

test "the way home sets the language beside your guesses" {
  var played = Game.new(1)
  get_ready_to_sail(edit played)
  played.set_guess(shell, "clam")
  var player = Player.new(played, (80, 60))
  screen = player.press("s{write_deed(played, passage_home(played))}\r")
  expect screen.lines().any(line => line.contains("shell") and line.contains("clam"))
  for (query, meant) in [
    (Query.what, "what "),
    (:how_many, "how many "),
    (:what_color, "what color "),
  ] {
    expect screen.contains("{played.lexicon.spell(:stem(:question(query))).pad_end(9)}{meant}")
  }

  expect player.press("n{escape}").contains("Homeward bound")
}

test "a whole voyage can be typed, and the screen keeps up with your needs and your bag" {
  var played = watched(each(1..=6))
  var player = Player.new(played, (200, 30))
  for _ in 0..22 {
    before = copy player.state.game.progress
    if before.need is :nothing { break }

    step = way_home.next_step(before)
    text = played.lexicon.write(played.grammar.speak(step.meaning))
    screen = player.press("{Int(step.place) + 1}s{text}\r")
    after = player.state.game.progress
    expect after == way_home.after_step(before, played.grammar, step)
    goal = match after.need {
      :supper => "a cooked supper"
      :bed => "a bed"
      :passage => "passage on the ship home"
      :nothing => continue
    }

    var status = " Need: {goal}   Bag:"
    for item, count in after.bag {
      plural = if count > 1 and item.noun is not :fish { "s" } else { "" }
      if count > 0 {
        status.add("  {count} {item.color?.name else "plain"} {item.noun}{plural}")
      }
    }

    expect screen.lines().any(line => line.trim_end() == status)
    expect screen.count("♥") == Place.all.count(place => after.errand_at(place) is none)
  }

  expect player.press("").contains("Homeward bound")
}

test "one of a thing shows in the bag" {
  var player = Player.new(watched(1))
  text = player.write_request(Goods { noun: :shell, color: :red })
  expect player.press("s{text}\r").contains("Bag:  1 plain coin  1 red shell")
}

test "a bag that's too long for its line wraps between items" {
  var player = Player.new(watched(77))
  for color in [none, some(Color.red), some(Color.green)] {
    shells = Goods { noun: :shell, count: 3, color }
    _ = player.press("s{player.write_request(shells)}\r")
  }

  rows = player.press("").lines().map(row => Text(row.trim_end()))
  expect rows[21] == " Need: a cooked supper   Bag:  1 plain coin  3 plain shells  3 red shells"
  expect rows[22] == "  3 green shells" and rows[23].ends_with("q quit")
}

test "whatever is in your bag, each item is whole on one line, in order" (
  wanted: List<Goods>,
  extra_columns: u8,
) {
  var played = Game.new(1)
  get_ready_to_sail(edit played)
  for goods in wanted.first_items(30) {
    say_at(edit played, town.seller_of(goods.noun), request(:give, :speaker, goods))
  }

  var expected = List<Text>()
  for item, count in played.progress.bag {
    name = "{item.color?.name else "plain"} {story.noun_word(item.noun, count)}"
    if count > 0 { expected.push("{count} {name}") }
  }

  var player = Player.new(played, (80 + extra_columns % 50, 24))
  screen = player.press(each("", "s", "?"))
  (_, some(rest)) = screen.cut_text("Bag:") else panic("it isn't shown")
  rows = rest.trim_end().lines()
  shown = rows[..rows.size - 1].flat_map(row => row.trim().split_text("  ").map(item => Text(item)))
  expect shown == expected
}

test "the answer is shown after you've scrolled back to copy a sentence" {
  var player = Player.new(watched(1))
  text = player.write_request(Goods { noun: :fish })
  _ = player.press("2{page_up.repeat(2)}")
  expect player.press("s{text}\r").contains("The fishwife won't hand a plain fish to you yet")
}

test "the answer is shown after a sentence that fills the panel" {
  var player = Player.new(watched(1))
  word = Text(player.state.game.lexicon.spell(shell))
  expect player.press("s{"{word} ".repeat(45)}\r").contains("The child shrugs")
}

type Move = watch | walk | ask(Noun) | repeat

// The screen is wide, so that no caption wraps.
test "however far you've scrolled back, you see what comes of each move" (moves: List<(u8, Move)>) {
  var player = Player.new(watched(1), (200, 24))
  _ = player.press("s{player.write_request(three_blue_shells)}\r")
  for (pages, move) in moves.first_items(8) {
    _ = player.press(page_up.repeat(pages % 4))
    screen = player.press(match move {
      :watch => " "
      :walk => if player.state.game.place is :beach { "2" } else { "1" }
      :ask(noun) => "s{player.write_request(Goods { noun })}\r"
      :repeat => "r\r"
    })

    played = player.state.game
    is_spoken = move is :ask(_) | :repeat
    result = played.entries_here().last_where(entry => not is_spoken or entry is :tried(_))
    expect screen.contains(story.caption(played, result else panic("nothing happened")).action)
  }
}

const some_keys = [
  "1",
  "2",
  "7",
  " ",
  " ",
  "g",
  "c",
  "s",
  "s",
  "r",
  "x",
  "n",
  "?",
  "-",
  "k",
  "界",
  "\x1bb",
  "\t",
  "\r",
  "\r",
  "\x7f",
  escape,
  escape,
  up,
  down,
  left,
  right,
  page_up,
]

test "no keys at any size panic, or lose a note that isn't being edited" (
  columns: u8,
  rows: u8,
  picks: List<u8>,
) {
  var played = Game.new(1)
  played.set_guess(shell, "clam")
  played.notes = "verb last"
  var player = Player.new(played, (columns, rows % 50))
  for pick in picks.first_items(60) {
    before = copy player.state
    _ = player.press(some_keys[pick % some_keys.size])
    expect before.is_guessing or player.state.game.guess(shell) == before.game.guess(shell)
    expect before.screen is :notes or player.state.game.notes == before.game.notes
  }
}

test "after any keys, Backspace does the same whichever byte it sends" (picks: List<u8>) {
  set_time_limit(120s)
  opening = each("", "sloo mei-wu the ", "gclam", "nverb last")
  played = watched(77, usual_guesses)
  var one = Player.new(played), other = Player.new(played)
  expect one.press(opening) == other.press(opening)
  for pick in picks.first_items(8) {
    key = some_keys[pick % some_keys.size]
    expect one.press("\x7f{key}") == other.press("\x08{key}")
    expect one.state.game == other.state.game
  }
}
