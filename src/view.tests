// What the screen shows: the harbor, guesses beneath their words, your bag, and scrolling.
import ./meaning { Color, Goods, Noun }
import ./player { Player, left, page_up, right, shell, three_blue_shells }
import ./playing { get_ready_to_sail, latest_caption, request, say_at, watched }
import ./town { Place }
import ./way_home

test "the first screen has the harbor, what you need and what you have" {
  var player = Player.new(Game.new(1))
  screen = player.press("")
  expect screen.contains("1 Beach") and screen.contains("7 Pier")
  expect screen.contains("Need: a cooked supper   Bag:  1 plain coin")
}

test "digits and arrows walk along the quay, and stop at its ends" {
  var player = Player.new(Game.new(1))
  _ = player.press("{left}{right}")
  expect player.state.game.place is :fish_stall
  _ = player.press("7{right}9")
  expect player.state.game.place is :pier and player.state.is_walking()

  for _ in 0..40 {
    player.session.advance(stride_time)
    _ = player.press("")
  }

  expect not player.state.is_walking()
}

test "a guess that's pasted with a tab leaves the next guess beneath its word" {
  var played = Game.new(1)
  played.set_guess(:stem(:person(:speaker)), "me")
  for _ in 0..4 { played.watch() }
  var player = Player.new(played)
  rows = player.press("g\x1b[200~a\tb\x1b[201~\r").lines()
  at = rows.find_last_where(row => row.contains(" pel-cha ")) else panic("it isn't shown")
  expect rows[at + 1].find_bytes(" me-? ") == rows[at].find_bytes(" pel-cha ")
}

// The column at which `text` last appears in a row of the screen.
fn column_of(text: Str, row: Str) -> Size {
  tui.display_width(row[..row.find_last_bytes(text) else panic("no {text} in {row}")])
}

test "whatever one guess is, the next is beneath its own word" (guess: Text) {
  // Drawn text seldom has a control character early enough to be shown, so each is tried too.
  var played = Game.new(1)
  played.set_guess(shell, each(guess, "a{Char(u8(each(0..32)))}b{guess}"))
  played.set_guess(:stem(:person(:speaker)), "me")
  scene = played.town.scenes_at(:beach)[4]  // "suk mire pel-cha chun xip-oy"
  var session = ui.Session.new((80, 4))
  frame = session.render((edit provider) => with ui.View = edit provider {
    entry_list("scene", played, [:overheard(scene)], none, is_live: false)
  })

  screen = frame.text()
  rows = screen.lines()
  expect column_of("me-?", rows[2]) == column_of("pel-cha", rows[1])
}

test "a whole voyage can be typed, and the screen keeps up with your needs and your bag" {
  var played = watched(each(1..=6))
  var player = Player.new(played, (200, 30))
  for _ in 0..22 {
    before = copy player.state.game.progress
    if before.need is :nothing { break }

    step = way_home.next_step(before)
    text = played.lexicon.write(played.grammar.speak(step.meaning))
    screen = player.press("{Int(step.place) + 1}s{text}\r")
    after = player.state.game.progress
    expect after == way_home.after_step(before, played.grammar, step)
    goal = match after.need {
      :supper => "a cooked supper"
      :bed => "a bed"
      :passage => "passage on the ship home"
      :nothing => continue
    }

    var status = " Need: {goal}   Bag:"
    for item, count in after.bag {
      plural = if count > 1 and item.noun is not :fish { "s" } else { "" }
      if count > 0 {
        status.add("  {count} {item.color?.name else "plain"} {item.noun}{plural}")
      }
    }

    expect screen.lines().any(line => line.trim_end() == status)
    expect screen.count("♥") == Place.all.count(place => after.errand_at(place) is none)
  }

  expect player.press("").contains("Homeward bound")
}

test "one of a thing shows in the bag" {
  var player = Player.new(watched(1))
  text = player.write_request(Goods { noun: :shell, color: :red })
  expect player.press("s{text}\r").contains("Bag:  1 plain coin  1 red shell")
}

test "a bag that's too long for its line wraps between items" {
  var player = Player.new(watched(77))
  for color in [none, some(Color.red), some(Color.green)] {
    shells = Goods { noun: :shell, count: 3, color }
    _ = player.press("s{player.write_request(shells)}\r")
  }

  rows = player.press("").lines().map(row => Text(row.trim_end()))
  expect rows[21] == " Need: a cooked supper   Bag:  1 plain coin  3 plain shells  3 red shells"
  expect rows[22] == "  3 green shells" and rows[23].ends_with("q quit")
}

test "whatever is in your bag, each item is whole on one line, in order" (
  wanted: List<Goods>,
  extra_columns: u8,
) {
  var played = Game.new(1)
  get_ready_to_sail(edit played)
  for goods in wanted.first_items(30) {
    say_at(edit played, town.seller_of(goods.noun), request(:give, :speaker, goods))
  }

  var expected = List<Text>()
  for item, count in played.progress.bag {
    name = "{item.color?.name else "plain"} {story.noun_word(item.noun, count)}"
    if count > 0 { expected.push("{count} {name}") }
  }

  var player = Player.new(played, (80 + extra_columns % 50, 24))
  screen = player.press(each("", "s", "?"))
  (_, some(rest)) = screen.cut_text("Bag:") else panic("it isn't shown")
  rows = rest.trim_end().lines()
  shown = rows[..rows.size - 1].flat_map(row => row.trim().split_text("  ").map(item => Text(item)))
  expect shown == expected
}

test "Space shows the next scene, even after you've scrolled back" {
  var player = Player.new(Game.new(1), (120, 24))
  expect player.press("").contains("Beach: 1 of 9 scenes")
  expect not player.press("     ").contains("points at a plain shell")
  expect player.press(page_up.repeat(5)).contains("points at a plain shell")

  screen = player.press(" ")
  expect screen.contains("Beach: 7 of 9 scenes")
    and screen.contains(latest_caption(player.state.game).action)
}

test "the local's reaction is shown after you've scrolled back to copy a sentence" {
  var player = Player.new(watched(1))
  text = player.write_request(Goods { noun: :fish })
  _ = player.press("2{page_up.repeat(2)}")
  expect player.press("s{text}\r").contains("The fishwife won't hand a plain fish to you yet")
}

test "the local's reaction is shown after a sentence that fills the panel" {
  var player = Player.new(watched(1))
  word = Text(player.state.game.lexicon.spell(shell))
  expect player.press("s{"{word} ".repeat(45)}\r").contains("The child shrugs")
}

type Move = watch | walk | ask(Noun) | repeat

// The screen is wide, so that no caption wraps.
test "however far you've scrolled back, you see what comes of each move" (moves: List<(u8, Move)>) {
  var player = Player.new(watched(1), (200, 24))
  _ = player.press("s{player.write_request(three_blue_shells)}\r")
  for (pages, move) in moves.first_items(8) {
    _ = player.press(page_up.repeat(pages % 4))
    screen = player.press(match move {
      :watch => " "
      :walk => if player.state.game.place is :beach { "2" } else { "1" }
      :ask(noun) => "s{player.write_request(Goods { noun })}\r"
      :repeat => "r\r"
    })

    played = player.state.game
    is_spoken = move is :ask(_) | :repeat
    result = played.entries_here().last_where(entry => not is_spoken or entry is :tried(_))
    expect screen.contains(story.caption(played, result else panic("nothing happened")).action)
  }
}
