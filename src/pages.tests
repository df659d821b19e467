import ./meaning { Query }
import ./player { Player, escape, shell }
import ./playing {
  before_questions, get_ready_to_sail, passage_home, usual_guesses, watched, write_deed,
}
import ./saves

test "the help fits a small terminal, and explains asking and answering" {
  var player = Player.new(Game.new(1))
  screen = player.press("?")
  for words in [
    "put ashore",
    "Ask the captain",
    "To ask,",
    "To answer,",
    "x          Cross out",
    "Quit.",
  ] {
    expect screen.contains(words)
  }

  expect player.press(escape).contains("1 Beach")
}

test "the help for a voyage from before questions names the ship home, as does what you need" {
  var played = before_questions()
  get_ready_to_sail(edit played)
  var player = Player.new(played)
  screen = player.press("?")
  expect screen.contains("green sails")
    and screen.contains("Quit.")
    and not screen.contains("To ask")
  expect screen.contains("Need: passage on the green ship")
}

// It's the same in every cell, and so in every color too.
test "the help screen doesn't depend on the ship home, whatever you need" {
  var played = watched(77, usual_guesses)
  if each(false, true) { get_ready_to_sail(edit played) }
  text = saves.encode(played).replace(`"home":"green"`, `"home":"red"`)
  frames = [played, saves.decode_complete(text)].map(voyage => {
    var player = Player.new(voyage)
    _ = player.press("?")
    player.draw("")
  })

  expect frames[0].runs() == frames[1].runs() and not frames[0].text().contains("green s")
}

test "the way home sets the language beside your guesses" {
  var played = Game.new(1)
  get_ready_to_sail(edit played)
  played.set_guess(shell, "clam")
  var player = Player.new(played, (80, 60))
  screen = player.press("s{write_deed(played, passage_home(played))}\r")
  expect screen.lines().any(line => line.contains("shell") and line.contains("clam"))
  for (query, meant) in [
    (Query.what, "what "),
    (:how_many, "how many "),
    (:what_color, "what color "),
  ] {
    expect screen.contains("{played.lexicon.spell(:stem(:question(query))).pad_end(9)}{meant}")
  }

  expect player.press("n{escape}").contains("Homeward bound")
}
