// Crossing out a sentence with x, as you see it. game.tests checks what it does to the journal.
import ./game { Game }
import ./grammar { Word }
import ./lexicon
import ./player { Player, escape, page_up }
import ./playing { get_ready_to_sail, passage_home, say_at, watched }
import ./progress
import ./saves

// The first voyage in which you can ask how many shells the fishwife wants before you've met that
// number. Returns the question too.
fn voyage_with_unmet_answer() -> (Game, List<Word>) {
  for number in 1..=200 {
    var played = Game.new(number)
    for _ in 1..9 { played.watch() }
    played.walk_to(:fish_stall)
    wanted = progress.fulfillment_of(played.town.errands[0])
    words = played.grammar.speak_question(wanted.question(:how_many))
    if lexicon.pieces_of(words).all(piece => played.met.has(piece))
        and not played.met.has(:stem(:number(wanted.goods.count))) {
      return (played, words)
    }
  }

  panic("you've always met it")
}

test "x crosses out your sentences one by one, from the page, from comparing and for r" {
  var player = Player.new(watched(77))
  expect player.compare("helu").contains("13 sentences with helu")
  page = player.press("")
  _ = player.press("shelu-le\rshelu\r")
  expect player.compare("helu").contains("15 sentences with helu")

  screen = player.press("x")
  expect screen.contains("The child nods, and mimes red.") and not screen.contains("shrugs")
  expect player.compare("helu").contains("14 sentences with helu")
  _ = player.press("r")
  expect player.drafted() == "helu-le"
  _ = player.press(escape)

  expect player.press("x") == page
  expect player.compare("helu").contains("13 sentences with helu")
  before = copy player.state.game
  expect player.press("x").contains("Beach: 9 of 9 scenes") and player.state.game == before
}

test "x leaves what you said at another stall, which r then reworks" {
  var player = Player.new(watched(77))
  _ = player.press("svili\r2shelu\r")
  _ = player.press("1xx")
  expect player.said_here() == ""
  _ = player.press("2")
  expect player.said_here() == "helu" and player.state.game.is_awaited_at(:fish_stall)

  _ = player.press("1svili\rxr")
  expect player.drafted() == "helu"
}

test "a sentence that's crossed out is gone after reopening, and can be said again" {
  var player = Player.new(watched(77))
  _ = player.press("shelu\rsvili\rshelu\rx")
  expect player.said_here() == "vili"

  player = Player.new(saves.decode_complete(saves.encode(player.state.game)))
  expect player.said_here() == "vili"
  expect player.press("shelu\r").contains("makes nothing of it")
  expect player.said_here() == "vili, helu"
}

test "crossing out leaves your bag, and the errand that a local told again" {
  var player = Player.new(watched(77))
  expect player.press("svape loo mei-wu wai puo-ik\rx").contains("1 plain coin  2 plain shells")
  expect player.said_here() == ""

  page = player.press("2")
  expect player.press("svape loo mei-al puo wai-ik\r").contains("won't take two plain shells")
  expect player.press("x") == page and player.said_here() == ""
  expect player.state.game.entries_here().last() is some(:asked(_))
}

test "a question is crossed out with its answer, and can be asked again" {
  var player = Player.new(watched(77))
  _ = player.press("2")
  before = ["wuhu", "peo"].map(spelling => player.compare(spelling))
  page = player.press("")
  answered = player.press("speo loo mei-al puo wai-ik\r")
  expect answered.contains("She answers:") and answered.contains("│  wuhu ")

  expect player.press("x") == page
  expect ["wuhu", "peo"].map(spelling => player.compare(spelling)) == before
  expect player.press("speo loo mei-al puo wai-ik\r") == answered
}

test "Tab picks from the latest sentence that's still on the page" {
  var player = Player.new(watched(77))
  scene = player.state.game.entries_here().last() else panic("the page is empty")
  _ = player.press("svili\rx")
  for _ in 0..2 {
    _ = player.press("\t")
    expect scene.has(player.state.marked, player.state.game.grammar)
  }
}

test "a word that you met only in a crossed-out answer can still be compared and said" {
  (played, question) = voyage_with_unmet_answer()
  var player = Player.new(played)
  _ = player.press("s{played.lexicon.write(question)}\r")
  answer = Text(played.lexicon.spell(player.state.game.met[played.met.size]))
  expect player.compare(answer).contains("1 sentence with {answer}")

  _ = player.press("x")
  expect player.compare(answer).contains("0 sentences with {answer}")
  player = Player.new(saves.decode_complete(saves.encode(player.state.game)))
  _ = player.press("s{answer}\r")
  expect player.last_said() == answer
}

test "x does nothing while you compare, and is a letter wherever you type" {
  var player = Player.new(watched(77))
  _ = player.press("shelu\r")
  _ = player.press("c")
  screen = player.press("")  // The scroll bar settles a frame after a list opens.
  expect player.press("x") == screen
  _ = player.press("cgbox\rnsix{escape}")
  _ = player.press("sx")
  expect player.said_here() == "helu" and player.state.draft.search.typed == "x"
  expect player.state.game.guess(player.state.marked) == "box" and player.state.game.notes == "six"
}

test "x does nothing on the way home" {
  var played = Game.new(1)
  get_ready_to_sail(edit played)
  say_at(edit played, :pier, passage_home(played))
  var player = Player.new(played)
  expect player.press("x").contains("Homeward bound") and player.state.game == played
}

test "x brings you back from scrolling up, unless there's nothing to cross out" {
  var player = Player.new(watched(77))
  page = player.press("")
  _ = player.press("shelu\r")
  _ = player.press(page_up.repeat(each(1, 9)))
  expect player.press("x") == page

  scrolled = player.press(page_up)
  expect scrolled != page and player.press("x") == scrolled
}
