// Putting a sentence together and saying it, on the screen. draft.tests has the finer points of
// typing guesses.
import ./player { Player, down, escape, left, right, three_blue_shells }
import ./playing { read_sentence, usual_guesses, watched }

test "a request that's typed or pasted is acted on" {
  var player = Player.new(watched(1))
  text = player.write_request(three_blue_shells)
  screen = player.press(each("s{text}\r", "s\x1b[200~{text}\n\x1b[201~\r"))
  expect screen.contains("The child hands three blue shells to you.")
  expect screen.contains("3 blue shells")

  expect player.press("r\r").contains("6 blue shells")
}

test "an answer is shown under your question, where Tab reaches it" {
  var player = Player.new(watched(77, usual_guesses + [("wuhu", "lots")]))
  question = read_sentence(player.state.game, "peo loo mei-al puo wai-ik")
  rows = player.press("2s{player.state.game.lexicon.write(question)}\r").lines()
  at = rows.find_last_where(row => row.contains("She answers:")) else panic("it isn't shown")
  expect rows[at + 1].starts_with("│  wuhu ") and rows[at + 2].starts_with("│  lots ")

  _ = player.press("\t".repeat(6))
  expect player.state.marked == :stem(:number(4))
  _ = player.press("r")
  expect player.state.draft.words == question
}

test "a draft waits while you look something up" {
  var player = Player.new(watched(1))
  _ = player.press("s{player.write_request(three_blue_shells)}{escape}")
  _ = player.press("c{down}{escape}")
  expect player.press("s\r").contains("3 blue shells")
}

test "nothing is said while a word is unknown, or if there are no words" {
  var player = Player.new(watched(1))
  before = copy player.state.game
  expect player.press("sqqq\r").contains("Nothing in your notebook")
  expect player.press("\x15\r").contains("Say to the child") and player.state.game == before
}

test "guesses of several words can be typed or pasted whole" {
  var player = Player.new(watched(77, usual_guesses))
  text = "sea shell hand over-by you you me-to"
  screen = player.press(each("s{text}\r", "s\x1b[200~{text}\x1b[201~\r"))
  expect player.last_said() == "loo mei-wu wai puo-ik"
  expect screen.contains("The child hands a plain shell to you.")
}

test "Space waits for the rest of a guess, and shows what's typed and the choice" {
  var player = Player.new(watched(77, usual_guesses))
  screen = player.press("sthe ")
  expect player.drafted() == "" and screen.contains("│  the ") and screen.contains("│wiu ")
  expect player.state.draft.search.choice(player.state.game) == :stem(:person(:cat))

  expect not player.press(each("cat ", " ", "\t")).contains("│  the  ")
  expect player.drafted() == "wiu"
}

test "Backspace takes back a space that's waiting" {
  var player = Player.new(watched(77, usual_guesses))
  before = player.press("sthe")
  expect player.press(" \x7f") == before
  expect player.drafted() == "" and player.state.draft.search.typed == "the"
}

test "a hyphen or Enter adds the waiting choice, and goes on" {
  var player = Player.new(watched(77, usual_guesses))
  _ = player.press("shand -to the \r")
  expect player.last_said() == "mei-ik wiu"
}

test "a word that doesn't carry on the guess begins the next search" {
  var player = Player.new(watched(77, usual_guesses))
  _ = player.press("shand you ")
  expect player.drafted() == "mei wai"
}

test "Space waits after a whole guess that begins another, and shows the shorter one's piece" {
  var player = Player.new(watched(77, usual_guesses + [("hika", "take"), ("have", "take away")]))
  screen = player.press("stake ")
  expect player.drafted() == "" and screen.contains("│  take ") and screen.contains("│have ")
  expect player.state.draft.search.choice(player.state.game) == :stem(:verb(:collect))

  (keys, expected) = each(("\r", "hika"), ("away\r", "have"), ("you\r", "hika wai"))
  _ = player.press(keys)
  expect player.last_said() == expected
}

test "a guess that's typed without its question mark keeps it in the notebook" {
  var player = Player.new(watched(77, usual_guesses + [("kipi", "what?"), ("huwi", "what color?")]))
  screen = player.press("swhat ")
  expect screen.contains("│kipi    what? ") and screen.contains("│huwi    what color? ")
  _ = player.press("you\r")
  expect player.last_said() == "kipi wai"
}

test "Space doesn't wait after any other whole guess or part, or the arrows" {
  played = watched(
    77,
    usual_guesses + [("hika", "take"), ("have", "take away"), ("lawi", "Show,  to hold up")],
  )
  (keys, expected) = each(
    ("take away ", "have"),
    ("take\x1b[B ", "have"),
    ("show ", "lawi"),
    ("hold up ", "lawi"),
    ("mei-by\x1b[B you ", "mei-wu wai"),
  )

  var player = Player.new(played)
  _ = player.press("s{keys}")
  expect player.drafted() == expected
}

test "a guess that's made of spellings doesn't take their place" {
  var player = Player.new(watched(77, usual_guesses + [("lewa", "loo mei")]))
  _ = player.press("sloo mei-wu wai puo-ik\r")
  expect player.last_said() == "loo mei-wu wai puo-ik"
}

test "an ending's spelling outranks a guess, which the arrows reach" {
  var player = Player.new(watched(46, [("-ah", "to")]))
  _ = player.press("svei-to vei-to{down} ")
  expect player.drafted() == "vei-to vei-ah"
}

test "what you said at one stall can be reworked at another" {
  var player = Player.new(watched(1))
  _ = player.press("2s{player.write_request(three_blue_shells)}\r")
  expect player.press("1r\r").contains("3 blue shells")
}

test "the left and right arrows add what you've typed, and then move" {
  (keys, expected) = each(
    ("vili loo mua-lu{left}", "vili loo mua-lu"),
    ("vili mua-lu loo{left}{left}", "vili mua-lu loo"),
    ("loo mei-wu wai puo-ik{left.repeat(4)}vape", "vape loo mei-wu wai puo-ik"),
    ("loo mei-wu wai puo-ik{left.repeat(4)}vape{right}", "vape loo mei-wu wai puo-ik"),
  )

  var player = Player.new(watched(77))
  screen = player.press("s{keys}\r")
  expect player.last_said() == expected
  expect screen.contains("2 plain shells") == expected.starts_with("vape")
}

test "the left arrow adds a piece that was only chosen with the arrows, and then moves" {
  var player = Player.new(watched(77))
  _ = player.press("s{down}{left}vili\r")
  expect player.last_said() == "vili have"
}

test "an ending that's typed twice is said once" {
  var player = Player.new(watched(77))
  _ = player.press("sloo mei-wu-wu wai puo-ik\r")
  expect player.last_said() == "loo mei-wu wai puo-ik"
}

test "r opens the sentence that you've begun only if there's nothing to rework" {
  (earlier_keys, expected) = each(("", "loo"), ("svili\r", "vili"))
  var player = Player.new(watched(77))
  _ = player.press("{earlier_keys}sloo {escape}")
  _ = player.press("r\r")
  expect player.said_here() == expected and player.state.screen is :exploring
}

test "the cursor stays with what can't be added" {
  var player = Player.new(watched(77))
  expect player.press("sloo lx{left}").contains("│  loo  lx ")
  _ = player.press("\x7f\x7fvape\r")
  expect player.last_said() == "loo vape"

  expect player.press("sloo {left}-ik{right}").contains("An ending needs a word before it.")
  expect player.state.draft.cursor == 0
}

test "Backspace mends a sentence on a terminal where it sends Ctrl-H" {
  var player = Player.new(watched(77))
  _ = player.press("sloo lx\x08\x08\x08vili\r")
  expect player.last_said() == "vili"
}

// Ways to type a word with voyage 77's usual guesses, and the word. Space waits after some.
const typings: List<(Str, Str)> = [
  ("vili", "vili"),
  ("mua-lu", "mua-lu"),
  ("mei-wu-la", "mei-wu-la"),
  ("sea", "loo"),
  ("the cat-to", "wiu-ik"),
  ("hand over-by you", "mei-wu"),
  ("me", "puo"),
]

type Arrow = left | right

// A word, whether Space follows it, and then the arrows. With none of those, Tab ends it.
data Typing { word: u8, has_space: Bool, arrows: List<Arrow> }

test "wherever the arrows take you, each word stays whole and where you typed it" (
  steps: List<Typing>,
) {
  var player = Player.new(watched(77, usual_guesses)), expected = List<Str>(), cursor = 0
  _ = player.press("s")
  for step in steps.first_items(6) {
    (typed, word) = typings[step.word % typings.size]
    _ = player.press(if step.has_space { "{typed} " } else { typed })
    expected.insert(cursor, word)
    cursor += 1

    if step.arrows.is_empty() { _ = player.press("\t") }
    for arrow in step.arrows.first_items(4) {
      _ = player.press(if arrow is :left { left } else { right })
      cursor = if arrow is :left { max(cursor - 1, 0) } else { min(cursor + 1, expected.size) }
    }

    expect player.drafted() == expected.join(" ") and player.state.draft.cursor == cursor
  }
}
