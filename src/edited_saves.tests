// A save that has been edited by hand is either refused, or can be played.
import json { Json }
import ./grammar { Word }
import ./hearing
import ./journal { Attempt, Entry, Reaction }
import ./lexicon
import ./meaning { Answer, Meaning, Question }
import ./player { Player, escape }
import ./playing { read_sentence, usual_guesses, watched }
import ./progress { Outcome }
import ./saves

data Addition { entry: Entry }

Addition is Json

test "whatever sentence is added to a save, it's refused or every key works on it" (
  words: List<Word>,
  meaning: Meaning,
  outcome: Outcome,
  question: Question,
  answer: Answer?,
) {
  played = watched(77, usual_guesses)
  said: List<Word> =
    each(words, played.grammar.speak(meaning), played.grammar.speak_question(question))
  reaction: Reaction = match hearing.hear(played.grammar, said) {
    :understood(:naming(goods)) => :named(goods)
    :understood(:deed(deed)) => :acted(deed, outcome)
    :question(heard) => :questioned(heard, answer)
    :lone(lone) => :mimed(lone)
    :confused(confusion) => :confused(confusion)
  }

  entry: Entry = :tried(Attempt { place: played.place, words: said, reaction })
  record = json.encode(Addition { entry })
  written = record.trim_prefix(`{"entry":`).trim_suffix("}")
  edited = saves.encode(played).replace(`],"met":`, ",{written}],\"met\":")
  expect json.parse(edited) succeeds

  var player = Player.new(saves.decode_complete(edited) catch _ { return })
  expect player.state.game.journal.last() == entry
  _ = player.press("\t")
  expect lexicon.has_piece(played.words_of(entry), player.state.marked)
  for key in ["g", "\t", "\r", "c", escape, "r", "\r"] { _ = player.press(key) }
  expect player.state.moves == 1
}

test "a save that's edited to have a huge bag plays on, and opens again" {
  var player = Player.new(watched(77))
  _ = player.press("svili loo mei-wu wai puo-ik\r")
  edited = saves.encode(player.state.game)
    .replace(`{"noun":"shell"},3]`, `{"noun":"shell"},72057594037927935]`)
  player = Player.new(saves.decode_complete(edited))

  screen = player.press("svape loo mei-wu wai puo-ik\r")
  expect player.last_said() == "vape loo mei-wu wai puo-ik"
  expect screen.contains("two plain shells") and screen.contains("72057594037927935 plain shells")
  expect saves.decode_complete(saves.encode(player.state.game)) == player.state.game
}

const digits = ascii_set("0123456789")

test "whichever number in a save is made extreme, it's refused or plays on and opens again" {
  var played = watched(77)
  played.say(read_sentence(played, "vili loo mei-wu wai puo-ik"))
  text = saves.encode(played)
  extreme = each(-1, 0, Size.largest() - 4, Size.largest() - 3, Size.largest(), Int.max_value())
  for at in 1..text.size {
    if not text[at].is_digit() or text[at - 1].is_digit() { continue }
    end = text.bytes.skip(at, digits)
    edited = "{text[..at]}{extreme}{text[end..]}"
    var player = Player.new(saves.decode_complete(edited) catch _ { continue })
    _ = player.press("swuhu loo mei-wu wai puo-ik\rr\rsloo mei-al puo wiu-ik\r 2 3 4 5 6 7 ")
    expect player.state.moves == 16
    expect saves.decode_complete(saves.encode(player.state.game)) == player.state.game
  }
}
