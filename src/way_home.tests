import random
import ./glosses { like_english }
import ./grammar { Word }
import ./meaning { Question }
import ./saves
import ./town { Town }

// The proof leaves out calls that panic, so this takes the steps.
test "the way home has no refusals, after any detours" (seed: Int, detours: List<(Step, Bool)>) {
  var rng = random.new(seed)
  port = Town.generate(edit rng, like_english)
  var you = Progress.new(port.errands, port.home)
  for (detour, goes_on) in detours {
    you = after_step(you, like_english, if goes_on { next_step(you) } else { detour })
  }

  for _ in 0..21 {
    step = next_step(you)
    match step.meaning {
      :naming(goods) => expect you.take_reply(like_english, step.place, :goods(goods)) == :right
      :deed(deed) => expect you.respond(step.place, deed) is not :refused(_)
    }
  }

  expect you.need is :nothing
}

type Move = walk(Place) | watch | say(List<Word>) | mean(Meaning) | ask(Question) | get_nearer
type Moves = List<Move> where it.size <= 30

fn make_move(edit played: Game, move: Move) {
  words: List<Word> = match move {
    :walk(place) => return played.walk_to(place)
    :watch => return played.watch()
    :say(any_words) => any_words
    :mean(meaning) => played.grammar.speak(meaning)
    :ask(question) => played.grammar.speak_question(question)
    :get_nearer => {
      step = next_step(played.progress)
      played.walk_to(step.place)
      played.grammar.speak(step.meaning)
    }
  }

  if not words.is_empty() and pieces_of(words).all(piece => played.met.has(piece)) {
    played.say(words)
  }
}

test "whatever you've done, the game can be saved, opened and won" (
  number: Size,
  has_watched: Bool,
  moves: Moves,
) {
  var played = Game.new(number)
  if has_watched { watch_everything(edit played) }
  for move in moves { make_move(edit played, move) }

  var opened = saves.decode_complete(saves.encode(played))
  expect opened == played
  go_home(edit opened)
  expect opened.progress.need is :nothing and opened.progress.errands.is_empty()
  expect saves.decode_complete(saves.encode(opened)) == opened
}
