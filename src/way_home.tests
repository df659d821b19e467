import random
import ./glosses { like_english }
import ./grammar { Word }
import ./saves
import ./town { Town }

// The proof leaves out calls that panic, so this takes the steps.
test "the way home has no refusals, after any detours" (seed: Int, detours: List<(Step, Bool)>) {
  var rng = random.new(seed)
  port = Town.generate(edit rng, like_english)
  var you = Progress.new(port.errands, port.home)
  for (detour, goes_on) in detours {
    step = if goes_on { next_step(you) } else { detour }
    _ = you.respond(step.place, step.deed)
  }

  for _ in 0..18 {
    step = next_step(you)
    expect you.respond(step.place, step.deed) is not :refused(_)
  }

  expect you.need is :nothing
}

type Move = walk(Place) | watch | say(List<Word>) | mean(Deed) | get_nearer
type Moves = List<Move> where it.size <= 30

fn make_move(edit played: Game, move: Move) {
  words: List<Word> = match move {
    :walk(place) => return played.walk_to(place)
    :watch => return played.watch()
    :say(any_words) => any_words
    :mean(deed) => played.grammar.speak(:deed(deed))
    :get_nearer => {
      step = next_step(played.progress)
      played.walk_to(step.place)
      played.grammar.speak(:deed(step.deed))
    }
  }

  if not words.is_empty() and pieces_of(words).all(piece => played.met.has(piece)) {
    played.say(words)
  }
}

test "whatever you've done, the game can be saved, opened and won" (
  number: Size,
  has_watched: Bool,
  moves: Moves,
) {
  var played = Game.new(number)
  if has_watched { watch_everything(edit played) }
  for move in moves { make_move(edit played, move) }

  var opened = saves.decode_complete(saves.encode(played))
  expect opened == played
  go_home(edit opened)
  expect opened.progress.need is :nothing and opened.progress.errands.is_empty()
  expect saves.decode_complete(saves.encode(opened)) == opened
}
