import random
import ./glosses { like_english }
import ./grammar { Word }
import ./meaning { Question }
import ./saves
import ./town { Town }

// The proof leaves out calls that panic, so this takes the steps.
test "the way home has no refusals, after any detours" (seed: Int, detours: List<(Step, Bool)>) {
  var rng = random.new(seed)
  port = Town.generate(edit rng, like_english)
  var you = Progress.new(port.errands, port.home)
  for (detour, goes_on) in detours {
    you = after_step(you, like_english, if goes_on { next_step(you) } else { detour })
  }

  for _ in 0..21 {
    step = next_step(you)
    match step.meaning {
      :naming(goods) => expect you.take_reply(like_english, step.place, :goods(goods)) == :right
      :deed(deed) => expect you.respond(step.place, deed) is not :refused(_)
    }
  }

  expect you.need is :nothing
}

type Move =
  | walk(Place)
  | watch
  | say(List<Word>)
  | mean(Meaning)
  | ask(Question)
  | get_nearer
  | cross_out

type Moves = List<Move> where it.size <= 30

// Returns whether anything was said.
fn make_move(edit played: Game, move: Move) -> Bool {
  var words = List<Word>()
  match move {
    :walk(place) => played.walk_to(place)
    :watch => played.watch()
    :cross_out => _ = played.cross_out()
    :say(any_words) => words = any_words
    :mean(meaning) => words = played.grammar.speak(meaning)
    :ask(question) => words = played.grammar.speak_question(question)
    :get_nearer => {
      step = next_step(played.progress)
      played.walk_to(step.place)
      words = played.grammar.speak(step.meaning)
    }
  }

  can_be_said = not words.is_empty() and pieces_of(words).all(piece => played.met.has(piece))
  if can_be_said { played.say(words) }
  can_be_said
}

test "whatever you've done, the game can be saved, opened and won" (
  number: Size,
  has_watched: Bool,
  moves: Moves,
) {
  var played = Game.new(number)
  if has_watched { watch_everything(edit played) }
  for move in moves { _ = make_move(edit played, move) }

  var opened = saves.decode_complete(saves.encode(played))
  expect opened == played
  go_home(edit opened)
  expect opened.progress.need is :nothing and opened.progress.errands.is_empty()
  expect saves.decode_complete(saves.encode(opened)) == opened
}

// The voyage is played twice, and nothing is crossed out in `plain`.
test "crossing out changes what's listed, and nothing that any local does" (
  number: Size,
  moves: Moves,
) {
  var played = Game.new(number)
  watch_everything(edit played)
  var plain = copy played, gone = List<Entry>()
  for move in moves {
    _ = make_move(edit played, move)
    if move is :cross_out {
      latest = plain.entries_here().last_where(entry => entry is :tried(_) and not gone.has(entry))
      if latest is some(entry) { gone.push(entry) }
    } else if make_move(edit plain, move) {
      said = plain.journal.last_where(entry => entry is :tried(_))
      gone.retain(entry => said != entry)
    }

    expect played.progress == plain.progress and played.met == plain.met
    expect played.entries_here() == plain.entries_here().filter(entry => not gone.has(entry))
    expect played.journal.filter(entry => entry is not :crossed_out(_))
      == plain.journal.filter(entry => not gone.has(entry))
  }
}
