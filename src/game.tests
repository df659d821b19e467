import sim
import tasks
import ./glosses { sentence }
import ./meaning { Deed, Goods }
import ./playing { get_ready_to_sail, passage_home, request, say_at, watched }
import ./saves

test "a voyage begins with one word, and its number decides all of it" (number: Size) {
  expect Game.new(number).met == [:stem(:noun(:shell))]
  expect Game.new(number) == Game.new(number)
}

test "a stall shows its scenes, then its errand, and then starts again" {
  var game = Game.new(1)
  game.walk_to(:cookshop)
  for _ in 1..5 { game.watch() }
  expect game.scenes_seen(:cookshop) == 5 and not game.is_awaited_at(:cookshop)

  game.watch()
  expect game.journal.last() is some(:asked(_)) and game.is_awaited_at(:cookshop)

  game.watch()
  expect game.journal.last() == :overheard(game.town.scenes_at(:cookshop)[0])
  expect game.entries_here().size == 6

  // The cook reminds you when you come back.
  game.walk_to(:beach)
  game.walk_to(:cookshop)
  expect game.journal.last() is some(:asked(_))
}

test "a local who refuses you says what they want first" {
  var game = watched(1)
  say_at(edit game, :fish_stall, request(:give, :speaker, Goods { noun: :fish }))
  [.., :tried(attempt), :asked(errand)] = game.journal else panic("no errand followed")
  expect attempt.reaction is :acted(_, :refused(:errand_first)) and errand.place is :fish_stall
}

test "a local who hands back a gift says what they want" {
  var game = watched(1)
  gift = Deed { doer: :speaker, verb: :give, other: :hearer, goods: Goods { noun: :coin } }
  say_at(edit game, :bank, gift)
  [.., :tried(attempt), :asked(errand)] = game.journal else panic("no errand followed")
  expect attempt.reaction is :acted(_, :refused(:unwanted)) and errand.place is :bank
}

test "a word or an ending that you haven't met can't be said" {
  sim.allow_panics(1)
  words = sentence(each("fish", "shell-not"))
  expect tasks.isolated(() => {
    var game = Game.new(1)
    game.say(words)
  }) fails tasks.StopReport { .. }
}

test "correct sentences get you home" (number: Size) {
  var game = Game.new(number)
  get_ready_to_sail(edit game)
  expect game.progress.need is :passage
  say_at(edit game, :pier, passage_home(game))
  expect game.progress.need is :nothing
}

test "every local takes the same words the same way" (number: Size, deed: Deed, seed: Int) {
  var game = watched(number), rng = random.new(seed)
  var words = game.grammar.speak(:deed(deed))
  words.swap(rng.below(words.size), rng.below(words.size))

  for place in Place.all {
    game.walk_to(place)
    game.say(words)
  }

  // What's done about a deed depends on the stall, but not which deed it is.
  heard = game.journal.filter_map(entry => match entry {
    :tried(Attempt { reaction: :acted(understood, _), .. }) => Reaction.acted(understood, :done)
    :tried(attempt) => attempt.reaction
    else => none
  })

  expect heard.size == Place.all.size and heard.all(reaction => reaction == heard[0])
}

test "comparing a piece finds just the sentences that are spelled with it" (number: Size) {
  var game = Game.new(number)
  get_ready_to_sail(edit game)
  sentences = game.journal.map(entry => game.lexicon.write(game.words_of(entry)))
  spellings = sentences.map(text => text.replace("-", " -").words().map(word => Text(word)))

  for piece in game.met {
    found = game.entries_with(piece).map(entry => game.lexicon.write(game.words_of(entry)))
    var expected = List<Text>()
    for at, text in sentences {
      if spellings[at].has(game.lexicon.spell(piece)) { expected.push(text) }
    }

    expect found == expected and not found.is_empty()
  }
}

test "a sentence that's said and crossed out again and again is kept once" {
  var game = Game.new(1)
  for _ in 0..3 {
    game.say(sentence("shell"))
    expect game.entries_here().size == 2 and game.cross_out()
    expect game.entries_here().size == 1 and not game.cross_out()
  }

  expect game.journal.size == 2
}

test "the same words with two results are crossed out one at a time" {
  var game = watched(77)
  gift = Deed { doer: :speaker, verb: :give, other: :cat, goods: Goods { noun: :coin } }
  say_at(edit game, :beach, gift)
  page = game.entries_here()
  say_at(edit game, :beach, gift)
  expect game.entries_here().size == page.size + 1
  expect game.cross_out() and game.entries_here() == page
}

test "with every sentence crossed out, all is still done, and the save opens" (number: Size) {
  var game = Game.new(number)
  get_ready_to_sail(edit game)
  before = copy game.progress
  for place in Place.all {
    game.walk_to(place)
    locals = game.entries_here().filter(entry => entry is :overheard(_) | :asked(_))
    while game.cross_out() {}
    expect game.entries_here() == locals
  }

  expect game.progress == before and saves.decode_complete(saves.encode(game)) == game
  say_at(edit game, :pier, passage_home(game))
  expect game.progress.need is :nothing
}
