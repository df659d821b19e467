import ./game { Game }
import ./glosses { sentence }

fn lexicon_for(seed: Int) -> Lexicon {
  var rng = random.new(seed)
  Lexicon.generate(edit rng)
}

test "the list of pieces has each one once" (piece: Piece) {
  expect (statement_pieces + question_pieces).count(listed => listed == piece) == 1
}

test "pieces are spelled in a few plain letters, and no two alike" (seed: Int, a: Piece, b: Piece) {
  made = lexicon_for(seed)
  expect (made.spell(a) == made.spell(b)) == (a == b)
  expect made.spell(a).starts_with("-") == (a is :ending(_))

  letters = made.spell(a).trim_prefix("-")
  expect 2 <= letters.size <= 6 and letters.bytes.all(letter => letter is 'a'..='z')
}

test "no new voyage has two words that open alike" (first: u32) {
  for number in Int(first)..Int(first) + 20 {
    spellings = Game.new(number).lexicon.spellings.values()
    expect Set.of(spellings.map(spelling => Text(opening(spelling)))).size == spellings.size
  }
}

test "each voyage has a vocabulary of its own" {
  var seen = Set<Text>()
  for seed in 0..200 {
    seen.add(lexicon_for(seed).write(sentence("you give me 2 red fish")))
  }

  expect seen.size == 200
}

test "endings are joined to their word by hyphens" {
  made = lexicon_for(1)
  names = pieces_of(sentence("give-me-not fish")).map(piece => Text(made.spell(piece)))
  expect made.write(sentence("give-me-not fish")) == "{names[0]}{names[1]}{names[2]} {names[3]}"
}

test "a lexicon can't leave a piece out, or spell two alike" {
  var spellings = lexicon_for(1).spellings
  spellings[:stem(:noun(:fish))] = lexicon_for(1).spell(:stem(:noun(:egg)))
  expect not spells_each_its_own_way(spellings) and not spells_each_its_own_way(Map())
}
