import ./glosses { sentence }
import ./lexicon
import ./meaning { Meaning }
import ./playing { watch_everything }

fn well_traveled(number: Size) -> Game {
  var played = Game.new(number)
  watch_everything(edit played)
  played
}

fn with_guesses() -> Game {
  var played = well_traveled(1)
  played.set_guess(:stem(:verb(:give)), "Give")
  played.set_guess(:stem(:noun(:fish)), "maybe fish?")
  played.set_guess(:stem(:noun(:coin)), "coin")
  played.set_guess(:ending(:negative), "-not")
  played
}

fn Draft.type_text(edit self, played: Game, text: Str) {
  for char in text.chars { @type_char(played, char) }
}

test "any sentence can be typed as it's spelled" (number: Size, meaning: Meaning) {
  played = well_traveled(number)
  words = played.grammar.speak(meaning)
  var draft = Draft.new()
  draft.type_text(played, "{played.lexicon.write(words)}  ")
  expect draft == Draft.new(words)
}

test "pieces are found by your guesses" {
  var draft = Draft.new()
  draft.type_text(with_guesses(), each("give-not fish ", "GIVE not fish ", "give -not maybe "))
  expect draft.words == sentence("give-not fish")
}

test "a guess with a hyphen is found by either half" {
  var played = with_guesses(), draft = Draft.new()
  played.set_guess(:ending(:doer(:hearer)), "you-does")
  draft.type_text(played, each("give-you ", "give-does "))
  expect draft.words == sentence("give-you")
}

test "what's typed after an unknown word stays as it was typed" {
  var draft = Draft.new()
  draft.type_text(with_guesses(), "give qqq fish-not")
  expect draft.words == sentence("give") and draft.typed == "qqq fish-not"
}

test "a spelling outranks a guess that looks like it" {
  var played = with_guesses(), draft = Draft.new()
  spelling = Text(played.lexicon.spell(:stem(:noun(:egg))))
  for piece in copy played.met { played.set_guess(piece, spelling) }
  draft.type_text(played, "{spelling} ")
  expect draft.words == sentence("egg")
}

test "a word that you haven't met can't be added, even if it's spelled right" {
  played = Game.new(1)
  var draft = Draft.new()
  draft.type_text(played, "{played.lexicon.spell(:stem(:noun(:ship)))} ")
  expect draft.words.is_empty() and draft.problem(played) == :unmet
}

test "an ending can't begin a sentence" {
  var draft = Draft.new()
  draft.type_text(with_guesses(), "-not ")
  expect draft.words.is_empty() and draft.problem(with_guesses()) == :no_word
}

test "the arrows choose from the whole notebook" {
  played = with_guesses()
  pieces = notebook.index(played)
  var draft = Draft.new()
  expect draft.choice(played) is none
  draft.move_choice(2)
  expect draft.choice(played) == pieces[1]
  draft.move_choice(-3)
  expect draft.choice(played) == pieces.last()
}

test "a sentence can be mended in the middle" {
  var draft = Draft.new(sentence("you give-not me fish"))
  draft.move_cursor(-2)
  draft.erase()
  expect draft.words == sentence("you give me fish")
  draft.erase()
  draft.type_text(with_guesses(), "coin ")
  expect draft.words == sentence("you coin me fish")
}

type Edit = letter(Char) | add | erase | choose(i8) | step(i8)

test "a draft only ever holds pieces that you've met" (scenes: u8, edits: List<Edit>) {
  var played = Game.new(1), draft = Draft.new()
  for _ in 0..scenes % 7 { played.watch() }
  for change in edits {
    match change {
      :letter(char) => draft.type_char(played, char)
      :add => _ = draft.add_choice(played)
      :erase => draft.erase()
      :choose(step) => draft.move_choice(step)
      :step(step) => draft.move_cursor(step)
    }

    expect lexicon.pieces_of(draft.words).all(piece => played.met.has(piece))
  }
}
