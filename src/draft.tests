import random { Rng }
import unicode
import ./glosses { sentence }
import ./lexicon
import ./meaning { Meaning }
import ./playing { watch_everything }

fn well_traveled(number: Size) -> Game {
  var played = Game.new(number)
  watch_everything(edit played)
  played
}

fn with_guesses() -> Game {
  var played = well_traveled(1)
  played.set_guess(:stem(:verb(:give)), "Give")
  played.set_guess(:stem(:noun(:fish)), "maybe fish?")
  played.set_guess(:stem(:noun(:coin)), "coin")
  played.set_guess(:ending(:negative), "-not")
  played
}

fn Draft.type_text(edit self, played: Game, text: Str) {
  for char in text.chars { @type_char(played, char) }
}

test "any sentence can be typed as it's spelled" (number: Size, meaning: Meaning) {
  played = well_traveled(number)
  words = played.grammar.speak(meaning)
  var draft = Draft.new()
  draft.type_text(played, "{played.lexicon.write(words)}  ")
  expect draft == Draft.new(words)
}

test "pieces are found by your guesses" {
  var draft = Draft.new()
  draft.type_text(with_guesses(), each("give-not fish ", "GIVE not fish ", "give -not maybe "))
  expect draft.words == sentence("give-not fish")
}

test "a guess with a hyphen is found by either half" {
  var played = with_guesses(), draft = Draft.new()
  played.set_guess(:ending(:doer(:hearer)), "you-does")
  draft.type_text(played, each("give-you ", "give-does "))
  expect draft.words == sentence("give-you")
}

test "what's typed after an unknown word stays as it was typed" {
  var draft = Draft.new()
  draft.type_text(with_guesses(), "give qqq fish-not")
  expect draft.words == sentence("give") and draft.typed == "qqq fish-not"
}

test "a spelling outranks a guess that looks like it" {
  var played = with_guesses(), draft = Draft.new()
  spelling = Text(played.lexicon.spell(:stem(:noun(:egg))))
  for piece in copy played.met { played.set_guess(piece, spelling) }
  draft.type_text(played, "{spelling} ")
  expect draft.words == sentence("egg")
}

test "a word that you haven't met can't be added, even if it's spelled right" {
  played = Game.new(1)
  var draft = Draft.new()
  draft.type_text(played, "{played.lexicon.spell(:stem(:noun(:ship)))} ")
  expect draft.words.is_empty() and draft.problem(played) == :unmet
}

test "an ending can't begin a sentence" {
  var draft = Draft.new()
  draft.type_text(with_guesses(), "-not ")
  expect draft.words.is_empty() and draft.problem(with_guesses()) == :no_word
}

test "the arrows choose from the whole notebook" {
  played = with_guesses()
  pieces = notebook.index(played)
  var draft = Draft.new()
  expect draft.choice(played) is none
  draft.move_choice(2)
  expect draft.choice(played) == pieces[1]
  draft.move_choice(-3)
  expect draft.choice(played) == pieces.last()
}

test "a sentence can be mended in the middle" {
  var draft = Draft.new(sentence("you give-not me fish"))
  draft.move_cursor(-2)
  draft.erase()
  expect draft.words == sentence("you give me fish")
  draft.erase()
  draft.type_text(with_guesses(), "coin ")
  expect draft.words == sentence("you coin me fish")
}

// There are few, so that guesses overlap. Some are voyage 77's spellings, or the start of one.
const vocabulary = "the them cat by me I take away? loo look mei ik ΟΔΟΣ".words().list()
const joints: List<Str> = [" ", " ", " ", " ", "/", " / ", ",", ", "]

// A guess, and each way to type it whole: all of it, or one part.
data Guessed { piece: Piece, phrases: List<Text> }

fn pick(edit rng: Rng, choices: [Str]) -> Text { choices[rng.below(choices.size)] }

// Guesses at some pieces, and writes them down with stray capitals and spaces.
fn guess_wildly(edit played: Game, seed: Int) -> List<Guessed> {
  var rng = random.new(seed), guesses = List<Guessed>()
  for piece in rng.sample(played.met, 1 + rng.below(8)) {
    var guess = pick(edit rng, vocabulary)
    for _ in 0..rng.below(5) {
      guess.add(pick(edit rng, joints) + pick(edit rng, vocabulary))
    }

    written = " {guess} ".replace(" ", pick(edit rng, [" ", "  ", "\t", "\u{a0}"]))
    played.set_guess(piece, if rng.chance(0.3) { unicode.upper(written) } else { written })

    parts = guess.replace("/", ",").split(',').map(part => Text(part.trim()))
    guesses.push(Guessed { piece, phrases: parts + [guess] })
  }

  guesses
}

test "whatever you've guessed, a sentence can be typed as it's spelled" (
  seed: Int,
  meaning: Meaning,
) {
  var played = well_traveled(77), draft = Draft.new()
  _ = guess_wildly(edit played, seed)
  words = played.grammar.speak(meaning)
  spelled = played.lexicon.write(words)
  played.set_guess(played.met[seed.floor_mod(played.met.size)], "{spelled} again")
  draft.type_text(played, "{spelled} ")
  expect draft == Draft.new(words)
}

// Whether the phrase, or its first words, are a spelling or another piece's guess.
fn is_taken(played: Game, guesses: [Guessed], piece: Piece, phrase: Str) -> Bool {
  words = phrase.words().list()
  starts = List.filled_by(words.size, last => tight(words[..last + 1].join(" ")))
  played.met.any(other => starts.has(played.lexicon.spell(other).trim_prefix("-")))
    or guesses.any(
      other => other.piece != piece and other.phrases.any(theirs => starts.has(tight(theirs)))
    )
}

fn tight(phrase: Str) -> Text { phrase.replace(" / ", "/").replace(", ", ",") }

test "a guess that's typed whole adds its own piece, once" (seed: Int) {
  var played = well_traveled(77)
  guesses = guess_wildly(edit played, seed)
  for Guessed { piece, phrases } in guesses {
    (hyphen, expected): (Str, List<Word>) = match piece {
      :stem(stem) => ("", sentence("fish") + [Word { stem }])
      :ending(ending) => ("-", [Word { stem: :noun(:fish), endings: [ending] }])
    }

    for phrase in phrases {
      if is_taken(played, guesses, piece, phrase) { continue }
      for last_key in ["", " "] {
        var draft = Draft.new(sentence("fish"))
        draft.type_text(played, "{hyphen}{phrase}{last_key}")
        if last_key.is_empty() { expect draft.add_choice(played) }
        expect (phrase, draft.words) == (phrase, expected)
      }
    }
  }
}

type Edit = letter(Char) | add | erase | choose(i8) | step(i8)

test "a draft only ever holds pieces that you've met" (scenes: u8, edits: List<Edit>) {
  var played = Game.new(1), draft = Draft.new()
  for _ in 0..scenes % 7 { played.watch() }
  for change in edits {
    match change {
      :letter(char) => draft.type_char(played, char)
      :add => _ = draft.add_choice(played)
      :erase => draft.erase()
      :choose(step) => draft.move_choice(step)
      :step(step) => draft.move_cursor(step)
    }

    expect lexicon.pieces_of(draft.words).all(piece => played.met.has(piece))
  }
}
