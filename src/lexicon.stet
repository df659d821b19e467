// How a voyage's stems and endings are spelled.
import json { Json }
import random { Rng }
import ./grammar { Class, Ending, Stem, Word }
import ./kept_out { is_kept_out, is_skipped }
import ./meaning { Color, Noun, Person, Query, Verb }

// One entry in the notebook.
pub type Piece = stem(Stem) | ending(Ending)

pub const statement_pieces = list_statement_pieces()

// A voyage that was saved before there were questions doesn't have these.
pub const question_pieces = Query.all.map(query => Piece.stem(:question(query)))

fn list_statement_pieces() -> List<Piece> {
  var pieces: List<Piece> = [:ending(:negative), :ending(:plural), :ending(:other)]
  for person in Person.all {
    pieces.extend([:ending(:doer(person)), :stem(:person(person))])
  }

  for class in Class.all { pieces.push(:ending(:class(class))) }
  for verb in Verb.all { pieces.push(:stem(:verb(verb))) }
  for noun in Noun.all { pieces.push(:stem(:noun(noun))) }
  for color in Color.all { pieces.push(:stem(:color(color))) }
  for number in 2..=4 { pieces.push(:stem(:number(number))) }
  pieces
}

pub fn has_piece(words: [Word], piece: Piece) -> Bool {
  match piece {
    :stem(stem) => words.any(word => word.stem == stem)
    :ending(ending) => words.any(word => word.endings.has(ending))
  }
}

pub fn pieces_of(words: [Word]) -> List<Piece> {
  claim every piece: Piece { result.has(piece) == has_piece(words, piece) }

  var pieces = List<Piece>()
  for word in words {
    pieces.push(:stem(word.stem))
    for ending in word.endings { pieces.push(:ending(ending)) }
  }

  pieces
}

// An ending's spelling begins with its hyphen.
pub type Lexicon { spellings: Map<Piece, Text> }
  where spells_each_its_own_way(spellings), "every word needs a spelling of its own",
    spellings.all((piece, spelling) => can_be_typed(piece, spelling)), "a spelling is damaged"

pub Lexicon is Json

fn spells_each_its_own_way(spellings: Map<Piece, Text>) -> Bool {
  statement_pieces.all(piece => spellings.has(piece))
    and Set.of(spellings.values()).size == spellings.size
}

fn can_be_typed(piece: Piece, spelling: Str) -> Bool {
  letters = spelling.trim_prefix("-")
  spelling.starts_with("-") == (piece is :ending(_))
    and not letters.is_empty()
    and letters.bytes.all(letter => letter is 'a'..='z')
}

// The sounds that give a language its character. Each list is separated by spaces, and a sound
// that's listed twice is twice as common.
table Accent | onsets: Str              | vowels: Str   | codas: Str {
  island     | "h k l m n p t v w"      | "a a e i o u" | "a i o u"
  northern   | "b d f g h k r s t v sk" | "a e i o u y" | "k l m n r s"
  desert     | "b d h j m n q r s z sh" | "a a i u"     | "b d l m n r"
  river      | "b d g k l m n s w y z"  | "a e i o u"   | "m n"
  highland   | "ch k l m p r s t y x"   | "a e i o u"   | "k l n p t"
}

fn sound(edit rng: Rng, sounds: Str) -> Text {
  rng.choice(sounds.words().list()) else panic("an accent has sounds of each kind")
}

fn invent_spelling(edit rng: Rng, accent: Accent, piece: Piece) -> Text {
  onset = sound(edit rng, accent.onsets)
  vowel = sound(edit rng, accent.vowels)
  if piece is :ending(_) {
    return if rng.chance(0.7) { "-{onset}{vowel}" } else { "-{vowel}{onset}" }
  }

  // The commonest words are the shortest, as in any language.
  if piece is :stem(:person(_)) or rng.chance(0.25) {
    return "{onset}{vowel}{sound(edit rng, accent.codas)}"
  }

  "{onset}{vowel}{sound(edit rng, accent.onsets)}{sound(edit rng, accent.vowels)}"
}

// Two stems differ within their first two letters, or three after a pair such as "sh". That keeps
// them easy to tell apart and quick to type.
fn opening(spelling: Str) -> Str {
  if spelling.starts_with("-") { return spelling }
  vowel = spelling.bytes[1..].find_where(letter => "aeiouy".has(letter))
  spelling.first_bytes(2 + (vowel else panic("a stem has a vowel after its onset")))
}

pub fn Lexicon.generate(edit rng: Rng) -> Lexicon {
  claim every piece in question_pieces { result.has(piece) }
  claim every _, spelling in result.spellings { not is_kept_out(spelling) }

  accent = Accent.all[rng.below(Accent.all.size)]
  var spellings = Map<Piece, Text>()
  add_spellings(edit spellings, edit rng, accent, statement_pieces)

  // The question words and the respellings take nothing from `rng`, and come in this order, so that
  // a number gives the town and the other words that it always has.
  var peek = copy rng
  var spare = random.new(peek.next())
  add_spellings(edit spellings, edit spare, accent, question_pieces)
  respell_rude_words(edit spellings, edit spare, accent)

  // allow(slow-guard): a few dozen spellings are checked once a voyage.
  Lexicon { spellings }
}

fn add_spellings(edit spellings: Map<Piece, Text>, edit rng: Rng, accent: Accent, pieces: [Piece]) {
  claim every piece in pieces { spellings.has(piece) }

  for piece in pieces {
    spellings[piece] = unused_spelling(edit rng, accent, piece, spellings)
  }
}

fn unused_spelling(edit rng: Rng, accent: Accent, piece: Piece, taken: Map<Piece, Text>) -> Text {
  loop {
    spelling = invent_spelling(edit rng, accent, piece)
    is_taken = taken.any((_, other) => opening(other) == opening(spelling))
    if not is_skipped(spelling) and not is_taken { return spelling }
  }
}

fn respell_rude_words(edit spellings: Map<Piece, Text>, edit rng: Rng, accent: Accent) {
  claim every _, spelling in spellings { not is_kept_out(spelling) }

  // Every other word stays as it was.
  claim every piece, spelling in old spellings {
    spellings.has(piece) and (spellings[piece] == spelling or is_kept_out(spelling))
  }

  drawn = copy spellings
  for piece, first in drawn {
    var spelling = first
    while is_kept_out(spelling) {
      spelling = unused_spelling(edit rng, accent, piece, spellings)
    }

    spellings[piece] = spelling
  }
}

pub fn Lexicon.has(self, piece: Piece) -> Bool { @spellings.has(piece) }

pub fn Lexicon.spell(self, piece: Piece) -> Str {
  @spellings.get(piece) else panic("every piece has a spelling")
}

pub fn Lexicon.write(self, words: [Word]) -> Text {
  words.map(word => pieces_of([word]).map(piece => Text(@spell(piece))).join("")).join(" ")
}
