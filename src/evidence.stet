// Whether a set of scenes gives the language away to someone who watches them all.
import ./grammar { Grammar }
import ./lexicon { Piece, statement_pieces, has_piece, pieces_of }
import ./meaning { Meaning, Noun }

// A watcher tells what a piece means by which scenes it turns up in. So each has to turn up at
// least twice, and nothing else that a piece could mean may fit exactly the same scenes.
//
// The word order needs no more than that. Every deed shows where its four parts go, and every
// number or color shows which side of the noun it's on.
pub fn is_deducible(grammar: Grammar, scenes: [Meaning]) -> Bool {
  // The watcher doesn't know which inflections this language lacks, so those count as rivals too.
  fullest = Grammar {
    ..grammar,
    has_plural: true,
    marks_other: true,
    verb_agrees: true,
    color_agrees: true,
  }

  sentences = scenes.map(scene => pieces_of(fullest.speak(scene)))
  patterns = statement_pieces.map(piece => pattern_of(piece, sentences))

  patterns.all(pattern => pattern.count(is_there => is_there) >= 2)
    and Set.of(patterns).size == patterns.size
    and Noun.all.all(noun => shows_class(noun, scenes))
    and shows_every_piece(grammar, scenes)
}

// Whether you'd have met all that the language has, and so could say anything.
pub fn shows_every_piece(grammar: Grammar, scenes: [Meaning]) -> Bool {
  statement_pieces.all(piece => {
    not is_used(grammar, piece) or scenes.any(scene => has_piece(grammar.speak(scene), piece))
  })
}

fn is_used(grammar: Grammar, piece: Piece) -> Bool {
  match piece {
    :stem(_) | :ending(:negative) => true
    :ending(:plural) => grammar.has_plural
    :ending(:other) => grammar.marks_other
    :ending(:doer(_)) => grammar.verb_agrees
    :ending(:class(_)) => grammar.color_agrees
  }
}

// Then whatever you mean to say, each of its words and endings is in some scene.
pub proof fn scenes_have_the_pieces(
  grammar: Grammar,
  scenes: [Meaning],
  meaning: Meaning,
  piece: Piece,
) {
  require shows_every_piece(grammar, scenes), has_piece(grammar.speak(meaning), piece)
  claim any scene in scenes { has_piece(grammar.speak(scene), piece) }

  prove statement_pieces.has(piece)
  prove is_used(grammar, piece)
}

fn pattern_of(piece: Piece, sentences: [List<Piece>]) -> List<Bool> {
  sentences.map(sentence => sentence.has(piece))
}

// A noun's class can't be guessed, and only shows on a color.
fn shows_class(noun: Noun, scenes: [Meaning]) -> Bool {
  scenes.any(scene => scene.goods().noun == noun and scene.goods().color is not none)
}
