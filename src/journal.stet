// What you've heard and said, and what came of it.
import ./grammar { Grammar, Word }
import ./hearing { Confusion }
import ./lexicon { Piece, has_piece, pieces_of }
import ./meaning { Deed, Goods }
import ./progress { Outcome }
import ./town { Errand, Place, Scene, Town }

// What a local did when you spoke.
pub type Reaction = named(Goods) | acted(Deed, Outcome) | confused(Confusion)

pub data Attempt { place: Place, words: List<Word>, reaction: Reaction }

// A sentence, and what came of it.
pub type Entry = overheard(Scene) | asked(Errand) | tried(Attempt)

pub fn Entry.place(self) -> Place {
  match self {
    :overheard(scene) => scene.place
    :asked(errand) => errand.place
    :tried(attempt) => attempt.place
  }
}

pub fn Entry.words(self, grammar: Grammar) -> List<Word> {
  match self {
    :overheard(scene) => grammar.speak(scene.meaning)
    :asked(errand) => grammar.speak(:deed(errand.deed))
    :tried(attempt) => attempt.words
  }
}

pub fn Entry.could_happen(self, grammar: Grammar, town: Town) -> Bool {
  match self {
    :overheard(scene) => town.scenes.has(scene)
    :asked(errand) => town.errands.has(errand)
    :tried(attempt) => hearing.hear(grammar, attempt.words) == match attempt.reaction {
      :named(goods) => :understood(:naming(goods))
      :acted(deed, _) => :understood(:deed(deed))
      :confused(confusion) => :confused(confusion)
    }
  }
}

pub spec fn has_all_of(met: [Piece], words: [Word]) -> Bool {
  every word in words {
    met.has(:stem(word.stem)) and every ending in word.endings { met.has(:ending(ending)) }
  }
}

pub fn was_heard(piece: Piece, journal: [Entry], grammar: Grammar) -> Bool {
  journal.any(entry => has_piece(entry.words(grammar), piece))
}

pub fn meet(edit met: List<Piece>, words: [Word]) {
  proved require every piece in met { met.count(each => each == piece) == 1 }
  claim every piece in met { met.count(each => each == piece) == 1 }
  claim every piece: Piece {
    met.has(piece) == ((old met).has(piece) or has_piece(words, piece))
  }

  for piece in pieces_of(words) { met.push_unique(piece) }
}
