// What you've heard and said, and what came of it.
import ./asking
import ./grammar { Grammar, Word }
import ./hearing { Confusion, Lone }
import ./lexicon { Piece, has_piece, pieces_of }
import ./meaning { Answer, Deed, Goods, Query, Question }
import ./progress { Need, Outcome, Progress, Reply, Verdict }
import ./town { Errand, Place, Scene, Town }

// What a local did when you spoke.
pub type Reaction =
  | named(Goods)
  | mimed(Lone)
  | acted(Deed, Outcome)
  | questioned(Question, Answer?)
  | replied(Reply, Verdict)  // You spoke to their question.
  | confused(Confusion)

pub data Attempt { place: Place, words: List<Word>, reaction: Reaction }

// A sentence, and what came of it.
pub type Entry =
  | overheard(Scene)
  | asked(Errand)
  | tried(Attempt)
  | crossed_out(Attempt)  // It's never shown, but still accounts for your notebook and progress.

pub fn Entry.place(self) -> Place {
  match self {
    :overheard(scene) => scene.place
    :asked(errand) => errand.place
    :tried(attempt) | :crossed_out(attempt) => attempt.place
  }
}

pub fn Entry.sentence(self, grammar: Grammar) -> List<Word> {
  match self {
    :overheard(scene) => match scene.question() {
      some(question) => grammar.speak_question(question)
      none => grammar.speak(scene.meaning)
    }
    :asked(errand) => match errand.question() {
      some(question) => grammar.speak_question(question)
      none => grammar.speak(:deed(errand.deed))
    }
    :tried(attempt) | :crossed_out(attempt) => attempt.words
  }
}

// What was said back, if the sentence was a question.
pub fn Entry.answer(self) -> Answer? {
  match self {
    :overheard(scene) => scene.answer()
    :asked(_) => none
    :tried(attempt) | :crossed_out(attempt) => if attempt.reaction is :questioned(_, answer) {
      answer
    } else {
      none
    }
  }
}

// The answer's one word, if there was an answer.
pub fn Entry.answer_words(self, grammar: Grammar) -> List<Word> {
  if @answer() is some(answer) { [grammar.speak_answer(answer)] } else { [] }
}

pub fn Entry.has(self, piece: Piece, grammar: Grammar) -> Bool {
  has_piece(@sentence(grammar), piece) or has_piece(@answer_words(grammar), piece)
}

pub fn Entry.could_happen(self, grammar: Grammar, town: Town) -> Bool {
  match self {
    :overheard(scene) => town.scenes.has(scene)
    :asked(errand) => town.errands.has(errand)
    :tried(attempt) | :crossed_out(attempt) => hearing.hear(grammar, attempt.words)
      == match attempt.reaction {
        :named(goods) | :replied(:goods(goods), _) => :understood(:naming(goods))
        :mimed(lone) | :replied(:lone(lone), _) => :lone(lone)
        :acted(deed, _) => :understood(:deed(deed))
        :questioned(question, _) => :question(question)
        :confused(confusion) => :confused(confusion)
      }
  }
}

// In a town without questions, no local says a question word.
pub proof fn asks_nothing(entry: Entry, grammar: Grammar, town: Town, query: Query) {
  require entry is :overheard(_) | :asked(_),
    entry.could_happen(grammar, town),
    not town.has_questions()
  claim not entry.has(:stem(:question(query)), grammar)
}

// Whether any answer that you were given is true of the town. This, `is_feat` and their helpers
// are only for claims, but as spec functions they put the proof that a save reads back out of
// reach.
pub fn is_truthful(entry: Entry, town: Town) -> Bool {
  :tried(attempt) | :crossed_out(attempt) = entry else return true
  :questioned(question, some(answer)) = attempt.reaction else return true
  place = attempt.place
  asking.is_no_secret(town.home, place, question, answer)
    or town.errands.any(
      errand => errand.place == place and asking.tells_of(errand, question, answer)
    )
}

spec fn has_all_of(met: [Piece], words: [Word]) -> Bool {
  every word in words {
    met.has(:stem(word.stem)) and every ending in word.endings { met.has(:ending(ending)) }
  }
}

fn was_heard(piece: Piece, entries: [Entry], grammar: Grammar) -> Bool {
  entries.any(entry => entry.has(piece, grammar))
}

// Whether `met` has just the words and endings of the entries, once each.
pub spec fn is_notebook_of(met: [Piece], entries: [Entry], grammar: Grammar) -> Bool {
  (every entry in entries {
    has_all_of(met, entry.sentence(grammar)) and has_all_of(met, entry.answer_words(grammar))
  })
    and every piece in met {
      met.count(each => each == piece) == 1 and was_heard(piece, entries, grammar)
    }
}

// Something that you can only bring about by speaking.
pub type Feat = need(Need) | berth | errand(Errand)

pub fn is_feat(entry: Entry, feat: Feat) -> Bool {
  :tried(attempt) | :crossed_out(attempt) = entry else return false
  match (attempt.reaction, feat) {
    (:acted(_, outcome), :need(need)) => outcome == :need_met(need)
    (:acted(deed, outcome), :berth) =>
      outcome is not :refused(_) and progress.asks(deed, :ferry, :cat)
    (:acted(deed, :errand_done), :errand(errand)) => attempt.place == errand.place
      and errand.kind is not :question(_)
      and progress.fulfills(deed, errand.deed)
    (:replied(_, :right), :errand(errand)) =>
      attempt.place == errand.place and errand.kind is :question(_)
    else => false
  }
}

pub spec fn shows(entries: [Entry], feat: Feat) -> Bool {
  any entry in entries { is_feat(entry, feat) }
}

// Whether you've got just as far as the entries show that you've talked your way.
pub spec fn accounts_for(entries: [Entry], so_far: Progress, errands: [Errand]) -> Bool {
  shows(entries, :need(:supper)) == (so_far.need is not :supper)
    and shows(entries, :need(:bed)) == (so_far.need is :passage | :nothing)
    and shows(entries, :need(:passage)) == (so_far.need is :nothing)
    and shows(entries, :berth) == so_far.cat_has_berth
    and every errand in errands {
      so_far.errands.has(errand) or shows(entries, :errand(errand))
    }
}

// Something that happens again moves to the end, so that comparing sentences shows no repeats.
pub fn record(edit entries: List<Entry>, edit met: List<Piece>, grammar: Grammar, entry: Entry) {
  proved require is_notebook_of(met, entries, grammar)
  claim is_notebook_of(met, entries, grammar)
  claim entries == (old entries).filter(earlier => earlier != entry) + [entry]
  claim every other: Entry {
    entries.has(other) == ((old entries).has(other) or other == entry)
  }

  claim every piece in old met { met.has(piece) }
  claim every piece in met { (old met).has(piece) or entry.has(piece, grammar) }
  claim every feat: Feat {
    shows(entries, feat) == (shows(old entries, feat) or is_feat(entry, feat))
  }

  meet(edit met, entry.sentence(grammar))
  meet(edit met, entry.answer_words(grammar))
  entries.retain(earlier => earlier != entry)
  entries.push(entry)
}

pub spec fn listed(entries: [Entry]) -> [Entry] {
  entries.filter(entry => entry is not :crossed_out(_))
}

// Crossing out `before[at]` leaves every word in the notebook accounted for.
pub proof fn same_notebook(
  met: [Piece],
  before: [Entry],
  after: [Entry],
  at: Size,
  grammar: Grammar,
) {
  require is_notebook_of(met, before, grammar), at < before.size
  require before[at] is :tried(attempt)
    and after.has(:crossed_out(attempt))
    and every entry in after { before.has(entry) or entry == :crossed_out(attempt) }
  require every entry in before { after.has(entry) or entry == before[at] }
  claim is_notebook_of(met, after, grammar)
}

// A sentence that's crossed out again is kept only once.
pub fn cross_out(edit entries: List<Entry>, at: Size) {
  proved require at < entries.size and entries[at] is :tried(_)
  claim listed(entries) == listed((old entries).without(at))
  claim listed(entries).size == listed(old entries).size - 1
  claim (old entries)[at] is :tried(attempt)
    and entries.has(:crossed_out(attempt))
    and every entry in entries { (old entries).has(entry) or entry == :crossed_out(attempt) }
  claim every entry in old entries { entries.has(entry) or entry == (old entries)[at] }
  claim every feat: Feat { shows(entries, feat) == shows(old entries, feat) }

  :tried(attempt) = entries.remove(at) else panic("only your own sentences are crossed out")
  entries.push_unique(:crossed_out(attempt))
}

fn meet(edit met: List<Piece>, words: [Word]) {
  proved require every piece in met { met.count(each => each == piece) == 1 }
  claim every piece in met { met.count(each => each == piece) == 1 }
  claim every piece: Piece {
    met.has(piece) == ((old met).has(piece) or has_piece(words, piece))
  }

  for piece in pieces_of(words) { met.push_unique(piece) }
}
