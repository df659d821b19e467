// One voyage: its language and town, where you are, and all that you've heard and written down.
import json { Json }
import random
import ./asking
import ./evidence
import ./grammar { Grammar, Word }
import ./hearing
import ./journal { Attempt, Entry, Reaction }
import ./lexicon { Lexicon, Piece, has_piece, pieces_of }
import ./meaning { Meaning, Query, Question }
import ./progress { Progress, Reply }
import ./town { Place, Town, meanings_of }

pub type Game {
  pub readonly number: Size,  // the seed of everything that's generated
  pub readonly grammar: Grammar,
  pub readonly lexicon: Lexicon,
  pub readonly town: Town,
  pub readonly progress: Progress,
  pub readonly place: Place = :beach,
  next_turns: Map<Place, Size> = Map(),  // what each stall shows next
  pub readonly journal: List<Entry> = [],
  pub readonly met: List<Piece> = [],  // in the order that you first heard them
  guesses: Map<Piece, Text> = Map(),
  pub notes: Text = "",
} where not met.is_empty(), "the notebook is empty"
  // The claims above `every method` are also tested as a save is read. So one that doesn't hang
  // together is refused, and the game never comes to write one. They have no messages, since with
  // those, `stet check` can't compare this type with the one in saved/.
  claim evidence.shows_every_piece(@grammar, meanings_of(@town.scenes))
  claim every entry in @journal { entry.could_happen(@grammar, @town) }
  claim every entry in @journal { not entry.sentence(@grammar).is_empty() }
  claim @progress.home == @town.home

  // Only a voyage that has questions has words for them, and scenes of each kind.
  claim every query in Query.all { @town.shows(query) == @grammar.has_questions }
  claim @grammar.has_questions or not @town.has_questions()
  claim every piece in lexicon.question_pieces { @lexicon.has(piece) == @grammar.has_questions }
  claim @grammar.has_questions or every query in Query.all { not @met.has(:stem(:question(query))) }

  // allow(slow-guard): a language has only a few dozen pieces.
  claim journal.is_notebook_of(@met, @journal, @grammar)

  // allow(slow-guard): a town has at most ten errands.
  claim journal.accounts_for(@journal, @progress, @town.errands)

  // allow(slow-guard): likewise.
  claim every entry in @journal { journal.is_truthful(entry, @town) }

  // allow(slow-guard): likewise.
  claim every errand in @progress.errands { @town.errands.has(errand) }

  // Nothing that you do changes the language or the town, or loses what you've heard. Only your own
  // sentences can be crossed out.
  claim every method {
    identical((@number, @grammar, @lexicon, @town), old (@number, @grammar, @lexicon, @town))
      and (every entry in old @journal {
        @journal.has(entry) or (entry is :tried(attempt) and @journal.has(:crossed_out(attempt)))
      })
      and (every piece in old @met { @met.has(piece) })
  }

pub Game is Json { is_saved = true }

pub fn Game.new(number: Size) -> Game {
  var rng = random.new(number)
  grammar = Grammar.generate(edit rng)
  prove grammar.has_questions
  lexicon = Lexicon.generate(edit rng)
  town = Town.generate(edit rng, grammar)
  progress = Progress.new(town.errands, town.home)

  // You come ashore just as the beach's first scene is played.
  var entries = List<Entry>(), met = List<Piece>()
  journal.record(edit entries, edit met, grammar, :overheard(town.scenes_at(:beach)[0]))
  next_turns = Map<Place, Size>.of_pairs([(:beach, 1)])
  Game { number, grammar, lexicon, town, progress, next_turns, journal: entries, met }
}

// The sentence, and then any answer.
pub fn Game.words_of(self, entry: Entry) -> List<Word> {
  entry.sentence(@grammar) + entry.answer_words(@grammar)
}

// Records what you've watched or been told.
fn Game.witness(edit self, entry: Entry) {
  proved require entry is :overheard(_) | :asked(_) and entry.could_happen(@grammar, @town)
  claim @journal == (old @journal).filter(earlier => earlier != entry) + [entry]

  prove every query in Query.all {
    if not @grammar.has_questions { not entry.has(:stem(:question(query)), @grammar) }
  } by {
    journal.asks_nothing(entry, @grammar, @town, query)
  }

  journal.record(edit @journal, edit @met, @grammar, entry)
}

fn Game.hear_errand(edit self) {
  claim keeps_sentences(old self, self)

  // Whatever you've just said stays at the end of the journal, or just before the errand.
  claim if (old @journal).last() is some(:tried(attempt)) {
    ends_with(self, attempt.words, attempt.reaction) or attempt.place != @place
  }

  if @progress.errand_at(@place) is some(errand) { @witness(:asked(errand)) }
}

// Whether the local has told you of an errand that you haven't done yet.
pub fn Game.is_awaited_at(self, place: Place) -> Bool {
  @progress.errand_at(place) is some(errand) and @journal.has(:asked(errand))
}

pub fn Game.scenes_seen(self, place: Place) -> Int {
  @journal.count(entry => entry is :overheard(scene) and scene.place == place)
}

pub spec fn keeps_notes(before: Game, after: Game) -> Bool {
  identical(after.guesses, before.guesses) and after.notes == before.notes
}

pub spec fn keeps_sentences(before: Game, after: Game) -> Bool {
  every entry in before.journal { after.journal.has(entry) }
}

pub fn Game.walk_to(edit self, place: Place) {
  claim @place == place and identical(@progress, old @progress) and keeps_notes(old self, self)
  claim keeps_sentences(old self, self)

  if place == @place { return }
  @place = place
  if not @next_turns.has(place) { @watch() } else if @is_awaited_at(place) { @hear_errand() }
}

pub fn Game.next_turn(self) -> Size { @next_turns.get(@place) else 0 }

// A stall shows its scenes in turn. Then the local tells you their errand, and it all begins again.
pub fn Game.watch(edit self) {
  claim @place == old @place and identical(@progress, old @progress) and keeps_notes(old self, self)
  claim keeps_sentences(old self, self)

  // No scene is skipped, and none is gone for good.
  spec here = old @town.scenes_at(@place)
  claim if old @next_turn() < here.size {
    @journal.has(:overheard(here[old @next_turn()])) and @next_turn() == old @next_turn() + 1
  } else if old @next_turn() == here.size {
    @next_turn() == 0 or (@journal.has(:overheard(here[0])) and @next_turn() == 1)
  } else {
    @next_turn() <= here.size
  }

  scenes = @town.scenes_at(@place)
  turn = @next_turn()
  if turn >= scenes.size and @progress.errand_at(@place) is not none {
    @hear_errand()
    @next_turns[@place] = 0
  } else {
    @witness(:overheard(scenes[turn % scenes.size]))
    @next_turns[@place] = turn % scenes.size + 1
  }
}

// Whether the latest thing in the journal, but for the reminder of an errand, is that you said
// `words` here and got `reaction`.
spec fn ends_with(game: Game, words: [Word], reaction: Reaction) -> Bool {
  match game.journal {
    [.., :tried(attempt)] | [.., :tried(attempt), :asked(_)] =>
      attempt.place == game.place and attempt.words == words and attempt.reaction == reaction
    else => false
  }
}

// Whether the local took the words as a reply if they have a question, and otherwise only mimed
// them.
spec fn is_mimed_or_judged(before: Game, words: [Word], reply: Reply, after: Game) -> Bool {
  (progress, verdict) = before.progress.after_reply(before.grammar, before.place, reply)
  identical(after.progress, progress) and ends_with(after, words, match (reply, verdict) {
    (_, some(judged)) => :replied(reply, judged)
    (:goods(goods), none) => :named(goods)
    (:lone(lone), none) => :mimed(lone)
  })
}

// Whether the local did what the port's rules say about `meaning`, and the journal shows that.
spec fn is_acted_on(before: Game, words: [Word], meaning: Meaning, after: Game) -> Bool {
  match meaning {
    :naming(goods) => is_mimed_or_judged(before, words, :goods(goods), after)
    :deed(deed) => {
      (progress, outcome) = before.progress.after(before.place, deed)
      identical(after.progress, progress) and ends_with(after, words, :acted(deed, outcome))
    }
  }
}

spec fn is_answered(before: Game, words: [Word], question: Question, after: Game) -> Bool {
  answer = asking.answer_at(before.progress, before.place, question)
  ends_with(after, words, :questioned(question, answer))
}

pub fn Game.say(edit self, words: [Word]) {
  require not words.is_empty()
  require pieces_of(words).all(piece => @met.has(piece))

  // A sentence is acted on as it's heard, which depends on nothing but the grammar and the words.
  claim match hearing.hear(@grammar, words) {
    :understood(meaning) => is_acted_on(old self, words, meaning, self)
    :question(question) => is_answered(old self, words, question, self)
    :lone(lone) => is_mimed_or_judged(old self, words, :lone(lone), self)
    :confused(confusion) =>
      identical(@progress, old @progress) and ends_with(self, words, :confused(confusion))
  }

  // So a correct one is acted on as you meant it.
  claim every meaning: Meaning {
    if words == @grammar.speak(meaning) { is_acted_on(old self, words, meaning, self) }
  } by {
    hearing.correct_speech_is_understood(@grammar, meaning)
  }

  claim every question: Question {
    if words == @grammar.speak_question(question) { is_answered(old self, words, question, self) }
  } by {
    hearing.correct_question_is_understood(@grammar, question)
  }

  // A sentence with a question word changes nothing, however right or wrong it is.
  claim if any word in words { word.stem is :question(_) } { identical(@progress, old @progress) }

  claim @place == old @place and keeps_notes(old self, self)
  claim keeps_sentences(old self, self)

  reaction: Reaction = match hearing.hear(@grammar, words) {
    :understood(:naming(goods)) => react_to(:goods(goods), edit @progress, @grammar, @place)
    :understood(:deed(deed)) => :acted(deed, @progress.respond(@place, deed))
    :question(question) => :questioned(question, asking.answer_at(@progress, @place, question))
    :lone(lone) => react_to(:lone(lone), edit @progress, @grammar, @place)
    :confused(confusion) => :confused(confusion)
  }

  attempt = Attempt { place: @place, words, reaction }
  journal.record(edit @journal, edit @met, @grammar, :tried(attempt))
  if reaction is :acted(_, :errand_done | :refused(:errand_first | :unwanted)) | :replied(_, _) {
    @hear_errand()
  }

  // The search takes far longer without this step.
  prove ends_with(self, words, reaction)
}

fn react_to(reply: Reply, edit so_far: Progress, grammar: Grammar, place: Place) -> Reaction {
  if so_far.take_reply(grammar, place, reply) is some(verdict) { return :replied(reply, verdict) }
  match reply {
    :goods(goods) => :named(goods)
    :lone(lone) => :mimed(lone)
  }
}

spec fn is_said_at(entry: Entry, place: Place) -> Bool {
  entry is :tried(attempt) and attempt.place == place
}

// Crosses out the latest sentence that you said here. Returns false if there's none left.
pub fn Game.cross_out(edit self) -> Bool {
  claim match (old @journal).find_last_where(entry => is_said_at(entry, old @place)) {
    some(at) => result and journal.listed(@journal) == journal.listed((old @journal).without(at))
    none => not result and identical(self, old self)
  }

  // At most one sentence goes, and never a scene, an errand or anything from another stall.
  claim journal.listed(@journal).size
    == journal.listed(old @journal).size - if result { 1 } else { 0 }
  claim every entry in old @journal { @journal.has(entry) or is_said_at(entry, @place) }

  // It isn't an undo, and `say` claims a reaction that doesn't depend on the journal.
  claim identical(self, Game { ..old self, journal: @journal })

  at = @journal.find_last_where(entry => entry is :tried(attempt) and attempt.place == @place)
    else return false
  spec before = @journal
  journal.cross_out(edit @journal, at)
  proof journal.same_notebook(@met, before, @journal, at, @grammar)
  true
}

pub fn Game.guess(self, piece: Piece) -> Str { @guesses.get(piece) else "" }

pub fn Game.set_guess(edit self, piece: Piece, guess: Str) {
  claim every other: Piece {
    @guess(other) == if other == piece { guess } else { (old self).guess(other) }
  }

  claim identical(self, Game { ..old self, guesses: @guesses })

  @guesses[piece] = guess
}

pub fn Game.entries_with(self, piece: Piece) -> List<Entry> {
  claim every entry in @journal {
    result.has(entry)
      == (entry is not :crossed_out(_)
        and (has_piece(entry.sentence(@grammar), piece)
          or has_piece(entry.answer_words(@grammar), piece)))
  }

  claim every entry in result { @journal.has(entry) }

  @journal.filter(entry => entry is not :crossed_out(_) and entry.has(piece, @grammar))
}

pub fn Game.entries_here(self) -> List<Entry> {
  claim every entry: Entry {
    result.has(entry) == (journal.listed(@journal).has(entry) and entry.place() == @place)
  }

  @journal.filter(entry => entry is not :crossed_out(_) and entry.place() == @place)
}
