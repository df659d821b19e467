// What a local makes of any string of words. Nothing but the grammar and the words goes into it, so
// everybody misunderstands a mistake in the same way, every time.
import ./grammar { Class, Ending, Grammar, Stem, Word }
import ./meaning {
  Act, Answer, Color, Count, Deed, Goods, Meaning, Noun, Numeral, Person, Question, Topic,
}

pub type Confusion =
  | odd_word(Word)  // It has an ending that its kind of word never takes.
  | unclear_roles   // The endings don't say who does it to whom.
  | jumbled(Goods)  // The sentence is out of order or incomplete, but its goods were caught.
  | nonsense
  | bad_question  // It has a question word, and some other fault.

// A number or a color that's said by itself. A color has a class where colors take an ending.
pub type Lone = number(Numeral) | color(Color, Class?)

pub type Hearing = understood(Meaning) | question(Question) | lone(Lone) | confused(Confusion)

table can_take(stem: Stem, ending: Ending) -> Bool {
  :verb(_)                            | :negative or :doer(_) => true
  :noun(_)                            | :plural               => true
  :person(_)                          | :other                => true
  :color(_) or :question(:what_color) | :class(_)             => true
  _                                   | _                     => false
}

fn is_odd(word: Word) -> Bool { word.endings.any(ending => not can_take(word.stem, ending)) }

fn describes_goods(word: Word) -> Bool { word.stem is not (:person(_) | :verb(_)) }

fn is_question_word(word: Word) -> Bool { word.stem is :question(_) }

// Piling on every ending in the hope that one is right doesn't count.
fn has_only(word: Word, expected: Ending) -> Bool {
  word.endings.has(expected)
    and word.endings.all(ending => ending == expected or ending is :negative)
}

spec fn has_stem(words: [Word], stem: Stem) -> Bool {
  any word in words { word.stem == stem }
}

// A plural with no number is heard as two, so that's the one count that needs no word.
spec fn has_goods(words: [Word], goods: Goods) -> Bool {
  has_stem(words, :noun(goods.noun))
    and (if goods.color is some(color) { has_stem(words, :color(color)) } else { true })
    and (goods.count <= 2 or has_stem(words, :number(goods.count)))
}

spec fn has_topic(words: [Word], topic: Topic) -> Bool {
  match topic {
    :what => has_stem(words, :question(:what))
    :how_many(noun, color) =>
      has_stem(words, :question(:how_many)) and has_goods(words, Goods { noun, color })
    :what_color(noun, number) => has_stem(words, :question(:what_color))
      and has_stem(words, :noun(noun))
      and if number is some(said) { has_stem(words, :number(said)) } else { true }
  }
}

spec fn has_act(words: [Word], act: Act) -> Bool {
  has_stem(words, :person(act.doer)) and has_stem(words, :person(act.other)) and any word in words {
    word.stem == :verb(act.verb) and word.endings.has(:negative) == act.is_negated
  }
}

pub fn hear(grammar: Grammar, words: [Word]) -> Hearing {
  // However wrong a sentence is, nobody hears a word that you didn't say, or misses a "not".
  claim match result {
    :understood(:naming(goods)) | :confused(:jumbled(goods)) => has_goods(words, goods)
    :understood(:deed(deed)) => has_goods(words, deed.goods) and has_act(words, deed.act())
    :question(question) => has_topic(words, question.topic) and has_act(words, question.act)
    :lone(:number(number)) => words.size == 1 and has_stem(words, :number(number))
    :lone(:color(color, _)) => words.size == 1 and has_stem(words, :color(color))
    :confused(:odd_word(word)) => words.has(word)
    :confused(_) => true
  }

  // Nor does anybody miss a question word.
  claim if any word in words { word.stem is :question(_) } {
    result is :question(_) | :confused(:odd_word(_) | :unclear_roles | :bad_question)
  }

  if words.first_where(word => is_odd(word)) is some(odd) { return :confused(:odd_word(odd)) }
  if words.any(word => is_question_word(word)) {
    return hear_clause(grammar, words) else :confused(:bad_question)
  }

  if hear_lone(grammar, words) is some(lone) { return :lone(lone) }
  if hear_goods(grammar, words) is some(goods) { return :understood(:naming(goods)) }
  if hear_clause(grammar, words) is some(heard) { return heard }

  caught = hear_goods(grammar, words.filter(word => describes_goods(word)))
  :confused(if caught is some(goods) { :jumbled(goods) } else { :nonsense })
}

fn hear_lone(grammar: Grammar, words: [Word]) -> Lone? {
  if not grammar.has_questions { return none }
  [word] = words else return none
  match word.stem {
    :number(number) => :number(number)
    :color(color) if not grammar.color_agrees => :color(color, none)
    :color(color) =>
      :color(color, try Class.all.first_where(class => has_only(word, :class(class))))
    else => none
  }
}

// A phrase's noun, and the words on the sides of it where a number and a color belong.
data Sides { noun: Noun, is_plural: Bool, number: [Word], color: [Word] }

fn split_at_noun(grammar: Grammar, words: [Word]) -> Sides? {
  at = try words.find_where(word => word.stem is :noun(_))
  :noun(noun) = words[at].stem else return none
  Sides {
    noun,
    is_plural: words[at].endings.has(:plural),
    number: if grammar.number_leads { words[..at] } else { words[at + 1..] },
    color: if grammar.color_leads { words[..at] } else { words[at + 1..] },
  }
}

// Reads one noun with at most one number and one color. Either of those goes unheard if it's on the
// wrong side of the noun.
fn hear_goods(grammar: Grammar, words: [Word]) -> Goods? {
  claim if result is some(goods) { has_goods(words, goods) }

  if not is_phrase(words) { return none }
  sides = try split_at_noun(grammar, words)
  Goods { noun: sides.noun, count: hear_count(grammar, sides), color: hear_color(grammar, sides) }
}

// Reads goods with just one question word, which has to be in its place.
fn hear_topic(grammar: Grammar, words: [Word]) -> Topic? {
  claim if result is some(topic) { has_topic(words, topic) }

  if words is [word] and word.stem is :question(:what) { return :what }
  if words.count(word => is_question_word(word)) != 1 { return none }
  sides = try split_at_noun(grammar, words)
  if sides.number.any(word => word.stem is :question(:how_many)) {
    return :how_many(sides.noun, hear_color(grammar, sides))
  }

  asking = try sides.color.first_where(word => word.stem is :question(:what_color))
  if not agrees(grammar, asking, sides.noun) { return none }
  :what_color(sides.noun, hear_number(sides))
}

// A question word counts as the kind of word that it asks for.
fn is_phrase(words: [Word]) -> Bool {
  words.all(word => describes_goods(word))
    and words.count(word => word.stem is :noun(_) | :question(:what)) == 1
    and words.count(word => word.stem is :number(_) | :question(:how_many)) <= 1
    and words.count(word => word.stem is :color(_) | :question(:what_color)) <= 1
}

// Where there's a plural, a noun without it is one thing whatever the number says, and a plural
// with no number is a couple.
fn hear_count(grammar: Grammar, sides: Sides) -> Count {
  if grammar.has_plural and not sides.is_plural { return 1 }
  if hear_number(sides) is some(number) { return number }
  if grammar.has_plural { 2 } else { 1 }
}

fn hear_number(sides: Sides) -> Numeral? {
  word = try sides.number.first_where(each => each.stem is :number(_))
  if word.stem is :number(number) { number } else { none }
}

// Where colors agree with their nouns, one that doesn't goes unheard.
fn hear_color(grammar: Grammar, sides: Sides) -> Color? {
  word = try sides.color.first_where(each => each.stem is :color(_))
  :color(color) = word.stem else return none
  if agrees(grammar, word, sides.noun) { color } else { none }
}

fn agrees(grammar: Grammar, color: Word, noun: Noun) -> Bool {
  not grammar.color_agrees or has_only(color, :class(grammar.class_of(noun)))
}

// Reads a deed, or a question about one. Returns none unless the verb, the two people and the goods
// are each where they belong. A question word has to be too, unless the roles are unclear.
fn hear_clause(grammar: Grammar, words: [Word]) -> Hearing? {
  if words.size < 4 { return none }
  goods_end = grammar.goods_at + words.size - 3
  phrase = words[grammar.goods_at..goods_end]
  if not is_phrase(phrase) { return none }
  match try hear_core(grammar, words[..grammar.goods_at] + words[goods_end..]) {
    :unclear => :confused(:unclear_roles)
    :clear(act) => if phrase.any(word => is_question_word(word)) {
      :question(Question { act, topic: try hear_topic(grammar, phrase) })
    } else {
      :understood(:deed(act.on(try hear_goods(grammar, phrase))))
    }
  }
}

// Whether the endings say who does it to whom.
type Roles = clear(Act) | unclear

// Reads the three words of a deed that aren't its goods.
fn hear_core(grammar: Grammar, core: [Word]) -> Roles? {
  verb_word = core[grammar.order.verb_at]
  :verb(verb) = verb_word.stem else return none
  :person(first) = core[grammar.order.doer_at].stem else return none
  :person(second) = core[grammar.order.other_at].stem else return none

  // An ending that marks the other person outranks the order of the two.
  is_swapped = grammar.marks_other and core[grammar.order.doer_at].endings.has(:other)
  if grammar.marks_other and is_swapped == core[grammar.order.other_at].endings.has(:other) {
    return :unclear
  }

  (doer, other): (Person, Person) = if is_swapped { (second, first) } else { (first, second) }
  if grammar.verb_agrees and not has_only(verb_word, :doer(doer)) { return :unclear }

  is_negated = verb_word.endings.has(:negative)
  :clear(Act { doer, verb, other, is_negated })
}

// Whatever can be meant is understood when it's said correctly, under every grammar.
pub proof fn correct_speech_is_understood(grammar: Grammar, meaning: Meaning) {
  claim hear(grammar, grammar.speak(meaning)) == :understood(meaning)

  match meaning {
    :naming(goods) => goods_are_understood(grammar, goods)
    :deed(deed) => deed_is_understood(grammar, deed)
  }
}

proof fn goods_are_understood(grammar: Grammar, goods: Goods) {
  spec words = grammar.speak_goods(goods)
  claim 1 <= words.size <= 3
  claim every word in words { not is_odd(word) and not is_question_word(word) }
  claim hear_goods(grammar, words) == goods
}

proof fn core_is_understood(grammar: Grammar, act: Act) {
  spec core = grammar.speak_core(act)
  claim core.size == 3
  claim every word in core { not is_odd(word) and not describes_goods(word) }
  claim hear_core(grammar, core) == :clear(act)
}

proof fn deed_is_understood(grammar: Grammar, deed: Deed) {
  spec words = grammar.speak(:deed(deed))
  claim hear(grammar, words) == :understood(:deed(deed))

  goods_are_understood(grammar, deed.goods)
  core_is_understood(grammar, deed.act())
  spec goods_end = grammar.goods_at + words.size - 3
  prove words[grammar.goods_at..goods_end] == grammar.speak_goods(deed.goods)
  prove words[..grammar.goods_at] + words[goods_end..] == grammar.speak_core(deed.act())
  prove every word in words { not is_odd(word) and not is_question_word(word) }
  prove hear_goods(grammar, words) is none
}

proof fn topic_is_understood(grammar: Grammar, topic: Topic) {
  spec words = grammar.speak_topic(topic)
  claim 1 <= words.size <= 3 and is_phrase(words)
  claim every word in words { not is_odd(word) }
  claim words.any(word => is_question_word(word))
  claim hear_topic(grammar, words) == topic
}

pub proof fn correct_question_is_understood(grammar: Grammar, question: Question) {
  spec words = grammar.speak_question(question)
  claim hear(grammar, words) == :question(question)

  topic_is_understood(grammar, question.topic)
  core_is_understood(grammar, question.act)
  spec goods_end = grammar.goods_at + words.size - 3
  prove words[grammar.goods_at..goods_end] == grammar.speak_topic(question.topic)
  prove words[..grammar.goods_at] + words[goods_end..] == grammar.speak_core(question.act)
  prove every word in words { not is_odd(word) }
}

// An answer's word means just that answer, whether a local says it or you do.
pub proof fn answer_is_understood(grammar: Grammar, answer: Answer) {
  require grammar.has_questions

  spec heard = hear(grammar, [grammar.speak_answer(answer)])
  claim match answer {
    :noun(noun) => heard == :understood(:naming(Goods { noun }))
    :number(number) => heard == :lone(:number(number))
    :color(color, noun) => heard is :lone(:color(said, class))
      and said == color
      and if grammar.color_agrees { class == grammar.class_of(noun) } else { class is none }
  }
}
