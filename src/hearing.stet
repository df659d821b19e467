// What a local makes of any string of words. Nothing but the grammar and the words goes into it, so
// everybody misunderstands a mistake in the same way, every time.
import ./grammar { Class, Ending, Grammar, Numeral, Stem, Word }
import ./meaning { Color, Count, Deed, Goods, Meaning, Noun, Person }

pub type Confusion =
  | odd_word(Word)  // It has an ending that its kind of word never takes.
  | unclear_roles   // The endings don't say who does it to whom.
  | jumbled(Goods)  // The sentence is out of order or incomplete, but its goods were caught.
  | nonsense

// A number or a color that's said by itself. A color has a class where colors take an ending.
pub type Lone = number(Numeral) | color(Color, Class?)

pub type Hearing = understood(Meaning) | lone(Lone) | confused(Confusion)

table can_take(stem: Stem, ending: Ending) -> Bool {
  :verb(_)   | :negative or :doer(_) => true
  :noun(_)   | :plural               => true
  :person(_) | :other                => true
  :color(_)  | :class(_)             => true
  _          | _                     => false
}

fn is_odd(word: Word) -> Bool { word.endings.any(ending => not can_take(word.stem, ending)) }

fn describes_goods(word: Word) -> Bool { word.stem is :noun(_) | :color(_) | :number(_) }

// Piling on every ending in the hope that one is right doesn't count.
fn has_only(word: Word, expected: Ending) -> Bool {
  word.endings.has(expected)
    and word.endings.all(ending => ending == expected or ending is :negative)
}

spec fn has_stem(words: [Word], stem: Stem) -> Bool {
  any word in words { word.stem == stem }
}

// A plural with no number is heard as two, so that's the one count that needs no word.
spec fn has_goods(words: [Word], goods: Goods) -> Bool {
  has_stem(words, :noun(goods.noun))
    and (if goods.color is some(color) { has_stem(words, :color(color)) } else { true })
    and (goods.count <= 2 or has_stem(words, :number(goods.count)))
}

spec fn has_deed(words: [Word], deed: Deed) -> Bool {
  has_stem(words, :person(deed.doer))
    and has_stem(words, :person(deed.other))
    and any word in words {
      word.stem == :verb(deed.verb) and word.endings.has(:negative) == deed.is_negated
    }
}

pub fn hear(grammar: Grammar, words: [Word]) -> Hearing {
  // However wrong a sentence is, nobody hears a word that you didn't say, or misses a "not".
  claim match result {
    :understood(:naming(goods)) | :confused(:jumbled(goods)) => has_goods(words, goods)
    :understood(:deed(deed)) => has_goods(words, deed.goods) and has_deed(words, deed)
    :lone(:number(number)) => words.size == 1 and has_stem(words, :number(number))
    :lone(:color(color, _)) => words.size == 1 and has_stem(words, :color(color))
    :confused(:odd_word(word)) => words.has(word)
    :confused(_) => true
  }

  if words.first_where(word => is_odd(word)) is some(odd) { return :confused(:odd_word(odd)) }
  if hear_lone(grammar, words) is some(lone) { return :lone(lone) }
  if hear_goods(grammar, words) is some(goods) { return :understood(:naming(goods)) }
  if hear_deed(grammar, words) is some(heard) { return heard }

  caught = hear_goods(grammar, words.filter(word => describes_goods(word)))
  :confused(if caught is some(goods) { :jumbled(goods) } else { :nonsense })
}

fn hear_lone(grammar: Grammar, words: [Word]) -> Lone? {
  if not grammar.has_questions { return none }
  [word] = words else return none
  match word.stem {
    :number(number) => :number(number)
    :color(color) if not grammar.color_agrees => :color(color, none)
    :color(color) =>
      :color(color, try Class.all.first_where(class => has_only(word, :class(class))))
    else => none
  }
}

// Reads one noun with at most one number and one color. Either of those goes unheard if it's on the
// wrong side of the noun.
fn hear_goods(grammar: Grammar, words: [Word]) -> Goods? {
  claim if result is some(goods) { has_goods(words, goods) }

  if not is_phrase(words) { return none }
  at = try words.find_where(word => word.stem is :noun(_))
  :noun(noun) = words[at].stem else return none

  number_side = if grammar.number_leads { words[..at] } else { words[at + 1..] }
  color_side = if grammar.color_leads { words[..at] } else { words[at + 1..] }
  Goods {
    noun,
    count: hear_count(grammar, words[at], number_side),
    color: hear_color(grammar, noun, color_side),
  }
}

fn is_phrase(words: [Word]) -> Bool {
  words.all(word => describes_goods(word))
    and words.count(word => word.stem is :noun(_)) == 1
    and words.count(word => word.stem is :number(_)) <= 1
    and words.count(word => word.stem is :color(_)) <= 1
}

// Where there's a plural, a noun without it is one thing whatever the number says, and a plural
// with no number is a couple.
fn hear_count(grammar: Grammar, noun: Word, side: [Word]) -> Count {
  if grammar.has_plural and not noun.endings.has(:plural) { return 1 }
  word = side.first_where(each => each.stem is :number(_))
  if word?.stem is some(:number(number)) { return number }
  if grammar.has_plural { 2 } else { 1 }
}

// Where colors agree with their nouns, one that doesn't goes unheard.
fn hear_color(grammar: Grammar, noun: Noun, side: [Word]) -> Color? {
  word = try side.first_where(each => each.stem is :color(_))
  :color(color) = word.stem else return none
  if grammar.color_agrees and not has_only(word, :class(grammar.class_of(noun))) { return none }
  color
}

// Returns none unless the verb, the two people and the goods are each where they belong.
fn hear_deed(grammar: Grammar, words: [Word]) -> Hearing? {
  if words.size < 4 { return none }
  goods_end = grammar.goods_at + words.size - 3
  goods = try hear_goods(grammar, words[grammar.goods_at..goods_end])
  hear_core(grammar, words[..grammar.goods_at] + words[goods_end..], goods)
}

// Reads the three words of a deed that aren't its goods.
fn hear_core(grammar: Grammar, core: [Word], goods: Goods) -> Hearing? {
  verb_word = core[grammar.order.verb_at]
  :verb(verb) = verb_word.stem else return none
  :person(first) = core[grammar.order.doer_at].stem else return none
  :person(second) = core[grammar.order.other_at].stem else return none

  // An ending that marks the other person outranks the order of the two.
  is_swapped = grammar.marks_other and core[grammar.order.doer_at].endings.has(:other)
  if grammar.marks_other and is_swapped == core[grammar.order.other_at].endings.has(:other) {
    return :confused(:unclear_roles)
  }

  (doer, other): (Person, Person) = if is_swapped { (second, first) } else { (first, second) }
  if grammar.verb_agrees and not has_only(verb_word, :doer(doer)) {
    return :confused(:unclear_roles)
  }

  is_negated = verb_word.endings.has(:negative)
  :understood(:deed(Deed { doer, verb, other, goods, is_negated }))
}

// Whatever can be meant is understood when it's said correctly, under every grammar.
pub proof fn correct_speech_is_understood(grammar: Grammar, meaning: Meaning) {
  claim hear(grammar, grammar.speak(meaning)) == :understood(meaning)

  match meaning {
    :naming(goods) => goods_are_understood(grammar, goods)
    :deed(deed) => deed_is_understood(grammar, deed)
  }
}

proof fn goods_are_understood(grammar: Grammar, goods: Goods) {
  spec words = grammar.speak_goods(goods)
  claim 1 <= words.size <= 3
  claim every word in words { not is_odd(word) }
  claim hear_goods(grammar, words) == goods
}

proof fn core_is_understood(grammar: Grammar, deed: Deed) {
  spec core = grammar.speak_core(deed)
  claim core.size == 3
  claim every word in core { not is_odd(word) and not describes_goods(word) }
  claim hear_core(grammar, core, deed.goods) == :understood(:deed(deed))
}

proof fn deed_is_understood(grammar: Grammar, deed: Deed) {
  spec words = grammar.speak(:deed(deed))
  claim hear(grammar, words) == :understood(:deed(deed))

  goods_are_understood(grammar, deed.goods)
  core_is_understood(grammar, deed)
  spec goods_end = grammar.goods_at + words.size - 3
  prove words[grammar.goods_at..goods_end] == grammar.speak_goods(deed.goods)
  prove words[..grammar.goods_at] + words[goods_end..] == grammar.speak_core(deed)
  prove every word in words { not is_odd(word) }
  prove hear_goods(grammar, words) is none
}
