// A voyage's word order and inflections, and how a meaning is put into words. Words here are made
// of what their pieces stand for, and have no spelling yet.
import random { Rng }
import ./meaning {
  Act, Answer, Color, Goods, Meaning, Noun, Numeral, Person, Query, Question, Topic, Verb,
}

// Nouns fall into two classes, as arbitrary as the genders of French.
pub type Class = sun | moon

pub const moon_noun_count = 3

pub type Stem =
  | person(Person)
  | verb(Verb)
  | noun(Noun)
  | color(Color)
  | number(Numeral)
  | question(Query)

pub type Ending =
  | negative      // on a verb
  | plural        // on a noun
  | other         // on the person who isn't the doer
  | doer(Person)  // on a verb
  | class(Class)  // on a color, to match its noun

pub data Word { stem: Stem, endings: List<Ending> = [] }

type Position = Int where 0 <= it <= 2

// The order of the three words of a deed that don't describe its goods.
pub table Order   | doer_at: Position | verb_at: Position | other_at: Position {
  doer_verb_other | 0                 | 1                 | 2
  doer_other_verb | 0                 | 2                 | 1
  verb_doer_other | 1                 | 0                 | 2
  verb_other_doer | 2                 | 0                 | 1
  other_doer_verb | 1                 | 2                 | 0
  other_verb_doer | 2                 | 1                 | 0
}

// How many of those three words come before the goods.
pub type GoodsPosition = Int where 0 <= it <= 3

pub data Grammar {
  order: Order,
  goods_at: GoodsPosition,
  number_leads: Bool,  // whether the number comes before its noun
  color_leads: Bool,
  has_plural: Bool,
  marks_other: Bool,
  verb_agrees: Bool,
  color_agrees: Bool,
  moon_nouns: List<Noun>,
  has_questions: Bool = false,  // A voyage that was saved before there were any has none.
}

// Every language has the negative ending, and two or three of the four other inflections.
pub fn Grammar.generate(edit rng: Rng) -> Grammar {
  var inflections = [true, true, rng.chance(0.5), false]
  rng.shuffle(edit inflections)

  Grammar {
    order: Order.all[rng.below(Order.all.size)],
    goods_at: rng.below(4),
    number_leads: rng.chance(0.5),
    color_leads: rng.chance(0.5),
    has_plural: inflections[0],
    marks_other: inflections[1],
    verb_agrees: inflections[2],
    color_agrees: inflections[3],
    moon_nouns: rng.sample(Noun.all, moon_noun_count),
    has_questions: true,
  }
}

pub fn Grammar.class_of(self, noun: Noun) -> Class {
  if @moon_nouns.has(noun) { :moon } else { :sun }
}

pub fn Grammar.speak(self, meaning: Meaning) -> List<Word> {
  match meaning {
    :naming(goods) => @speak_goods(goods)
    :deed(deed) => @speak_act(deed.act(), @speak_goods(deed.goods))
  }
}

pub fn Grammar.speak_question(self, question: Question) -> List<Word> {
  @speak_act(question.act, @speak_topic(question.topic))
}

pub fn Grammar.speak_answer(self, answer: Answer) -> Word {
  match answer {
    :noun(noun) => Word { stem: :noun(noun) }
    :number(number) => Word { stem: :number(number) }
    :color(color, noun) => @agreeing(:color(color), noun)
  }
}

fn Grammar.agreeing(self, color: Stem, noun: Noun) -> Word {
  Word { stem: color, endings: ending_if(@color_agrees, :class(@class_of(noun))) }
}

fn ending_if(is_needed: Bool, ending: Ending) -> List<Ending> {
  if is_needed { [ending] } else { [] }
}

pub fn Grammar.speak_goods(self, goods: Goods) -> List<Word> {
  number: Stem? = if goods.count > 1 { :number(goods.count) } else { none }
  @speak_phrase(goods.noun, number, goods.color.map(color => Stem.color(color)))
}

pub fn Grammar.speak_topic(self, topic: Topic) -> List<Word> {
  match topic {
    :what => [Word { stem: :question(:what) }]
    :how_many(noun, color) =>
      @speak_phrase(noun, :question(:how_many), color.map(known => Stem.color(known)))
    :what_color(noun, number) =>
      @speak_phrase(noun, number.map(known => Stem.number(known)), :question(:what_color))
  }
}

// When the number and the color are on the same side of the noun, the color is nearer to it.
fn Grammar.speak_phrase(self, noun: Noun, number: Stem?, color: Stem?) -> List<Word> {
  plural = ending_if(@has_plural and number is not none, :plural)
  var words: List<Word> = [Word { stem: :noun(noun), endings: plural }]

  if color is some(stem) {
    word = @agreeing(stem, noun)
    words = if @color_leads { [word] + words } else { words + [word] }
  }

  if number is some(stem) {
    word = Word { stem }
    words = if @number_leads { [word] + words } else { words + [word] }
  }

  words
}

pub fn Grammar.speak_core(self, act: Act) -> List<Word> {
  doer = Word { stem: :person(act.doer) }
  other = Word { stem: :person(act.other), endings: ending_if(@marks_other, :other) }
  verb = Word {
    stem: :verb(act.verb),
    endings: ending_if(@verb_agrees, :doer(act.doer)) + ending_if(act.is_negated, :negative),
  }

  match @order {
    :doer_verb_other => [doer, verb, other]
    :doer_other_verb => [doer, other, verb]
    :verb_doer_other => [verb, doer, other]
    :verb_other_doer => [verb, other, doer]
    :other_doer_verb => [other, doer, verb]
    :other_verb_doer => [other, verb, doer]
  }
}

// `phrase` is the goods, or what's asked about them.
fn Grammar.speak_act(self, act: Act, phrase: [Word]) -> List<Word> {
  core = @speak_core(act)
  core[..@goods_at] + phrase + core[@goods_at..]
}
