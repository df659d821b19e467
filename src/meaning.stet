// What a sentence can mean. This is the same on every voyage, whatever the language.

// The ship's cat was put ashore with you, and is the only third party that anyone talks about.
pub type Person = speaker | hearer | cat

// `collect` is "take", which is a reserved word.
pub type Verb = give | collect | show | cook | lodge | ferry

pub type Noun = shell | fish | egg | lamp | coin | bed | ship
pub type Color = red | green | blue
pub type Count = Int where 1 <= it <= 4

// There's no word for one, since a noun by itself means one.
pub type Numeral = Int where 2 <= it <= 4

// Goods with no color are plain ones, and not ones of any color.
pub data Goods { noun: Noun, count: Count = 1, color: Color? = none }

// Every verb involves two people and some goods: the doer gives them to the other, takes them from
// the other, cooks them for the other, lodges the other in them, and so on.
pub data Deed { doer: Person, verb: Verb, other: Person, goods: Goods, is_negated: Bool = false }

// A deed apart from its goods.
pub data Act { doer: Person, verb: Verb, other: Person, is_negated: Bool = false }

pub fn Deed.act(self) -> Act {
  Act { doer: @doer, verb: @verb, other: @other, is_negated: @is_negated }
}

pub fn Act.on(self, goods: Goods) -> Deed {
  Deed { doer: @doer, verb: @verb, other: @other, goods, is_negated: @is_negated }
}

pub type Query = what | how_many | what_color

// What a question has in place of a deed's goods. A color or number that's none is left open.
pub type Topic = what | how_many(Noun, Color?) | what_color(Noun, Numeral?)

pub data Question { act: Act, topic: Topic }

// The question about a deed that leaves open all that it can.
pub fn Deed.question(self, query: Query) -> Question {
  topic: Topic = match query {
    :what => :what
    :how_many => :how_many(@goods.noun, none)
    :what_color => :what_color(@goods.noun, none)
  }

  Question { act: @act(), topic }
}

// A local answers a question with one word. A color's ending depends on its noun.
pub type Answer = noun(Noun) | number(Numeral) | color(Color, Noun)

// There's no word for one, or for plain.
pub fn Goods.answer(self, query: Query) -> Answer? {
  match query {
    :what => :noun(@noun)
    :how_many => :number(try Numeral.of(@count))
    :what_color => :color(try @color, @noun)
  }
}

pub type Meaning = naming(Goods) | deed(Deed)

pub fn Meaning.goods(self) -> Goods {
  match self {
    :naming(goods) => goods
    :deed(deed) => deed.goods
  }
}

pub fn makes_sense(verb: Verb, goods: Goods) -> Bool {
  match verb {
    :give | :collect => goods.noun is not (:bed | :ship)
    :show => true
    :cook => goods.noun is :fish | :egg
    :lodge => goods.noun is :bed and goods.count == 1
    :ferry => goods.noun is :ship and goods.count == 1
  }
}
