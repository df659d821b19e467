// Tells you what the language really was, once you're on your way home.
import ./grammar { Class, Grammar, Stem }
import ./lexicon { Piece }
import ./meaning { Deed, Goods, Noun }
import ./story

table stem_meaning(stem: Stem) -> Text {
  :person(:speaker) => "I, me"
  :person(:hearer)  => "you"
  :person(:cat)     => "the cat"
  :verb(:collect)   => "take"
  :verb(verb)       => verb.name
  :noun(noun)       => noun.name
  :color(color)     => color.name
  :number(number)   => story.count_word(number)
  :question(query)  => story.query_words(query)
}

fn nouns_in(rules: Grammar, class: Class) -> Text {
  Noun.all.filter(noun => rules.class_of(noun) == class).map(noun => noun.name).join(", ")
}

pub fn meaning_of(rules: Grammar, piece: Piece) -> Text {
  match piece {
    :stem(stem) => stem_meaning(stem)
    :ending(:negative) => "not"
    :ending(:plural) => "more than one"
    :ending(:other) => "to, for or from"
    :ending(:doer(:speaker)) => "I do it"
    :ending(:doer(:hearer)) => "you do it"
    :ending(:doer(:cat)) => "the cat does it"
    :ending(:class(class)) => "color of {nouns_in(rules, class)}"
  }
}

// The words of "you give me two red fish", in this language's order.
pub fn word_order(rules: Grammar) -> Text {
  goods = Goods { noun: :fish, count: 2, color: :red }
  words = rules.speak(:deed(Deed { doer: :hearer, verb: :give, other: :speaker, goods }))
  words
    .map(word => if word.stem is :person(:speaker) { Text("me") } else { stem_meaning(word.stem) })
    .join(" ")
}
