// Lets tests write sentences in English glosses, such as "you give me-to 2 red fish-s".
import ./grammar { Ending, Grammar, Stem, Word }
import ./meaning { Color, Noun, Query, Verb }

// No inflections, and the order of "you give me two red fish".
pub const like_english = Grammar {
  order: :doer_verb_other,
  goods_at: 3,
  number_leads: true,
  color_leads: true,
  has_plural: false,
  marks_other: false,
  verb_agrees: false,
  color_agrees: false,
  moon_nouns: [:fish, :coin, :bed],
  has_questions: true,
}

// Every inflection, and the order of "me-to fish-s red-moon 2 give-you you".
pub const ornate = Grammar {
  order: :other_verb_doer,
  goods_at: 1,
  number_leads: false,
  color_leads: false,
  has_plural: true,
  marks_other: true,
  verb_agrees: true,
  color_agrees: true,
  moon_nouns: [:fish, :coin, :bed],
  has_questions: true,
}

fn stem_named(name: Str) -> Stem {
  if Verb.from_name(name) is some(verb) { return :verb(verb) }
  if Noun.from_name(name) is some(noun) { return :noun(noun) }
  if Color.from_name(name) is some(color) { return :color(color) }
  if Query.from_name(name) is some(query) { return :question(query) }
  match name {
    "me" => :person(:speaker)
    "you" => :person(:hearer)
    "cat" => :person(:cat)
    else => :number(name.to_int() else panic("no stem is called {name}"))
  }
}

fn ending_named(name: Str) -> Ending {
  match name {
    "not" => :negative
    "s" => :plural
    "to" => :other
    "me" => :doer(:speaker)
    "you" => :doer(:hearer)
    "cat" => :doer(:cat)
    "sun" => :class(:sun)
    "moon" => :class(:moon)
    else => panic("no ending is called {name}")
  }
}

pub fn sentence(glosses: Str) -> List<Word> {
  glosses.words().map(word => {
    names = word.split('-').list()
    Word { stem: stem_named(names[0]), endings: names[1..].map(name => ending_named(name)) }
  })
}
