import random
import ./glosses { like_english, ornate, sentence }

const two_red_fish = Goods { noun: :fish, count: 2, color: :red }

fn request_for(goods: Goods) -> Hearing {
  :understood(:deed(Deed { doer: :hearer, verb: :give, other: :speaker, goods }))
}

fn in_english(glosses: Str) -> Hearing { hear(like_english, sentence(glosses)) }
fn in_ornate(glosses: Str) -> Hearing { hear(ornate, sentence(glosses)) }

test "a correct sentence is understood" (grammar: Grammar, meaning: Meaning) {
  expect hear(grammar, grammar.speak(meaning)) == :understood(meaning)
}

test "swapping the people turns a request into an offer" {
  expect in_english("you give me 2 red fish") == request_for(two_red_fish)
  expect in_english("me give you 2 red fish")
    == :understood(:deed(Deed { doer: :speaker, verb: :give, other: :hearer, goods: two_red_fish }))
}

test "an ending that marks the other person outranks their order" {
  expect in_ornate("you fish-s red-moon 2 give-you me-to") == request_for(two_red_fish)
}

test "a number or a color on the wrong side goes unheard" {
  expect in_english("you give me red fish 2") == request_for(Goods { noun: :fish, color: :red })
  expect in_english("you give me 2 fish red") == request_for(Goods { noun: :fish, count: 2 })
}

test "a missing plural gets one, and a plural with no number gets two" {
  expect in_ornate("me-to fish 3 give-you you") == request_for(Goods { noun: :fish })
  expect in_ornate("me-to fish-s give-you you") == request_for(Goods { noun: :fish, count: 2 })
}

test "a color that doesn't agree goes unheard" {
  color = each("red", "red-sun", "red-sun-moon")
  expect in_ornate("me-to fish {color} give-you you") == request_for(Goods { noun: :fish })
}

test "missing or conflicting endings leave the roles unclear" {
  glosses = each(
    "me fish give-you you",
    "me-to fish give-you you-to",
    "me-to fish give you",
    "me-to fish give-me you",
    "me-to fish give-me-you you",
  )

  expect in_ornate(glosses) == :confused(:unclear_roles)
}

test "only the goods are caught in a sentence that's out of order or incomplete" {
  glosses = each("give you me 2 red fish", "2 red fish you give me", "give me 2 red fish")
  expect in_english(glosses) == :confused(:jumbled(two_red_fish))
}

test "an ending on the wrong kind of word is picked out" {
  expect in_english("you give me fish-not") == :confused(:odd_word(sentence("fish-not")[0]))
}

test "each kind of word takes only its own endings" {
  stem = each("me", "give", "fish", "red", "2", "what", "how_many", "what_color")
  ending = each("not", "s", "to", "you", "moon")
  fits = "{stem}-{ending}" is "me-to" | "give-not" | "give-you" | "fish-s" | "red-moon"
    | "what_color-moon"
  expect (in_ornate("{stem}-{ending}") is :confused(:odd_word(_))) == not fits
}

test "the order of a word's endings doesn't matter" (
  grammar: Grammar,
  deed: Deed,
  extra: Ending,
  at: u8,
) {
  var words = grammar.speak(:deed(deed))
  if each(false, true) { words[at % words.size].endings.push(extra) }
  heard = hear(grammar, words)

  for edit word in words { word.endings.reverse() }
  if heard is :confused(:odd_word(_)) {
    expect hear(grammar, words) is :confused(:odd_word(_))
  } else {
    expect hear(grammar, words) == heard
  }
}

test "words that name no one kind of goods are nonsense" {
  glosses = each("", "you give me", "2 red", "fish egg", "you give me red blue fish", "2 3 fish")
  expect in_english(glosses) == :confused(:nonsense)
}

test "a number or a color is understood alone, with a class ending where colors take one" {
  expect in_english("3") == :lone(:number(3)) and in_ornate("3") == :lone(:number(3))
  expect in_english("red") == :lone(:color(:red, none))
  expect in_ornate("red-sun") == :lone(:color(:red, :sun))
  expect in_ornate("blue-moon") == :lone(:color(:blue, :moon))
  expect in_ornate(each("red", "red-sun-moon")) == :confused(:nonsense)
}

test "a number or a color alone is nonsense in a voyage from before questions" {
  before = Grammar { ..like_english, has_questions: false }
  expect hear(before, sentence(each("3", "red"))) == :confused(:nonsense)
}

test "shuffled words are heard as their own verb and goods, or not at all" (
  grammar: Grammar,
  deed: Deed,
  seed: u16,
) {
  var words = grammar.speak(:deed(deed)), rng = random.new(seed)
  rng.shuffle(edit words)
  :understood(:deed(heard)) = hear(grammar, words) else return
  expect heard.verb == deed.verb and heard.is_negated == deed.is_negated
  expect heard.goods.noun == deed.goods.noun and heard.goods.count <= deed.goods.count
  expect heard.goods.color is none or heard.goods.color == deed.goods.color
}

fn asking(topic: Topic) -> Hearing {
  :question(Question { act: Act { doer: :hearer, verb: :give, other: :speaker }, topic })
}

test "a correct question is understood" (grammar: Grammar, question: Question) {
  expect hear(grammar, grammar.speak_question(question)) == :question(question)
}

test "in a question, what isn't heard is left open, and the plural doesn't matter" {
  fish = each("fish", "fish-s")
  (phrase, topic): (Text, Topic) = each(
    ("{fish} how_many", :how_many(:fish, none)),
    ("{fish} red-moon how_many", :how_many(:fish, :red)),
    ("{fish} red-sun how_many", :how_many(:fish, none)),
    ("red-moon {fish} how_many", :how_many(:fish, none)),
    ("{fish} what_color-moon", :what_color(:fish, none)),
    ("{fish} what_color-moon 3", :what_color(:fish, 3)),
    ("3 {fish} what_color-moon", :what_color(:fish, none)),
  )

  expect in_ornate("me-to {phrase} give-you you") == asking(topic)
}

test "a question word that's misplaced, doubled or in no whole deed isn't followed" {
  glosses = each(
    "what",
    "fish how_many",
    "what give-you you",
    "what me-to give-you you",
    "me-to fish give-you what",
    "me-to how_many give-you you",
    "me-to how_many fish give-you you",
    "me-to what_color-moon fish give-you you",
    "me-to fish what_color give-you you",
    "me-to fish what_color-sun give-you you",
    "me-to fish what_color-sun-moon give-you you",
    "me-to fish what give-you you",
    "me-to what red-moon give-you you",
    "me-to what what give-you you",
    "me-to fish 2 how_many give-you you",
    "me-to fish red-moon what_color-moon give-you you",
    "me-to fish what_color-moon how_many give-you you",
    "me-to what_color-moon fish how_many give-you you",
  )

  expect in_ornate(glosses) == :confused(:bad_question)
}

test "a question's odd endings and unclear roles are met like any others" {
  expect in_ornate("me-to what-s give-you you") == :confused(:odd_word(sentence("what-s")[0]))
  phrase = each("what", "fish how_many", "how_many fish")
  expect in_ornate(each("me {phrase} give-you you", "me-to {phrase} give-me you"))
    == :confused(:unclear_roles)
}
