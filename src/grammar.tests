import ./meaning { Deed }
import ./glosses { like_english, ornate, sentence }

const two_red_fish = Goods { noun: :fish, count: 2, color: :red }
const request = Deed { doer: :hearer, verb: :give, other: :speaker, goods: two_red_fish }

test "one meaning comes out differently in two grammars" {
  expect like_english.speak(:deed(request)) == sentence("you give me 2 red fish")
  expect ornate.speak(:deed(request)) == sentence("me-to fish-s red-moon 2 give-you you")
}

test "a refusal of one plain thing needs no number, color or plural" {
  refusal = Deed {
    doer: :speaker,
    verb: :collect,
    other: :hearer,
    goods: Goods { noun: :coin },
    is_negated: true,
  }

  expect like_english.speak(:deed(refusal)) == sentence("me collect-not you coin")
  expect ornate.speak(:deed(refusal)) == sentence("you-to coin collect-me-not me")
}

test "a color's ending follows the class of its noun" {
  expect ornate.speak(:naming(Goods { noun: :egg, color: :green })) == sentence("egg green-sun")
}

test "voyages use all 24 word orders and all 10 sets of inflections" {
  var orders = Set<(Order, Int)>(), inflections = Set<List<Bool>>()
  for seed in 0..500 {
    var rng = random.new(seed)
    made = Grammar.generate(edit rng)
    orders.add((made.order, made.goods_at))
    inflections.add([made.has_plural, made.marks_other, made.verb_agrees, made.color_agrees])
  }

  expect orders.size == 24 and inflections.size == 10
}

test "a question word goes where its answer would" {
  (topic, english, inflected): (Topic, Str, Str) = each(
    (:what, "what", "what"),
    (:how_many(:fish, :red), "how_many red fish", "fish-s red-moon how_many"),
    (:what_color(:egg, none), "what_color egg", "egg what_color-sun"),
    (:what_color(:fish, 3), "3 what_color fish", "fish-s what_color-moon 3"),
  )

  question = Question { act: request.act(), topic }
  expect like_english.speak_question(question) == sentence("you give me {english}")
  expect ornate.speak_question(question) == sentence("me-to {inflected} give-you you")
}
