import ./game { Game }
import ./glosses { like_english, sentence }
import ./hearing
import ./meaning { Act, Deed, Noun }
import ./playing { latest, latest_caption, read_sentence, request, say_at, watched }
import ./saves
import ./story

// Returns the answer as it's spelled, or "" if the question was understood and had none.
fn ask(edit played: Game, place: Place, text: Str) -> Text {
  played.walk_to(place)
  before = copy played.progress
  words = read_sentence(played, text)
  played.say(words)

  caption = latest_caption(played)
  expect caption.action.contains("understands the question") and caption.goods is none
  expect caption.action.ends_with("has no answer.") == (latest(played).answer() is none)
  expect played.progress == before
  played.lexicon.write(played.words_of(latest(played))[words.size..])
}

test "a local answers about their errand, and the caption doesn't translate that" {
  var played = watched(77)
  (question, answer) = each(
    ("kipi mei-al puo wai-ik", "loo"),
    ("kipi hika-wu wai puo-ik", "loo"),
    ("peo loo mei-al puo wai-ik", "wuhu"),
    ("peo loo mua-lu mei-al puo wai-ik", "wuhu"),
    ("loo huwi-lu mei-al puo wai-ik", "mua-lu"),
  )

  expect ask(edit played, :fish_stall, question) == answer
  action = latest_caption(played).action
  expect not action.contains("four") and action.contains("green") == question.contains("mua")
  expect action.contains("shell") == question.contains("loo")
}

test "comparing an answer shows the question that it answered" {
  var played = watched(77)
  _ = ask(edit played, :fish_stall, "peo loo mei-al puo wai-ik")
  expect played.entries_with(:stem(:number(4))).has(latest(played))
  expect latest_caption(played).action
    == "The fishwife understands the question: you will hand how many shells to her? She answers:"
}

test "a question that doesn't fit the errand is understood, and has no answer" {
  var played = watched(77)
  question = each(
    "peo lewa mei-al puo wai-ik",
    "peo loo helu-lu mei-al puo wai-ik",
    "vili loo huwi-lu mei-al puo wai-ik",
    "kipi mei-al-la puo wai-ik",
    "kipi lawi-al puo wai-ik",
    "kipi mei-al puo wiu-ik",
    "kipi mei-wu wai wiu-ik",
    "kipi mei-wu-la wai puo-ik",
    "peo lewa mei-wu wai puo-ik",
  )

  expect ask(edit played, :fish_stall, question) == ""
}

test "a local names their wares, unless those are beds or ships" {
  var played = watched(77)
  (place, wares): (Place, Str) =
    each((:fish_stall, "lewa"), (:beach, "loo"), (:bank, "voa"), (:inn, ""), (:pier, ""))
  expect ask(edit played, place, each("kipi mei-wu wai puo-ik", "kipi hika-al puo wai-ik")) == wares
  expect played.progress.bag == Game.new(77).progress.bag
}

test "the captain tells the color of the ship home, and nobody else does" {
  var played = watched(77)
  passenger = each("puo-ik", "wiu-ik")
  expect ask(edit played, :pier, "nohi huwi-lu have-wu wai {passenger}") == "mua-lu"
  expect not played.progress.cat_has_berth
  expect ask(edit played, :pier, "peo nohi have-wu wai {passenger}") == ""
  expect ask(edit played, :pier, "vili nohi huwi-lu have-wu wai {passenger}") == ""
  expect ask(edit played, :bank, "nohi huwi-lu have-wu wai {passenger}") == ""
}

test "an answer is a word that you've then met" {
  var played = Game.new(77)
  for _ in 0..8 { played.watch() }
  played.walk_to(:cookshop)
  expect not played.met.has(:stem(:noun(:fish)))
  expect ask(edit played, :cookshop, "kipi mei-al puo wai-ik") == "lewa"
  expect played.met.has(:stem(:noun(:fish)))
}

fn answer_in_english(played: Game, place: Place, glosses: Str) -> Answer? {
  :question(question) = hearing.hear(like_english, sentence(glosses)) else panic("{glosses}")
  answer_at(played.progress, place, question)
}

test "only the next errand is answered for, and one bed has no number" {
  var played = watched(77)
  expect answer_in_english(played, :inn, "me lodge-not cat what") is none
  playing.get_as_far_as(edit played, copy played.town.errands[4])
  expect answer_in_english(played, :inn, "me give you what") is none
  expect answer_in_english(played, :inn, "me lodge-not cat what") == :noun(:bed)
  expect answer_in_english(played, :inn, "me lodge-not cat how_many bed") is none
  expect answer_in_english(played, :inn, "me lodge cat what") is none
}

test "a secret errand is said with \"what\", and three answers tell its goods" {
  var (played, errand) = playing.voyage_with(:cookshop, :secret)
  wish = Question { act: Act { doer: :hearer, verb: :give, other: :speaker }, topic: :what }
  expect played.words_of(latest(played)) == played.grammar.speak_question(wish)
  expect latest_caption(played) == story.Caption {
    heading: "The cook, to you:",
    action: "He wants something of you, and waits to be asked about it.",
  }

  gift = Act { doer: :speaker, verb: :give, other: :hearer }
  topics: List<Topic> = [:what, :how_many(:fish, none), :what_color(:fish, none)]
  told = topics.filter_map(topic => {
    played.say(played.grammar.speak_question(Question { act: gift, topic }))
    latest(played).answer()
  })

  [:noun(noun), :number(count), :color(color, _)] = told else panic("{told}")
  say_at(edit played, :fish_stall, request(:give, :speaker, Goods { noun, count, color }))
  say_at(edit played, :cookshop, gift.on(Goods { noun, count, color }))
  expect not played.progress.errands.has(errand)
}

test "a secret errand's sentence doesn't depend on its goods" (deed: Deed, goods: Goods) {
  played = Game.new(1)
  errand = Errand { place: :inn, deed, kind: :secret }
  other = Errand { ..errand, deed: deed.act().on(goods) }
  expect played.words_of(:asked(other)) == played.words_of(:asked(errand))
}

test "a local's question is put again until you reply rightly, and they won't answer it for you" {
  var (played, errand) = playing.voyage_with(:cookshop, :question(:how_many))
  shown = errand.deed.goods
  caption = latest_caption(played)
  expect latest(played) == :asked(errand) and caption.goods == shown
  expect played.words_of(latest(played)) == played.grammar.speak_question(Question {
    act: Act { doer: :speaker, verb: :show, other: :hearer },
    topic: :how_many(shown.noun, none),
  })

  before = copy played.progress
  other_noun: Noun = if shown.noun is :shell { :fish } else { :shell }
  for (words, action) in [
    (sentence(if shown.count == 2 { "3" } else { "2" }), "The cook mimes t"),
    (played.grammar.speak(:naming(Goods { ..shown, noun: other_noun })), "not the answer"),
    (
      played.grammar.speak(:deed(request(:cook, :speaker, Goods { noun: :egg }))),
      "one thing first",
    ),
  ] {
    played.say(words)
    [.., said, :asked(again)] = played.journal else panic("the question wasn't put again")
    expect story.caption(played, said).action.contains(action) and again == errand
  }

  echo = request(:show, :speaker, shown)
  say_at(edit played, :cookshop, echo)
  played.say(played.grammar.speak_question(echo.question(:how_many)))
  expect latest_caption(played).action.ends_with("He has no answer.")
  expect played.progress == before

  if each(false, true) { played = saves.decode_complete(saves.encode(played)) }
  played.say(
    each(
      sentence("{shown.count}"),
      played.grammar.speak(:naming(Goods { ..shown, color: none })),
      played.grammar.speak(:naming(shown)),
    )
  )

  expect latest_caption(played).action.ends_with("that's the right answer!")
  expect played.progress.errand_at(:cookshop) is none and played.progress.bag == before.bag
  expect saves.decode_complete(saves.encode(played)) == played
}
