// Reads captions back as a player would, to check that each says just what the local heard and did.
// It shares no code with the captions.
import ./game { Game }
import ./journal { Attempt, Reaction }
import ./meaning { Answer, Color, Deed, Goods, Noun, Person, Question, Topic, Verb }
import ./playing
import ./progress { Outcome }
import ./story
import ./town { Errand, Place, Role, Scene }
import ./way_home

fn words_in(text: Str) -> List<Text> {
  text.lower_ascii().words().map(word => Text(word.trim_chars(ascii_set(".,:!?"))))
}

table count_named(word: Str) -> Int? {
  "a"     => 1
  "two"   => 2
  "three" => 3
  "four"  => 4
  else    => none
}

table verb_named(word: Str) -> Verb? {
  "hand" or "hands" => :give
  "take" or "takes" => :collect
  "hold" or "holds" => :show
  "fry" or "fries"  => :cook
  "tuck" or "tucks" => :lodge
  "row" or "rows"   => :ferry
  else              => none
}

// Lists every phrase like "two red fish".
fn goods_in(text: Str) -> List<Goods> {
  words = words_in(text)
  var found = List<Goods>()
  for at in 2..words.size {
    count = count_named(words[at - 2]) else continue
    noun = Noun.from_name(words[at].trim_suffix("s")) else continue
    color = Color.from_name(words[at - 1])
    if color is not none or words[at - 1] == "plain" { found.push(Goods { noun, count, color }) }
  }

  found
}

// `has_happened` is false of a deed that's only talked about.
data Reading { deed: Deed, has_happened: Bool }

// The doer is the last person who's named before the verb, and the other is the first after it.
fn read_deed(text: Str, speaker: [Str], hearer: [Str]) -> Reading {
  words = words_in(text)
  people = words.map(word => {
    if speaker.has(word) { return some(Person.speaker) }
    if hearer.has(word) { return some(Person.hearer) }
    if word is "cat" | "itself" { some(Person.cat) } else { none }
  })

  at = words.find_where(word => verb_named(word) is not none) else panic("no verb: {text}")
  [goods] = goods_in(text) else panic("not one kind of goods: {text}")
  deed = Deed {
    doer: people[..at].filter_map(person => person).last() else panic("no doer: {text}"),
    verb: verb_named(words[at]) else panic("it was just found"),
    other: people[at..].filter_map(person => person).first() else panic("no other: {text}"),
    goods,
    is_negated: words.has("wouldn't")
      or words.has("refuses")
      or (words.has("agrees") and words.has("won't")),
  }

  Reading { deed, has_happened: people[at - 1] is not none }
}

fn giving(deed: Deed) -> Deed {
  if deed.verb is :collect {
    Deed { ..deed, doer: deed.other, verb: :give, other: deed.doer }
  } else {
    deed
  }
}

fn all_goods() -> List<Goods> {
  var found = List<Goods>()
  for noun in Noun.all {
    for count in 1..=4 {
      found.push(Goods { noun, count })
      for color in Color.all { found.push(Goods { noun, count, color }) }
    }
  }

  found
}

fn deeds_with(goods: Goods) -> List<Deed> {
  var found = List<Deed>()
  for doer in Person.all {
    for other in Person.all {
      for verb in Verb.all {
        for is_negated in [false, true] {
          found.push(Deed { doer, verb, other, goods, is_negated })
        }
      }
    }
  }

  found
}

fn caption_of(played: Game, place: Place, reaction: Reaction) -> story.Caption {
  story.caption(played, :tried(Attempt { place, words: [], reaction }))
}

test "any goods read back from a mime, a jumble or a deed, and are the ones in the picture" {
  played = Game.new(1)
  for goods in all_goods() {
    deed = Deed { doer: :hearer, verb: :show, other: :speaker, goods }
    scene = Scene { place: :inn, visitor: :poet, speaker: :local, meaning: :naming(goods) }
    for caption in [
      caption_of(played, :inn, :named(goods)),
      caption_of(played, :inn, :replied(:goods(goods), :wrong)),
      caption_of(played, :inn, :acted(deed, :done)),
      story.caption(played, :asked(Errand { place: :inn, deed, kind: :question(:what) })),
      story.caption(played, :overheard(scene)),
    ] {
      expect goods_in(caption.action) == [goods] and caption.goods == goods
    }

    expect goods_in(caption_of(played, :inn, :confused(:jumbled(goods))).action) == [goods]
  }
}

test "any scene reads back as its deed, between the people in its heading" {
  played = Game.new(1)
  speaker = each(Role.all)
  for place in Place.all {
    for deed in deeds_with(Goods { noun: :egg, count: 3, color: :green }) {
      if deed.doer == deed.other { continue }
      scene = Scene { place, visitor: :poet, speaker, meaning: :deed(deed) }
      caption = story.caption(played, :overheard(scene))
      ["the", from, "to", "the", to] = words_in(caption.heading) else panic("{caption.heading}")
      expect (from == "poet") == (speaker is :visitor) and (to == "poet") == (speaker is :local)
      expect read_deed(caption.action, [from], [to])
        == Reading { deed, has_happened: not deed.is_negated }
    }
  }
}

test "any question reads back as the one that was heard, and its answer isn't told" (
  answer: Answer,
) {
  played = Game.new(1)
  (topic, phrase): (Topic, Str) = each(
    (:what, "what"),
    (:how_many(:lamp, none), "how many lamps"),
    (:how_many(:fish, :blue), "how many blue fish"),
    (:what_color(:ship, none), "what color of ship"),
    (:what_color(:coin, 3), "three coins of what color"),
  )

  for deed in deeds_with(Goods { noun: :egg }) {
    question = Question { act: deed.act(), topic }
    caption = caption_of(played, :inn, :questioned(question, answer))
    ("The innkeeper understands the question", some(rest)) =
      caption.action.cut(':') else panic("{caption.action}")
    (asked, some(" She answers:")) = rest.cut('?') else panic("{caption.action}")
    statement = asked.replace(phrase, "a plain egg").replace("won't", "wouldn't")
    expect read_deed(statement, ["you", "yourself"], ["she", "her", "herself"]).deed == deed
    expect caption == caption_of(played, :inn, :questioned(question, :noun(:bed)))
    expect caption.goods is none
  }
}

// What every form of sentence would come to, at every stall and at every stage of a voyage.
fn all_outcomes(played: Game) -> Set<(Place, Deed, Outcome)> {
  var outcomes = Set<(Place, Deed, Outcome)>(), so_far = copy played.progress
  while so_far.need is not :nothing {
    step = way_home.next_step(so_far)
    for place in Place.all {
      for goods in [step.meaning.goods(), Goods { noun: place.wares }] {
        for deed in deeds_with(goods) { outcomes.add((place, deed, so_far.judge(place, deed))) }
      }
    }

    so_far = way_home.after_step(so_far, played.grammar, step)
  }

  // Only an edited save has a full bag.
  shells = playing.request(:give, :speaker, Goods { noun: :shell, count: 2 })
  outcomes.add((:beach, shells, :refused(:bag_full)))
  outcomes
}

// What tells you which outcome it was.
fn telltale(outcome: Outcome) -> Text {
  match outcome {
    :done => ""
    :errand_done => "just what was wanted"
    :need_met(:supper) => "Supper at last"
    :need_met(:bed) => "You sleep till dawn"
    :need_met(_) => "You're going home"
    :refused(:pointless | :absurd) => "laughs"
    :refused(:cat_declines) => "washes its ears"
    :refused(:you_cannot) => "no way to"
    :refused(:you_lack) => "bag falls short"
    :refused(:bag_full) => "can't hold any more"
    :refused(:unwanted) => "won't take"
    :refused(:elsewhere(place)) => ", and points to the {place.name.replace("_", " ")}"
    :refused(:errand_first) => "one thing first"
    :refused(:too_hungry) => "stomach growl"
    :refused(:not_tired) => "it's morning"
    :refused(:no_cats) => "claw marks"
    :refused(:sails_tomorrow) => "tonight"
    :refused(:wrong_ship) => "isn't bound for home"
    :refused(:cat_left_behind) => "the cat wails"
  }
}

test "any outcome reads back as the deed that was heard, and says whether it happened and why" {
  played = Game.new(1)
  var telltales = Set<Text>()
  for (place, deed, outcome) in all_outcomes(played) {
    caption = caption_of(played, place, :acted(deed, outcome))
    ["you", "to", "the", local] = words_in(caption.heading) else panic("{caption.heading}")
    expect place.local.ends_with(local)

    hearer = [local[..], "he", "him", "himself", "she", "her", "herself"]
    reading = read_deed(caption.action, ["you", "yourself"], hearer)
    expect giving(reading.deed) == giving(deed)
    expect reading.has_happened == (outcome is not :refused(_) and not deed.is_negated)
    expect caption.action.contains(telltale(outcome))
    expect caption.action.contains("beams") == (outcome is :errand_done)
    telltales.add(telltale(outcome))
  }

  // That's all of them, with one for each of the seven stalls that you can be pointed to.
  expect telltales.size == 25
}
