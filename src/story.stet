// Says in English what you see happen. It's all that you have to go on, so a scene's caption tells
// everything that its sentence means.
import ./game { Game }
import ./hearing { Confusion, Lone }
import ./journal { Attempt, Entry }
import ./meaning { Act, Count, Deed, Goods, Noun, Person, Query, Question, Topic, Verb }
import ./progress { Need, Outcome, Refusal, Verdict }
import ./town { Errand, Place, Scene }

// `goods` are what to draw beside it.
pub data Caption { heading: Text, action: Text, goods: Goods? = none }

// How to refer to someone: "she", "her" and "herself".
data Name { subject: Str, object: Str, reflexive: Str }

data Cast { speaker: Name, hearer: Name }

const you = Name { subject: "you", object: "you", reflexive: "yourself" }
const cat = Name { subject: "the cat", object: "the cat", reflexive: "itself" }

fn pronouns(place: Place) -> Name {
  match place {
    :fish_stall | :inn | :pier => Name { subject: "she", object: "her", reflexive: "herself" }
    :beach | :cookshop | :lamp_shop | :bank => Name {
      subject: "he",
      object: "him",
      reflexive: "himself",
    }
  }
}

fn titled(title: Str) -> Name {
  Name { subject: title, object: title, reflexive: "themself" }
}

fn Cast.name(self, person: Person) -> Name {
  match person {
    :speaker => @speaker
    :hearer => @hearer
    :cat => cat
  }
}

pub fn capitalized(text: Str) -> Text { "{text[..1].upper_ascii()}{text[1..]}" }

pub table count_word(count: Count) -> Str {
  1 => "a"
  2 => "two"
  3 => "three"
  4 => "four"
}

pub table query_words(query: Query) -> Str {
  :what       => "what"
  :how_many   => "how many"
  :what_color => "what color"
}

pub fn noun_word(noun: Noun, count: Int) -> Text {
  if count == 1 or noun is :fish { noun.name } else { "{noun.name}s" }
}

fn describe_goods(goods: Goods) -> Text {
  claim result.starts_with(["a ", "two ", "three ", "four "][goods.count - 1])
  claim result.contains(if goods.color is some(color) { color.name } else { "plain" })
  claim result.contains(goods.noun.name)

  "{count_word(goods.count)} {goods.color?.name else "plain"} {noun_word(goods.noun, goods.count)}"
}

fn describe_topic(topic: Topic) -> Text {
  match topic {
    :what => "what"
    :how_many(noun, none) => "how many {noun_word(noun, 2)}"
    :how_many(noun, some(color)) => "how many {color} {noun_word(noun, 2)}"
    :what_color(noun, none) => "what color of {noun}"
    :what_color(noun, some(count)) => "{count_word(count)} {noun_word(noun, count)} of what color"
  }
}

table describe_lone(lone: Lone) -> Str {
  :number(number)  => count_word(number)
  :color(color, _) => color.name
}

// Each verb's forms after "you" and after "she".
table verb_forms(verb: Verb) -> (Str, Str) {
  :give    => ("hand", "hands")
  :collect => ("take", "takes")
  :show    => ("hold", "holds")
  :cook    => ("fry", "fries")
  :lodge   => ("tuck", "tucks")
  :ferry   => ("row", "rows")
}

// What follows the verb, as in "two red fish to the sailor".
fn complement(act: Act, goods: Str, cast: Cast) -> Text {
  name = cast.name(act.other)
  other = if act.other == act.doer { name.reflexive } else { name.object }
  match act.verb {
    :give => "{goods} to {other}"
    :collect => "{goods} from {other}"
    :show => "up {goods} for {other} to see"
    :cook => "{goods} for {other}"
    :lodge => "{other} into {goods}"
    :ferry => "{other} out to {goods}"
  }
}

// As in "hand two red fish to the sailor".
fn infinitive(deed: Deed, cast: Cast) -> Text {
  "{verb_forms(deed.verb).0} {complement(deed.act(), describe_goods(deed.goods), cast)}"
}

fn describe_deed(deed: Deed, cast: Cast) -> Text {
  doer = cast.name(deed.doer)
  if deed.is_negated {
    return "{capitalized(doer.subject)} refuses to {infinitive(deed, cast)}."
  }

  verb = if doer == you { verb_forms(deed.verb).0 } else { verb_forms(deed.verb).1 }
  "{capitalized(doer.subject)} {verb} {complement(deed.act(), describe_goods(deed.goods), cast)}."
}

// As in "you will hand how many fish to her?"
fn describe_question(question: Question, cast: Cast) -> Text {
  act = question.act
  will = if act.is_negated { "won't" } else { "will" }
  rest = complement(act, describe_topic(question.topic), cast)
  "{cast.name(act.doer).subject} {will} {verb_forms(act.verb).0} {rest}?"
}

// The goods that a sentence was heard to be about, unless it's an errand, which you have to read.
// But a local holds up the goods that they ask about.
spec fn goods_heard(entry: Entry) -> Goods? {
  match entry {
    :overheard(scene) => scene.meaning.goods()
    :asked(errand) => if errand.kind is :question(_) { errand.deed.goods } else { none }
    :tried(attempt) | :crossed_out(attempt) => match attempt.reaction {
      :named(goods) | :replied(:goods(goods), _) | :confused(:jumbled(goods)) => goods
      :acted(deed, _) => deed.goods
      :mimed(_) | :replied(:lone(_), _) | :questioned(_, _) | :confused(_) => none
    }
  }
}

pub fn caption(played: Game, entry: Entry) -> Caption {
  claim if goods_heard(entry) is some(goods) { result.action.contains(describe_goods(goods)) }
  claim if result.goods is not none { result.goods == goods_heard(entry) }

  match entry {
    :overheard(scene) => scene_caption(scene)
    :asked(errand) => errand_caption(errand, is_done: not played.progress.errands.has(errand))
    :tried(attempt) | :crossed_out(attempt) => attempt_caption(played, attempt)
  }
}

fn errand_caption(errand: Errand, is_done: Bool) -> Caption {
  local = capitalized(pronouns(errand.place).subject)
  shown = describe_goods(errand.deed.goods)
  action: Text = match errand.kind {
    :question(_) if is_done => "{local} holds up {shown}. You've done this errand."
    :question(_) => "{local} holds up {shown}, and waits for your answer."
    _ if is_done => "You've done this errand."
    :secret => "{local} wants something of you, and waits to be asked about it."
    :plain if errand.deed.is_negated => "{local} wants your word on this, and waits."
    :plain => "{local} wants this of you, and waits."
  }

  goods: Goods? = if errand.kind is :question(_) { errand.deed.goods } else { none }
  Caption { heading: "{capitalized(errand.place.local)}, to you:", action, goods }
}

fn scene_caption(scene: Scene) -> Caption {
  (speaker, hearer) = match scene.speaker {
    :local => (scene.place.local, scene.visitor.title)
    :visitor => (scene.visitor.title, scene.place.local)
  }

  cast = Cast { speaker: titled(speaker), hearer: titled(hearer) }
  event = match scene.meaning {
    :naming(goods) => "{capitalized(speaker)} points at {describe_goods(goods)}."
    :deed(deed) => describe_deed(deed, cast)
  }

  action = match scene.query {
    some(query) =>
      "{event} {capitalized(speaker)} asks \"{query_words(query)}?\", and {hearer} answers:"
    none => event
  }

  Caption { heading: "{capitalized(speaker)}, to {hearer}:", action, goods: scene.meaning.goods() }
}

fn attempt_caption(played: Game, attempt: Attempt) -> Caption {
  local = capitalized(attempt.place.local)
  (action, goods): (Text, Goods?) = match attempt.reaction {
    :named(goods) => ("{local} nods, and mimes {describe_goods(goods)}.", goods)
    :mimed(lone) => ("{local} nods, and mimes {describe_lone(lone)}.", none)
    :acted(deed, outcome) => (describe_outcome(attempt.place, deed, outcome), deed.goods)
    :questioned(question, answer) =>
      (describe_asking(attempt.place, question, answer is not none), none)
    :replied(:goods(goods), verdict) =>
      ("{local} mimes {describe_goods(goods)}, {describe_verdict(verdict)}", goods)
    :replied(:lone(lone), verdict) =>
      ("{local} mimes {describe_lone(lone)}, {describe_verdict(verdict)}", none)
    :confused(confusion) => ("{local} {describe_confusion(played, confusion)}", none)
  }

  Caption { heading: "You, to {attempt.place.local}:", action, goods }
}

table describe_verdict(verdict: Verdict) -> Str {
  :right => "and beams: that's the right answer!"
  :wrong => "and frowns: that's not the answer."
}

// This isn't given the answer, which you have to read for yourself.
fn describe_asking(place: Place, question: Question, is_answered: Bool) -> Text {
  cast = Cast { speaker: you, hearer: pronouns(place) }
  heard = "{capitalized(place.local)} understands the question: {describe_question(question, cast)}"
  "{heard} {capitalized(cast.hearer.subject)} {if is_answered { "answers:" } else { "has no answer." }}"
}

fn describe_confusion(played: Game, confusion: Confusion) -> Text {
  match confusion {
    :odd_word(word) => "repeats \"{played.lexicon.write([word])}\", and winces at how it ends."
    :unclear_roles =>
      "follows most of it, but points from one of you to another: who does it to whom?"
    :jumbled(goods) => "frowns at the jumble, and catches only {describe_goods(goods)}."
    :nonsense => "shrugs, and makes nothing of it."
    :bad_question => "can tell that it's a question, but doesn't follow it."
  }
}

fn describe_outcome(place: Place, deed: Deed, outcome: Outcome) -> Text {
  local = capitalized(place.local)
  cast = Cast { speaker: you, hearer: pronouns(place) }
  event = if deed.is_negated {
    "{local} agrees that {cast.name(deed.doer).subject} won't {infinitive(deed, cast)}."
  } else {
    describe_deed(deed, Cast { speaker: you, hearer: titled(place.local) })
  }

  match outcome {
    :done => "{event}{cat_aside(progress.as_giving(deed))}"
    :errand_done => "{event} {capitalized(cast.hearer.subject)} beams: that's just what was wanted!"
    :need_met(need) => "{event} {relief(need)}"
    :refused(refusal) => "{local} {describe_refusal(refusal, deed, cast)}"
  }
}

fn cat_aside(deed: Deed) -> Str {
  if deed.other is not :cat or deed.is_negated { return "" }
  match deed.verb {
    :give | :collect | :cook => if deed.goods.noun is :fish | :egg {
      " Gone in a gulp."
    } else {
      " Splash."
    }
    :show | :lodge => " The cat yawns."
    :ferry => " It picks a berth, and comes back to wait for you."
  }
}

table relief(need: Need) -> Str {
  :supper              => "Supper at last! Now for a bed."
  :bed                 => "You sleep till dawn. The ships sail today!"
  :passage or :nothing => "The anchor comes up. You're going home!"
}

// Even a refusal shows what the local took you to mean, so that you can learn from it.
fn describe_refusal(refusal: Refusal, said: Deed, cast: Cast) -> Text {
  goods = describe_goods(said.goods)
  act = infinitive(progress.as_giving(said), cast)
  match refusal {
    :pointless | :absurd => {
      would = if said.is_negated { "wouldn't" } else { "would" }
      "laughs at the news that {cast.name(said.doer).subject} {would} {infinitive(said, cast)}."
    }
    :cat_declines => "waits for the cat to {act}. The cat washes its ears."
    :you_cannot => "waits for you to {act}, but you have no way to."
    :you_lack => "waits for you to {act}, but your bag falls short."
    :bag_full => "starts to {act}, but your bag can't hold any more."
    :unwanted => "won't take {goods} from you."
    :elsewhere(place) => "can't {act}, and points to the {place.title.lower_ascii()}."
    :errand_first => "won't {act} yet, and raises a finger: one thing first."
    :too_hungry => "starts to {act}, hears your stomach growl, and points to the cookshop."
    :not_tired => "would {act}, but it's morning, and the ships are sailing."
    :no_cats => "will never {act}, and shows you the claw marks."
    :sails_tomorrow => "won't {act} tonight, and mimes eating and sleeping."
    :wrong_ship => "starts to {act}. You wave frantically: that one isn't bound for home."
    :cat_left_behind =>
      "starts to {act}, but the cat wails. You can't leave until it has a passage too."
  }
}
