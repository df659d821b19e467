// The townspeople, the scenes that can be watched at their stalls, and the errands that they set.
import random { Rng }
import ./evidence
import ./grammar { Grammar, moon_noun_count }
import ./meaning { Answer, Color, Count, Deed, Goods, Meaning, Noun, Person, Query, Question, Verb }

// These are in order along the quay.
pub table Place | title: Str   | local: Str      | wares: Noun {
  beach         | "Beach"      | "the child"     | :shell
  fish_stall    | "Fish stall" | "the fishwife"  | :fish
  cookshop      | "Cookshop"   | "the cook"      | :egg
  lamp_shop     | "Lamp shop"  | "the lampmaker" | :lamp
  inn           | "Inn"        | "the innkeeper" | :bed
  bank          | "Bank"       | "the banker"    | :coin
  pier          | "Pier"       | "the captain"   | :ship
}

pub table Visitor | title: Str {
  sailor          | "the sailor"
  priest          | "the priest"
  widow           | "the widow"
  porter          | "the porter"
  soldier         | "the soldier"
  poet            | "the poet"
}

pub type Role = local | visitor

// One of two people says something to the other, and then it visibly happens. If there's a `query`,
// the speaker asks that about the deed, and the other answers.
pub data Scene {
  place: Place,
  visitor: Visitor,
  speaker: Role,
  meaning: Meaning,
  query: Query? = none,
}
  where query is none
    or (meaning is :deed(deed) and query is some(asked) and deed.goods.answer(asked) is not none)

pub fn Scene.question(self) -> Question? {
  if @meaning is :deed(deed) { deed.question(try @query) } else { none }
}

pub fn Scene.answer(self) -> Answer? { @meaning.goods().answer(try @query) }

pub type ErrandKind =
  | plain
  | secret           // It's said with "what" for its goods.
  | question(Query)  // The local shows you the goods, and you only have to reply.

// A local asks for this before they'll serve you. They're the deed's speaker, and you its hearer.
pub data Errand { place: Place, deed: Deed, kind: ErrandKind = :plain }

// What the local says, unless it's just the deed.
pub fn Errand.question(self) -> Question? {
  match @kind {
    :plain => none
    :secret => @deed.question(:what)
    :question(query) => @deed.question(query)
  }
}

// Whether the errand is a question about goods that you're shown, or a promise that makes sense, or
// is to give or show goods that come from a stall nearer the beach. Then no two stalls can wait for
// each other.
pub fn Errand.can_be_done(self) -> Bool {
  Deed { doer, verb, other, goods, is_negated } = @deed
  if @kind is :question(query) {
    return (doer, verb, other, is_negated) is (:speaker, :show, :hearer, false)
      and goods.answer(query) is not none
  }

  if doer == other or not meaning.makes_sense(verb, goods) { return false }
  if is_negated { return true }

  (doer, verb, other) is (:hearer, :give | :show, _) | (_, :collect, :hearer)
    and goods.noun is not (:bed | :ship)
    and Int(seller_of(goods.noun)) < Int(@place)
}

// Ships with sails of the `home` color go to your own country.
pub data Town { scenes: List<Scene>, errands: List<Errand>, home: Color }
  where Place.all.all(place => scenes.any(scene => scene.place == place)), "a stall has no scenes"

// How much is said of some goods, besides what they are.
type Detail = bare | counted | colored | full | random

type Line = names(Detail) | says(Person, Verb, Person) | denies(Person, Verb, Person)
type Cue = (Role, Line, Noun)

// Nobody here asks to be cooked for, lodged or ferried, so you have to make those sentences up.
fn script(place: Place) -> List<Cue> {
  match place {
    :beach => [
      (:local, :names(:bare), :shell),
      (:local, :names(:colored), :shell),
      (:local, :names(:counted), :shell),
      (:local, :names(:full), :shell),
      (:visitor, :says(:hearer, :give, :speaker), :shell),
      (:local, :says(:speaker, :give, :cat), :shell),
      (:visitor, :says(:hearer, :show, :cat), :shell),
    ]
    :fish_stall => [
      (:local, :names(:full), :fish),
      (:local, :says(:speaker, :give, :hearer), :fish),
      (:visitor, :says(:speaker, :give, :hearer), :shell),
      (:local, :denies(:speaker, :collect, :hearer), :coin),
      (:local, :says(:cat, :collect, :speaker), :fish),
      (:visitor, :says(:hearer, :give, :speaker), :fish),
    ]
    :cookshop => [
      (:local, :names(:full), :egg),
      (:local, :says(:speaker, :collect, :hearer), :fish),
      (:local, :says(:speaker, :cook, :hearer), :egg),
      (:visitor, :says(:hearer, :cook, :cat), :fish),
      (:local, :denies(:speaker, :cook, :cat), :egg),
    ]
    :lamp_shop => [
      (:local, :names(:full), :lamp),
      (:visitor, :says(:hearer, :show, :speaker), :lamp),
      (:local, :denies(:speaker, :give, :hearer), :lamp),
      (:local, :says(:speaker, :give, :cat), :fish),
      (:visitor, :says(:cat, :show, :hearer), :shell),
    ]
    :inn => [
      (:local, :names(:full), :bed),
      (:visitor, :says(:speaker, :give, :hearer), :lamp),
      (:local, :says(:speaker, :lodge, :hearer), :bed),
      (:visitor, :says(:speaker, :lodge, :cat), :bed),
      (:local, :denies(:speaker, :lodge, :cat), :bed),
    ]
    :bank => [
      (:local, :names(:full), :coin),
      (:visitor, :says(:speaker, :show, :hearer), :egg),
      (:visitor, :says(:speaker, :collect, :hearer), :coin),
      (:local, :says(:cat, :collect, :hearer), :coin),
      (:visitor, :denies(:cat, :give, :speaker), :coin),
    ]
    :pier => [
      (:local, :names(:full), :ship),
      (:visitor, :says(:hearer, :collect, :speaker), :coin),
      (:local, :says(:speaker, :ferry, :hearer), :ship),
      (:local, :denies(:speaker, :ferry, :hearer), :ship),
      (:local, :says(:speaker, :ferry, :cat), :ship),
    ]
  }
}

fn draw_color(edit rng: Rng) -> Color { Color.all[rng.below(Color.all.size)] }

fn draw_goods(edit rng: Rng, noun: Noun, detail: Detail) -> Goods {
  is_counted = detail is :counted | :full or (detail is :random and rng.chance(0.6))
  is_colored = detail is :colored | :full or (detail is :random and rng.chance(0.6))
  count: Count = if is_counted { 2 + rng.below(3) } else { 1 }
  Goods { noun, count, color: if is_colored { draw_color(edit rng) } else { none } }
}

fn draw_meaning(edit rng: Rng, line: Line, noun: Noun) -> Meaning {
  match line {
    :names(detail) => :naming(draw_goods(edit rng, noun, detail))
    :says(doer, verb, other) | :denies(doer, verb, other) => {
      // Nobody sleeps in two beds, or sails on two ships.
      goods = draw_goods(edit rng, noun, if noun is :bed | :ship { :colored } else { :random })
      :deed(Deed { doer, verb, other, goods, is_negated: line is :denies(_, _, _) })
    }
  }
}

fn draw_scenes(edit rng: Rng) -> List<Scene> {
  var scenes = List<Scene>()
  for place in Place.all {
    for (speaker, line, noun) in script(place) {
      visitor = Visitor.all[rng.below(Visitor.all.size)]
      scenes.push(Scene { place, visitor, speaker, meaning: draw_meaning(edit rng, line, noun) })
    }
  }

  scenes
}

// Who asks what at which stall, about which deed, and how much there is to tell of its goods. None
// is about an errand or a ship, so no answer can be taken for one that you need.
const question_script: List<(Place, Role, Query, (Person, Verb, Person), Noun, Detail)> = [
  (:beach, :local, :what, (:speaker, :show, :hearer), :shell, :full),
  (:beach, :visitor, :how_many, (:hearer, :give, :speaker), :shell, :counted),
  (:fish_stall, :visitor, :what, (:hearer, :give, :speaker), :fish, :bare),
  (:fish_stall, :local, :what_color, (:speaker, :give, :cat), :fish, :full),
  (:lamp_shop, :local, :how_many, (:speaker, :give, :hearer), :lamp, :full),
  (:inn, :local, :what_color, (:speaker, :lodge, :hearer), :bed, :colored),
]

fn draw_question_scenes(edit rng: Rng) -> List<Scene> {
  claim every query in Query.all { result.count(scene => scene.query == query) == 2 }
  claim every scene in result { scene.query is not none }

  var scenes = List<Scene>()
  for (place, speaker, query, (doer, verb, other), noun, detail) in question_script {
    visitor = Visitor.all[rng.below(Visitor.all.size)]
    deed = Deed { doer, verb, other, goods: draw_goods(edit rng, noun, detail) }
    scenes.push(Scene { place, visitor, speaker, meaning: :deed(deed), query })
  }

  scenes
}

fn draw_errands(edit rng: Rng) -> List<Errand> {
  claim every errand in result { errand.can_be_done() and errand.kind is :plain }

  no_cats_in_bed = Deed {
    doer: :hearer,
    verb: :lodge,
    other: :cat,
    goods: draw_goods(edit rng, :bed, :colored),
    is_negated: true,
  }

  [
    draw_errand(edit rng, :fish_stall, :hearer, :give, :speaker, :shell),
    draw_errand(edit rng, :cookshop, :hearer, :give, :speaker, :fish),
    draw_errand(edit rng, :lamp_shop, :hearer, :give, :cat, :fish),
    draw_errand(edit rng, :inn, :hearer, :give, :speaker, :lamp),
    Errand { place: :inn, deed: no_cats_in_bed },
    draw_errand(edit rng, :bank, :hearer, :show, :speaker, :egg),
    draw_errand(edit rng, :pier, :speaker, :collect, :hearer, :coin),
  ]
}

fn draw_errand(
  edit rng: Rng,
  place: Place,
  doer: Person,
  verb: Verb,
  other: Person,
  noun: Noun,
) -> Errand {
  Errand { place, deed: Deed { doer, verb, other, goods: draw_goods(edit rng, noun, :full) } }
}

// The fishwife's errand is the first, and shows how they go. A promise has no goods to fetch.
fn keep_secrets(edit rng: Rng, errands: [Errand]) -> List<Errand> {
  proved require every errand in errands { errand.can_be_done() and errand.kind is :plain }
  claim every errand in result { errand.can_be_done() }

  open = errands.filter(errand => errand.place is not :fish_stall and not errand.deed.is_negated)
  secrets = rng.sample(open, 2)
  errands.map(errand => if secrets.has(errand) {
    Errand { ..errand, kind: :secret }
  } else {
    errand
  })
}

// A local never holds up their own wares, since they'd tell you the word for those.
fn draw_questions(edit rng: Rng) -> List<Errand> {
  claim every errand in result { errand.can_be_done() }

  places = rng.sample(Place.all.filter(place => place is not :beach), Query.all.size)
  var errands = List<Errand>()
  for at, query in Query.all {
    place = places[at]
    nouns = Noun.all.filter(noun => noun is not (:bed | :ship) and noun != place.wares)
    goods = draw_goods(edit rng, nouns[rng.below(nouns.size)], :full)
    deed = Deed { doer: :speaker, verb: :show, other: :hearer, goods }
    errands.push(Errand { place, deed, kind: :question(query) })
  }

  errands
}

// Scenes are drawn again and again until they give the whole language away.
pub fn Town.generate(edit rng: Rng, grammar: Grammar) -> Town {
  // With a class of one noun or none, no scenes might tell its ending from everything else.
  require Set.of(grammar.moon_nouns).size == moon_noun_count
  claim evidence.is_deducible(grammar, meanings_of(result.scenes))
  claim every query in Query.all { result.shows(query) }
  claim every errand in result.errands { errand.can_be_done() }

  errands = draw_errands(edit rng)
  home = draw_color(edit rng)
  var scenes = draw_scenes(edit rng)
  while not evidence.is_deducible(grammar, meanings_of(scenes)) { scenes = draw_scenes(edit rng) }

  // All that has to do with questions is drawn last, so that a number gives the rest as it always
  // has.
  scenes.append(draw_question_scenes(edit rng))
  Town { scenes, errands: keep_secrets(edit rng, errands) + draw_questions(edit rng), home }
}

// What's said outright. A question has only some of its deed's words.
pub fn meanings_of(scenes: [Scene]) -> List<Meaning> {
  scenes.filter(scene => scene.query is none).map(scene => scene.meaning)
}

// No other word turns up in just the scenes of one kind of question, since each is in a statement.
pub fn Town.shows(self, query: Query) -> Bool { @scenes.count(scene => scene.query == query) >= 2 }

pub fn Town.has_questions(self) -> Bool {
  @scenes.any(scene => scene.query is not none) or @errands.any(errand => errand.kind is not :plain)
}

pub fn Town.scenes_at(self, place: Place) -> List<Scene> {
  @scenes.filter(scene => scene.place == place)
}

pub table seller_of(noun: Noun) -> Place {
  :shell => :beach
  :fish  => :fish_stall
  :egg   => :cookshop
  :lamp  => :lamp_shop
  :bed   => :inn
  :coin  => :bank
  :ship  => :pier
}
