// The terms in which claims state the port's rules. They're written apart from the code in
// progress.stet that they check, so that one slip can't change both.
part of progress

spec fn is_open(progress: Progress, place: Place) -> Bool {
  every errand in progress.errands { errand.place != place }
}

spec fn stock(progress: Progress, noun: Noun, color: Color?) -> Int {
  progress.bag.get(Item { noun, color }) else 0
}

spec fn has_goods(progress: Progress, goods: Goods) -> Bool {
  stock(progress, goods.noun, goods.color) >= goods.count
}

// How many of a sentence's goods go into your bag, or if it's negative, come out.
spec fn gain(before: Progress, place: Place, said: Deed, outcome: Outcome) -> Int {
  goods = said.goods
  if goods.noun is :bed | :ship { return 0 }

  // An open stall never runs out of its own wares, though a bag can only count to 2^56.
  if passes(said, :hearer, :speaker) and goods.noun == place.wares and is_open(before, place) {
    return if stock(before, goods.noun, goods.color) + goods.count <= 1 << 56 {
      goods.count
    } else {
      0
    }
  }

  // The cat takes anything that you have, and a local only what their errand is for.
  if passes(said, :speaker, :cat) and has_goods(before, goods) { return -goods.count }
  if passes(said, :speaker, :hearer) and outcome is :errand_done { -goods.count } else { 0 }
}

// Whether you asked the captain, on the morning that the ships sail, to take someone home.
spec fn books_passage(before: Progress, place: Place, said: Deed, passenger: Person) -> Bool {
  place is :pier
    and is_open(before, :pier)
    and before.need is :passage | :nothing
    and asks(said, :ferry, passenger)
    and said.goods == Goods { noun: :ship, count: 1, color: before.home }
}

// Whether you asked the right local for what you need next, once their errands were done.
spec fn meets_need(before: Progress, place: Place, said: Deed) -> Bool {
  is_open(before, place) and match before.need {
    :supper =>
      place is :cookshop and asks(said, :cook, :speaker) and said.goods.noun is :fish | :egg
    :bed => place is :inn
      and asks(said, :lodge, :speaker)
      and said.goods.noun is :bed
      and said.goods.count == 1
    :passage => books_passage(before, place, said, :speaker) and before.cat_has_berth
    :nothing => false
  }
}

// Each need is met in its turn, just when you ask for it rightly, and the outcome says so.
spec fn follows_rule_of_needs(
  before: Progress,
  place: Place,
  said: Deed,
  outcome: Outcome,
  after: Progress,
) -> Bool {
  if meets_need(before, place, said) {
    outcome == :need_met(before.need)
      and (before.need, after.need) is (:supper, :bed) | (:bed, :passage) | (:passage, :nothing)
  } else {
    after.need == before.need
      and (outcome is not :need_met(_) or (after.need, outcome) is (:nothing, :need_met(:passage)))
  }
}

// Just the goods that you named change hands, and just as many.
spec fn follows_rule_of_goods(
  before: Progress,
  place: Place,
  said: Deed,
  outcome: Outcome,
  after: Progress,
) -> Bool {
  every item: Item {
    is_named = item.noun == said.goods.noun and item.color == said.goods.color
    stock(after, item.noun, item.color) - stock(before, item.noun, item.color)
      == if is_named { gain(before, place, said, outcome) } else { 0 }
  }
}

// Whether you said what the errand asks for, as giving or as taking, with its goods in your bag
// unless it's a promise. No deed is a reply to a question.
spec fn does_errand(before: Progress, said: Deed, errand: Errand) -> Bool {
  errand.kind is not :question(_)
    and fulfills(said, errand.deed)
    and (said.is_negated or has_goods(before, said.goods))
}

// The local's next errand is done just when you do it there, and no other errand goes with it.
spec fn follows_rule_of_errands(
  before: Progress,
  place: Place,
  said: Deed,
  outcome: Outcome,
  after: Progress,
) -> Bool {
  if before.errands.find_where(errand => errand.place == place) is some(at)
      and does_errand(before, said, before.errands[at]) {
    outcome is :errand_done and after.errands == before.errands.without(at)
  } else {
    outcome is not :errand_done and after.errands == before.errands
  }
}

// Nobody is seen to hand over goods that then don't move, or to row the cat out to a berth that it
// doesn't get.
spec fn has_happened(
  before: Progress,
  place: Place,
  said: Deed,
  outcome: Outcome,
  after: Progress,
) -> Bool {
  moves_goods = passes(said, :hearer, :speaker)
    or passes(said, :speaker, :hearer)
    or passes(said, :speaker, :cat)
  (gain(before, place, said, outcome) != 0) == moves_goods
    and not passes(said, :cat, :speaker)
    and (after.cat_has_berth or not asks(said, :ferry, :cat))
}

// Whether the part that was asked about, and the noun if you said one, were heard as they are.
spec fn describes(grammar: Grammar, reply: Reply, shown: Goods, query: Query) -> Bool {
  match reply {
    :goods(named) => named.noun == shown.noun
      and (query is not :how_many or named.count == shown.count)
      and (query is not :what_color or named.color == shown.color)
    :lone(:number(number)) => query is :how_many and number == shown.count
    :lone(:color(color, class)) => query is :what_color
      and shown.color == color
      and if grammar.color_agrees { class == grammar.class_of(shown.noun) } else { true }
  }
}
