// The terms in which claims state the port's rules. They're written apart from the code in
// progress.stet that they check, so that one slip can't change both.
part of progress

spec fn is_open(progress: Progress, place: Place) -> Bool {
  every errand in progress.errands { errand.place != place }
}

spec fn stock(progress: Progress, noun: Noun, color: Color?) -> Int {
  progress.bag.get(Item { noun, color }) else 0
}

spec fn has_goods(progress: Progress, goods: Goods) -> Bool {
  stock(progress, goods.noun, goods.color) >= goods.count
}

// How many of a sentence's goods go into your bag, or if it's negative, come out.
spec fn gain(before: Progress, place: Place, said: Deed, outcome: Outcome) -> Int {
  goods = said.goods
  if goods.noun is :bed | :ship { return 0 }

  // An open stall never runs out of its own wares, though a bag can only count to 2^56.
  if passes(said, :hearer, :speaker) and goods.noun == place.wares and is_open(before, place) {
    return if stock(before, goods.noun, goods.color) + goods.count <= 1 << 56 {
      goods.count
    } else {
      0
    }
  }

  // The cat takes anything that you have, and a local only what their errand is for.
  if passes(said, :speaker, :cat) and has_goods(before, goods) { return -goods.count }
  if passes(said, :speaker, :hearer) and outcome is :errand_done { -goods.count } else { 0 }
}

// Whether you asked the captain, on the morning that the ships sail, to take someone home.
spec fn books_passage(before: Progress, place: Place, said: Deed, passenger: Person) -> Bool {
  place is :pier
    and is_open(before, :pier)
    and before.need is :passage | :nothing
    and asks(said, :ferry, passenger)
    and said.goods == Goods { noun: :ship, count: 1, color: before.home }
}

// Whether you asked the right local for what you need next, once their errands were done.
spec fn meets_need(before: Progress, place: Place, said: Deed) -> Bool {
  is_open(before, place) and match before.need {
    :supper =>
      place is :cookshop and asks(said, :cook, :speaker) and said.goods.noun is :fish | :egg
    :bed => place is :inn
      and asks(said, :lodge, :speaker)
      and said.goods.noun is :bed
      and said.goods.count == 1
    :passage => books_passage(before, place, said, :speaker) and before.cat_has_berth
    :nothing => false
  }
}

// Whether the part that was asked about, and the noun if you said one, were heard as they are.
spec fn describes(grammar: Grammar, reply: Reply, shown: Goods, query: Query) -> Bool {
  match reply {
    :goods(named) => named.noun == shown.noun
      and (query is not :how_many or named.count == shown.count)
      and (query is not :what_color or named.color == shown.color)
    :lone(:number(number)) => query is :how_many and number == shown.count
    :lone(:color(color, class)) => query is :what_color
      and shown.color == color
      and if grammar.color_agrees { class == grammar.class_of(shown.noun) } else { true }
  }
}
