// What a local answers when you ask a question. You're its speaker, and the local is its hearer.
import ./meaning { Answer, Color, Goods, Question, Topic }
import ./progress { Progress, fulfills, as_giving, asks, passes, fulfillment_of }
import ./town { Errand, Place }

// Whether the answer is the part of the goods that was asked for, and all else that was said of
// them is so.
fn is_true_of(goods: Goods, topic: Topic, answer: Answer) -> Bool {
  match (topic, answer) {
    (:what, :noun(noun)) => noun == goods.noun
    (:how_many(noun, color), :number(number)) =>
      number == goods.count and noun == goods.noun and (color is none or color == goods.color)
    (:what_color(noun, number), :color(color, agrees_with)) => goods.color == color
      and noun == goods.noun
      and agrees_with == noun
      and (number is none or number == goods.count)
    else => false
  }
}

// Whether the answer is true of goods with which the question's deed would do the errand. Nobody
// answers their own question.
pub fn tells_of(errand: Errand, question: Question, answer: Answer) -> Bool {
  goods = errand.deed.goods
  errand.kind is not :question(_)
    and fulfills(question.act.on(goods), errand.deed)
    and is_true_of(goods, question.topic, answer)
}

// Whether it's true of the ship home or the local's wares, which is what was asked about.
pub fn is_no_secret(home: Color, place: Place, question: Question, answer: Answer) -> Bool {
  ship = question.act.on(Goods { noun: :ship, color: home })
  if place is :pier and (asks(ship, :ferry, :speaker) or asks(ship, :ferry, :cat)) {
    return question.topic is :what_color(_, _) and is_true_of(ship.goods, question.topic, answer)
  }

  place is not (:inn | :pier)
    and passes(question.act.on(Goods { noun: place.wares }), :hearer, :speaker)
    and question.topic is :what
    and answer == :noun(place.wares)
}

pub fn answer_at(so_far: Progress, place: Place, question: Question) -> Answer? {
  // Every answer is true, and none of these is kept from you.
  claim every answer: Answer {
    (result == answer)
      == (is_no_secret(so_far.home, place, question, answer)
        or (so_far.errand_at(place) is some(errand) and tells_of(errand, question, answer)))
  }

  Question { act, topic } = question
  if so_far.errand_at(place) is some(errand)
      and errand.kind is not :question(_)
      and as_giving(act.on(errand.deed.goods)) == as_giving(fulfillment_of(errand)) {
    return fill_in(topic, errand.deed.goods)
  }

  wares = Goods { noun: place.wares }
  request = as_giving(act.on(wares))
  if request.is_negated or request.doer is not :hearer { return none }
  match (request.verb, request.other, topic) {
    (:give, :speaker, :what) if meaning.makes_sense(:give, wares) => :noun(place.wares)
    (:ferry, :speaker | :cat, :what_color(:ship, none)) if place is :pier =>
      :color(so_far.home, :ship)
    else => none
  }
}

// Returns none unless all that the topic says of the goods is so.
fn fill_in(topic: Topic, goods: Goods) -> Answer? {
  match topic {
    :what => goods.answer(:what)
    :how_many(noun, color) if noun == goods.noun and (color else goods.color) == goods.color =>
      goods.answer(:how_many)
    :what_color(noun, number) if noun == goods.noun and (number else goods.count) == goods.count =>
      goods.answer(:what_color)
    else => none
  }
}
