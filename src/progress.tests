import random
import ./glosses { like_english, ornate, sentence }
import ./hearing
import ./town { Town }

fn deed_for(glosses: Str) -> Deed {
  heard = hearing.hear(like_english, sentence(glosses))
  :understood(:deed(deed)) = heard else panic("{glosses} isn't a deed")
  deed
}

fn Progress.say(edit self, place: Place, glosses: Str) -> Outcome {
  @respond(place, deed_for(glosses))
}

// The fishwife wants shells, and home is where the blue ship goes.
fn newcomer() -> Progress {
  Progress.new([Errand { place: :fish_stall, deed: deed_for("you give me 2 red shell") }], :blue)
}

const red_shell = Item { noun: :shell, color: :red }

test "an errand opens a stall" {
  var you = newcomer()
  expect you.say(:fish_stall, "you give me fish") == :refused(:errand_first)
  expect you.say(:fish_stall, "me give you 2 red shell") == :refused(:you_lack)
  expect you.say(:beach, each("you give me 3 red shell", "me collect you 3 red shell")) == :done
  expect you.say(:fish_stall, "me give you 3 red shell") == :refused(:unwanted)
  expect you.held(red_shell) == 3

  payment = each("me give you 2 red shell", "you collect me 2 red shell")
  expect you.say(:fish_stall, payment) == :errand_done and you.held(red_shell) == 1
  expect you.say(:fish_stall, "you give me fish") == :done
  expect you.held(Item { noun: :fish, color: none }) == 1
}

test "repeating an errand word for word asks for the opposite" {
  var you = newcomer()
  expect you.say(:fish_stall, "you give me 2 red shell") == :refused(:elsewhere(:beach))
}

test "a promise takes its own sentence, said to the local who wants it" {
  promise = Errand { place: :inn, deed: deed_for("you lodge-not cat red bed") }
  var you = Progress.new([promise], :blue)
  near_miss = each(
    "you lodge-not cat red bed",
    "me lodge-not you red bed",
    "me show-not cat red bed",
    "me lodge-not cat blue bed",
    "me lodge-not cat bed",
    "me give-not you coin",
  )

  expect you.say(:inn, near_miss) == :done
  expect you.say(:inn, "me lodge cat red bed") == :refused(:you_cannot)
  expect you.say(:bank, "me lodge-not cat red bed") == :done and you.errands == [promise]
  expect you.say(:inn, "me lodge-not cat red bed") == :errand_done and you.errands.is_empty()
}

test "showing keeps the goods, and the cat keeps what it's given" {
  var you = newcomer()
  _ = you.say(:beach, "you give me 2 red shell")
  expect you.say(:inn, "me show you 2 red shell") == :done and you.held(red_shell) == 2
  expect you.say(:inn, "me give cat red shell") == :done and you.held(red_shell) == 1
  expect you.say(:inn, "me collect cat red shell") == :refused(:cat_declines)
}

test "a bag fills up to the most that it can count, and can then only be emptied" {
  var you = Progress { ..newcomer(), bag: Map.of_pairs([(red_shell, Size.largest() - 2)]) }
  too_many = each("you give me 3 red shell", "me collect you 3 red shell")
  expect you.say(:beach, too_many) == :refused(:bag_full)
  expect you.say(:beach, "you give me 2 red shell") == :done
  expect you.held(red_shell) == Size.largest()

  for other in ["you give me shell", "you give cat red shell", "you show me red shell"] {
    expect you.say(:beach, other) == :done
  }

  expect you.say(:fish_stall, "me give you 2 red shell") == :errand_done
}

test "a local shows their wares before their errand is done" {
  var you = newcomer()
  expect you.say(:fish_stall, "you show me 2 fish") == :done and you == newcomer()
}

test "a negated sentence moves nothing" {
  var you = newcomer()
  expect you.say(:beach, "you give-not me red shell") == :done
  expect you.say(:cookshop, "you cook-not me egg") == :done and you == newcomer()
}

test "a sentence that can't be acted on is refused for its own reason" {
  var you = newcomer()
  expect you.say(:beach, "me give me coin") == :refused(:pointless)
  expect you.say(:cookshop, "you cook me lamp") == :refused(:absurd)
  expect you.say(:inn, "you lodge me 2 bed") == :refused(:absurd)
  expect you.say(:pier, "me ferry you ship") == :refused(:you_cannot)
  expect you.say(:fish_stall, "you cook me fish") == :refused(:elsewhere(:cookshop))
  expect you.say(:fish_stall, "me give you coin") == :refused(:unwanted)
}

test "supper comes first, then a bed, then the right ship for both of you" {
  var you = newcomer()
  expect you.say(:inn, "you lodge me bed") == :refused(:too_hungry)
  expect you.say(:cookshop, "you cook cat egg") == :done and you.need is :supper
  expect you.say(:cookshop, "you cook me 2 green egg") == :need_met(:supper)
  expect you.say(:pier, "you ferry me blue ship") == :refused(:sails_tomorrow)
  expect you.say(:inn, "you lodge cat bed") == :refused(:no_cats)
  expect you.say(:inn, "you lodge me bed") == :need_met(:bed)
  expect you.say(:inn, "you lodge me bed") == :refused(:not_tired)
  expect you.say(:pier, "you ferry cat red ship") == :refused(:wrong_ship)
  expect you.say(:pier, "you ferry me blue ship") == :refused(:cat_left_behind)
  expect you.say(:pier, "you ferry cat blue ship") == :done
  expect you.say(:pier, "you ferry me ship") == :refused(:wrong_ship)
  expect you.say(:pier, "you ferry me blue ship") == :need_met(:passage) and you.need is :nothing
}

// Takes the next step toward home, by asking for what it needs as if the bag were empty.
fn Progress.advance(edit self) {
  if @errands.min_by(errand => Int(errand.place)) is some(errand) {
    goods = errand.deed.goods
    if errand.kind is :question(_) {
      expect @take_reply(like_english, errand.place, :goods(goods)) == :right
      return
    }

    _ = @respond(town.seller_of(goods.noun), Deed {
      doer: :hearer,
      verb: :give,
      other: :speaker,
      goods,
    })

    expect @respond(errand.place, fulfillment_of(errand)) == :errand_done
    return
  }

  _ = @say(:cookshop, "you cook me egg")
  _ = @say(:inn, "you lodge me bed")
  _ = @say(:pier, "you ferry cat {@home} ship")
  _ = @say(:pier, "you ferry me {@home} ship")
}

type Step = advance | say(Place, Deed) | feed_cat_everything

test "whatever you've said, you can still get home" (seed: Int, steps: List<Step>) {
  var rng = random.new(seed)
  port = Town.generate(edit rng, like_english)
  var you = Progress.new(port.errands, port.home)
  for step in steps {
    match step {
      :advance => you.advance()
      :say(place, deed) => _ = you.respond(place, deed)
      :feed_cat_everything => for item in you.bag.keys() {
        goods = Goods { noun: item.noun, color: item.color }
        gift = Deed { doer: :speaker, verb: :give, other: :cat, goods }
        while you.held(item) > 0 { expect you.respond(:beach, gift) == :done }
      }
    }
  }

  for _ in 0..=port.errands.size { you.advance() }
  expect you.need is :nothing
}

test "a reply is right if what was asked, and any noun, is heard as it is" {
  (query, said, verdict): (Query, Str, Verdict) = each(
    (:what, "fish", :right),
    (:what, "fish-s blue-moon 2", :right),
    (:what, "egg-s red-sun 3", :wrong),
    (:what, "3", :wrong),
    (:how_many, "3", :right),
    (:how_many, "fish-s 3", :right),
    (:how_many, "fish-s blue-moon 3", :right),
    (:how_many, "2", :wrong),
    (:how_many, "fish 3", :wrong),
    (:how_many, "3 fish-s", :wrong),
    (:how_many, "egg-s 3", :wrong),
    (:how_many, "red-moon", :wrong),
    (:what_color, "red-moon", :right),
    (:what_color, "fish red-moon", :right),
    (:what_color, "red-sun", :wrong),
    (:what_color, "blue-moon", :wrong),
    (:what_color, "fish red-sun", :wrong),
    (:what_color, "coin red-moon", :wrong),
    (:what_color, "fish", :wrong),
  )

  reply: Reply = match hearing.hear(ornate, sentence(said)) {
    :understood(:naming(goods)) => :goods(goods)
    :lone(lone) => :lone(lone)
    else => panic("{said} isn't a reply")
  }

  errand = Errand { place: :inn, deed: deed_for("me show you 3 red fish"), kind: :question(query) }
  var you = Progress.new([errand], :blue)
  expect you.take_reply(ornate, :bank, reply) is none
  expect you.take_reply(ornate, :inn, reply) == verdict
  expect you.errands.is_empty() == (verdict is :right)
}
