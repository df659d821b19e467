// How far you've got, and what a local does about a deed that you've put to them. You're the deed's
// speaker here, and the local is its hearer.
//
// This file has the game's code, and its two parts have what the claims on that code call.
part progress_spec, progress_plain

import json { Json }
import ./grammar { Grammar }
import ./hearing { Lone }
import ./meaning { Color, Deed, Goods, Noun, Person, Query, Verb }
import ./town { Errand, Place }

// What you need next.
pub type Need = supper | bed | passage | nothing

pub type Refusal =
  | pointless         // The doer and the other are the same person.
  | absurd            // The verb doesn't go with the goods.
  | cat_declines      // The cat takes no orders, and owns nothing.
  | you_cannot        // You have no stove, inn or boat.
  | you_lack          // The goods aren't in your bag.
  | unwanted          // The local has no use for your gift.
  | elsewhere(Place)  // That's the business of another stall.
  | errand_first
  | too_hungry
  | not_tired
  | no_cats
  | sails_tomorrow
  | wrong_ship
  | cat_left_behind
  | bag_full  // It couldn't count any more, which only an edited save can bring about.

pub type Outcome =
  | done  // It happens, or if it's negated, it's agreed that it won't.
  | errand_done
  | need_met(Need)
  | refused(Refusal)

// What you might say to a local's question.
pub type Reply = goods(Goods) | lone(Lone)

pub type Verdict = right | wrong

// A kind of thing in your bag.
pub data Item { noun: Noun, color: Color? }

pub fn item_of(goods: Goods) -> Item { Item { noun: goods.noun, color: goods.color } }

pub type Progress {
  pub readonly need: Need = :supper,
  pub readonly errands: List<Errand>,  // those that are still to do
  pub readonly bag: Map<Item, Size>,
  pub readonly cat_has_berth: Bool = false,
  pub readonly home: Color,
}
  claim every errand in @errands { errand.can_be_done() }

pub Progress is Json

// You start with one coin, which is no good here.
pub fn Progress.new(take errands: List<Errand>, home: Color) -> Progress {
  proved require every errand in errands { errand.can_be_done() }
  claim result.errands == old errands and result.home == home
  claim result.need is :supper and not result.cat_has_berth

  Progress { errands, bag: Map.of_pairs([(Item { noun: :coin, color: none }, 1)]), home }
}

pub fn Progress.errand_at(self, place: Place) -> Errand? {
  @errands.first_where(errand => errand.place == place)
}

pub fn Progress.held(self, item: Item) -> Size { @bag.get(item) else 0 }

fn Progress.has_room_for(self, goods: Goods) -> Bool {
  @held(item_of(goods)) <= Size.largest() - goods.count
}

// "I take it from you" comes to the same as "you give it to me".
pub fn as_giving(deed: Deed) -> Deed {
  if deed.verb is not :collect { return deed }
  Deed { ..deed, doer: deed.other, verb: :give, other: deed.doer }
}

table from_other_side(person: Person) -> Person {
  :speaker => :hearer
  :hearer  => :speaker
  :cat     => :cat
}

// What you'd say to carry out an errand: "you give me" becomes "I give you".
pub fn fulfillment_of(errand: Errand) -> Deed {
  asked = errand.deed
  Deed { ..asked, doer: from_other_side(asked.doer), other: from_other_side(asked.other) }
}

pub fn Progress.judge(self, place: Place, said: Deed) -> Outcome {
  deed = as_giving(said)
  is_errand = @errand_at(place) is some(errand)
    and errand.kind is not :question(_)
    and as_giving(fulfillment_of(errand)) == deed

  if deed.doer == deed.other { return :refused(:pointless) }
  if not meaning.makes_sense(deed.verb, deed.goods) { return :refused(:absurd) }
  if deed.is_negated {
    return if is_errand { :errand_done } else { :done }
  }

  match deed.doer {
    :cat => :refused(:cat_declines)
    :speaker => @judge_offer(deed, is_errand)
    :hearer => @judge_request(place, deed)
  }
}

fn Progress.judge_offer(self, deed: Deed, is_errand: Bool) -> Outcome {
  if deed.verb is :cook | :lodge | :ferry { return :refused(:you_cannot) }
  if @held(item_of(deed.goods)) < deed.goods.count { return :refused(:you_lack) }
  if is_errand { return :errand_done }
  if deed.verb is :give and deed.other is :hearer { :refused(:unwanted) } else { :done }
}

// Looking is free. Anything else has to wait for the local's errands, and is free from then on, so
// whatever you waste can be had again.
fn Progress.judge_request(self, place: Place, deed: Deed) -> Outcome {
  right_place: Place = if deed.verb is :cook { :cookshop } else { town.seller_of(deed.goods.noun) }
  if place != right_place { return :refused(:elsewhere(right_place)) }
  if deed.verb is :show { return :done }
  if @errand_at(place) is not none { return :refused(:errand_first) }

  match deed.verb {
    :give if deed.other is :speaker and not @has_room_for(deed.goods) => :refused(:bag_full)
    :give | :collect | :show => :done
    :cook => if deed.other is :speaker and @need is :supper { :need_met(:supper) } else { :done }
    :lodge => if deed.other is :cat { :refused(:no_cats) } else { @judge_lodging() }
    :ferry => @judge_passage(deed)
  }
}

fn Progress.judge_lodging(self) -> Outcome {
  match @need {
    :supper => :refused(:too_hungry)
    :bed => :need_met(:bed)
    :passage | :nothing => :refused(:not_tired)
  }
}

fn Progress.judge_passage(self, deed: Deed) -> Outcome {
  if @need is :supper | :bed { return :refused(:sails_tomorrow) }
  if deed.goods.color != @home { return :refused(:wrong_ship) }
  if deed.other is :cat { return :done }
  if @cat_has_berth { :need_met(:passage) } else { :refused(:cat_left_behind) }
}

table need_after(need: Need) -> Need {
  :supper              => :bed
  :bed                 => :passage
  :passage or :nothing => :nothing
}

pub fn Progress.respond(edit self, place: Place, said: Deed) -> Outcome {
  // Every deed gets a response, whatever is in your bag.
  claim never panics

  // Needs, the cat's berth, your bag and errands change just as the port's rules say.
  claim follows_rule_of_needs(old self, place, said, result, self)
  claim @cat_has_berth == (old @cat_has_berth or books_passage(old self, place, said, :cat))
  claim follows_rule_of_goods(old self, place, said, result, self)
  claim follows_rule_of_errands(old self, place, said, result, self)
  claim @home == old @home

  // A refusal costs nothing, and whatever you're told was done has happened.
  claim if result is :refused(_) {
    identical(self, old self)
  } else {
    has_happened(old self, place, said, result, self)
  }

  outcome = @judge(place, said)
  match outcome {
    :refused(_) => return outcome
    :need_met(need) => @need = need_after(need)
    :errand_done => {
      at = @errands.find_where(errand => errand.place == place)
      _ = @errands.remove(at else panic("an errand was just judged to be done here"))
    }
    :done => {}
  }

  deed = as_giving(said)
  if deed.is_negated { return outcome }
  if deed.verb is :ferry and deed.other is :cat { @cat_has_berth = true }
  if deed.verb is :give {
    item = item_of(deed.goods)
    if deed.other is :speaker { @bag[item] = @held(item) + deed.goods.count }
    if deed.doer is :speaker { @bag[item] = @held(item) - deed.goods.count }
  }

  outcome
}

fn is_right(grammar: Grammar, shown: Goods, query: Query, reply: Reply) -> Bool {
  match (query, reply) {
    (_, :goods(named)) => named.noun == shown.noun and named.answer(query) == shown.answer(query)
    (:how_many, :lone(:number(number))) => number == shown.count
    (:what_color, :lone(:color(color, class))) =>
      shown.color == color and (not grammar.color_agrees or class == grammar.class_of(shown.noun))
    else => false
  }
}

// Returns none unless the local's next errand is a question.
pub fn Progress.take_reply(edit self, grammar: Grammar, place: Place, reply: Reply) -> Verdict? {
  claim match (old @errands).first_where(errand => errand.place == place) {
    some(Errand { deed, kind: :question(query), .. }) => result is some(verdict)
      and (verdict is :right) == describes(grammar, reply, deed.goods, query)
    else => result is none
  }

  // A right reply does just that errand, and nothing else that you say this way changes anything.
  claim if result is some(:right) {
    (old @errands).find_where(errand => errand.place == place) is some(at)
      and @errands == (old @errands).without(at)
      and identical((@need, @bag, @cat_has_berth, @home), old (@need, @bag, @cat_has_berth, @home))
  } else {
    identical(self, old self)
  }

  at = try @errands.find_where(errand => errand.place == place)
  :question(query) = @errands[at].kind else return none
  if not is_right(grammar, @errands[at].deed.goods, query, reply) { return :wrong }
  _ = @errands.remove(at)
  :right
}
