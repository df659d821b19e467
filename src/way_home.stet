// Proves that nothing you say can strand you, by giving a way home from wherever you've got to.
// The game itself never calls this.
import ./meaning { Deed, Goods, Person, Verb }
import ./progress { Progress }
import ./town { Errand, Place }

// Where to go, and what to say there.
pub data Step { place: Place, deed: Deed }

fn request(place: Place, verb: Verb, other: Person, goods: Goods) -> Step {
  Step { place, deed: Deed { doer: :hearer, verb, other, goods } }
}

// The errand that's nearest the beach, so every stall before it will serve you.
fn next_errand(so_far: Progress) -> Errand? {
  nearest = try so_far.errands.min_by(errand => Int(errand.place))
  so_far.errand_at(nearest.place)
}

fn is_ready_for(so_far: Progress, errand: Errand) -> Bool {
  goods = errand.deed.goods
  errand.deed.is_negated or so_far.held(progress.item_of(goods)) >= goods.count
}

pub fn next_step(so_far: Progress) -> Step {
  if next_errand(so_far) is some(errand) {
    goods = errand.deed.goods
    return if is_ready_for(so_far, errand) {
      Step { place: errand.place, deed: progress.reply_to(errand) }
    } else {
      request(town.seller_of(goods.noun), :give, :speaker, goods)
    }
  }

  match so_far.need {
    :supper => request(:cookshop, :cook, :speaker, Goods { noun: :egg })
    :bed => request(:inn, :lodge, :speaker, Goods { noun: :bed })
    :passage | :nothing => {
      passenger: Person = if so_far.cat_has_berth { :speaker } else { :cat }
      request(:pier, :ferry, passenger, Goods { noun: :ship, color: so_far.home })
    }
  }
}

// At most how many sentences you are from home: two for each errand, and four more.
pub spec fn sentences_left(so_far: Progress) -> Int {
  claim 0 <= result <= 2 * so_far.errands.size + 4

  needs = match so_far.need {
    :supper => 3
    :bed => 2
    :passage => 1
    :nothing => 0
  }

  fetched = if next_errand(so_far) is some(errand) and is_ready_for(so_far, errand) { 1 } else { 0 }
  2 * so_far.errands.size - fetched + needs + if so_far.cat_has_berth { 0 } else { 1 }
}

pub proof fn each_step_gets_nearer(so_far: Progress) {
  require so_far.need is not :nothing

  spec step = next_step(so_far)
  claim if so_far.after(step.place, step.deed) returns (next, _) {
    sentences_left(next) < sentences_left(so_far)
  }
}
