// Proves that nothing you say can strand you, by giving a way home from wherever you've got to.
// The game itself never calls this.
import ./evidence
import ./game { Game }
import ./grammar { Grammar }
import ./journal { Entry }
import ./lexicon { Piece, has_piece, pieces_of }
import ./meaning { Deed, Goods, Meaning, Person, Verb }
import ./progress { Progress }
import ./town { Errand, Place, Scene }

// Where to go, and what to say there.
pub data Step { place: Place, meaning: Meaning }

fn request(place: Place, verb: Verb, other: Person, goods: Goods) -> Step {
  Step { place, meaning: :deed(Deed { doer: :hearer, verb, other, goods }) }
}

// The errand that's nearest the beach, so every stall before it will serve you.
fn next_errand(so_far: Progress) -> Errand? {
  nearest = try so_far.errands.min_by(errand => Int(errand.place))
  so_far.errand_at(nearest.place)
}

fn is_ready_for(so_far: Progress, errand: Errand) -> Bool {
  goods = errand.deed.goods
  errand.kind is :question(_)
    or errand.deed.is_negated
    or so_far.held(progress.item_of(goods)) >= goods.count
}

pub fn next_step(so_far: Progress) -> Step {
  if next_errand(so_far) is some(errand) {
    goods = errand.deed.goods
    return if errand.kind is :question(_) {
      Step { place: errand.place, meaning: :naming(goods) }
    } else if is_ready_for(so_far, errand) {
      Step { place: errand.place, meaning: :deed(progress.fulfillment_of(errand)) }
    } else {
      request(town.seller_of(goods.noun), :give, :speaker, goods)
    }
  }

  match so_far.need {
    :supper => request(:cookshop, :cook, :speaker, Goods { noun: :egg })
    :bed => request(:inn, :lodge, :speaker, Goods { noun: :bed })
    :passage | :nothing => {
      passenger: Person = if so_far.cat_has_berth { :speaker } else { :cat }
      request(:pier, :ferry, passenger, Goods { noun: :ship, color: so_far.home })
    }
  }
}

// At most how many sentences you are from home: two for each errand, and four more.
pub spec fn sentences_left(so_far: Progress) -> Int {
  claim 0 <= result <= 2 * so_far.errands.size + 4

  needs = match so_far.need {
    :supper => 3
    :bed => 2
    :passage => 1
    :nothing => 0
  }

  fetched = if next_errand(so_far) is some(errand) and is_ready_for(so_far, errand) { 1 } else { 0 }
  2 * so_far.errands.size - fetched + needs + if so_far.cat_has_berth { 0 } else { 1 }
}

pub fn after_step(so_far: Progress, grammar: Grammar, step: Step) -> Progress {
  match step.meaning {
    :naming(goods) => so_far.after_reply(grammar, step.place, :goods(goods)).0
    :deed(deed) => so_far.after(step.place, deed).0
  }
}

pub proof fn each_step_gets_nearer(so_far: Progress, grammar: Grammar) {
  require so_far.need is not :nothing
  claim if after_step(so_far, grammar, next_step(so_far)) returns next {
    sentences_left(next) < sentences_left(so_far)
  }
}

// Takes you home from any game, by walking, watching and saying only what you've met.
pub fn go_home(edit played: Game) {
  claim terminates
  claim played.progress.need is :nothing

  watch_everything(edit played)
  while played.progress.need is not :nothing {
    invariant has_seen(played, played.town.scenes)
    decreases sentences_left(played.progress)

    take_step(edit played)
  }
}

spec fn has_seen(played: Game, scenes: [Scene]) -> Bool {
  every scene in scenes { played.journal.has(:overheard(scene)) }
}

fn watch_everything(edit played: Game) {
  claim has_seen(played, played.town.scenes)

  scenes = copy played.town.scenes
  for at, scene in scenes {
    invariant played.town.scenes == scenes and has_seen(played, scenes[..at])

    watch_for(edit played, scene)
  }
}

fn watch_for(edit played: Game, scene: Scene) {
  proved require played.town.scenes.has(scene)
  claim terminates
  claim played.journal.has(:overheard(scene)) and identical(played.town, old played.town)
  claim every entry in old played.journal { played.journal.has(entry) }

  played.walk_to(scene.place)
  spec here = played.town.scenes_at(scene.place)
  spec at = here.find(scene) else 0
  while not played.journal.has(:overheard(scene)) {
    invariant played.place == scene.place and identical(played.town, old played.town)
    invariant every entry in old played.journal { played.journal.has(entry) }
    decreases if played.journal.has(:overheard(scene)) {
      0
    } else {
      turns_until(at, played.next_turn(), here.size)
    }

    played.watch()
  }
}

// At most how long a stall with `scenes` scenes takes to get from `turn` round to scene `at`.
spec fn turns_until(at: Int, turn: Int, scenes: Int) -> Int {
  if turn <= at {
    1 + at - turn
  } else if turn <= scenes {
    2 + at + scenes - turn
  } else {
    3 + 2 * scenes
  }
}

// Once you've watched every scene, you have the words and endings for whatever you want to say.
proof fn anything_can_be_said(played: Game, meaning: Meaning, piece: Piece) {
  require has_seen(played, played.town.scenes), has_piece(played.grammar.speak(meaning), piece)
  claim played.met.has(piece)

  spec meanings = town.meanings_of(played.town.scenes)
  evidence.scenes_have_the_pieces(played.grammar, meanings, meaning, piece)
  spec has_it = played.town.scenes.first_where(scene => {
    scene.query is none and has_piece(played.grammar.speak(scene.meaning), piece)
  })

  prove has_it is not none
  if has_it is some(scene) {
    prove played.journal.has(:overheard(scene))
    prove has_piece(Entry.overheard(scene).sentence(played.grammar), piece)
  }
}

fn take_step(edit played: Game) {
  proved require played.progress.need is not :nothing and has_seen(played, played.town.scenes)
  claim has_seen(played, played.town.scenes)
  claim sentences_left(played.progress) < sentences_left(old played.progress)

  step = next_step(played.progress)
  played.walk_to(step.place)
  words = played.grammar.speak(step.meaning)
  prove has_seen(played, played.town.scenes)
  prove every piece: Piece {
    if has_piece(words, piece) { played.met.has(piece) }
  } by {
    anything_can_be_said(played, step.meaning, piece)
  }

  // `say` would panic here, which the claims wouldn't cover. So they have to rule this return out.
  if words.is_empty() or not pieces_of(words).all(piece => played.met.has(piece)) { return }

  // The lemma only speaks of a call of `after_step` that has returned.
  _ = after_step(played.progress, played.grammar, step)
  proof each_step_gets_nearer(played.progress, played.grammar)
  played.say(words)
}
