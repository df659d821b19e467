import ./game { Game }
import ./glosses { like_english, ornate }

fn town_for(seed: Int) -> Town {
  var rng = random.new(seed)
  Town.generate(edit rng, like_english)
}

// Checks the scenes of one town, after `change` has edited or dropped each of them.
fn is_deducible_after(change: fn(Meaning) -> Meaning?) -> Bool {
  evidence.is_deducible(like_english, meanings_of(town_for(1).scenes).filter_map(change))
}

test "a town is found for every grammar" (seed: Int) {
  var rng = random.new(seed)
  grammar = Grammar.generate(edit rng)
  town = Town.generate(edit rng, grammar)
  expect town.scenes.size == 44 and town.errands.size == 10
}

test "scenes that never use a word aren't enough" {
  expect is_deducible_after(scene => scene)
  expect not is_deducible_after(scene => if scene.goods().count == 3 { none } else { scene })
}

test "scenes have to show just the endings that the language has" {
  // Nothing is done by the cat here, which only matters where the verb has an ending for that.
  scenes =
    meanings_of(town_for(1).scenes).filter(scene => scene is not :deed(Deed { doer: :cat, .. }))
  expect evidence.shows_every_piece(like_english, scenes)
  expect not evidence.shows_every_piece(ornate, scenes)
}

test "scenes that use an ending only once aren't enough" {
  expect not is_deducible_after(scene => match scene {
    :deed(deed) if deed.verb is not :ferry => :deed(Deed { ..deed, is_negated: false })
    else => scene
  })
}

test "scenes in which two words always go together aren't enough" {
  // Without the scene that only names some beds, "bed" could as well mean "lodge".
  expect not is_deducible_after(scene => {
    if scene is :naming(goods) and goods.noun is :bed { none } else { scene }
  })
}

test "scenes that never show a noun's class aren't enough" {
  expect not is_deducible_after(scene => match scene {
    _ if scene.goods().noun is not :egg => scene
    :naming(goods) => :naming(Goods { ..goods, color: none })
    :deed(deed) => :deed(Deed { ..deed, goods: Goods { ..deed.goods, color: none } })
  })
}

test "the requests for supper, a bed and passage can't be copied from a scene" (seed: Int) {
  for scene in town_for(seed).scenes {
    if scene.meaning is :deed(deed) and deed.verb is :cook | :lodge | :ferry {
      expect deed.other is not :speaker
    }
  }
}

test "two errands that need goods are secret, and never the fishwife's" {
  var places = Set<Place>()
  for seed in 1..=50 {
    secrets = town_for(seed).errands.filter(errand => errand.kind is :secret)
    expect secrets.size == 2 and secrets.all(errand => not errand.deed.is_negated)
    places.extend(secrets.map(errand => errand.place))
  }

  expect places == Set.of([Place.cookshop, :lamp_shop, :inn, :bank, :pier])
}

test "three locals have a question of each kind last, and each but the child has one in 50 voyages" {
  var places = Set<Place>()
  for number in 1..=50 {
    errands = Game.new(number).town.errands
    expect errands[..7].all(errand => errand.kind is not :question(_))
    expect errands[7..].map(errand => errand.kind)
      == Query.all.map(query => ErrandKind.question(query))
    expect Set.of(errands[7..].map(errand => errand.place)).size == 3
    for Errand { place, deed, .. } in errands[7..] {
      expect deed.goods.count >= 2
        and deed.goods.color is not none
        and deed.goods.noun != place.wares
      places.add(place)
    }
  }

  expect places == Set.of(Place.all[1..])
}
