import ./glosses { sentence }
import ./meaning { Meaning }
import ./playing { latest_caption, read_sentence, request, say_at, watched }

const two_red_fish = Goods { noun: :fish, count: 2, color: :red }

fn overheard(deed: Deed) -> Caption {
  scene_caption(Scene {
    place: :fish_stall,
    visitor: :poet,
    speaker: :visitor,
    meaning: :deed(deed),
  })
}

test "a scene says who speaks, and then what happens" {
  expect overheard(request(:give, :speaker, two_red_fish)) == Caption {
    heading: "The poet, to the fishwife:",
    action: "The fishwife hands two red fish to the poet.",
    goods: two_red_fish,
  }

  refusal = Deed { ..request(:collect, :speaker, Goods { noun: :coin }), is_negated: true }
  expect overheard(refusal).action == "The fishwife refuses to take a plain coin from the poet."
}

test "a scene with a question tells the deed, what's asked about it and who answers" {
  played = Game.new(1)
  meaning = Meaning.deed(request(:give, :speaker, two_red_fish))
  (query, asked, question, answer): (Query, Str, Str, Str) = each(
    (:what, "what", "what me-to you give-you", "fish"),
    (:how_many, "how many", "how_many fish me-to you give-you", "2"),
    (:what_color, "what color", "what_color fish me-to you give-you", "red"),
  )

  entry = Entry.overheard(Scene { place: :inn, visitor: :poet, speaker: :visitor, meaning, query })
  expect played.words_of(entry) == sentence("{question} {answer}")
  expect caption(played, entry) == Caption {
    heading: "The poet, to the innkeeper:",
    action: "The innkeeper hands two red fish to the poet. "
      + "The poet asks \"{asked}?\", and the innkeeper answers:",
    goods: two_red_fish,
  }
}

test "changing one part of a deed changes what you see" (deed: Deed, from: Deed) {
  changed = each(
    Deed { ..deed, doer: from.doer },
    Deed { ..deed, verb: from.verb },
    Deed { ..deed, other: from.other },
    Deed { ..deed, goods: from.goods },
    Deed { ..deed, is_negated: from.is_negated },
  )

  expect (overheard(deed).action == overheard(changed).action) == (deed == changed)
}

test "a local shows what they took you to mean" {
  var played = watched(1)
  say_at(edit played, :beach, request(:give, :speaker, Goods { noun: :shell, count: 3 }))
  expect latest_caption(played).action == "The child hands three plain shells to you."

  say_at(edit played, :beach, request(:give, :speaker, two_red_fish))
  expect latest_caption(played).action
    == "The child can't hand two red fish to you, and points to the fish stall."

  say_at(edit played, :beach, request(:cook, :hearer, two_red_fish))
  expect latest_caption(played).action
    == "The child laughs at the news that he would fry two red fish for himself."

  played.say(sentence("give egg"))
  expect latest_caption(played).action
    == "The child frowns at the jumble, and catches only a plain egg."
}

test "every outcome of a deed names its goods" (place: Place, deed: Deed, outcome: Outcome) {
  expect describe_outcome(place, deed, outcome).contains(describe_goods(deed.goods))
}

test "an errand that forbids something asks for your word" {
  played = Game.new(1)
  for errand in played.town.errands {
    expect caption(played, :asked(errand)).action.contains("your word") == errand.deed.is_negated
  }
}

test "an errand is shown as done once it is, and no other is" {
  var played = watched(1)
  first = copy played.town.errands[0]
  say_at(edit played, :beach, request(:give, :speaker, first.deed.goods))
  say_at(edit played, first.place, progress.fulfillment_of(first))
  for errand in played.town.errands {
    expect caption(played, :asked(errand)).action.contains("You've done") == (errand == first)
  }
}

test "each kind of confusion looks different" {
  var played = watched(1)
  played.walk_to(:pier)
  played.say(sentence("give fish-not"))
  odd = played.lexicon.write(sentence("fish-not"))
  expect latest_caption(played).action
    == "The captain repeats \"{odd}\", and winces at how it ends."

  played.say(sentence("fish me you give"))
  expect latest_caption(played).action.ends_with("who does it to whom?")

  played.say(sentence("give"))
  expect latest_caption(played).action == "The captain shrugs, and makes nothing of it."
}

test "a number or a color is mimed when it's said alone" {
  var played = watched(77)
  (said, action) = each(
    ("vili", "The child nods, and mimes three."),
    ("helu-le", "The child nods, and mimes red."),
    ("helu", "The child shrugs, and makes nothing of it."),
  )

  played.say(read_sentence(played, said))
  expect latest_caption(played).action == action
}

test "the cat drops a shell that it's given, and yawns at one that it's shown" {
  var played = watched(77)
  (said, action) = each(
    ("loo mei-wu wai wiu-ik", "The child hands a plain shell to the cat. Splash."),
    (
      "loo lawi-wu wai wiu-ik",
      "The child holds up a plain shell for the cat to see. The cat yawns.",
    ),
  )

  played.say(read_sentence(played, said))
  expect latest_caption(played).action == action
}

test "the innkeeper agrees to a promise that's made too soon, but it doesn't count" {
  var played = watched(77)
  played.walk_to(:inn)
  played.say(read_sentence(played, "lua monu-le pole-al-la puo wiu-ik"))
  expect latest_caption(played).action
    .ends_with("agrees that you won't tuck the cat into a blue bed.")
  expect played.progress.errands.count(errand => errand.place is :inn) == 3
}

test "a faulty question isn't followed, and costs you nothing" {
  var played = watched(77)
  shells = Goods { noun: :shell, count: 4, color: :green }
  say_at(edit played, :beach, request(:give, :speaker, shells))
  played.walk_to(:fish_stall)
  before = copy played.progress

  not_followed = "The fishwife can tell that it's a question, but doesn't follow it."
  (said, ending) = each(
    ("loo peo mua-lu mei-al puo wiu-ik", not_followed),
    ("wuhu loo huwi-le mei-al puo wiu-ik", not_followed),
    ("peo loo huwi-lu mei-al puo wai-ik", not_followed),
    ("kipi", not_followed),
    ("kipi mei-wu puo wai-ik", "who does it to whom?"),
    (
      "wuhu loo huwi-lu mei-al puo wiu-ik",
      "four shells of what color to the cat? She has no answer.",
    ),
  )

  played.say(read_sentence(played, said))
  expect latest_caption(played).action.ends_with(ending) and played.progress == before
  expect played.progress.held(progress.item_of(shells)) == 4
}
