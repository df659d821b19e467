import ./glosses { sentence }
import ./playing { request, say_at, watch_everything }

const two_red_fish = Goods { noun: :fish, count: 2, color: :red }

fn overheard(deed: Deed) -> Caption {
  scene_caption(Scene {
    place: :fish_stall,
    visitor: :poet,
    speaker: :visitor,
    meaning: :deed(deed),
  })
}

fn last_action(played: Game) -> Text {
  caption(played, played.journal.last() else panic("empty")).action
}

test "a scene says who speaks, and then what happens" {
  expect overheard(request(:give, :speaker, two_red_fish)) == Caption {
    heading: "The poet, to the fishwife:",
    action: "The fishwife hands two red fish to the poet.",
    goods: two_red_fish,
  }

  refusal = Deed { ..request(:collect, :speaker, Goods { noun: :coin }), is_negated: true }
  expect overheard(refusal).action == "The fishwife refuses to take a plain coin from the poet."
}

test "changing one part of a deed changes what you see" (deed: Deed, from: Deed) {
  changed = each(
    Deed { ..deed, doer: from.doer },
    Deed { ..deed, verb: from.verb },
    Deed { ..deed, other: from.other },
    Deed { ..deed, goods: from.goods },
    Deed { ..deed, is_negated: from.is_negated },
  )

  expect (overheard(deed).action == overheard(changed).action) == (deed == changed)
}

test "a local shows what they took you to mean" {
  var played = Game.new(1)
  watch_everything(edit played)
  say_at(edit played, :beach, request(:give, :speaker, Goods { noun: :shell, count: 3 }))
  expect last_action(played) == "The child hands three plain shells to you."

  say_at(edit played, :beach, request(:give, :speaker, two_red_fish))
  expect last_action(played)
    == "The child can't hand two red fish to you, and points to the fish stall."

  say_at(edit played, :beach, request(:cook, :hearer, two_red_fish))
  expect last_action(played)
    == "The child laughs at the news that he would fry two red fish for himself."

  played.say(sentence("give egg"))
  expect last_action(played) == "The child frowns at the jumble, and catches only a plain egg."
}

test "every answer to a deed names its goods" (place: Place, deed: Deed, outcome: Outcome) {
  expect describe_outcome(place, deed, outcome).contains(describe_goods(deed.goods))
}

test "an errand that forbids something asks for your word" {
  played = Game.new(1)
  for errand in played.town.errands {
    expect caption(played, :asked(errand)).action.contains("your word") == errand.deed.is_negated
  }
}

test "an errand is shown as done once it is, and no other is" {
  var played = Game.new(1)
  watch_everything(edit played)
  first = copy played.town.errands[0]
  say_at(edit played, :beach, request(:give, :speaker, first.deed.goods))
  say_at(edit played, first.place, progress.reply_to(first))
  for errand in played.town.errands {
    expect caption(played, :asked(errand)).action.contains("You've done") == (errand == first)
  }
}

test "each kind of confusion looks different" {
  var played = Game.new(1)
  watch_everything(edit played)
  played.say(sentence("give fish-not"))
  odd = played.lexicon.write(sentence("fish-not"))
  expect last_action(played) == "The captain repeats \"{odd}\", and winces at how it ends."

  played.say(sentence("fish me you give"))
  expect last_action(played).ends_with("who does it to whom?")

  played.say(sentence("give"))
  expect last_action(played) == "The captain shrugs, and makes nothing of it."
}

test "a number or a color is mimed when it's said alone" {
  var played = playing.voyage_77()
  (said, action) = each(
    ("vili", "The child nods, and mimes three."),
    ("helu-le", "The child nods, and mimes red."),
    ("helu", "The child shrugs, and makes nothing of it."),
  )

  played.say(playing.spelled(played, said))
  expect last_action(played) == action
}
