// What no new version may change: the voyage that a number gives, and any that was saved.
// kept_out.tests has the same checks for the version that began to respell rude words.
import codec
import sha256
import ./game { Game }
import ./glosses { sentence }
import ./kept_out { first_spellings }
import ./lexicon
import ./playing { before_questions }
import ./saves
import ./story
import ./way_home

fn outline(played: Game) -> Text {
  rules = played.grammar
  spellings = first_spellings(played, lexicon.statement_pieces)
  deeds = played.town.errands[..7].map(errand => (errand.place, errand.deed))
  layout = (rules.order, rules.goods_at, rules.number_leads, rules.color_leads, rules.moon_nouns)
  endings = (rules.has_plural, rules.marks_other, rules.verb_agrees, rules.color_agrees)
  "{spellings} {layout} {endings} {deeds} {played.town.home}"
}

// The hash came from the game as it was before questions.
test "a number gives the spellings, grammar, errand goods and ship that it always has" {
  outlines = List.filled_by(400, number => outline(Game.new(number)))
  expect codec.hex(sha256.sha256(outlines.join("\n")))
    == "75abff8a97e8beb67260a2a9aac7f8ea25a2c9e167ccdbea0a49e8ed4b4eaed8"
}

test "a voyage from before questions plays on as it did, all the way home" {
  var played = before_questions()
  journal = copy played.journal
  played.say(sentence("3"))
  expect played.journal == journal
  expect story.caption(played, journal[4]).action == "The child shrugs, and makes nothing of it."
  expect played.town.scenes.size == 38 and played.town.errands.size == 7
  expect played.town.errands.all(errand => errand.kind is :plain)

  way_home.go_home(edit played)
  expect played.progress.need is :nothing and played.met.size == 29
  expect saves.decode_complete(saves.encode(played)) == played
}
