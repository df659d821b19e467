// Ways for tests to play a game.
//
// Many tests use voyage 77, whose spellings never change. Its order is goods, verb, doer, other.
//   nouns      loo shell, lewa fish, voa coin, lua bed, nohi ship
//   numbers    vape two, vili three, wuhu four
//   colors     helu red, mua green, monu blue, each with -lu or -le for its noun's class
//   verbs      mei give, hika take, lawi show, pole lodge, have ferry
//   people     puo me, wai you, wiu the cat
//   questions  kipi what, peo how many, huwi what color
//   endings    -al I do it, -wu you do it, -la not, -ik the person who isn't the doer
import ./game { Game }
import ./grammar { Word }
import ./journal { Entry }
import ./meaning { Deed, Goods, Person, Verb }
import ./progress
import ./saves
import ./story { Caption }
import ./town { Errand, ErrandKind, Place }
import ./way_home

fn watch_everything(edit played: Game) {
  for place in Place.all {
    played.walk_to(place)
    for _ in played.town.scenes_at(place) { played.watch() }
  }
}

pub fn say_at(edit played: Game, place: Place, deed: Deed) {
  played.walk_to(place)
  played.say(played.grammar.speak(:deed(deed)))
}

// The latest thing that you heard or said.
pub fn latest(played: Game) -> Entry { played.journal.last() else panic("the journal is empty") }

pub fn latest_caption(played: Game) -> Caption { story.caption(played, latest(played)) }

// Spells a deed as a local would put it.
pub fn write_deed(played: Game, deed: Deed) -> Text {
  played.lexicon.write(played.grammar.speak(:deed(deed)))
}

// Reads a sentence from its spelling.
pub fn read_sentence(played: Game, text: Str) -> List<Word> {
  text.words().map(word => {
    pieces = word.replace("-", " -").words().map(spelling => {
      copy played.met.first_where(piece => played.lexicon.spell(piece) == spelling)
        else panic("you haven't met {spelling}")
    })

    :stem(stem) = pieces[0] else panic("a word begins with an ending")
    endings = pieces.filter_map(piece => if piece is :ending(ending) { ending } else { none })
    Word { stem, endings }
  })
}

pub fn request(verb: Verb, other: Person, goods: Goods) -> Deed {
  Deed { doer: :hearer, verb, other, goods }
}

// Does everything but ask for your own passage, by looking inside the game.
pub fn get_ready_to_sail(edit played: Game) {
  watch_everything(edit played)
  while played.progress.errands.min_by(errand => Int(errand.place)) is some(first) {
    errand = copy first
    if errand.kind is :question(_) {
      played.walk_to(errand.place)
      played.say(played.grammar.speak(:naming(errand.deed.goods)))
      continue
    }

    seller = Place.all.first_where(place => place.wares == errand.deed.goods.noun)
    say_at(edit played, seller else panic("unsold"), request(:give, :speaker, errand.deed.goods))
    say_at(edit played, errand.place, progress.fulfillment_of(errand))
  }

  say_at(edit played, :cookshop, request(:cook, :speaker, Goods { noun: :egg }))
  say_at(edit played, :inn, request(:lodge, :speaker, Goods { noun: :bed }))
  say_at(edit played, :pier, request(:ferry, :cat, Goods { noun: :ship, color: played.town.home }))
}

// Takes the way home until `errand` is the next one to do.
pub fn get_as_far_as(edit played: Game, errand: Errand) {
  while played.progress.errands.any(other => Int(other.place) < Int(errand.place))
      or played.progress.errand_at(errand.place) != errand {
    step = way_home.next_step(played.progress)
    played.walk_to(step.place)
    played.say(played.grammar.speak(step.meaning))
  }
}

// The first voyage that has such an errand, with every scene watched, and that errand.
pub fn voyage_with(place: Place, kind: ErrandKind) -> (Game, Errand) {
  for number in 1..=50 {
    var played = Game.new(number)
    errand = copy played.town.errands.first_where(each => each.place == place and each.kind == kind)
      else continue
    watch_everything(edit played)
    get_as_far_as(edit played, errand)
    played.walk_to(place)
    return (played, errand)
  }

  panic("no voyage has that errand")
}

pub fn passage_home(played: Game) -> Deed {
  request(:ferry, :speaker, Goods { noun: :ship, color: played.town.home })
}

// A voyage with every scene watched, each local's first errand heard, and a guess at each of these
// spellings. You're at the beach.
pub fn watched(number: Size, guesses: [(Str, Str)] = []) -> Game {
  var played = Game.new(number)
  watch_everything(edit played)
  played.walk_to(:beach)
  for (spelling, guess) in guesses {
    piece = played.met.first_where(each => played.lexicon.spell(each) == spelling)
    played.set_guess(piece else panic("nothing is spelled {spelling}"), guess)
  }

  played
}

// These are for voyage 77. Some have several words or parts.
pub const usual_guesses: List<(Str, Str)> = [
  ("loo", "sea shell"),
  ("wiu", "the cat"),
  ("mei", "hand over"),
  ("puo", "I/me"),
  ("wai", "you"),
  ("-ik", "to"),
  ("-wu", "by you"),
  ("-al", "by me"),
]

// The last version with no questions wrote this, once "three" had been said alone in voyage 77.
// Never regenerate it.
pub const old_save: [u8] = embed "golden/before_questions.json"

pub fn before_questions() -> Game { saves.decode_complete(old_save) }
