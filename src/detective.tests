// A player who knows no language in advance. It reads only the spelled sentences and the English
// captions, works the language out from those, and has to get home without one wrong sentence. It
// shares no code with the grammar, the hearing or the check of the evidence.
import ./game { Game }
import ./grammar
import ./story
import ./town { Place }

// Each word is a list of spellings: its stem, and then its endings.
type Sentence = List<List<Text>>

// In English, with "me" for the speaker. The verb and the people are empty if goods are only named.
data Idea {
  doer: Text = "",
  verb: Text = "",
  other: Text = "",
  count: Text = "a",
  color: Text = "plain",
  noun: Text,
  is_negated: Bool = false,
  asked: Text = "",  // "what", "how many" or "what color"
}

data Sighting { sentence: Sentence, idea: Idea }

const nouns: List<Text> = ["shell", "fish", "egg", "lamp", "coin", "bed", "ship"]
const colors: List<Text> = ["red", "green", "blue"]
const numbers: List<Text> = ["two", "three", "four"]
const queries: List<Text> = ["how many", "what color", "what"]
const verbs: List<Text> = ["hand", "take", "hold", "fry", "tuck", "row"]

fn last_sentence(played: Game) -> Sentence {
  written = played.lexicon.write(played.words_of(played.journal[played.journal.size - 1]))
  written.words().map(word => word.replace("-", " -").words().map(piece => Text(piece)))
}

fn last_caption(played: Game) -> story.Caption {
  story.caption(played, played.journal[played.journal.size - 1])
}

fn read_caption(caption: story.Caption) -> Idea {
  // The heading is like "The poet, to the cook:".
  heading = caption.heading.words().map(word => Text(word.trim_chars(ascii_set(",:"))))
  var idea = Idea { noun: "" }, people = List<Text>()
  (event, _) = caption.action.cut('.')
  if caption.action.split('"').get(1) is some(quoted) { idea.asked = quoted.trim_suffix("?") }
  for written in event.cut(',').0.replace("fries", "fry").words() {
    word = written.trim_suffix("s")
    if written == heading[1] { people.push("me") }
    if heading.get(4) == written { people.push("you") }
    if word == "cat" { people.push("cat") }
    if word == "refuse" { idea.is_negated = true }
    if nouns.has(word) { idea.noun = word }
    if colors.has(word) { idea.color = word }
    if numbers.has(word) { idea.count = word }
    if verbs.has(word) { idea.verb = word }
  }

  if people.size == 2 { (idea.doer, idea.other) = (people[0], people[1]) }
  idea
}

// Everything about an idea that some language might have a word or an ending for.
fn facts(idea: Idea) -> List<Text> {
  var found: List<Text> = [idea.noun, idea.count, idea.color]
  if idea.count != "a" { found.push("many") }
  if idea.is_negated { found.push("not") }
  if idea.verb != "" {
    found.extend([idea.verb, idea.doer, idea.other, "by {idea.doer}", "to"])
  }

  found
}

// `order` is one sentence's parts, to copy. `agreement` is the ending of a color with each noun.
data Theory { spellings: Map<Text, Text>, agreement: Map<Text, Text>, order: List<Text> = [] }

fn uses(sighting: Sighting, spelling: Str) -> Bool {
  sighting.sentence.any(word => word.has(spelling))
}

// A piece means the fact that's true in just the scenes where it's said. There mustn't be two.
fn deduce(watched: [Sighting]) -> Theory {
  sightings = watched.filter(sighting => sighting.idea.asked == "")
  var theory = Theory { spellings: Map(), agreement: Map() }
  all_facts = Set.of(sightings.flat_map(sighting => facts(sighting.idea))).keys()
  truths = sightings.map(sighting => facts(sighting.idea))
  for spelling in Set.of(sightings.flat_map(sighting => sighting.sentence.flat_map(word => word))) {
    pattern = sightings.map(sighting => uses(sighting, spelling))
    fitting = all_facts.filter(fact => truths.map(truth => truth.has(fact)) == pattern)
    expect fitting.size <= 1
    if fitting is [fact] {
      expect not theory.spellings.has(fact)
      theory.spellings[fact] = spelling
    }
  }

  for sighting in sightings {
    for word in sighting.sentence {
      if word is [stem, ending] and colors.has(theory.meaning_of(stem)) {
        theory.agreement[sighting.idea.noun] = ending
      }
    }
  }

  theory.order = theory.order_in(sightings)
  for query in queries { theory.learn(query, watched) }
  theory
}

// A question word is the only piece that's said in just the scenes that ask it. Each of those is
// then what the theory would say, with the word where its answer would go, and then that answer.
fn Theory.learn(edit self, query: Str, watched: [Sighting]) {
  askings = watched.filter(sighting => sighting.idea.asked == query)
  expect askings.size >= 2
  [spelling] = askings[0].sentence.flat_map(word => word).filter(piece => {
    watched.all(sighting => uses(sighting, piece) == (sighting.idea.asked == query))
  }) else panic("no one word means {query}")

  @spellings[query] = spelling
  for Sighting { sentence, idea } in askings {
    expect sentence == @compose(question_about(idea, query)) + [@answer(idea, query)]
  }
}

fn question_about(idea: Idea, query: Str) -> Idea {
  bare = Idea { ..idea, count: "a", color: "plain" }
  match query {
    "how many" => Idea { ..bare, count: query }
    "what color" => Idea { ..bare, color: query }
    else => Idea { ..bare, noun: query }
  }
}

fn Theory.answer(self, idea: Idea, query: Str) -> List<Text> {
  match query {
    "how many" => @word([idea.count])
    "what color" => @color_word(idea)
    else => @word([idea.noun])
  }
}

fn Theory.meaning_of(self, spelling: Str) -> Text {
  for fact, known in @spellings {
    if known == spelling { return fact }
  }

  panic("{spelling} wasn't worked out")
}

fn Theory.parts_of(self, sighting: Sighting) -> List<Text> {
  sighting.sentence.map(word => {
    fact = @meaning_of(word[0])
    if fact == sighting.idea.doer { return "doer" }
    if fact == sighting.idea.other { return "other" }
    if fact == sighting.idea.count { return "count" }
    if fact == sighting.idea.color { return "color" }
    if fact == sighting.idea.noun { "noun" } else { Text("verb") }
  })
}

// Takes the order of a deed from one scene, and the order within its goods from another.
fn Theory.order_in(self, sightings: [Sighting]) -> List<Text> {
  orders = sightings.map(sighting => @parts_of(sighting))
  goods = orders.first_where(order => order.size == 3) else panic("no goods were named in full")
  deed = orders.first_where(order => order.has("verb")) else panic("no deed was seen")
  deed.flat_map(part => match part {
    "noun" => goods
    "count" | "color" => []
    else => [part]
  })
}

// Spells those of the facts that the language has a piece for.
fn Theory.word(self, wanted: [Text]) -> List<Text> {
  wanted.filter_map(fact => @spellings.get(fact))
}

fn Theory.color_word(self, idea: Idea) -> List<Text> {
  if idea.color != "plain" and @agreement.get(idea.noun) is some(ending) {
    @word([idea.color]) + [ending]
  } else {
    @word([idea.color])
  }
}

fn Theory.compose(self, idea: Idea) -> Sentence {
  words = @order.map(part => match part {
    "doer" => @word([idea.doer])
    "other" => @word([idea.other, "to"])
    "verb" => @word([idea.verb, "by {idea.doer}", if idea.is_negated { "not" } else { "" }])
    "count" => @word([idea.count])
    "noun" => @word([idea.noun, if idea.count == "a" { "" } else { "many" }])
    else => @color_word(idea)
  })

  words.filter(word => not word.is_empty())
}

// Reads an errand, and turns its "you" and "me" around.
fn Theory.read_errand(self, sentence: Sentence) -> Idea {
  var idea = Idea { noun: "" }, people = List<Text>()
  for word in sentence {
    fact = @meaning_of(word[0])
    if fact is "me" | "you" {
      people.push(if fact == "me" { "you" } else { "me" })
    }

    if fact == "cat" { people.push(fact) }
    if nouns.has(fact) { idea.noun = fact }
    if queries.has(fact) { idea.asked = fact }
    if colors.has(fact) { idea.color = fact }
    if numbers.has(fact) { idea.count = fact }
    if verbs.has(fact) { idea.verb = fact }
    if word.has(@word(["not"])[0]) { idea.is_negated = true }
  }

  if @order.first_where(part => part is "doer" | "other") == "other" { people.reverse() }
  Idea { ..idea, doer: people[0], other: people[1] }
}

// Speaks with only the pieces in the notebook, and returns what's then seen to happen.
fn say(edit played: Game, place: Place, sentence: Sentence) -> Text {
  words = sentence.map(spellings => {
    pieces = spellings.map(spelling => {
      copy played.met.first_where(piece => played.lexicon.spell(piece) == spelling)
        else panic("unmet")
    })

    :stem(stem) = pieces[0] else panic("a word begins with an ending")
    endings = pieces.filter_map(piece => if piece is :ending(ending) { ending } else { none })
    grammar.Word { stem, endings }
  })

  played.walk_to(place)
  played.say(words)
  attempt = played.journal.last_where(entry => entry is :tried(_)) else panic("nothing was said")
  story.caption(played, attempt).action
}

// Returns what the answer means.
fn Theory.ask(self, edit played: Game, place: Place, about: Idea, query: Str) -> Text {
  expect say(edit played, place, @compose(question_about(about, query))).ends_with("answers:")
  answer = last_sentence(played).last() else panic("nothing was said")
  @meaning_of(answer[0])
}

test "someone who only watches can get home" (number: Size) {
  var played = Game.new(number), sightings = List<Sighting>(), sellers = Map<Text, Place>()
  for place in Place.all {
    played.walk_to(place)
    sellers[read_caption(last_caption(played)).noun] = place
    while not last_caption(played).heading.ends_with("to you:") {
      sighting = Sighting {
        sentence: last_sentence(played),
        idea: read_caption(last_caption(played)),
      }

      if sightings.has(sighting) and place is :beach { break }
      sightings.push(sighting)
      played.watch()
    }
  }

  theory = deduce(sightings)
  for place in Place.all {
    played.walk_to(place)
    while played.is_awaited_at(place) {
      var errand = theory.read_errand(last_sentence(played))
      if last_caption(played).action.contains("waits for your answer") {
        answer = theory.answer(read_caption(last_caption(played)), errand.asked)
        expect say(edit played, place, [answer]).contains("beams")
        continue
      }

      if last_caption(played).action.contains("waits to be asked") {
        expect errand.asked == "what"
        errand.noun = theory.ask(edit played, place, errand, "what")
        errand.count = theory.ask(edit played, place, errand, "how many")
        errand.color = theory.ask(edit played, place, errand, "what color")
      }

      if not errand.is_negated {
        request = Idea { ..errand, doer: "you", verb: "hand", other: "me" }
        seller = sellers.get(errand.noun) else panic("nobody sells that")
        expect say(edit played, seller, theory.compose(request)).ends_with("to you.")
      }

      expect say(edit played, place, theory.compose(errand)).contains("beams")
    }
  }

  supper = Idea { doer: "you", verb: "fry", other: "me", noun: "egg" }
  var passage = Idea { ..supper, verb: "row", noun: "ship" }
  passage.color = theory.ask(edit played, :pier, passage, "what color")
  _ = say(edit played, :cookshop, theory.compose(supper))
  _ = say(edit played, :inn, theory.compose(Idea { ..supper, verb: "tuck", noun: "bed" }))
  _ = say(edit played, :pier, theory.compose(Idea { ..passage, other: "cat" }))
  expect say(edit played, :pier, theory.compose(passage)).ends_with("You're going home!")
}
