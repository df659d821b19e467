import random { Rng }
import unicode
import ./glosses { sentence }
import ./lexicon
import ./meaning { Meaning }
import ./notebook
import ./playing { usual_guesses, watched }

fn with_guesses() -> Game {
  var played = watched(1)
  played.set_guess(:stem(:verb(:give)), "Give")
  played.set_guess(:stem(:noun(:fish)), "maybe fish?")
  played.set_guess(:stem(:noun(:coin)), "coin")
  played.set_guess(:ending(:negative), "-not")
  played
}

fn Draft.type_text(edit self, played: Game, text: Str) {
  for char in text.chars { @type_char(played, char) }
}

test "any sentence can be typed as it's spelled" (number: Size, meaning: Meaning) {
  played = watched(number)
  words = played.grammar.speak(meaning)
  var draft = Draft.new()
  draft.type_text(played, "{played.lexicon.write(words)}  ")
  expect draft == Draft.new(words)
}

test "pieces are found by your guesses" {
  var draft = Draft.new()
  draft.type_text(with_guesses(), each("give-not fish ", "GIVE not fish ", "give -not maybe  "))
  expect draft.words == sentence("give-not fish")
}

test "a guess with a hyphen is found by either half" {
  var played = with_guesses(), draft = Draft.new()
  played.set_guess(:ending(:doer(:hearer)), "you-does")
  draft.type_text(played, each("give-you ", "give-does "))
  expect draft.words == sentence("give-you")
}

test "what's typed after an unknown word stays as it was typed" {
  var draft = Draft.new()
  draft.type_text(with_guesses(), "give qqq fish-not")
  expect draft.words == sentence("give") and draft.search.typed == "qqq fish-not"
}

test "a spelling outranks a guess that looks like it" {
  var played = with_guesses(), draft = Draft.new()
  spelling = Text(played.lexicon.spell(:stem(:noun(:egg))))
  for piece in copy played.met { played.set_guess(piece, spelling) }
  draft.type_text(played, "{spelling} ")
  expect draft.words == sentence("egg")
}

test "a word that you haven't met can't be added, even if it's spelled right" {
  played = Game.new(1)
  var draft = Draft.new()
  draft.type_text(played, "{played.lexicon.spell(:stem(:noun(:ship)))} ")
  expect draft.words.is_empty() and draft.problem(played) == :unmet
}

test "an ending can't begin a sentence" {
  var draft = Draft.new()
  draft.type_text(with_guesses(), "-not ")
  expect draft.words.is_empty() and draft.problem(with_guesses()) == :no_word
}

test "the arrows choose from the whole notebook" {
  played = with_guesses()
  pieces = notebook.index(played)
  var draft = Draft.new()
  expect draft.search.choice(played) is none
  draft.move_choice(2)
  expect draft.search.choice(played) == pieces[1]
  draft.move_choice(-3)
  expect draft.search.choice(played) == pieces.last()
}

test "a sentence can be mended in the middle" {
  var draft = Draft.new(sentence("you give-not me fish"))
  draft.move_cursor(with_guesses(), -2)
  draft.erase()
  expect draft.words == sentence("you give me fish")
  draft.erase()
  draft.type_text(with_guesses(), "coin ")
  expect draft.words == sentence("you coin me fish")
}

// The sentence as it's spelled, and the search after it. `<` is Backspace, and `>` the down arrow.
fn after_keys(played: Game, keys: Str) -> Text {
  var draft = Draft.new()
  for key in keys.chars {
    match key {
      '<' => draft.erase()
      '>' => draft.move_choice(1)
      '\t' => _ = draft.add_choice(played)
      else => draft.type_char(played, key)
    }
  }

  "{played.lexicon.write(draft.words)}|{draft.search.text()}"
}

test "the word after a waiting space carries on the guess, or begins the next search" {
  played = watched(
    77,
    usual_guesses
      + [("lawi", "to hold up"), ("hika", "go look"), ("have", "ha ha"), ("lua", "one big ship")],
  )
  (keys, expected) = each(
    ("sea sh", "|sea sh"),
    ("sea sh ", "loo|"),
    ("sea y", "loo|y"),
    ("sea qq q", "loo|qq q"),
    ("sea the cat ", "loo wiu|"),
    ("sea sea shell ", "loo loo|"),
    ("ha ha ", "have|"),
    ("go loo ", "hika loo|"),
    ("go loo-to ", "hika loo-ik|"),
    ("mei-by mei ", "mei-al mei|"),
    ("mei-by  me ", "mei-al puo|"),
    ("mei-by >loo ", "mei-wu loo|"),
    ("one big s<<<<<you ", "lua wai|"),
    ("one big <<<<<", "|one"),
  )

  expect after_keys(played, keys) == expected
}

test "an ending that's waiting can't begin a sentence, and doesn't hide a word's guess" {
  played = watched(77, usual_guesses + [("lua", "by sea")])
  expect after_keys(played, "by sea ") == "lua|"
  expect after_keys(played, "-by  ") == "|-by "
  expect after_keys(played, "-by loo mei") == "|-by loo mei"
}

test "a part adds its word at once, and the rest of that guess adds nothing" {
  played = watched(
    77,
    usual_guesses + [("hika", "take, take away"), ("have", "away"), ("lawi", "Show,  to hold up")],
  )
  (keys, expected) = each(
    ("take ", "hika|"),
    ("take away ", "hika|"),
    ("Show,  to hold up ", "lawi|"),
    ("take away away ", "hika have|"),
    ("take take ", "hika hika|"),
    ("take\taway ", "hika have|"),
    ("take <away ", "have|"),
    ("I me ", "puo puo|"),
  )

  expect after_keys(played, keys) == expected
}

test "Space waits between the parts of a guess that's typed with its dividers" {
  played = watched(77, usual_guesses + [("have", "get/grab / lift"), ("hika", "get/grab / steal")])
  expect after_keys(played, "get/grab / steal ") == "hika|"
}

test "the question words are found by your guesses, and \"what color\" by its last word" {
  played =
    watched(77, usual_guesses + [("kipi", "what"), ("peo", "how many"), ("huwi", "what color")])
  expect after_keys(played, "what how many color ") == "kipi peo huwi|"
  expect after_keys(played, "what> ") == "huwi|"
}

test "Space waits after a whole guess or part that's the first words of another" {
  played = watched(77, [
    ("kipi", each("what", "what/which")),
    ("huwi", each("what color", "hue, What  color")),
    ("loo", "shell"),
    ("mei", "give"),
  ])
  (keys, expected) = each(
    ("shell what color-lu ", "loo huwi-lu|"),
    ("what give-al ", "kipi mei-al|"),
    ("what  ", "kipi|"),
    ("kipi ", "kipi|"),
    ("what ", "|what "),
    ("what <", "|what"),
    ("what \t", "kipi|"),
    ("what -lu ", "kipi-lu|"),
    ("what col ", "huwi|"),
    ("what loo ", "kipi loo|"),
    ("what qq", "kipi|qq"),
    ("what what color ", "kipi huwi|"),
    ("what  color ", "kipi huwi|"),
    ("what> ", "huwi|"),
    ("what >give ", "huwi mei|"),
  )

  expect after_keys(played, keys) == expected
}

test "a whole guess doesn't wait for the middle of another, an equal part or its own other part" {
  (own, other) = each(("take", "to take off"), ("take", "take / lift"), ("take, take away", "lift"))
  expect after_keys(watched(77, usual_guesses + [("hika", own), ("have", other)]), "take ")
    == "hika|"
}

test "a spelling doesn't wait, even if it's a whole guess that begins another" {
  expect after_keys(watched(77, usual_guesses + [("lewa", "loo"), ("lua", "loo mei")]), "loo ")
    == "loo|"
}

test "only a guess that begins with the waiting one, or is its own, carries it on" {
  played = watched(
    77,
    usual_guesses
      + [("hika", "take, take away"), ("have", "take off"), ("lawi", "to take you along")],
  )
  (keys, expected) = each(
    ("take off ", "have|"),
    ("take away ", "hika|"),
    ("take you ", "hika wai|"),
    ("take, take away ", "hika|"),
  )

  expect after_keys(played, keys) == expected
}

test "a longer guess that's left unfinished adds the shorter, if the next word is another's" {
  played = watched(
    77,
    usual_guesses + [("hika", "take"), ("lua", "take the cat home"), ("lewa", "the fish")],
  )
  (keys, expected) = each(
    ("take the cat home ", "lua|"),
    ("take the cat h ", "lua|"),
    ("take the fish ", "hika lewa|"),
    ("take the cat you ", "hika wiu wai|"),
    ("take the cat-to ", "hika wiu-ik|"),
    ("take the cat\t", "hika wiu|"),
    ("take the cat  ", "hika wiu|"),
    ("take the cat qq", "hika wiu|qq"),
    ("take the >you ", "lua wai|"),
    ("take the <<<<you ", "hika wai|"),
  )

  expect after_keys(played, keys) == expected
}

test "a longer guess can be left unfinished, if its next word is nothing else" {
  played = watched(77, usual_guesses + [("kipi", "what"), ("huwi", "what color is it")])
  expect after_keys(played, each("what color you ", "what color  you ", "what color is\tyou "))
    == "huwi wai|"
}

test "what's searched for again may be something that you haven't met" {
  played = watched(
    77,
    usual_guesses + [("hika", "take, to take you / carry on"), ("lua", "take you home")],
  )
  expect after_keys(played, "take you / carry you ") == "hika wai|/ carry you "
}

test "an ending's guess waits only for another ending's" {
  played = watched(77, usual_guesses + [("-lu", "by"), ("-la", "not"), ("lua", "not much")])
  expect after_keys(played, "mei-by you ") == "mei-wu|"
  expect after_keys(played, "mei-by loo ") == "mei-lu loo|"
  expect after_keys(played, "mei-not ") == "mei-la|"
}

test "a word's whole guess doesn't wait for an ending's, unless a hyphen began the search" {
  played = watched(77, [
    ("wai", "you"),
    ("-wu", "you give"),
    ("mei", "give"),
    ("puo", "me"),
    ("loo", "shell"),
  ])
  (keys, expected) = each(
    ("you give me shell\t", "wai mei puo loo|"),
    ("shell you give me\t", "loo wai mei puo|"),
    ("shell give-you give you me-ik\t", "loo mei-wu wai puo-ik|"),
    ("you ", "wai|"),
  )

  expect after_keys(played, keys) == expected
}

test "a word's guess that waits for another word's isn't carried on by an ending's" {
  played = watched(77, usual_guesses + [("mei", "give"), ("-wu", "you give"), ("wiu", "you all")])
  expect after_keys(played, "loo you give me ") == "loo wai mei puo|"
  expect after_keys(played, "loo you all ") == "loo wiu|"
}

test "a part of a word's guess comes before an ending's whole guess, which the arrows reach" {
  played = watched(77, [("mei", "give"), ("-al", each("I", "-I")), ("puo", "I/me")])
  expect after_keys(played, "give-I I\t") == "mei-al puo|"
  expect after_keys(played, "give I> ") == "mei-al|"
}

test "a guess or part is whole without its final question mark" {
  played = watched(77, [
    ("kipi", each("what?", "what?/which?", "huh, what?")),
    ("huwi", "what color?"),
    ("mei", "give"),
    ("loo", "shell"),
    ("hika", "take?"),
    ("have", "take away"),
    ("lewa", "fish"),
  ])
  (keys, expected) = each(
    ("what give-al\t", "kipi mei-al|"),
    ("what? give-al\t", "kipi mei-al|"),
    ("shell what color-lu\t", "loo huwi-lu|"),
    ("take fish\t", "hika lewa|"),
    ("take away fish\t", "have lewa|"),
  )

  expect after_keys(played, keys) == expected
}

test "two guesses that differ only by a question mark can each be typed" {
  (marked, plain) = each(("hika", "have"), ("have", "hika"))
  (with_mark, without) = each(("take?", "take"), ("get/take?", "take/lift"))
  played = watched(77, usual_guesses + [(marked, with_mark), (plain, without)])
  expect after_keys(played, "take? take ") == "{marked} {plain}|"
}

test "a question mark that follows a space can be typed or left out" {
  played = watched(77, usual_guesses + [("hika", "take ?"), ("have", "to take off")])
  expect after_keys(played, each("take ? you ", "take you ")) == "hika wai|"
}

test "changing a guess while Space waits adds no word that you didn't choose" {
  var played = watched(77, usual_guesses), draft = Draft.new()
  draft.type_text(played, "the ")
  played.set_guess(:stem(:person(:cat)), "puss")
  draft.type_text(played, "  ")
  expect draft.words == sentence("cat")
}

// There are few, so that guesses overlap. Some are voyage 77's spellings, or the start of one.
const vocabulary = "the them cat by me I take take? away? loo look mei ik ΟΔΟΣ".words().list()
const joints: List<Str> = [" ", " ", " ", " ", "/", " / ", ",", ", "]

// A guess, and each way to type it whole: all of it or one part, with or without a last "?".
data Guessed { piece: Piece, phrases: List<Text> }

fn pick(edit rng: Rng, choices: [Str]) -> Text { choices[rng.below(choices.size)] }

// Guesses at some pieces, and writes them down with stray capitals and spaces.
fn guess_wildly(edit played: Game, seed: Int) -> List<Guessed> {
  var rng = random.new(seed), guesses = List<Guessed>()
  for piece in rng.sample(played.met, 1 + rng.below(8)) {
    var guess = pick(edit rng, vocabulary)
    for _ in 0..rng.below(5) {
      guess.add(pick(edit rng, joints) + pick(edit rng, vocabulary))
    }

    written = " {guess} ".replace(" ", pick(edit rng, [" ", "  ", "\t", "\u{a0}"]))
    played.set_guess(piece, if rng.chance(0.3) { unicode.upper(written) } else { written })

    parts = guess.replace("/", ",").split(',').map(part => Text(part.trim()))
    phrases = (parts + [guess]).flat_map(phrase => [phrase, Text(phrase.trim_suffix("?"))])
    guesses.push(Guessed { piece, phrases: Set.of(phrases).keys() })
  }

  guesses
}

test "whatever you've guessed, a sentence can be typed as it's spelled" (
  seed: Int,
  meaning: Meaning,
) {
  var played = watched(77), draft = Draft.new()
  _ = guess_wildly(edit played, seed)
  words = played.grammar.speak(meaning)
  spelled = played.lexicon.write(words)
  played.set_guess(played.met[seed.floor_mod(played.met.size)], "{spelled} again")
  draft.type_text(played, "{spelled} ")
  expect draft == Draft.new(words)
}

// Endings are typed here with their hyphen, so words compete with words, and endings with endings.
fn are_rivals(one: Piece, other: Piece) -> Bool {
  one != other and (one is :stem(_)) == (other is :stem(_))
}

// Whether the phrase or its first words are a spelling, it's a rival's guess, or its first parts
// are any other piece's.
fn is_taken(played: Game, guesses: [Guessed], piece: Piece, phrase: Str) -> Bool {
  words = phrase.words().list()
  starts = List.filled_by(words.size, last => tight(words[..last + 1].join(" ")))
  var parts = List<Text>()
  for last, start in starts {
    if words.get(last + 1) is some("/") { parts.push(start) }
  }

  played.met.any(other => starts.has(played.lexicon.spell(other).trim_prefix("-")))
    or guesses.any(
      other => other.phrases.any(
        theirs => (are_rivals(piece, other.piece) and tight(theirs) == tight(phrase))
          or (other.piece != piece and parts.has(tight(theirs)))
      )
    )
}

fn begins_another(guesses: [Guessed], piece: Piece, phrase: Str) -> Bool {
  guesses.any(
    other => are_rivals(piece, other.piece)
      and other.phrases.any(theirs => tight(theirs).starts_with("{tight(phrase)} "))
  )
}

fn tight(phrase: Str) -> Text { phrase.replace(" / ", "/").replace(", ", ",") }

test "a guess that's typed whole adds its own piece, once" (seed: Int) {
  var played = watched(77)
  guesses = guess_wildly(edit played, seed)
  for Guessed { piece, phrases } in guesses {
    (hyphen, expected): (Str, List<Word>) = match piece {
      :stem(stem) => ("", sentence("fish") + [Word { stem }])
      :ending(ending) => ("-", [Word { stem: :noun(:fish), endings: [ending] }])
    }

    for phrase in phrases {
      if is_taken(played, guesses, piece, phrase) { continue }

      // It takes a second Space if a longer guess begins this way.
      spaces = if begins_another(guesses, piece, phrase) { "  " } else { " " }
      for last_key in ["", spaces] {
        var draft = Draft.new(sentence("fish"))
        draft.type_text(played, "{hyphen}{phrase}{last_key}")
        if last_key.is_empty() { expect draft.add_choice(played) }
        expect draft.words == expected
      }

      var followed = Draft.new(sentence("fish"))
      followed.type_text(played, "{hyphen}{phrase} wuhu ")
      expect followed.words == expected + sentence("4")
    }
  }
}

// A word, the guess for it, and what's typed. Some wait for each other, but none is ambiguous.
const clear_guesses: List<(Str, Str, Str)> = [
  ("wai", "you", "you"),
  ("mei", "give?", "give"),
  ("puo", "I/me", "I"),
  ("wiu", "the cat", "the cat"),
  ("hika", "take", "take"),
  ("have", "take away, remove", "take away"),
  ("kipi", "what?", "what"),
  ("huwi", "what color?", "what color"),
]

test "whatever your guesses at endings are, words' guesses typed in a row give those words" (
  seed: Int,
) {
  var rng = random.new(seed), guesses = clear_guesses.map(((word, guess, _)) => (word, guess))
  words = clear_guesses.flat_map(((_, _, typed)) => typed.words().list())
  endings = ["-wu", "-al", "-ik", "-la", "-lu", "-le"].map(ending => {
    guess = List.filled_by(1 + rng.below(3), _ => pick(edit rng, words))
    (ending, pick(edit rng, ["", "-"]) + guess.join(pick(edit rng, joints)))
  })

  for (ending, guess) in endings { guesses.push((ending, guess)) }
  played = watched(77, guesses)
  for (first, _, first_typed) in clear_guesses {
    for (second, _, second_typed) in clear_guesses {
      expect after_keys(played, "{first_typed} {second_typed}\t") == "{first} {second}|"
    }
  }
}

type Edit = letter(Char) | add | erase | choose(i8) | step(i8)

test "a draft only ever holds pieces that you've met" (scenes: u8, edits: List<Edit>) {
  var played = Game.new(1), draft = Draft.new()
  for _ in 0..scenes % 7 { played.watch() }
  for change in edits {
    match change {
      :letter(char) => draft.type_char(played, char)
      :add => _ = draft.add_choice(played)
      :erase => draft.erase()
      :choose(step) => draft.move_choice(step)
      :step(step) => draft.move_cursor(played, step)
    }

    expect lexicon.pieces_of(draft.words).all(piece => played.met.has(piece))
  }
}

test "Backspace takes back any key that only added to the search" (seed: Int, picks: List<u8>) {
  var played = watched(77), draft = Draft.new()
  _ = guess_wildly(edit played, seed)
  keys = vocabulary.map(word => "{word} ") + [" ", "-", "/", ", ", "t"]
  for key in picks.first_items(20).map(at => keys[at % keys.size]).join("").chars {
    before = copy draft
    draft.type_char(played, key)
    if draft.search.text().size > before.search.text().size and draft.words == before.words {
      var undone = copy draft
      undone.erase()
      expect undone.search.text() == before.search.text() and undone.words == before.words
      expect undone.search.choice(played) == before.search.choice(played)
    }

    if draft.problem(played) == :unmet and key == ' ' { draft = Draft.new(draft.words) }
  }
}
