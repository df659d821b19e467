// Compares what you've typed with one of your guesses.
import unicode

// How much of a guess has been typed. The best kind comes first.
pub type Extent =
  | whole
  | whole_but_mark  // all but a final question mark
  | part            // all of one part, such as "me" of "I/me"
  | part_but_mark
  | earlier_words  // whole words, with more after them
  | last_words
  | letters  // It stops in the middle of a word.

const dividers = ascii_set("/,")
const word_breaks = ascii_set(" -/,")

// Takes out what doesn't matter: capitals, extra spaces and an ending's hyphen.
fn tidy(text: Str) -> Text {
  folded = unicode.fold_full(unicode.trim(text).trim_prefix("-"))
  spaced = unicode.words(folded).join(" ")
  spaced.replace(" /", "/").replace("/ ", "/").replace(" ,", ",").replace(", ", ",")
}

fn without_mark(text: Str) -> Str { text.trim_suffix("?").trim_end() }

pub fn ends_with_divider(typed: Str) -> Bool {
  typed.trim_end().bytes.last() is some(last) and dividers.has(last)
}

// Whether the guess, or a part of it, begins this way. After a space, more words have to follow.
pub fn begins_with(guess: Str, typed: Str) -> Bool {
  whole = "/{tidy(guess)}"
  wanted = if typed.ends_with(" ") { "{tidy(typed)} " } else { tidy(typed) }
  ["/", ",", "/-", ",-"].any(start => whole.contains("{start}{wanted}"))
}

// Typing may begin at any word of the guess.
pub fn extent(guess: Str, typed: Str) -> Extent? {
  if guess.is_empty() { return none }
  whole = tidy(guess)

  // Tidying can't shrink a search this much, and would be slow at each key of a long paste.
  if typed.size > 4 * whole.size { return none }
  wanted = tidy(typed)
  if wanted.is_empty() or not whole.contains(wanted) { return none }
  if whole == wanted { return :whole }
  if without_mark(whole) == wanted { return :whole_but_mark }
  parts = whole.split_in(dividers).map(part => part.trim_prefix("-"))
  if parts.has(wanted) { return :part }
  if parts.any(part => without_mark(part) == wanted) { return :part_but_mark }

  var found = List<Extent>()
  for at in 0..whole.size {
    if at > 0 and not word_breaks.has(whole[at - 1]) { continue }
    rest = whole.bytes[at..].strip_prefix(wanted) else continue
    found.push(match rest.first() {
      some(next) if next == ' ' or ends_with_divider(wanted) => :earlier_words
      // The end of a part ends the search, unless you're typing out several parts.
      some(next) if dividers.has(next) and wanted.find_in(dividers) is not none => :earlier_words
      some(next) if next.is_letter() or next.is_digit() or next >= 0x80 => :letters
      else => :last_words
    })
  }

  found.min_by(each => Int(each))
}

test extent {
  " Sea \t shell", "sea shell " => :whole
  "-not", "-not"                => :whole
  "I / me", "i/me"              => :whole
  "What?", "what?"              => :whole
  "What?", "what"               => :whole_but_mark
  "-s?, -es", "s"               => :part_but_mark
  "what", "what?"               => none
  "-s, -es", "es"               => :part
  "to hold up", "hold"          => :earlier_words
  "show, hold", "show,"         => :earlier_words
  "them or the cat", "the"      => :earlier_words
  "to hold up, show", "hold up" => :last_words
  "maybe fish?", "fish"         => :last_words
  "sea shell", "sea sh"         => :letters
  "café", "caf"                 => :letters
  "sea shell", "hell"           => none
  "sea shell", "-"              => none
}

test begins_with {
  "What  color", "what "        => true
  "what color", "what c"        => true
  "which / what color", "what " => true
  "-s, -by you", "-by "         => true
  "take, take away", "take "    => true
  "I / me", "i "                => false
  "whatever else", "what "      => false
  "so what now", "what "        => false
}
