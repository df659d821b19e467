// When Space waits for more of a guess, and when that wait is over. These functions only decide,
// and a Draft then does as they say.
import ./game { Game }
import ./guesses
import ./lexicon { Piece }
import ./ranking { Added, Match, gives_way, match_of }
import ./search { Search }

// What Space does.
pub type Space =
  | nothing
  | pile_up  // Nothing matches, so it's kept like a letter.
  | wait(choice: Piece, is_whole: Bool)
  | add(Added?)  // It adds the choice, and this is some if more of that guess may follow.

// Space adds the choice, unless there's more of a guess to come. A second Space never waits, and
// nor does one that follows the arrows.
pub fn at_space(played: Game, search: Search) -> Space {
  if search.is_chosen_by_arrows() { return :add(none) }
  if search.is_blank() { return :nothing }
  ranked = search.ranked(played)
  best = ranked.first() else return :pile_up
  if not search.has_waiting_space() and has_more_to_come(played, search, ranked) {
    return :wait(best.piece, best.fit is :whole_guess)
  }

  :add(partly_typed(search, best))
}

// A whole guess waits only if another begins with it, and a spelling never does.
fn has_more_to_come(played: Game, search: Search, ranked: [Match]) -> Bool {
  best = ranked[0]
  match best.fit {
    :rest_of_added | :spelling => false
    :whole_guess =>
      ranked[1..].any(other => gives_way(played, best.piece, other.piece, "{search.text()} "))
    :start_of_spelling | :within_guess => ranked.any(each => each.extent == :earlier_words)
  }
}

// What you've typed of the best match's guess, if the rest of it may follow.
fn partly_typed(search: Search, best: Match) -> Added? {
  typed = search.text()
  if best.fit is :rest_of_added and search.added is some(added) {
    return Added { piece: best.piece, typed: "{added.typed} {typed}" }
  }

  is_part = best.fit is :whole_guess and best.extent != :whole
  if is_part or guesses.ends_with_divider(typed) {
    Added { piece: best.piece, typed }
  } else {
    none
  }
}

// What the latest key has finished. Space finishes a word, and a second Space or any other key that
// adds the choice finishes the search.
pub type Finished = letter | word | search

// A wait is over once what you've typed since can't be more of a guess. This then returns the pause
// whose choice is to be added, and what follows that pause begins the next search.
pub fn ended_pause(played: Game, search: Search, finished: Finished) -> Size? {
  if search.pauses.is_empty() or search.is_chosen_by_arrows() { return none }
  is_over = match finished {
    :letter => search.ranked(played).is_empty()
    :word => is_another_word(played, search)
    :search => is_another_word(played, search) or is_left_unfinished(played, search)
  }

  if is_over { shorter_guess(played, search) else search.pauses.size - 1 } else { none }
}

// "sea sh" is short for "sea shell". But if "she" is a word of yours, "sea she" is two searches.
fn is_another_word(played: Game, search: Search) -> Bool {
  not search.ranked(played).any(each => each.is_by_whole_words())
    and played.met.any(piece => finds_whole(played, piece, search.typed))
}

// Whether you've gone on from a shorter guess into a longer one, and not to its end.
fn is_left_unfinished(played: Game, search: Search) -> Bool {
  shorter_guess(played, search) is not none
    and search.ranked(played).all(each => each.extent == :earlier_words)
}

// With "take" and "take the boat", "take the" is short for the longer guess. But if "the" is also
// some other word of yours, it's two searches, and this returns the pause after "take".
fn shorter_guess(played: Game, search: Search) -> Size? {
  at = try search.pauses.find_last_where(pause => pause.is_whole)
  words = search.text().words().list()
  next = try words.get(at + 1)
  carried_on = words[..at + 2].join(" ")
  stands_alone = played.met.any(
    piece => match_of(played, piece, carried_on) is none and finds_whole(played, piece, next)
  )

  if stands_alone { at } else { none }
}

// Whether `typed` is the piece's spelling, or whole words of its guess.
fn finds_whole(played: Game, piece: Piece, typed: Str) -> Bool {
  match_of(played, piece, typed) is some(found) and found.is_by_whole_words()
}
