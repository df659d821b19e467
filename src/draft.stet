// A sentence that you're putting together. Typing only searches the notebook, by spelling or by
// your own guess, so the sentence can hold nothing but pieces that you've met.
import unicode
import ./game { Game }
import ./grammar { Word }
import ./guesses
import ./lexicon { Piece }
import ./ranking { Added, Match, gives_way, match_of }

// What you'd typed when you pressed Space, and the choice then.
data Pause {
  typed: Text,
  choice: Piece,
  is_whole: Bool = false,  // The search was by then a whole guess for the choice, or a whole part.
}

pub type Draft {
  pub readonly words: List<Word> = [],
  pub readonly cursor: Size = 0,  // how many words come before it
  waiting: List<Pause> = [],      // each word of a guess after which Space has waited
  pub readonly typed: Text = "",  // what you've typed since those
  moves: Int = 0,                 // how far the arrows have moved the choice
  added: Added? = none,
} where cursor <= words.size

pub fn Draft.new(take words: List<Word> = []) -> Draft {
  cursor = words.size
  Draft { words, cursor }
}

// All that you've typed and that hasn't been added yet.
pub fn Draft.search(self) -> Text { @waiting.map(pause => "{pause.typed} ").join("") + @typed }

fn Draft.is_blank(self) -> Bool { @waiting.is_empty() and @typed.is_empty() }

// A waiting space doesn't change the matches, so they're those of what you'd typed before it.
fn Draft.ranked(self, played: Game) -> List<Match> {
  text = @search()
  space = if @typed.is_empty() and not @waiting.is_empty() { 1 } else { 0 }
  shorter = @waiting[..@waiting.size - space].last_where(pause => pause.is_whole)
  ranking.ranked(played, text[..text.size - space], @added, shorter?.choice)
}

// Whether the search is only more of the guess by which `piece` has just been added.
fn Draft.repeats(self, played: Game, piece: Piece) -> Bool {
  @added?.carried_on(played, piece, @search()) is not none
}

pub fn Draft.matches(self, played: Game) -> List<Piece> { @ranked(played).map(each => each.piece) }

// The piece that would be added now. There's none until you type or use the arrows, so a Space
// after a word has been added adds nothing.
pub fn Draft.choice(self, played: Game) -> Piece? {
  matches = @matches(played)
  if matches.is_empty() or (@is_blank() and @moves == 0) { return none }
  steps = if @is_blank() and @moves > 0 { @moves - 1 } else { @moves }
  matches[steps.floor_mod(matches.size)]
}

pub fn Draft.move_choice(edit self, step: Int) { @moves += step }

// The search belongs where it was typed, so the cursor can't leave until it's been added.
pub fn Draft.move_cursor(edit self, played: Game, step: Int) {
  if @add_choice(played) and 0 <= @cursor + step <= @words.size { @cursor += step }
}

// Why what you've typed can't be added.
pub table Problem | message: Str {
  unmet           | "Nothing in your notebook is spelled or guessed like that."
  no_word         | "An ending needs a word before it."
}

pub fn Draft.problem(self, played: Game) -> Problem? {
  match @choice(played) {
    none => if @is_blank() { none } else { :unmet }
    some(:ending(_)) if @cursor == 0 => :no_word
    some(_) => none
  }
}

// Returns false for an ending with no word before it.
fn Draft.insert(edit self, piece: Piece) -> Bool {
  match piece {
    :ending(_) if @cursor == 0 => return false
    :ending(ending) => @words[@cursor - 1].endings.push_unique(ending)
    :stem(stem) => {
      @words.insert(@cursor, Word { stem })
      @cursor += 1
    }
  }

  true
}

// With "take" and "take the boat", "take the" is short for the longer guess. But if "the" is also
// some other word of yours, it's two searches, and this returns where "take" is waiting.
fn Draft.shorter_guess(self, played: Game) -> Size? {
  at = try @waiting.find_last_where(pause => pause.is_whole)
  words = @search().words().list()
  next = try words.get(at + 1)
  carried_on = words[..at + 2].join(" ")
  stands_alone = played.met.any(
    piece => match_of(played, piece, carried_on) is none
      and match_of(played, piece, next) is some(found)
      and found.is_by_whole_words()
  )
  if stands_alone { at } else { none }
}

// Adds a waiting choice, so that what you've typed since begins the next search. Returns false if
// it can't be added.
fn Draft.stop_waiting(edit self, played: Game) -> Bool {
  at = @shorter_guess(played) else @waiting.size - 1
  if not @insert(@waiting[at].choice) { return false }
  rest = @waiting[at + 1..].map(pause => "{pause.typed} ").join("") + @typed
  (@waiting, @typed) = ([], "")
  for char in rest.chars { @type_char(played, char) }
  true
}

// "sea sh" is short for "sea shell". But if "she" is a word of yours, "sea she" is two searches.
fn Draft.is_past_wait(self, played: Game) -> Bool {
  carries_on = @ranked(played).any(each => each.is_by_whole_words())
  stands_alone = played.met
    .filter_map(piece => match_of(played, piece, @typed))
    .any(each => each.is_by_whole_words())
  stands_alone and not carries_on
}

// Whether you've gone on from a whole guess into a longer one, and not to its end.
fn Draft.is_unfinished(self, played: Game) -> Bool {
  @shorter_guess(played) is not none and @ranked(played).all(each => each.extent == :earlier_words)
}

// What's typed again after a wait may begin another, so there can be several to end.
fn Draft.end_word(edit self, played: Game, ends_search: Bool) {
  while not @waiting.is_empty()
      and @moves == 0
      and (@is_past_wait(played) or (ends_search and @is_unfinished(played))) {
    if not @stop_waiting(played) { return }
  }
}

// Adds the choice, if there is one. Returns false if there's a problem with it.
pub fn Draft.add_choice(edit self, played: Game) -> Bool {
  @end_word(played, ends_search: true)
  match @choice(played) {
    none => if not @is_blank() { return false }
    some(piece) => if not @repeats(played, piece) and not @insert(piece) { return false }
  }

  (@waiting, @typed, @moves, @added) = ([], "", 0, none)
  true
}

// Waits if there's more of a guess to come, and otherwise adds the choice.
fn Draft.type_space(edit self, played: Game) {
  if @moves != 0 {
    _ = @add_choice(played)
    return
  }

  @end_word(played, ends_search: @typed.is_empty())
  if @is_blank() { return }
  ranked = @ranked(played)
  best = ranked.first() else return @type_letter(played, ' ')
  is_whole = best.fit is :whole_guess
  has_more = match best.fit {
    :rest_of_added | :spelling => false
    :whole_guess =>
      ranked[1..].any(other => gives_way(played, best.piece, other.piece, "{@search()} "))
    :start_of_spelling | :within_guess => ranked.any(each => each.extent == :earlier_words)
  }

  is_second_space = @typed.is_empty()
  if has_more and not is_second_space {
    @waiting.push(Pause { typed: @typed, choice: best.piece, is_whole })
    (@typed, @added) = ("", none)
    return
  }

  // If that wasn't all of the guess, the rest may follow.
  var typed = @search()
  if best.fit is :rest_of_added and @added is some(added) { typed = "{added.typed} {typed}" }
  may_go_on = best.fit is :rest_of_added
    or (is_whole and best.extent != :whole)
    or guesses.ends_with_divider(typed)
  if @add_choice(played) and may_go_on { @added = Added { piece: best.piece, typed } }
}

fn Draft.type_letter(edit self, played: Game, letter: Char) {
  // The arrows may have changed the choice that's waiting, and then no shorter guess replaces it.
  if @typed.is_empty() and not @waiting.is_empty() and @choice(played) is some(choice) {
    @waiting[@waiting.size - 1].choice = choice
    if @moves != 0 {
      for edit pause in @waiting { pause.is_whole = false }
    }
  }

  @typed.add(unicode.lower("{letter}"))
  @moves = 0
  if not @waiting.is_empty() and @ranked(played).is_empty() { _ = @stop_waiting(played) }
}

// A sentence can be typed just as it's written, with spaces and hyphens.
pub fn Draft.type_char(edit self, played: Game, char: Char) {
  key = if char.is_space() { ' ' } else { char }
  match key {
    // After a word that you haven't met, keys pile up as they were typed, to be erased one for one.
    ' ' | '-' if @problem(played) == :unmet => @type_letter(played, key)
    ' ' => @type_space(played)
    '-' => if @add_choice(played) { @type_letter(played, key) }
    else => @type_letter(played, key)
  }
}

// Removes a typed letter or a waiting space, or else the ending or the word before the cursor.
pub fn Draft.erase(edit self) {
  @moves = 0
  if @typed.pop() is not none { return }
  if @waiting.pop() is some(pause) {
    @typed = pause.typed
    return
  }

  @added = none
  if @cursor == 0 or @words[@cursor - 1].endings.pop() is not none { return }
  @cursor -= 1
  _ = @words.remove(@cursor)
}
