// What you've typed that hasn't been added to the sentence yet, and the piece that it would add.
import unicode
import ./game { Game }
import ./lexicon { Piece }
import ./ranking { Added, Match }

// A word after which Space has waited for more of a guess, and the choice then.
pub data Pause {
  typed: Text,
  choice: Piece,
  is_whole: Bool,  // The search was by then a whole guess for the choice, or a whole part.
}

pub type Search {
  pub readonly added: Added? = none,  // what the last search added, if this may be more of it
  pub readonly pauses: List<Pause> = [],
  pub readonly typed: Text = "",  // what you've typed since those
  arrow_steps: Int = 0,           // how far the arrows have moved the choice
}

pub fn Search.new(take added: Added? = none) -> Search { Search { added } }

// All that you've typed, or all but the first `skipped` pauses.
pub fn Search.text(self, skipped: Size = 0) -> Text {
  @pauses[skipped..].map(pause => "{pause.typed} ").join("") + @typed
}

pub fn Search.is_blank(self) -> Bool { @pauses.is_empty() and @typed.is_empty() }

pub fn Search.has_waiting_space(self) -> Bool { @typed.is_empty() and not @pauses.is_empty() }

pub fn Search.is_chosen_by_arrows(self) -> Bool { @arrow_steps != 0 }

// A waiting space doesn't change the matches, so they're those of what you'd typed before it.
pub fn Search.ranked(self, played: Game) -> List<Match> {
  text = @text()
  (wanted, earlier) = if @has_waiting_space() {
    (text[..text.size - 1], @pauses[..@pauses.size - 1])
  } else {
    (text[..], @pauses[..])
  }

  ranking.ranked(played, wanted, @added, earlier.last_where(pause => pause.is_whole)?.choice)
}

pub fn Search.matches(self, played: Game) -> List<Piece> { @ranked(played).map(each => each.piece) }

// The piece that would be added now. There's none until you type or use the arrows, so a Space
// after a word has been added adds nothing.
pub fn Search.choice(self, played: Game) -> Piece? {
  matches = @matches(played)
  if matches.is_empty() or (@is_blank() and not @is_chosen_by_arrows()) { return none }
  steps = if @is_blank() and @arrow_steps > 0 { @arrow_steps - 1 } else { @arrow_steps }
  matches[steps.floor_mod(matches.size)]
}

// Whether this is only more of the guess by which `piece` has just been added.
pub fn Search.repeats(self, played: Game, piece: Piece) -> Bool {
  @added?.carried_on(played, piece, @text()) is not none
}

pub fn Search.move_choice(edit self, step: Int) { @arrow_steps += step }

pub fn Search.pause(edit self, choice: Piece, is_whole: Bool) {
  @pauses.push(Pause { typed: @typed, choice, is_whole })
  (@typed, @added) = ("", none)
}

// The choice can still change while a space is waiting, so this records it as you type on. If the
// arrows made it, no shorter guess replaces it.
pub fn Search.settle_pause(edit self, played: Game) {
  require @has_waiting_space()

  @pauses[@pauses.size - 1].choice = @choice(played) else return
  if @is_chosen_by_arrows() {
    for edit pause in @pauses { pause.is_whole = false }
  }
}

pub fn Search.push(edit self, letter: Char) {
  @typed.add(unicode.lower("{letter}"))
  @arrow_steps = 0
}

// Removes a letter or a waiting space. Returns false if there's neither.
pub fn Search.erase(edit self) -> Bool {
  @arrow_steps = 0
  if @typed.pop() is not none { return true }
  if @pauses.pop() is some(pause) {
    @typed = pause.typed
    return true
  }

  @added = none
  false
}
