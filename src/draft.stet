// A sentence that you're putting together. Typing only searches the notebook, by spelling or by
// your own guess, so the sentence can hold nothing but pieces that you've met.
import unicode
import ./game { Game }
import ./grammar { Word }
import ./lexicon { Piece }
import ./notebook

pub type Draft {
  pub readonly words: List<Word> = [],
  pub readonly cursor: Size = 0,  // how many words come before it
  pub readonly typed: Text = "",
  moves: Int = 0,  // how far the arrows have moved the choice
} where cursor <= words.size

pub fn Draft.new(take words: List<Word> = []) -> Draft {
  cursor = words.size
  Draft { words, cursor }
}

// The best kind comes first.
type Fit = spelling | guess | start_of_spelling | start_of_guess

// A hyphen searches only the endings.
fn fit(played: Game, piece: Piece, typed: Str) -> Fit? {
  if typed.starts_with("-") and piece is :stem(_) { return none }
  spelling = played.lexicon.spell(piece)
  guess = unicode.lower(played.guess(piece).trim().trim_prefix("-"))
  wanted = typed.trim_prefix("-")

  if spelling == typed { return :spelling }
  if guess == wanted and not wanted.is_empty() { return :guess }
  if spelling.starts_with(typed) { return :start_of_spelling }
  if guess.replace("-", " ").words().any(word => word.starts_with(wanted)) {
    :start_of_guess
  } else {
    none
  }
}

pub fn Draft.matches(self, played: Game) -> List<Piece> {
  var fits =
    notebook.index(played).filter_map(piece => (Int(try fit(played, piece, @typed)), piece))
  fits.sort_by(((rank, _)) => rank)
  fits.map(((_, piece)) => piece)
}

// The piece that would be added now. There's none until you type or use the arrows, so a second
// Space adds nothing.
pub fn Draft.choice(self, played: Game) -> Piece? {
  matches = @matches(played)
  if matches.is_empty() or (@typed.is_empty() and @moves == 0) { return none }
  steps = if @typed.is_empty() and @moves > 0 { @moves - 1 } else { @moves }
  matches[steps.floor_mod(matches.size)]
}

pub fn Draft.move_choice(edit self, step: Int) { @moves += step }

pub fn Draft.move_cursor(edit self, step: Int) {
  if 0 <= @cursor + step <= @words.size { @cursor += step }
}

// Why what you've typed can't be added.
pub table Problem | message: Str {
  unmet           | "Nothing in your notebook is spelled or guessed like that."
  no_word         | "An ending needs a word before it."
}

pub fn Draft.problem(self, played: Game) -> Problem? {
  match @choice(played) {
    none => if @typed.is_empty() { none } else { :unmet }
    some(:ending(_)) if @cursor == 0 => :no_word
    some(_) => none
  }
}

// Adds the choice, if there is one. Returns false if there's a problem with it.
pub fn Draft.add_choice(edit self, played: Game) -> Bool {
  if @problem(played) is not none { return false }
  match @choice(played) {
    none => {}
    some(:ending(ending)) => @words[@cursor - 1].endings.push_unique(ending)
    some(:stem(stem)) => {
      @words.insert(@cursor, Word { stem })
      @cursor += 1
    }
  }

  (@typed, @moves) = ("", 0)
  true
}

// A sentence can be typed just as it's written, with spaces and hyphens.
pub fn Draft.type_char(edit self, played: Game, char: Char) {
  // After a word that you haven't met, keys pile up as they were typed, to be erased one for one.
  if char is ' ' | '-' and @problem(played) != :unmet {
    if not @add_choice(played) or char is ' ' { return }
  }

  @typed.add(unicode.lower("{char}"))
  @moves = 0
}

// Removes a typed letter, or else the ending or the word before the cursor.
pub fn Draft.erase(edit self) {
  @moves = 0
  if @typed.pop() is not none or @cursor == 0 { return }
  if @words[@cursor - 1].endings.pop() is not none { return }
  @cursor -= 1
  _ = @words.remove(@cursor)
}
