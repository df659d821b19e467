// A sentence that you're putting together. Typing only searches the notebook, by spelling or by
// your own guess, so the sentence can hold nothing but pieces that you've met.
import ./game { Game }
import ./grammar { Word }
import ./lexicon { Piece }
import ./search { Search }
import ./waiting { Finished }

pub type Draft {
  pub readonly words: List<Word> = [],
  pub readonly cursor: Size = 0,  // how many words come before it
  pub readonly search: Search = Search.new(),
} where cursor <= words.size

pub fn Draft.new(take words: List<Word> = []) -> Draft {
  cursor = words.size
  Draft { words, cursor }
}

pub fn Draft.move_choice(edit self, step: Int) { @search.move_choice(step) }

// The search belongs where it was typed, so the cursor can't leave until it's been added.
pub fn Draft.move_cursor(edit self, played: Game, step: Int) {
  if @add_choice(played) and 0 <= @cursor + step <= @words.size { @cursor += step }
}

// Why what you've typed can't be added.
pub table Problem | message: Str {
  unmet           | "Nothing in your notebook is spelled or guessed like that."
  no_word         | "An ending needs a word before it."
}

pub fn Draft.problem(self, played: Game) -> Problem? {
  match @search.choice(played) {
    none => if @search.is_blank() { none } else { :unmet }
    some(:ending(_)) if @cursor == 0 => :no_word
    some(_) => none
  }
}

// Returns false for an ending with no word before it.
fn Draft.insert(edit self, piece: Piece) -> Bool {
  match piece {
    :ending(_) if @cursor == 0 => return false
    :ending(ending) => @words[@cursor - 1].endings.push_unique(ending)
    :stem(stem) => {
      @words.insert(@cursor, Word { stem })
      @cursor += 1
    }
  }

  true
}

// Adds the choice of a wait that's over, and types what followed it again. That may begin another
// wait, so there can be several to end.
fn Draft.end_waits(edit self, played: Game, finished: Finished) {
  while waiting.ended_pause(played, @search, finished) is some(at) {
    if not @insert(@search.pauses[at].choice) { return }
    rest = @search.text(skipped: at + 1)
    @search = Search.new()
    for char in rest.chars { @type_char(played, char) }
  }
}

// Adds the choice, if there is one. Returns false if there's a problem with it.
pub fn Draft.add_choice(edit self, played: Game) -> Bool {
  @end_waits(played, :search)
  match @search.choice(played) {
    none => if not @search.is_blank() { return false }
    some(piece) => if not @search.repeats(played, piece) and not @insert(piece) { return false }
  }

  @search = Search.new()
  true
}

fn Draft.type_space(edit self, played: Game) {
  @end_waits(played, if @search.has_waiting_space() { :search } else { :word })
  match waiting.at_space(played, @search) {
    :nothing => {}
    :pile_up => @type_letter(played, ' ')
    :wait(choice, is_whole) => @search.pause(choice, is_whole)
    :add(added) => if @add_choice(played) { @search = Search.new(added) }
  }
}

fn Draft.type_letter(edit self, played: Game, letter: Char) {
  if @search.has_waiting_space() { @search.settle_pause(played) }
  @search.push(letter)
  @end_waits(played, :letter)
}

// A sentence can be typed just as it's written, with spaces and hyphens.
pub fn Draft.type_char(edit self, played: Game, char: Char) {
  key = if char.is_space() { ' ' } else { char }
  match key {
    // After a word that you haven't met, keys pile up as they were typed, to be erased one for one.
    ' ' | '-' if @problem(played) == :unmet => @type_letter(played, key)
    ' ' => @type_space(played)
    '-' => if @add_choice(played) { @type_letter(played, key) }
    else => @type_letter(played, key)
  }
}

// Removes a typed letter or a waiting space, or else the ending or the word before the cursor.
pub fn Draft.erase(edit self) {
  if @search.erase() or @cursor == 0 { return }
  if @words[@cursor - 1].endings.pop() is not none { return }
  @cursor -= 1
  _ = @words.remove(@cursor)
}
