// Finds the pieces in your notebook that match what you've typed, and puts the best first.
import ./game { Game }
import ./guesses { Extent }
import ./lexicon { Piece }
import ./notebook

// The best kind comes first.
pub type Fit = rest_of_added | spelling | whole_guess | start_of_spelling | within_guess

pub data Match { piece: Piece, fit: Fit, extent: Extent? }

pub fn Match.is_by_whole_words(self) -> Bool {
  @fit is :spelling or @extent is not (none | some(:letters))
}

// Of whole guesses and parts, the words' come before the endings'.
fn Match.rank(self) -> (Int, Bool, Int) {
  if @fit is :whole_guess and @extent is some(extent) {
    (Int(@fit), @piece is :ending(_), Int(extent))
  } else {
    (Int(@fit), false, 0)
  }
}

// A hyphen searches only the endings.
pub fn match_of(played: Game, piece: Piece, typed: Str) -> Match? {
  if typed.starts_with("-") and piece is :stem(_) { return none }
  spelling = played.lexicon.spell(piece)
  extent = guesses.extent(played.guess(piece), typed)

  fit: Fit = match extent {
    _ if spelling == typed => :spelling
    some(:whole | :whole_but_mark | :part | :part_but_mark) => :whole_guess
    _ if spelling.starts_with(typed) => :start_of_spelling
    some(_) => :within_guess
    none => return none
  }

  Match { piece, fit, extent }
}

// A whole guess gives way only to one that begins with it, and a word's never to an ending's.
pub fn gives_way(played: Game, shorter: Piece, longer: Piece, typed: Str) -> Bool {
  (shorter is :ending(_) or longer is :stem(_)) and guesses.begins_with(played.guess(longer), typed)
}

// A piece that Space has just added, and how much of its guess you'd typed. Space adds "take, take
// away" at "take", and this is kept so that "away" doesn't add it again.
pub data Added { piece: Piece, typed: Text }

// How far `typed` carries on the guess by which `piece` was added, if it does.
pub fn Added.carried_on(self, played: Game, piece: Piece, typed: Str) -> Extent? {
  if piece != @piece or typed.is_empty() { return none }
  guesses.extent(played.guess(piece), "{@typed} {typed}")
}

// If the first words that you typed were a whole guess, `shorter` is its piece.
pub fn ranked(played: Game, typed: Str, added: read Added?, shorter: Piece?) -> List<Match> {
  var found = notebook.index(played).filter_map(piece => {
    match added?.carried_on(played, piece, typed) {
      none | some(:letters) => match_of(played, piece, typed)
      extent => Match { piece, fit: :rest_of_added, extent }
    }
  })

  if shorter is some(piece) {
    found.retain(each => each.piece == piece or gives_way(played, piece, each.piece, typed))
  }

  found.sort_by(each => each.rank())
  found
}
