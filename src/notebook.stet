// Lists the words and endings that you've met, with your guesses.
import extra/tui { Frame, Style }
import ./game { Game }
import ./lexicon { Piece }
import ./passages

const guess_column = 8

// In alphabetical order, with the endings last.
pub fn index(played: Game) -> List<Piece> {
  played.met.sorted_by(piece => (piece is :ending(_), Text(played.lexicon.spell(piece))))
}

// If they don't all fit, this shows those around the marked one.
pub fn draw(edit frame: Frame, played: Game, pieces: [Piece], marked: Piece?) {
  marked_at = pieces.find_where(piece => marked == piece) else 0
  first = max(min(marked_at - frame.rows / 2, pieces.size - frame.rows), 0)
  guess_width = max(frame.columns - guess_column - 1, 0)

  for row, piece in pieces[first..].first_items(frame.rows) {
    style = Style { color: :yellow, bold: true, reverse: marked == piece }
    frame.put(0, row, played.lexicon.spell(piece), style)
    frame.put(
      guess_column,
      row,
      tui.truncate(played.guess(piece), guess_width),
      passages.guess_style,
    )
  }

  edge = frame.columns - 1
  if first > 0 { frame.put(edge, 0, "↑", Style { dim: true }) }
  if first + frame.rows < pieces.size { frame.put(edge, frame.rows - 1, "↓", Style { dim: true }) }
}
