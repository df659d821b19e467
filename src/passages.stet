// Lays out a sentence with your guesses beneath its words, and what was then seen to happen.
import extra/tui { Run, Style }
import ./game { Game }
import ./grammar { Word }
import ./harbor
import ./journal { Entry }
import ./lexicon { Piece, pieces_of }
import ./meaning { Goods, Noun }
import ./story

pub type Row = List<Run>

pub const guess_style = Style { color: :cyan }

const indent = "  "
const word_gap = "  "

// A longer guess is cut short beneath its word, to keep the sentence on one row.
const max_gloss_width = 10

// `marked` is the piece to pick out wherever it appears.
pub fn entry_rows(played: Game, entry: Entry, marked: Piece?, width: Size) -> List<Row> {
  caption = story.caption(played, entry)
  var rows = wrapped(caption.heading, Style { dim: true }, width)
  if caption.goods is some(goods) {
    // The picture shares the heading's row, so that more sentences fit on the screen.
    drawn = picture(goods)
    edit last = rows[rows.size - 1]
    spare = width - tui.row_width(last) - tui.display_width(drawn.text)
    if spare >= 0 {
      last.extend([Run { text: " ".repeat(spare) }, drawn])
    } else {
      rows.push([drawn])
    }
  }

  sentence = entry.sentence(played.grammar)
  rows.append(sentence_rows(sentence.map(word => cell(played, word, marked)), width))
  rows.append(wrapped(caption.action, Style {}, width))
  if entry.answer() is some(answer) {
    rows.append(sentence_rows([cell(played, played.grammar.speak_answer(answer), marked)], width))
  }

  rows
}

fn wrapped(text: Str, style: Style, width: Size) -> List<Row> {
  var rows = tui.wrap([Run { text, style }], width)
  for edit row in rows { tui.trim_row_end(edit row) }
  rows
}

table glyph(noun: Noun) -> Str {
  :shell => "@)"
  :fish  => "><>"
  :egg   => "()"
  :lamp  => "[*]"
  :coin  => "($)"
  :bed   => "|o=="
  :ship  => `\_|_/`
}

fn picture(goods: Goods) -> Run {
  style = Style { color: harbor.ink(goods.color), bold: true }
  Run { text: " {glyph(goods.noun)}".repeat(goods.count), style }
}

// A word, and the guesses that go beneath it.
pub data Cell { spelling: Row, gloss: Text = "" }

pub fn cell(played: Game, word: Word, marked: Piece?) -> Cell {
  pieces = pieces_of([word])
  spelling = pieces.map(piece => Run {
    text: played.lexicon.spell(piece),
    style: Style { color: :yellow, bold: true, reverse: marked == piece },
  })

  glosses = pieces.map(piece => {
    // A tab has no width of its own, so nothing after it could be lined up.
    guess = played.guess(piece).trim().replace("\t", " ")
    if guess.is_empty() { Text("?") } else { tui.truncate(guess, max_gloss_width) }
  })

  Cell { spelling, gloss: glosses.join("-") }
}

// Returns pairs of rows, and starts a new pair wherever the next word wouldn't fit.
pub fn sentence_rows(cells: [Cell], width: Size) -> List<Row> {
  var rows = List<Row>()
  for each in cells {
    spelling_width = tui.row_width(each.spelling)
    gloss_width = tui.display_width(each.gloss)
    cell_width = max(spelling_width, gloss_width)
    if rows.last() is some(last) and tui.row_width(last) + word_gap.size + cell_width <= width {
      for edit row in rows[rows.size - 2..] { row.push(Run { text: word_gap }) }
    } else {
      for _ in 0..2 { rows.push([Run { text: indent }]) }
    }

    rows[rows.size - 2].extend(each.spelling)
    rows[rows.size - 2].push(Run { text: " ".repeat(cell_width - spelling_width) })
    rows[rows.size - 1].push(Run { text: each.gloss, style: guess_style })
    rows[rows.size - 1].push(Run { text: " ".repeat(cell_width - gloss_width) })
  }

  rows
}
