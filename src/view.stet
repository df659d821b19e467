// What the screen shows.
import extra/term_ui as ui
import extra/tui { Run, Style }
import ./app { App }
import ./draft { Draft }
import ./game { Game }
import ./harbor
import ./journal { Entry }
import ./lexicon { Piece }
import ./notebook
import ./pages
import ./passages
import ./progress { Need }
import ./story

const stride_time = 25ms
const wave_time = 700ms

// This runs again after every key or timer, so it changes the state only inside a handler.
pub fn show(edit state: App) {
  ui.intercept_keys(event => state.handle(event))
  if state.exit is not none { ui.quit() }
  if state.is_walking() and ui.every("stride", stride_time) { state.stride() }
  if ui.every("waves", wave_time) { state.roll_waves() }

  match state.screen {
    :exploring => beside_notebook(edit state, current => {
      harbor_panel(current)
      conversation_panel(current, current.marked)
    })
    :comparing =>
      beside_notebook(edit state, current => comparison_panel(current.game, current.marked))
    :speaking => beside_notebook(edit state, current => {
      conversation_panel(current, none)
      draft_panel(current.game, current.draft)
    })
    :notes => beside_notebook(edit state, (edit current) => notes_panel(edit current.game))
    :help => pages.help(state.game)
    :home => pages.homecoming(state.game)
  }

  if state.warning is some(warning) { ui.text(warning, style: Style { color: :red }) }
  if state.screen is not :home { status_line(state.game) }
  key_line(keys_for(state))
}

fn beside_notebook(edit state: App, panels: fn(edit App)) {
  ui.row(height: :fill, () => {
    ui.column(width: :fill, () => {
      panels(edit state)
      if state.is_guessing { guess_panel(edit state.game, state.marked) }
    })

    notebook_panel(state)
  })
}

fn keys_for(state: App) -> List<(Str, Str)> {
  if state.is_guessing {
    return [("Enter", "done"), ("Tab", "next in sentence"), ("↑↓", "next in notebook")]
  }

  match state.screen {
    :exploring => [
      ("1-7", "walk"),
      ("Space", "watch"),
      ("Tab↑↓", "pick"),
      ("g", "guess"),
      ("c", "compare"),
      ("s", "speak"),
      ("?", "more"),
      ("q", "quit"),
    ]
    :comparing => [("↑↓", "pick"), ("PgUp PgDn", "scroll"), ("g", "guess"), ("Esc", "back")]
    :speaking => [
      ("Type or ↑↓", "find"),
      ("Space", "add"),
      ("-", "ending"),
      ("←→", "move"),
      ("Enter", "say"),
      ("Esc", "back"),
    ]
    :notes => [("Esc", "back")]
    :help => [("Space", "to the quay"), ("q", "quit")]
    :home => [("↑↓", "scroll"), ("n", "notes"), ("v", "new voyage"), ("q", "quit")]
  }
}

table time_of_day(need: Need) -> Str {
  :supper              => "dusk"
  :bed                 => "night"
  :passage or :nothing => "morning"
}

fn harbor_panel(state: App) {
  title = "Voyage {state.game.number}, {time_of_day(state.game.progress.need)}"
  ui.panel(title, height: :fit, () => ui.canvas(height: :fixed(harbor.height), (edit frame) => {
    harbor.draw(edit frame, state.game, state.walker, state.swell)
  }))
}

fn conversation_panel(state: App, marked: Piece?) {
  played = state.game
  place = played.place
  seen = "{played.scenes_seen(place)} of {played.town.scenes_at(place).size} scenes"
  ui.panel("{place.title}: {seen}", height: :fill, () => {
    entries = played.entries_here()
    entry_list("conversation", played, entries, marked, is_live: true)

    // Each move brings you back from scrolling up, even one that leaves the journal as it was.
    if ui.has_changed("moves", "{state.moves}") { ui.scroll_to("conversation", entries.size) }
  })
}

fn comparison_panel(played: Game, piece: Piece) {
  entries = played.entries_with(piece)
  spelling = played.lexicon.spell(piece)
  ui.panel(
    "{entries.size.with_noun("sentence", "sentences")} with {spelling}",
    height: :fill,
    () => {
      entry_list("sentences with {spelling}", played, entries, piece, is_live: false)
    },
  )
}

// A live list follows its latest entry. Any other starts at the top, and is packed closer.
fn entry_list(name: Str, played: Game, entries: [Entry], marked: Piece?, is_live: Bool) {
  ui.with_size((columns, _) => {
    width = max(columns - 1, 1)  // The last column is the scroll bar's.
    ui.scroll_list(name, entries.size, follows_end: is_live, takes_focus: false, at => {
      if is_live and at > 0 { ui.label("") }
      for row in passages.entry_rows(played, entries[at], marked, width) {
        ui.styled_text(row, wraps: false)
      }
    })
  })
}

fn draft_panel(played: Game, sentence: Draft) {
  ui.panel("Say to {played.place.local}", height: :fit, () => {
    var cells = sentence.words.map(word => passages.cell(played, word, none))
    cursor = [
      Run { text: sentence.search.text() },
      Run { text: " ", style: Style { reverse: true } },
    ]
    cells.insert(sentence.cursor, passages.Cell { spelling: cursor })
    ui.with_size(height: :fit, (columns, _) => {
      for row in passages.sentence_rows(cells, columns) { ui.styled_text(row, wraps: false) }
    })

    if sentence.problem(played) is some(problem) {
      ui.text(problem.message, style: Style { color: :red })
    } else {
      ui.text("Type a word's spelling, or your guess for it.", style: Style { dim: true })
    }
  })
}

// While you speak, the notebook shows just what matches your typing.
fn notebook_panel(state: App) {
  (pieces, marked): (List<Piece>, Piece?) = if state.screen is :speaking {
    (state.draft.search.matches(state.game), state.draft.search.choice(state.game))
  } else {
    (notebook.index(state.game), state.marked)
  }

  ui.panel("Notebook", width: :percent(30), () => ui.canvas((edit frame) => {
    notebook.draw(edit frame, state.game, pieces, marked)
  }))
}

fn guess_panel(edit played: Game, piece: Piece) {
  spelling = Text(played.lexicon.spell(piece))
  ui.panel("I think {spelling} means", height: :fit, () => {
    var guess = Text(played.guess(piece))
    _ = ui.text_input("guess at {spelling}", edit guess)
    if guess != played.guess(piece) { played.set_guess(piece, guess) }
  })
}

fn notes_panel(edit played: Game) {
  ui.panel("Notes", height: :fill, () => ui.with_size((_, rows) => {
    _ = ui.text_input(
      "notes",
      edit played.notes,
      placeholder: "Word order, endings, who wants what...",
      max_rows: max(rows, 2),
      submits_on_enter: false,
    )
  }))
}

fn status_line(played: Game) {
  home = played.progress.home
  goal = match played.progress.need {
    :supper => Run { text: "a cooked supper" }
    :bed => Run { text: "a bed" }
    :passage if played.grammar.has_questions => Run { text: "passage on the ship home" }
    :passage => Run { text: "passage on the {home} ship", style: Style { color: harbor.ink(home) } }
    :nothing => Run { text: "nothing more" }
  }

  var runs: List<Run> = [Run { text: " Need: ", style: Style { bold: true } }, goal]
  runs.push(Run { text: "   Bag:", style: Style { bold: true } })

  // Left to itself, the text would wrap at a space inside an item.
  ui.with_size(height: :fit, (columns, _) => {
    var rows: List<List<Run>> = [runs]
    for item, count in played.progress.bag {
      if count == 0 { continue }
      text = "  {count} {item.color?.name else "plain"} {story.noun_word(item.noun, count)}"
      if tui.row_width(rows[rows.size - 1]) + text.size > columns { rows.push([]) }
      rows[rows.size - 1].push(Run { text, style: Style { color: harbor.ink(item.color) } })
    }

    for row in rows { ui.styled_text(row) }
  })
}

fn key_line(keys: [(Str, Str)]) {
  var runs = List<Run>()
  for (key, help) in keys {
    runs.push(Run { text: " {key}", style: Style { color: :cyan, bold: true } })
    runs.push(Run { text: " {help} " })
  }

  ui.styled_text(runs)
}
