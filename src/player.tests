// Lets tests press keys and read the screen. A Session runs the view with no terminal.
import extra/term_ui as ui
import extra/tui { Frame }
import ./app { App }
import ./game { Game }
import ./lexicon { Piece }
import ./meaning { Goods }
import ./playing { latest, request, write_deed }
import ./view

pub const shell: Piece = :stem(:noun(:shell))
pub const three_blue_shells = Goods { noun: :shell, count: 3, color: :blue }

pub const escape = "\x1b"
pub const up = "\x1b[A"
pub const down = "\x1b[B"
pub const left = "\x1b[D"
pub const right = "\x1b[C"
pub const page_up = "\x1b[5~"

pub type Player { pub state: App, pub session: ui.Session }

pub fn Player.new(take played: Game, size: (Int, Int) = (80, 24)) -> Player {
  Player { state: App.new(played), session: ui.Session.new(size) }
}

// Types the keys, and returns what's then drawn.
pub fn Player.draw(edit self, keys: Str) -> Frame {
  @session.send_keys(keys)
  @session.render((edit provider) => with ui.View = edit provider { view.show(edit @state) })
}

// Types the keys, and returns the text on the screen.
pub fn Player.press(edit self, keys: Str) -> Text { @draw(keys).text() }

// Spells "you give me" these goods.
pub fn Player.write_request(self, goods: Goods) -> Text {
  write_deed(@state.game, request(:give, :speaker, goods))
}

pub fn Player.drafted(self) -> Text { @state.game.lexicon.write(@state.draft.words) }

pub fn Player.last_said(self) -> Text {
  :tried(attempt) = latest(@state.game) else panic("nothing was said")
  @state.game.lexicon.write(attempt.words)
}

// What's listed of your own sentences at this stall.
pub fn Player.said_here(self) -> Text {
  played = @state.game
  played.entries_here()
    .filter_map(entry => if entry is :tried(said) {
      played.lexicon.write(said.words)
    } else {
      none
    })
    .join(", ")
}

fn Player.pick(edit self, spelling: Str) {
  for _ in copy @state.game.met {
    if @state.game.lexicon.spell(@state.marked) == spelling { return }
    _ = @press(down)
  }

  panic("you haven't met {spelling}")
}

// Returns the screen on which the piece is compared, and goes back.
pub fn Player.compare(edit self, spelling: Str) -> Text {
  @pick(spelling)
  screen = @press("c")
  _ = @press("c")
  screen
}
