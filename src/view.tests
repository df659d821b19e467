// A Session runs the view with no terminal.

const left = "\x1b[D"
const right = "\x1b[C"
const page_up = "\x1b[5~"

type Player { state: App, session: ui.Session }

fn Player.new(take played: Game, size: (Int, Int) = (80, 24)) -> Player {
  Player { state: App.new(played), session: ui.Session.new(size) }
}

// Types the keys, and returns the text on the screen.
fn Player.press(edit self, keys: Str) -> Text {
  @session.send_keys(keys, uses_alt: false)
  @session.render((edit provider) => with ui.View = edit provider { show(edit @state) }).text()
}

test "the first screen has the harbor, what you need and what you have" {
  var player = Player.new(Game.new(1))
  screen = player.press("")
  expect screen.contains("1 Beach") and screen.contains("7 Pier")
  expect screen.contains("Need: a cooked supper   Bag:  1 plain coin")
}

test "digits and arrows walk along the quay, and stop at its ends" {
  var player = Player.new(Game.new(1))
  _ = player.press("{left}{right}")
  expect player.state.game.place is :fish_stall
  _ = player.press("7{right}9")
  expect player.state.game.place is :pier and player.state.is_walking()

  for _ in 0..40 {
    player.session.advance(stride_time)
    _ = player.press("")
  }

  expect not player.state.is_walking()
}

// The end of the journal, as it should appear.
fn Player.latest_action(self) -> Text {
  played = @state.game
  story.caption(played, played.journal[played.journal.size - 1]).action
}

test "Space shows the next scene, even after you've scrolled back" {
  var player = Player.new(Game.new(1), (120, 24))
  expect player.press("").contains("Beach: 1 of 7 scenes")
  expect not player.press("     ").contains("points at a plain shell")
  expect player.press(page_up.repeat(5)).contains("points at a plain shell")

  screen = player.press(" ")
  expect screen.contains("Beach: 7 of 7 scenes") and screen.contains(player.latest_action())
}
