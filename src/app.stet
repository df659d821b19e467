// What each key does. This module knows nothing about how the screen is drawn.
import extra/tui { Event, Key }
import ./game { Game }
import ./harbor
import ./town { Place }

pub type App {
  pub game: Game,
  pub readonly walker: Int,  // where you're drawn, which trails behind where you are
  pub readonly swell: u8 = 0,
  pub readonly is_leaving: Bool = false,
}

pub fn App.new(take game: Game) -> App {
  walker = harbor.position_of(game.place)
  App { game, walker }
}

pub fn App.is_walking(self) -> Bool { @walker != harbor.position_of(@game.place) }

pub fn App.stride(edit self) {
  @walker += (harbor.position_of(@game.place) - @walker).sign()
}

pub fn App.roll_waves(edit self) { @swell = (@swell + 1) % harbor.wave_length }

// Returns false for an event that's left to the widgets.
pub fn App.handle(edit self, event: Event) -> Bool {
  :key(key, :plain) = event else return false
  @explore(key)
}

fn App.explore(edit self, key: Key) -> Bool {
  match key {
    :char(digit) if digit is '1'..='9' => @walk_to(Int(digit) - Int('1'))
    :left => @walk_to(Int(@game.place) - 1)
    :right => @walk_to(Int(@game.place) + 1)
    :char(' ') => @game.watch()
    :char('q') => @is_leaving = true
    else => return false
  }

  true
}

fn App.walk_to(edit self, index: Int) {
  if Place.all.get(index) is some(place) { @game.walk_to(place) }
}
