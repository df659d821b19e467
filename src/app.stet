// What each key does. This module knows nothing about how the screen is drawn.
import extra/tui { Event, Key }
import ./draft { Draft }
import ./game { Game }
import ./harbor
import ./lexicon { Piece, pieces_of }
import ./notebook
import ./town { Place }

pub type Screen = exploring | comparing | speaking | notes | help | home

pub type Exit = quit | new_voyage

pub type App {
  pub game: Game,
  pub warning: Text? = none,
  pub readonly screen: Screen = :exploring,
  pub readonly marked: Piece,  // the notebook's selection
  pub readonly is_guessing: Bool = false,
  pub readonly draft: Draft = Draft.new(),
  pub readonly walker: Int,  // where you're drawn, which trails behind where you are
  pub readonly swell: u8 = 0,
  pub readonly moves: Size = 0,  // how many times you've walked, watched, spoken or crossed out
  pub readonly exit: Exit? = none,
}

pub fn App.new(take game: Game) -> App {
  walker = harbor.position_of(game.place)
  marked = game.met[0]
  screen = main_screen(game)
  App { game, screen, marked, walker }
}

fn main_screen(game: Game) -> Screen {
  if game.progress.need is :nothing { :home } else { :exploring }
}

pub fn App.show_help(edit self) { @screen = :help }

pub fn App.is_walking(self) -> Bool { @walker != harbor.position_of(@game.place) }

pub fn App.stride(edit self) {
  @walker += (harbor.position_of(@game.place) - @walker).sign()
}

pub fn App.roll_waves(edit self) { @swell = (@swell + 1) % harbor.wave_length }

// Returns false for an event that's left to the widgets.
pub fn App.handle(edit self, event: Event) -> Bool {
  // You act only by speaking, and only the widgets for your notes and guesses change those.
  claim identical(@game.progress, old @game.progress)
    or (old @screen is :speaking and event is :key(:enter, :plain))
  claim game.keeps_notes(old @game, @game)

  // No other key crosses anything out, and nor does `x` on any other screen or in a guess.
  claim game.keeps_sentences(old @game, @game)
    or (old @screen is :exploring and not old @is_guessing and event is :key(:char('x'), :plain))

  // A key with Alt does nothing here, on any screen.
  claim if event is :key(_, mods) and mods.has_alt { not result and identical(self, old self) }

  match (@screen, event) {
    (:speaking, _) => @compose(event)
    (:exploring | :comparing, :key(key, :plain)) => if @is_guessing {
      @guess(key)
    } else {
      @explore(key)
    }
    (:notes, :key(key, :plain)) => @close_at_escape(key)
    (:help, :key(key, :plain)) => @read_help(key)
    (:home, :key(key, :plain)) => @sail_home(key)
    else => false
  }
}

fn App.read_help(edit self, key: Key) -> Bool {
  match key {
    :char('q') => @exit = :quit
    :char(_) | :enter | :escape => @screen = main_screen(@game)
    else => return false
  }

  true
}

fn App.sail_home(edit self, key: Key) -> Bool {
  match key {
    :char('v') => @exit = :new_voyage
    :char('n') => @screen = :notes
    :char('q') => @exit = :quit
    else => return false
  }

  true
}

fn App.explore(edit self, key: Key) -> Bool {
  match key {
    :char(digit) if digit is '1'..='9' => @walk_to(Int(digit) - Int('1'))
    :left => @walk_to(Int(@game.place) - 1)
    :right => @walk_to(Int(@game.place) + 1)
    :char(' ') => {
      @game.watch()
      @show_move()
    }
    :up => @mark_by(-1)
    :down => @mark_by(1)
    :tab => @mark_next_in_sentence()
    :enter | :char('g') => @is_guessing = true
    :char('c') => @screen = if @screen is :comparing { :exploring } else { :comparing }
    :char('s') => @screen = :speaking
    :char('r') => @retry()
    :char('x') if @screen is :exploring => if @game.cross_out() { @show_move() }
    :char('n') => @screen = :notes
    :char('q') => @exit = :quit
    :char('?') => @screen = :help
    else => return @close_at_escape(key)
  }

  true
}

// The guess itself is typed straight into the notebook, so there's nothing to confirm or to lose.
fn App.guess(edit self, key: Key) -> Bool {
  match key {
    :up => @mark_by(-1)
    :down => @mark_by(1)
    :tab => @mark_next_in_sentence()
    :enter | :escape => @is_guessing = false
    else => return false
  }

  true
}

// Esc keeps the draft, so that you can look something up and come back to it.
fn App.compose(edit self, event: Event) -> Bool {
  match event {
    :key(:char(char), :plain) => @draft.type_char(@game, char)
    :paste(text) => for char in text.chars { @draft.type_char(@game, char) }
    :key(:tab, :plain) => _ = @draft.add_choice(@game)
    :key(:backspace, :plain) | :key(:char('h'), :ctrl) => @draft.erase()
    :key(:char('u'), :ctrl) => @draft = Draft.new()
    :key(:up, :plain) => @draft.move_choice(-1)
    :key(:down, :plain) => @draft.move_choice(1)
    :key(:left, :plain) => @draft.move_cursor(@game, -1)
    :key(:right, :plain) => @draft.move_cursor(@game, 1)
    :key(:enter, :plain) => @say_draft()
    :key(:escape, :plain) => @screen = :exploring
    else => return false
  }

  true
}

fn App.say_draft(edit self) {
  if not @draft.add_choice(@game) or @draft.words.is_empty() { return }

  // allow(slow-guard): it's a few words, once for each sentence that's said.
  @game.say(@draft.words)
  @draft = Draft.new()
  @show_move()
}

fn App.show_move(edit self) {
  @screen = main_screen(@game)
  @moves += 1
}

// Opens the last thing that you said and haven't crossed out, to be changed.
fn App.retry(edit self) {
  if @game.journal.last_where(entry => entry is :tried(_)) is some(:tried(attempt)) {
    @draft = Draft.new(attempt.words)
  }

  @screen = :speaking
}

fn App.close_at_escape(edit self, key: Key) -> Bool {
  if key is :escape { @screen = main_screen(@game) }
  key is :escape
}

fn App.walk_to(edit self, index: Int) {
  place = Place.all.get(index) else return
  @game.walk_to(place)
  @show_move()
}

fn App.mark_by(edit self, step: Int) {
  pieces = notebook.index(@game)
  at = pieces.find(@marked) else panic("the marked piece has been met")
  @marked = pieces[(at + step).floor_mod(pieces.size)]
}

// Steps through the words and endings of the latest sentence at this stall.
fn App.mark_next_in_sentence(edit self) {
  entries = @game.entries_here()
  pieces = Set.of(pieces_of(@game.words_of(entries.last() else return))).keys()
  next = if pieces.find(@marked) is some(at) { (at + 1) % pieces.size } else { 0 }
  @marked = pieces[next]
}
