// stranded [--new | --voyage N] [--folder DIR]
//
// Opens a voyage, runs it on the terminal, and saves it as it changes.
import cli
import io
import screen_io { ScreenIo }
import terminal
import extra/term_ui as ui
import ./app { App, Exit }
import ./game { Game }
import ./saves { Choice, Failure, Slot }
import ./view

// Work out the language of a foreign port, and talk your way onto a ship home. With no options,
// this carries on with your latest voyage.
data Options {
  new: Bool,          // begin a voyage with a new language
  voyage: Size?,      // begin voyage N, or go back to it
  folder: cli.File?,  // keep saved games here
} where not (new and voyage is not none), "--new and --voyage can't be used together"

Options is cli.Cli { voyage as "--voyage N", folder as "--folder DIR" }

// How long the program has to finish after a signal such as SIGTERM.
const time_to_stop = 5s
const save_interval = 250ms

// `saved` is the game that the file is known to hold.
type State { app: App, saved: Game? = none }

fn save_changes(slot: Slot, edit state: State) {
  if state.saved == state.app.game { return }
  saves.save(slot, state.app.game)
  if state.saved is none { saves.make_latest(slot) }
  state.saved = state.app.game
}

// Play goes on after a failure, and the save is tried again.
fn autosave(slot: Slot, edit state: State) {
  var is_due = ui.every("save", save_interval)

  // Ctrl-Z stops the timer along with the game, so save now, and then pass the key on.
  ui.intercept_keys(event => {
    if event is :key(:char('z'), :ctrl) { is_due = true }
    false
  })

  if not is_due { return }
  state.app.warning = none
  save_changes(slot, edit state) catch e { state.app.warning = "Not saved: {e}" }
}

// Returns none if the player was interrupted.
fn play(folder: Path, choice: Choice) -> Exit? {
  // Nothing is saved after a refusal.
  claim before saves.save(_, _) { saves.open returned _ }

  (played, slot) = saves.open(folder, choice)
  is_fresh = played.journal.size == 1
  var state = State { app: App.new(played) }
  if is_fresh { state.app.show_help() }

  (ending, received) = terminal.full_screen(time_to_stop, screen => with ScreenIo = screen.io() {
    ui.run(edit state, (edit draft, edit provider) => {
      with ui.View = edit provider {
        view.show(edit draft.app)
        autosave(slot, edit draft)
      }
    })
  }) catch e {
    fail Failure { message: "can't use the terminal: {e}" }
  }

  // If a signal stopped the program, it exits by that signal once main has returned.
  if received is some(signal) { Signals.exit_with_signal(signal) }

  save_changes(slot, edit state) catch e {
    Console.print(saves.encode(state.app.game))
    fail Failure { message: "can't save, so the file's contents are printed above: {e}" }
  }

  if ending is :quit { state.app.exit } else { none }
}

fn run(options: Options) -> u8 {
  folder = options.folder?.path() else saves.default_folder()
  _lock = saves.lock(folder)
  var choice: Choice = if options.new { :new } else { :latest }
  if options.voyage is some(number) { choice = :numbered(number) }

  loop {
    match play(folder, choice) {
      some(:new_voyage) => choice = :new
      some(:quit) => return 0
      none => return 130  // as a shell reports Ctrl-C
    }
  }
}

fn main() -> u8 {
  options = cli.read<Options>("stranded") catch e { return cli.report(e) }
  run(options) catch failure { io.report(1, "stranded: {failure.message}") }
}
