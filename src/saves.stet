// Keeps each voyage in a file of its own, so that beginning one never erases another. The file has
// the language itself, and not just its seed, so a later generator can't change it.
import io
import json
import settings
import ./game { Game }

// Short enough to tell a friend.
const random_voyages = 1_000_000

pub type Choice = latest | new | numbered(Size)

// Where a voyage is kept.
pub type Slot { folder: Path, number: Size }

pub type Failure { pub message: LogLine }

pub fn default_folder() -> Path {
  found = (settings.path("XDG_DATA_HOME/stranded")
      else settings.path("HOME/.local/share/stranded")) catch e {
    fail Failure { message: "{e}" }
  }

  found else fail Failure { message: "HOME isn't set, so use --folder to say where to save" }
}

// Two games on one folder would overwrite each other's notes. Hold the result while playing.
pub fn lock(folder: Path) -> io.Lock {
  {
    io.make_folders(folder)
    io.lock("{folder}/", 0s)
  } catch e {
    if e.reason is :busy {
      fail Failure { message: "another game is using {folder.display()}" }
    }

    fail Failure { message: "can't use the folder for saved games: {e}" }
  }
}

fn voyage_file(folder: Path, number: Size) -> Path { "{folder}/voyage-{number}.json" }

// Every plain run meets the same file again, so the player has to be told how to get past it.
fn refusal(path: Path, trouble: LogLine, detail: LogLine) -> Failure {
  advice: LogLine = "--new begins another voyage, and --voyage N goes back to a different one."
  Failure { message: "{path.display()} {trouble}, and was left alone. {advice} Details: {detail}" }
}

fn read_if_present(path: Path) -> List<u8>? {
  io.read(path) catch e {
    if e.reason is :missing { return none }
    fail refusal(path, "can't be read", "{e}")
  }
}

fn unused_number(folder: Path) -> Size {
  var number = 1 + Random.below(random_voyages)
  while read_if_present(voyage_file(folder, number)) is not none { number += 1 }
  number
}

fn latest_number(folder: Path) -> Size? {
  path: Path = "{folder}/latest"
  contents = try read_if_present(path)
  if contents.trim().to_int() is some(number) and Size.of(number) is some(valid) { return valid }
  fail refusal(path, "is damaged", "it should hold the number of your latest voyage")
}

pub fn open(folder: Path, choice: Choice) -> (Game, Slot) {
  // Opening a save never changes a file, even if it's refused.
  claim never uses files except [files.read]

  number = match choice {
    :latest => latest_number(folder) else unused_number(folder)
    :new => unused_number(folder)
    :numbered(number) => number
  }

  path = voyage_file(folder, number)
  played = if read_if_present(path) is some(contents) {
    decode_complete(contents) catch e { fail refusal(path, "is damaged", "{e}") }
  } else {
    Game.new(number)
  }

  (played, Slot { folder, number })
}

pub fn save(slot: Slot, played: Game) {
  io.save(voyage_file(slot.folder, slot.number), encode(played))
}

// Makes a voyage that's been saved the one to carry on with next time.
pub fn make_latest(slot: Slot) { io.save("{slot.folder}/latest", "{slot.number}\n") }

pub fn encode(played: Game) -> Text {
  claim json.spells(result, played)

  json.encode(played)
}

fn decode(contents: [u8]) -> Game {
  // Whatever game was written is read back whole: its language, its journal and every note.
  claim every played: Game {
    if json.spells(contents, played) { succeeds and result == played }
  }

  json.decode_saved<Game>(contents)
}

// A save from before questions doesn't have these.
const added_with_questions: List<Str> = ["has_questions", "kind"]

// The reader gives a missing field its default, and the next save would then hide the loss. So a
// file needs every field that we'd write. A field that's added to the game later has to be let off.
pub fn decode_complete(contents: [u8]) -> Game {
  played = decode(contents)
  found = json.parse(contents)
  written = json.parse(encode(played))
  let_off: [Str] = if played.grammar.has_questions { [] } else { added_with_questions }
  check_complete(found.root(), written.root(), let_off)
  played
}

fn check_complete(found: json.Node, written: json.Node, let_off: [Str]) {
  match written.value() {
    :object(members) => for member in members {
      if let_off.has(member.name) { continue }
      field = found.get(member.name) else fail found.at(member.name).error("is missing")
      check_complete(field, member.value, let_off)
    }
    :list(items) => {
      var found_items = found.items()
      for item in items {
        check_complete(found_items.next() else fail found.error("is too short"), item, let_off)
      }
    }
    else => {}
  }
}
