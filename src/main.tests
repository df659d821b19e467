// These tests run the real main on a simulated machine, where waiting takes no time.
import json
import tasks
import extra/tui
import server/scenarios {
  HostProcess, becomes_true, read_file, run_command, start_command, write_file,
}
import ./playing { read_sentence, usual_guesses, watched, write_deed }

const save_folder = "/home/ann/.local/share/stranded"
const voyage_1_file = "{save_folder}/voyage-1.json"
const voyage_77_file = "{save_folder}/voyage-77.json"

fn on_machine(scene: fn()) {
  scenarios.run(main, autostart: false, settings: ["HOME=/home/ann"], scene)
}

fn screen(process: HostProcess) -> Text {
  var pane = tui.Pane.new(80, 24, 0)
  _ = pane.push(process.terminal_output().bytes)
  pane.frame(0).text()
}

// Types the keys, and waits for the screen to show the text.
fn press(process: HostProcess, keys: Str, expected: Str) {
  process.type_text(keys)
  expect becomes_true(2s, () => screen(process).contains(expected))
}

fn start(arguments: Str) -> HostProcess {
  process = start_command(arguments, has_terminal: true)
  press(process, "", "Need: ")
  if screen(process).contains("put ashore") { press(process, " ", "Notebook") }
  process
}

fn quit(process: HostProcess) {
  process.type_text("q")
  expect process.wait_for_exit(5s) == 0
}

fn saved_voyage() -> Game {
  json.decode<Game>(read_file(voyage_1_file) else panic("it wasn't saved"))
}

test "README.md's example gets the first shells" with scenarios {
  on_machine(() => {
    process = start_command("--voyage 77", has_terminal: true)
    press(process, "", "put ashore")
    press(process, " ", "The child points at a plain shell.")
    press(process, "gshell\r", "│loo     shell ")
    press(process, "    ", "The child hands four blue shells to the priest.")
    for earlier in ["wuhu  loo    monu-lu  mei-wu  wai  puo-ik", "points at two plain shells"] {
      expect screen(process).contains(earlier)
    }

    press(process, "svape loo mei-wu wai puo-ik\r", "Bag:  1 plain coin  2 plain shells")
    for row in [
      "You, to the child:                              @) @)",
      "  vape  loo    mei-wu  wai  puo-ik ",
      "  ?     shell  ?-?     ?    ?-? ",
      "The child hands two plain shells to you.",
    ] {
      expect screen(process).contains("│{row}")
    }
  })
}

test "the language, the place and every note come back" with scenarios {
  on_machine(() => {
    first = start("--voyage 1")
    press(first, "gclam\r2 nverb \"last\"?\ré", "é")
    press(first, "\x1b", "Fish stall: 2 of 8")
    quit(first)
    expect saved_voyage().lexicon == Game.new(1).lexicon
    expect saved_voyage().notes == "verb \"last\"?\né"

    second = start("")
    expect screen(second).contains("Fish stall: 2 of 8") and screen(second).contains("clam")
    press(second, "n", "verb \"last\"?")
  })
}

test "a game reads back the same from any point" (number: Size, guess: Text, notes: Text) {
  var played = Game.new(number)
  playing.get_ready_to_sail(edit played)
  played.set_guess(played.met[5], guess)
  played.notes = notes
  expect json.decode_saved<Game>(json.encode(played)) == played
}

test "a guess that's half typed survives Ctrl-C or a signal" with scenarios {
  on_machine(() => {
    process = start("--voyage 1")
    press(process, "gcla", "cla")
    if each(true, false) {
      process.type_text("\x03")
      expect process.wait_for_exit(5s) == 130
    } else {
      process.signal(each(:term, :hup))
      expect process.wait_for_exit(5s) is not none
    }

    expect saved_voyage().guess(:stem(:noun(:shell))) == "cla"
  })
}

test "a guess is saved while the game is suspended" with scenarios {
  on_machine(() => {
    process = start("--voyage 1")
    process.type_text("gclam\x1a")
    _ = tasks.sleep(1s)
    expect saved_voyage().guess(:stem(:noun(:shell))) == "clam"
  })
}

test "notes survive a power cut a moment later" with scenarios {
  on_machine(() => {
    press(start("--voyage 1"), "gclam\r", "clam")
    _ = tasks.sleep(1s)
    scenarios.power_loss()
    expect screen(start("")).contains("clam")
  })
}

test "a change is on the disk within a quarter of a second" with scenarios {
  on_machine(() => {
    process = start("--voyage 1")
    process.type_text("g")
    for letters in 1..=5 {
      process.type_text("a")
      _ = tasks.sleep(270ms)  // The key and the disk take a moment too.
      expect saved_voyage().guess(:stem(:noun(:shell))).size == letters
    }
  })
}

test "no control key keeps a change off the disk" with scenarios {
  on_machine(() => {
    process = start("--voyage 1")
    control = Char(u8(each(0..32)))
    process.type_text("gclam\r{control}")
    _ = tasks.sleep(270ms)
    expect saved_voyage().guess(:stem(:noun(:shell))) == "clam"
  })
}

test "a new voyage leaves the old one as it was" with scenarios {
  on_machine(() => {
    first = start("--voyage 1")
    press(first, "gclam\r", "clam")
    quit(first)

    second = start("--new")
    expect not screen(second).contains("clam")
    quit(second)
    expect screen(start("--voyage 1")).contains("clam")
  })
}

test "a new voyage that couldn't start isn't the one that you carry on with" with scenarios {
  on_machine(() => {
    first = start("--voyage 1")
    press(first, "gclam\r", "clam")
    quit(first)

    expect run_command("--new").stderr.contains("can't use the terminal")
    expect screen(start("")).contains("clam")
  })
}

test "however a run goes wrong, you carry on with a voyage that was saved" with scenarios {
  on_machine(() => {
    quit(start("--voyage 1"))
    fault: scenarios.DiskFault = each(:ok, :full, :error_after(each(0..4)))
    scenarios.set_disk_fault(fault, optional: true)
    process = start_command(each("--new", "--voyage 2"), has_terminal: each(true, false))
    _ = tasks.sleep(each(100ms, 1s))
    if process.exit_code() is none { process.signal(:kill) }
    _ = process.wait_for_exit(5s)
    scenarios.set_disk_fault(:ok)

    number = read_file("{save_folder}/latest") else panic("the record is gone")
    expect read_file("{save_folder}/voyage-{number.trim()}.json") is not none
  })
}

test "a second game can't use the same folder at once" with scenarios {
  on_machine(() => {
    first = start("--voyage 1")
    second = run_command("--voyage 1", has_terminal: true)
    expect second.exit_code == 1 and second.stderr.contains("another game is using")

    elsewhere = start("--voyage 1 --folder other")
    press(first, "gclam\r", "clam")
    press(elsewhere, "gwhelk\r", "whelk")
    quit(first)
    quit(elsewhere)
    expect saved_voyage().guess(:stem(:noun(:shell))) == "clam"
  })
}

test "a damaged save is reported and left alone" with scenarios {
  whole = json.encode(Game.new(1))
  damaged = each(
    Text("shopping list"),
    Text(whole[..whole.size / 2]),
    "\{\"later\":1,{whole[1..]}",
    whole.replace(`,"notes":""`, ""),
  )

  on_machine(() => {
    quit(start("--voyage 1"))
    write_file(voyage_1_file, damaged)
    result = run_command("", has_terminal: true)
    expect result.exit_code == 1 and result.stderr.contains("left alone")
    expect read_file(voyage_1_file) == damaged
  })
}

test "a save in which a sentence of yours has no words is refused and left alone" with scenarios {
  wordless = `{"tried":{"place":"pier","words":[],"reaction":{"confused":"nonsense"}}}`
  damaged = saves.encode(watched(77, usual_guesses)).replace(`],"met":`, ",{wordless}],\"met\":")
  expect json.parse(damaged) succeeds

  on_machine(() => {
    quit(start("--voyage 77"))
    write_file(voyage_77_file, damaged)
    expect start_command("", has_terminal: true).wait_for_exit(5s) == 1
    expect read_file(voyage_77_file) == damaged
  })
}

test "a refusal says how to play on, and --new then leaves the damaged save alone" with scenarios {
  played = watched(77, usual_guesses)
  var tree = json.parse(saves.encode(played)).tree()
  expect tree.remove_at(["met", "{played.met.size - 1}"]) is not none

  on_machine(() => {
    quit(start("--voyage 77"))
    write_file(voyage_77_file, tree.json())
    result = run_command("", has_terminal: true)
    expect result.exit_code == 1
    for words in ["voyage-77.json", "damaged", "--new", "--voyage"] {
      expect result.stderr.contains(words)
    }

    quit(start("--new"))
    expect read_file(voyage_77_file) == tree.json()
  })
}

test "a sentence that's crossed out of a voyage from before questions stays gone" with scenarios {
  on_machine(() => {
    quit(start("--voyage 77"))
    write_file(voyage_77_file, playing.old_save)
    first = start("")
    press(first, "shelu\r", "│  helu ")
    first.type_text("x")
    expect becomes_true(2s, () => not screen(first).contains("│  helu "))
    quit(first)

    second = start("")
    expect not screen(second).contains("│  helu ")
    press(second, "?", "green sails")
    expect screen(second).contains("x          Cross out") and screen(second).contains("Quit.")
    quit(second)
    played = saves.decode_complete(read_file(voyage_77_file) else panic("it wasn't saved"))
    expect played.journal.last() is some(:crossed_out(_)) and not played.grammar.has_questions
  })
}

test "Alt-B goes back a word in the notes, and Esc then closes them" with scenarios {
  on_machine(() => {
    quit(start("--voyage 77"))
    write_file(voyage_77_file, saves.encode(watched(77)))
    process = start("")
    press(process, "shelu\r", "makes nothing of it")
    press(process, "nthe b", "the b")
    press(process, "\x1bbox", "the oxb")
    press(process, "\x1b", "makes nothing of it")
    quit(process)
  })
}

test "Alt-B and Alt-F move by a word in the notes, and Alt-D deletes one" with scenarios {
  on_machine(() => {
    quit(start("--voyage 77"))
    write_file(voyage_77_file, saves.encode(watched(77)))
    process = start("")
    press(process, "nred fish", "red fish")
    press(process, "\x1bb\x1bb\x1bd\x1bfy", "fishy")
    press(process, "\x1b", "Beach: 9 of 9")
    quit(process)
    played = saves.decode_complete(read_file(voyage_77_file) else panic("it wasn't saved"))
    expect played.notes == " fishy"
  })
}

test "Alt and a letter never leaves a screen, or runs a command" with scenarios {
  (keys, title) = each(
    ("", "Beach: 9 of 9"),
    ("c", "sentences with"),
    ("g", "I think"),
    ("cg", "I think"),
    ("s", "Say to"),
    ("n", "Word order, endings"),
    ("?", "put ashore"),
  )

  var played = watched(77)
  played.say(read_sentence(played, "helu"))
  on_machine(() => {
    quit(start("--voyage 77"))
    write_file(voyage_77_file, saves.encode(played))
    process = start("")
    press(process, keys, title)
    key_line = Text(screen(process).lines()[23])
    for letter in "abcdefghijklmnopqrstuvwxyzABCDEFGHIJKLMNOPQRSTUVWXYZé".chars {
      process.type_text("\x1b{letter}")
      _ = tasks.sleep(100ms)
      shown = screen(process)
      expect shown.contains(title) and shown.lines()[23] == key_line
    }

    process.type_text("\x03")
    expect process.wait_for_exit(5s) == 130 and read_file(voyage_77_file) == saves.encode(played)
  })
}

test "a full disk is shown, and the save is tried again" with scenarios {
  on_machine(() => {
    process = start("--voyage 1")
    scenarios.set_disk_fault(:full)
    press(process, "gclam\r", "Not saved")
    scenarios.set_disk_fault(:ok)
    expect becomes_true(2s, () => not screen(process).contains("Not saved"))
    expect saved_voyage().guess(:stem(:noun(:shell))) == "clam"
  })
}

test "a voyage that's begun on a full disk becomes the latest once it's saved" with scenarios {
  on_machine(() => {
    quit(start("--voyage 2"))
    scenarios.set_disk_fault(:full)
    process = start("--voyage 1")
    press(process, "gclam\r", "Not saved")
    scenarios.set_disk_fault(:ok)
    quit(process)
    expect screen(start("")).contains("clam")
  })
}

test "going back to a voyage makes it the latest, even if nothing changes" with scenarios {
  on_machine(() => {
    for number in [1, 2, 1] { quit(start("--voyage {number}")) }
    expect screen(start("")).contains("Voyage 1,")
  })
}

test "a game that can't be saved at the end is printed" with scenarios {
  on_machine(() => {
    process = start("--voyage 1")
    scenarios.set_disk_fault(:full)
    process.type_text("gclam\rq")
    expect process.wait_for_exit(5s) == 1 and process.terminal_output().contains(`"clam"`)
  })
}

test "it says so if there's no terminal, or an option is wrong" with scenarios {
  on_machine(() => {
    result = run_command("")
    expect result.exit_code == 1 and result.stderr.contains("can't use the terminal")
    expect run_command(each("--new --voyage 1", "--voyage -1")).exit_code == 2
  })
}

test "with neither HOME nor XDG_DATA_HOME, it asks for a folder" with scenarios {
  scenarios.run(main, autostart: false, () => {
    expect run_command("") == scenarios.CommandResult {
      exit_code: 1,
      stderr: "stranded: HOME isn't set, so use --folder to say where to save\n",
    }
  })
}

test "a new voyage opens with help, and one that's under way doesn't" with scenarios {
  on_machine(() => {
    first = start_command("", has_terminal: true)
    press(first, "", "put ashore")
    press(first, "  ", "2 of 9 scenes")
    quit(first)
    press(start_command("", has_terminal: true), "", "2 of 9 scenes")
  })
}

test "once you're home, v begins another voyage and keeps the last" with scenarios {
  var played = Game.new(1)
  playing.get_ready_to_sail(edit played)
  request = write_deed(played, playing.passage_home(played))
  on_machine(() => {
    quit(start("--voyage 1"))
    write_file(voyage_1_file, saves.encode(played))
    process = start("")
    press(process, "s{request}\r", "Homeward bound")
    press(process, "v", "put ashore")
    quit(process)
    expect saved_voyage().progress.need is :nothing
    expect not screen(start("")).contains("Voyage 1,")
  })
}
