import clock { FakeRandom }
import sim
import system { FakeDisk }
import ./playing { read_sentence, usual_guesses, watched }

with Fs, Disk, FileInfo, FileControl = FakeDisk.new()

// The first version of the game wrote this, just after the fishwife's errand. Never regenerate it.
const first_version: [u8] = embed "golden/first_version.json"

test "a save from the first version still opens" {
  played = decode_complete(first_version)
  expect played.notes == "verb \"last\"?\né" and played.guess(:stem(:noun(:shell))) == "clam"
  expect played.lexicon.spell(:stem(:verb(:give))) == "xip"
  expect played.place is :fish_stall and played.progress.errand_at(:fish_stall) is none
}

test "a whole save opens, however it's laid out" (number: Size, notes: Text) {
  var played = Game.new(number)
  expect decode_complete(encode(played)) == played

  playing.get_ready_to_sail(edit played)
  played.notes = notes
  expect decode_complete(encode(played)) == played
  expect decode_complete(json.pretty(encode(played))) == played
}

// Lists the path to every field, at any depth. Of a list, it takes the first and last items.
fn field_paths(node: json.Node, above: [Text]) -> List<List<Text>> {
  var paths = List<List<Text>>()
  for member in node.as_object() else json.no_members {
    path = above + [Text(member.name)]
    paths.push(path)
    paths.append(field_paths(member.value, path))
  }

  items = (node.as_list() else json.no_items).list()
  for at, item in items {
    if at == 0 or at == items.size - 1 { paths.append(field_paths(item, above + ["{at}"])) }
  }

  paths
}

// Its journal ends with a question and its answer.
fn save_with_questions(is_crossed_out: Bool = false) -> Text {
  var played = watched(77, usual_guesses)
  played.say(read_sentence(played, "kipi mei-wu wai puo-ik"))
  if is_crossed_out { expect played.cross_out() }
  encode(played)
}

test "a save that has lost any one field is refused" {
  text = each(
    first_version.utf8_lossy(),
    save_with_questions(),
    save_with_questions(is_crossed_out: true),
  )
  whole = json.parse(text)
  for path in field_paths(whole.root(), []) {
    // Plain goods are written with no color, so that one can't be missed.
    if path.last() == "color" { continue }

    var damaged = whole.tree()
    expect damaged.remove_at(path.map(name => name[..])) is not none
    expect decode_complete(damaged.json()) fails json.Error { .. }
  }
}

test "the report names the missing field" {
  var damaged = json.parse(first_version).tree()
  _ = damaged.remove_at(["progress", "cat_has_berth"])
  expect decode_complete(damaged.json()) fails json.Error { path: "progress.cat_has_berth", .. }
}

// Edits a copy of the first version's save. A step of a path is a name or an index.
fn with_value(path: Str, value: Str) -> Text {
  var tree = json.parse(first_version).tree()
  expect tree.put_at(path.split('.').list(), json.parse(value).tree())
  tree.json()
}

fn without(path: Str) -> Text {
  var tree = json.parse(first_version).tree()
  expect tree.remove_at(path.split('.').list()) is not none
  tree.json()
}

test "a save whose parts disagree is refused" {
  expect decode_complete(with_value("notes", `"edited by hand"`)).notes == "edited by hand"

  damaged = each(
    without("met.3"),
    with_value("met.3", `{"stem":{"noun":"shell"}}`),
    with_value("journal", "[]"),
    without("town.scenes.0"),
    without("town.errands.0"),
    without("town.errands.6"),
    without("journal.1.overheard.meaning.naming.color"),
    with_value("grammar.color_leads", "false"),
    with_value("progress.home", `"blue"`),
    with_value("progress.errands.0.deed.goods.count", "1"),
  )

  expect decode_complete(damaged) fails json.Error { .. }
}

test "a save that's further on than its journal, or further back, is refused" {
  ahead = each(
    with_value("progress.need", `"bed"`),
    with_value("progress.cat_has_berth", "true"),
    without("progress.errands.0"),
  )

  expect decode_complete(ahead) fails json.Error { .. }

  var played = Game.new(1)
  playing.get_ready_to_sail(edit played)
  behind = each(
    encode(played).replace(`"need":"passage"`, `"need":"bed"`),
    encode(played).replace(`"cat_has_berth":true`, `"cat_has_berth":false`),
  )

  expect decode_complete(behind) fails json.Error { .. }
}

test "a save with a word that can't be read or typed is refused" {
  // This is the spelling of "give".
  expect decode_complete(with_value("lexicon.spellings.11.1", `"xap"`)).lexicon
      .spell(:stem(:verb(:give)))
    == "xap"
  damaged = with_value("lexicon.spellings.11.1", each(`""`, `"x p"`, `"-xap"`, `"Xap"`, `"pel"`))
  expect decode_complete(damaged) fails json.Error { .. }
}

test "a save that would strand you is refused" {
  // No scene has the verb for passage.
  mute = Text(first_version.utf8() else panic("it's text"))
    .replace(`"verb":"ferry","other"`, `"verb":"show","other"`)
  expect decode_complete(mute) fails json.Error { .. }

  // The cook wants eggs, which only the cook has.
  var tree = json.parse(first_version).tree()
  expect tree.put_at(["town", "errands", "1", "deed", "goods", "noun"], :text("egg"))
  expect tree.put_at(["progress", "errands", "0", "deed", "goods", "noun"], :text("egg"))
  expect decode_complete(tree.json()) fails json.Error { .. }
}

test "a save has words for questions just if it has questions" {
  var with_words = json.parse(encode(Game.new(1))).tree()
  expect with_words.remove_at(each(["grammar", "has_questions"][..], [
    "lexicon", "spellings", "31",
  ])) is not none
  expect decode_complete(with_words.json()) fails json.Error { .. }

  // An old voyage couldn't spell this sentence.
  what = `{"words":[{"stem":{"question":"what"},"endings":[]}],"place":"beach",`
    + `"reaction":{"confused":"bad_question"}}`
  unspelled = encode(playing.before_questions())
    .replace(`],"met":[`, ",\{\"tried\":{what}}],\"met\":[" + `{"stem":{"question":"what"}},`)
  expect json.parse(unspelled) succeeds
  expect decode_complete(unspelled) fails json.Error { .. }
}

test "a save whose scenes don't show each kind of question twice, with an answer, is refused" {
  whole = encode(Game.new(1))
  damaged = each(
    whole.replace(`,"query":"how_many"`, ""),
    whole.replace(`"query":"what"`, `"query":"what_color"`),
    encode(playing.before_questions()).replace(`}}}],"errands"`, `}},"query":"what"}],"errands"`),
  )

  expect json.parse(damaged) succeeds
  expect decode_complete(damaged) fails json.Error { .. }
}

test "a save in which a local's answer isn't true is refused" {
  var played = watched(77, usual_guesses)
  played.walk_to(:fish_stall)
  played.say(read_sentence(played, "peo loo mei-al puo wai-ik"))
  if each(false, true) { expect played.cross_out() }
  expect decode_complete(encode(played)) == played
  expect decode_complete(
    encode(played).replace(`{"number":4}]`, `{"number":3}]`)
  ) fails json.Error { .. }
}

test "only a voyage with questions has to say which errands are secret, or may have any" {
  damaged = each(
    encode(Game.new(1)).replace(`,"kind":"secret"`, ""),
    encode(playing.before_questions()).replace(`"kind":"plain"`, `"kind":"secret"`),
  )

  expect json.parse(damaged) succeeds
  expect decode_complete(damaged) fails json.Error { .. }
}

fn save_with_notes(number: Size, notes: Str) {
  var played = Game.new(number)
  played.notes = notes
  io.make_folders("saves")
  save(Slot { folder: "saves", number }, played)
}

test "a new voyage never takes the number of one that's saved" {
  // The same numbers are drawn each time.
  var numbers = Set<Size>()
  for _ in 0..3 {
    with Random = FakeRandom.new() {
      io.make_folders("saves")
      (played, _) = open("saves", :new)
      expect played.notes == ""
      numbers.add(played.number)
      save_with_notes(played.number, "mine")
    }
  }

  expect numbers.size == 3
}

test "a save that can't be read isn't taken for a voyage that hasn't begun" {
  save_with_notes(1, "mine")
  Fs.denied.push("saves/voyage-1.json")
  expect open("saves", :numbered(1)) fails Failure { .. }
}

test "a damaged record of the latest voyage is reported, and the voyage can still be chosen" {
  save_with_notes(1, "mine")
  io.save("saves/latest", each("", "one", "-1"))
  expect open("saves", :latest) fails Failure { .. }

  (played, slot) = open("saves", :numbered(1))
  expect played.notes == "mine"
  make_latest(slot)
  expect open("saves", :latest).0.notes == "mine"
}

type Damage = replaced(List<u8>) | cut_short(u16) | byte_changed(u16, u8) | unreadable

test "any refusal names the file, leaves it alone, and gives advice before any detail" (
  damage: Damage,
) {
  save_with_notes(1, "mine")
  make_latest(Slot { folder: "saves", number: 1 })
  (name, choice): (Str, Choice) =
    each(("voyage-1.json", :latest), ("voyage-1.json", :numbered(1)), ("latest", :latest))

  var contents = io.read("saves/{name}")
  match damage {
    :replaced(other) => contents = other
    :cut_short(size) => contents.truncate(size % contents.size)
    :byte_changed(at, byte) => contents[at % contents.size] = byte
    :unreadable => {}
  }

  io.save("saves/{name}", contents)
  if damage is :unreadable { Fs.denied.push("saves/{name}") }
  before = copy Fs.files

  _ = open("saves", choice) catch failure {
    message = "{failure.message}"
    (advice, _) = message.cut_text("Details:")
    trouble = if damage is :unreadable { "can't be read" } else { "is damaged" }
    for words in [name, trouble, "left alone", "--new begins another", "--voyage N goes back"] {
      expect advice.contains(words)
    }

    expect not advice.contains(":")
  }

  expect Fs.files == before
}

test "whatever fails during a save, the file has the old notes or the new ones" {
  save_with_notes(1, "old")
  var played = Game.new(1), is_saved = false
  played.notes = "new"
  simulate(() => {
    save(Slot { folder: "saves", number: 1 }, played) catch _ { return }
    is_saved = true
  })

  Disk.restart(Sim.below(9))
  notes = open("saves", :numbered(1)).0.notes
  expect notes == "new" or (notes == "old" and not is_saved)
}
