import ./playing

// The first version of the game wrote this, just after the fishwife's errand. Never regenerate it.
const first_version: [u8] = embed "golden/first_version.json"

test "a save from the first version still opens" {
  played = decode_complete(first_version)
  expect played.notes == "verb \"last\"?\né" and played.guess(:stem(:noun(:shell))) == "clam"
  expect played.lexicon.spell(:stem(:verb(:give))) == "xip"
  expect played.place is :fish_stall and played.progress.errand_at(:fish_stall) is none
}

test "a whole save opens, however it's laid out" (number: Size, notes: Text) {
  var played = Game.new(number)
  expect decode_complete(encode(played)) == played

  playing.get_ready_to_sail(edit played)
  played.notes = notes
  expect decode_complete(encode(played)) == played
  expect decode_complete(json.pretty(encode(played))) == played
}

// Lists the path to every field, at any depth. Of a list, it takes the first and last items.
fn field_paths(node: json.Node, above: [Text]) -> List<List<Text>> {
  var paths = List<List<Text>>()
  for member in node.as_object() else json.no_members {
    path = above + [Text(member.name)]
    paths.push(path)
    paths.append(field_paths(member.value, path))
  }

  items = (node.as_list() else json.no_items).list()
  for at, item in items {
    if at == 0 or at == items.size - 1 { paths.append(field_paths(item, above + ["{at}"])) }
  }

  paths
}

test "a save that has lost any one field is refused" {
  whole = json.parse(first_version)
  for path in field_paths(whole.root(), []) {
    // Plain goods are written with no color, so that one can't be missed.
    if path.last() == "color" { continue }

    var damaged = whole.tree()
    expect damaged.remove_at(path.map(name => name[..])) is not none
    expect decode_complete(damaged.json()) fails json.Error { .. }
  }
}

test "the report names the missing field" {
  var damaged = json.parse(first_version).tree()
  _ = damaged.remove_at(["progress", "cat_has_berth"])
  expect decode_complete(damaged.json()) fails json.Error { path: "progress.cat_has_berth", .. }
}
