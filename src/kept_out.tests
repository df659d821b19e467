import codec
import sha256
import ./game { Game }
import ./glosses { sentence }
import ./lexicon { Piece }
import ./saves

// Each rude word that the first thousand voyages once had, after its voyage and its gloss.
const respelled: List<(Size, Str, Str)> = [
  (5, "ship", "dyk"),
  (23, "ship", "hore"),
  (44, "you", "kyk"),
  (90, "2", "dyk"),
  (121, "green", "fuky"),
  (130, "collect", "negu"),
  (170, "shell", "nigu"),
  (172, "red", "nigi"),
  (176, "collect", "nego"),
  (182, "ferry", "kyk"),
  (188, "green", "dyki"),
  (192, "what", "dyk"),
  (220, "collect", "nige"),
  (262, "4", "nega"),
  (296, "how_many", "nega"),
  (302, "shell", "dyki"),
  (380, "lodge", "fuky"),
  (385, "lamp", "kyka"),
  (405, "lodge", "dyko"),
  (415, "ferry", "fagi"),
  (417, "what", "nigu"),
  (445, "red", "fuky"),
  (457, "4", "kyk"),
  (491, "lamp", "nigi"),
  (549, "me", "dyk"),
  (564, "cat", "dyk"),
  (571, "3", "fagi"),
  (609, "3", "puto"),
  (620, "ship", "kyk"),
  (637, "you", "kyk"),
  (642, "blue", "kyku"),
  (759, "what", "nege"),
  (761, "me", "kyk"),
  (772, "ferry", "hore"),
  (781, "ship", "hore"),
  (799, "blue", "faga"),
  (811, "2", "dyk"),
  (823, "4", "kyk"),
  (859, "2", "nigu"),
  (876, "ferry", "fago"),
  (895, "show", "dyk"),
  (929, "ship", "puto"),
  (933, "ferry", "puta"),
  (968, "red", "dyk"),
  (978, "lamp", "kyka"),
  (978, "what", "fuky"),
  (983, "green", "kyk"),
]

fn piece_for(gloss: Str) -> Piece { :stem(sentence(gloss)[0].stem) }

// The voyage's spellings, with its rude ones put back.
pub fn first_spellings(played: Game, pieces: [Piece]) -> List<Text> {
  pieces.map(piece => {
    rude = respelled.first_where(each => each.0 == played.number and piece_for(each.1) == piece)
    Text(if rude is some((_, _, spelling)) { spelling } else { played.lexicon.spell(piece) })
  })
}

test "no new voyage has a word that's on the list" (first: u32) {
  for number in Int(first)..Int(first) + 20 {
    played = Game.new(number)
    for piece in lexicon.statement_pieces + lexicon.question_pieces {
      spelling = played.lexicon.spell(piece)
      expect spelling.first_bytes(3) is not ("nig" | "neg" | "fag" | "fuk" | "kyk" | "dyk")
      expect spelling is not ("hore" | "pedo" | "puta" | "puto") and not skipped.has(spelling)
    }
  }
}

test "a word that comes out as a slur is drawn again" {
  expect Game.new(341).lexicon.spell(:stem(:noun(:fish))) != "dyke"
}

test "a rude word is spelled another way" {
  for (number, gloss, spelling) in respelled {
    expect Game.new(number).lexicon.spell(piece_for(gloss)) != spelling
  }
}

// The hash came from the game as it was before any word was respelled.
test "a number gives the voyage that it did, but for the spellings of rude words" {
  voyages = List.filled_by(1000, number => {
    played = Game.new(number)
    spellings = first_spellings(played, lexicon.statement_pieces + lexicon.question_pieces)
    "{spellings} {played.grammar} {played.town}"
  })

  expect codec.hex(sha256.sha256(voyages.join("\n")))
    == "fce082f09521e686679ce7cfa4bb58ae9b1c6155d3678584ef3353f4b63eb960"
}

// The last version that didn't respell words wrote this, in voyage 170. Never regenerate it.
const before_respelling: [u8] = embed "golden/before_respelling.json"

test "a saved voyage keeps a rude word" {
  played = saves.decode_complete(before_respelling)
  expect played.lexicon.spell(piece_for("shell")) == "nigu"
  expect saves.encode(played).bytes == before_respelling
}
