import ./lexicon
import ./glosses { like_english, ornate }

test "the word order is shown by an example" {
  expect word_order(like_english) == "you give me two red fish"
  expect word_order(ornate) == "me fish red two give you"
}

test "each piece has a meaning of its own" {
  pieces = lexicon.statement_pieces + lexicon.question_pieces
  meanings = pieces.map(piece => meaning_of(ornate, piece))
  expect Set.of(meanings).size == meanings.size
  expect meaning_of(ornate, :ending(:class(:moon))) == "color of fish, coin, bed"
}
