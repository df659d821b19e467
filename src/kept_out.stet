// The spellings that no new language has, since they'd pass for a guess, or are rude.
//
// To keep out another, add it to `respelled_words` or `respelled_beginnings`. Such a word is
// replaced once all have been drawn, which changes nothing else in its voyage.
const respelled_words: List<Str> = ["hore", "pedo", "puta", "puto"]
const respelled_beginnings: List<Str> = ["nig", "neg", "fag", "fuk", "kyk", "dyk"]

// Never add to these, or take from them. A word here is skipped while the words are being drawn,
// which uses up random numbers, so any change would give some voyages other words and another town.
// That's why "fuku" and the like have to stay, though `respelled_beginnings` covers them too.
const skipped_english =
  "red two you bed not give take show four fish hat man men one see has had him her his"

const skipped_rude = "fuk fuc fag kum cum kok dik tit tits shit rape nazi homo paki dago gay wop "
  + "fuku niga nigo kike kyke dike dyke"

const skipped = Set.of(skipped_english.words().list() + skipped_rude.words().list())

pub fn is_skipped(spelling: Str) -> Bool { skipped.has(spelling) }

pub fn is_kept_out(spelling: Str) -> Bool {
  is_skipped(spelling)
    or respelled_words.has(spelling)
    or respelled_beginnings.any(beginning => spelling.starts_with(beginning))
}
