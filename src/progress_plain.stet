// Plain functions that only claims, proofs and tests call. The game's own rules never use them.
//
// `asks`, `fulfills` and `passes` are in claims that a save is checked against, and as spec
// functions they put the proof that a save reads back out of reach. `after` and `after_reply` are
// plain since they call methods that edit.
part of progress

// Whether you asked the local to do `verb` for `other`.
pub fn asks(said: Deed, verb: Verb, other: Person) -> Bool {
  said.doer is :hearer and said.verb == verb and said.other == other and not said.is_negated
}

// Whether a word of yours and a word of the local's are for the same person.
fn is_same_person(yours: Person, theirs: Person) -> Bool {
  (yours, theirs) is (:speaker, :hearer) | (:hearer, :speaker) | (:cat, :cat)
}

// Whether you said what the local asked for, from your own side.
pub fn fulfills(said: Deed, asked: Deed) -> Bool {
  said.goods == asked.goods
    and said.is_negated == asked.is_negated
    and if said.verb == asked.verb {
      is_same_person(said.doer, asked.doer) and is_same_person(said.other, asked.other)
    } else {
      (said.verb, asked.verb) is (:give, :collect) | (:collect, :give)
        and is_same_person(said.doer, asked.other)
        and is_same_person(said.other, asked.doer)
    }
}

// Whether the deed's goods go from one person to the other, by giving or by taking.
pub fn passes(deed: Deed, from: Person, to: Person) -> Bool {
  not deed.is_negated and match deed.verb {
    :give => deed.doer == from and deed.other == to
    :collect => deed.doer == to and deed.other == from
    else => false
  }
}

// What `respond` would leave and return, for claims that can't call it.
pub fn Progress.after(self, place: Place, said: Deed) -> (Progress, Outcome) {
  var next = copy self
  outcome = next.respond(place, said)
  (next, outcome)
}

// What `take_reply` would leave and return, for claims that can't call it.
pub fn Progress.after_reply(
  self,
  grammar: Grammar,
  place: Place,
  reply: Reply,
) -> (Progress, Verdict?) {
  var next = copy self
  verdict = next.take_reply(grammar, place, reply)
  (next, verdict)
}
