test "the words may be in either case" {
  expect Decision.read(each("seen", "SEEN", "Seen")) == :sighting(:seen)
  expect Decision.read(each("not-seen", "NOT-SEEN", "Not-Seen")) == :sighting(:not_seen)
}

test "nothing else is taken for a word" {
  expect Decision.read(each("", "not", "not seen", "not_seen", "unseen", "seen ", "-seen")) is none
}

test "a decision reads back as it's printed" (decided: Decision) {
  expect Decision.read("{decided}") == decided
}
