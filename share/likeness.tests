fn score_of(first: Str, second: Str) -> Int { score(keywords(first), keywords(second)) }

test "keywords leave out filler, punctuation, accents and endings" {
  expect keywords("Why are the goats eating our planted trees?").keys()
    == ["goat", "eat", "plant", "tre"]
  expect keywords("Comment protéger l’acacia des chèvres ?").keys()
    == ["proteger", "acacia", "chevr"]
  expect keywords("Why? How?").keys() == []
}

test "questions are alike if they share two keywords" {
  expect score_of("Goats eat the seedlings", "How do we stop a goat eating each seedling?") == 3
  expect score_of("Goats eat the seedlings", "When do we water seedlings?") == 0
  expect score_of("Termites", "Termites are in the nursery") == 1
  expect score_of("Why?", "Why?") == 0
}

type Word = goat | eat | seedling | water | why

test "the count of similar questions is what scoring each pair gives" (worded: List<List<Word>>) {
  texts = worded.map(words => keywords(words.map(word => word.name).join(" ")))
  for i, count in alike_counts(texts) {
    others = texts[..i] + texts[i + 1..]
    expect count == others.count(other => score(texts[i], other) > 0)
  }
}
