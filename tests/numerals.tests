// Tries Roman numerals, which have no accents or dots in any language.

import accents { Restored }

test "a numeral gains no dot with Turkish capitals, though a word does" {
  restored = accents.train(["iki bir"], capitals: :turkish).restore("II. Mehmet, XIX. IKI")
  expect restored.text == "II. Mehmet, XIX. İKİ"
  expect restored.decisions.map(decision => (decision.start, decision.end)) == [(17, 20)]
}

test "a numeral stays as typed, and teaches no spelling" {
  model = accents.train(["VI ví"])
  expect model.ambiguous_words().is_empty()

  restored = model.restore("XVI. VI Vi vi")
  expect restored.text == "XVI. VI Ví ví"
  expect restored.decisions.size == 2
  for decision in restored.decisions {
    expect decision.outcome == :changed
    expect (decision.rule.clue, decision.rule.hits, decision.rule.cases) == (:usual, 1, 1)
  }
}

test "the list doesn't reach a numeral" {
  expect accents.train(["VI ví"]).restore("VI", house_spellings: ["ví"])
    == Restored { text: "VI", decisions: [] }
}
