// Tries Greek words in capitals, which are written without their accents.

import accents { Restored }

test "a Greek word in capitals stays as typed, and teaches no spelling" {
  model = accents.train(["ΚΟΣΜΟΣ ΚΟΣΜΟΣ κόσμος ή"])
  expect model.ambiguous_words().is_empty()

  restored = model.restore("ΚΟΣΜΟΣ Κοσμος κοσμος Η ΚΟΣΜΟΙ ΚΌΣΜΟΣ")
  expect restored.text == "ΚΟΣΜΟΣ Κόσμος κόσμος Ή ΚΟΣΜΟΙ ΚΌΣΜΟΣ"
  expect restored.decisions.size == 3
  for decision in restored.decisions {
    expect decision.outcome == :changed
    expect (decision.rule.clue, decision.rule.hits, decision.rule.cases) == (:usual, 1, 1)
  }
}

test "it's still a neighbor in another word's clues" {
  model = accents.train(["ΝΑΙ ή όχι. η μέρα. η ώρα."])
  seen = model.restore("ΝΑΙ η")
  expect seen.text == "ΝΑΙ ή"
  expect seen.decisions.map(decision => decision.rule.clue) == [:previous_word("ναι")]

  unseen = model.restore("ΚΑΙ η")
  expect unseen.text == "ΚΑΙ ή"
  expect unseen.decisions.map(decision => decision.rule.clue) == [:previous_ending("ι")]
  expect model.rules("ναι").is_empty()
}

test "it doesn't get a missing diaeresis either" {
  expect accents.train(["προϊόν"]).restore("ΠΡΟΙΟΝ") == Restored { text: "ΠΡΟΙΟΝ", decisions: [] }
}
