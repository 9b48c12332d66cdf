// Tries an i with a combining dot above, which is what some tools make of İ in lower case.

import accents { Restored }

const sample = "i\u{307}zmir i\u{307}çin izmir"

test "an i with a combining dot spells a plain i" {
  model = accents.train([sample])
  expect model.ambiguous_words().is_empty()
  expect model.restore("Izmir izmir") == Restored { text: "Izmir izmir", decisions: [] }
}

test "such a dot is kept if it was typed" {
  restored = accents.train([sample]).restore("i\u{307}cin")
  expect restored.text == "i\u{307}çin"
  expect restored.decisions.map(decision => decision.rule.spelling) == ["için"]
}

test "with Turkish capitals, it gives I its dot as one character" {
  restored = accents.train([sample], capitals: :turkish).restore("Izmir izmir")
  expect restored.text == "\u{130}zmir izmir"
  expect restored.changes().size == 1
}
