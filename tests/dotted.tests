// Tries an i with a combining dot above, which is what some tools make of İ in lower case.

import accents { Capitals, Restored }
import unicode
import ./helpers { all_letters, reasons }

const sample = "i\u{307}zmir i\u{307}çin izmir"

test "an i with a combining dot spells a plain i" {
  model = accents.train([sample])
  expect model.ambiguous_words().is_empty()
  expect model.restore("Izmir izmir") == Restored { text: "Izmir izmir", decisions: [] }
}

test "such a dot is kept if it was typed" {
  restored = accents.train([sample]).restore("i\u{307}cin")
  expect restored.text == "i\u{307}çin"
  expect restored.decisions.map(decision => decision.rule.spelling) == ["için"]
}

test "with Turkish capitals, it gives I its dot as one character" {
  restored = accents.train([sample], capitals: :turkish).restore("Izmir izmir")
  expect restored.text == "\u{130}zmir izmir"
  expect restored.changes().size == 1
}

test "a sample teaches the same whether or not a tool has put it in lower case" {
  set_time_limit(120s)
  for c in all_letters() {
    if unicode.lower("{c}") == "{c}" { continue }

    word = "n{c}n"
    expect accents.train([unicode.lower(word)]).save() == accents.train([word]).save()
  }
}

// Returns words in which * stands for a dotted i.
fn pattern_of(picks: [u8]) -> Text {
  pieces = ["*", "*", "i", "I", "ı", "í", "c", "ç", " ", " "]
  "c" + picks.map(pick => pieces[Int(pick) % pieces.size]).join("")
}

test "however its dot is written, an i counts as İ does in a sample, a list and a text" (
  picks: List<u8>,
  entry_picks: List<u8>,
  capitals: Capitals,
) {
  (written, entry) = (pattern_of(picks), pattern_of(entry_picks))
  typed = accents.strip("{written} {entry} c{written}")
  reference = accents.train([written.replace("*", "İ")], capitals)
  expected = reference.restore(typed.replace("*", "İ"), 0.5, [entry.replace("*", "İ")])

  for dotted in ["i\u{307}", "i\u{ad}\u{307}", "I\u{307}", "İ\u{307}"] {
    model = accents.train([written.replace("*", dotted)], capitals)
    expect model.save() == reference.save()

    restored = model.restore(typed.replace("*", dotted), 0.5, [entry.replace("*", dotted)])
    expect reasons(restored) == reasons(expected)
    expect restored.text.count(dotted) == typed.count("*")
    expect restored.text.replace(dotted, "İ") == expected.text
  }
}

test "the dot is still an accent on another letter, or beside another accent" {
  word = each("ż", "j\u{307}", "ı\u{307}", "i\u{307}\u{301}", "ị\u{307}")
  expect accents.train([word]).restore(accents.strip(word)).text == word
}
