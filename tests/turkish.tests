// Tries Turkish capitals, where I goes with ı and İ with i.

import accents { Model, Restored }
import ./helpers { explained }

const sample = "İzmir güzel. Işık var."

fn turkish(text: Str) -> Model { accents.train([copy text], capitals: :turkish) }

test "I gains its dot where the spelling has i, and not where it has ı" {
  restored = turkish(sample).restore("Izmir IZMIR izmir Isik ISIK isik")
  expect restored.text == "İzmir İZMİR izmir Işık IŞIK ışık"
  expect restored.decisions.size == 5
  expect (restored.decisions[0].start, restored.decisions[0].end) == (0, 5)
  for decision in restored.decisions {
    expect decision.outcome == :changed
    expect (decision.rule.clue, decision.rule.hits, decision.rule.cases) == (:usual, 1, 1)
  }
}

test "without the option, I is the capital of i and never gains a dot" {
  expect accents.train([sample]).restore("Izmir IZMIR izmir Isik ISIK isik").text
    == "Izmir IZMIR izmir Işık IŞIK işık"
}

test "a typed İ is a typed accent, which a clue for ı doesn't match" {
  typed = each("İsik", "İzmir", "I\u{307}sik", "I\u{307}zmir")
  expect turkish(sample).restore(typed) == Restored { text: typed, decisions: [] }
}

test "the dot is held to the threshold in a word with one spelling" {
  restored = turkish(sample).restore("Izmir", 0.95)
  expect restored.text == "Izmir"
  expect explained(restored)
    == ["Izmir stays: too weak a clue for izmir (the usual spelling, strength 0.917)"]
}

test "an unseen word gains the dot, even if the samples have no ı" {
  restored = turkish("bir iki").restore("Ilk ilk")
  expect restored.text == "İlk ilk"
  expect explained(restored) == [`I -> İ: in the letters "_", strength 0.969`]

  change = restored.decisions[0]
  expect (change.start, change.end, change.rule.hits, change.rule.cases) == (0, 1, 3, 3)
}

test "the dot is held to the threshold in an unseen word" {
  restored = turkish("bir iki").restore("Ilk ilk", 0.99)
  expect restored.text == "Ilk ilk"
  expect explained(restored)
    == [`I stays: too weak a clue for i (in the letters "_", strength 0.969)`]
}

// Each letter in the ways that Turkish writes it: small, as a capital, and decomposed.
table Letter | small: Str | capital: Str | decomposed: Str {
  dotted     | "i"        | "İ"          | "I\u{307}"
  dotless    | "ı"        | "I"          | "I"
  circumflex | "î"        | "Î"          | "I\u{302}"
  cedilla    | "ş"        | "Ş"          | "S\u{327}"
}

fn Letter.forms(self) -> List<Str> { [@small, @capital, @decomposed] }

test "a word that a sample has in any case is spelled correctly in every case" {
  (first, last) = (each(Letter.all), each(Letter.all))
  model = turkish("{each(first.forms())}k{each(last.forms())}")
  spelling = "{first.small}k{last.small}"
  for start in [first.small, first.capital] {
    for end in [last.small, last.capital] {
      expect model.rules("{start}k{end}").map(rule => rule.spelling) == [spelling]

      known_and_unseen = "{start}k{end} {start}kk{end}"
      expect model.restore(accents.strip(known_and_unseen)).text == known_and_unseen
      expect model.restore(known_and_unseen).decisions.is_empty()
    }
  }
}

test "all four letters count as i in a clue" {
  model = turkish("{each("i", "ı", "I", "İ")} şu. o su. o su.")
  expect model.restore("{each("i", "ı", "I", "İ")} su").changes().last()?.rule.clue
    == :previous_word("i")
}
