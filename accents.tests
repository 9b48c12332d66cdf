fn spanish() -> Model {
  train([
    "Esta casa es grande. Esta mesa es azul. Me gusta esta casa. Vivo en esta calle.",
    "El niño está en casa. Ana está en la calle. La compañía está cantando.",
    "Leo una canción, y la estación. La nación tiene un camión.",
  ])
}

test "a word is ambiguous if the samples spell it in two ways" {
  expect spanish().ambiguous_words() == ["esta"]
  expect train(["Él y el. SÍ, si\u{301}. Más o mas"]).ambiguous_words() == ["el", "mas"]
  expect train([]).ambiguous_words().is_empty()
}

test "an ambiguous word gets a ranked list of clues" {
  rules = spanish().rules("ESTÁ")
  expect rules.map(rule => -rule.strength).is_sorted()
  expect rules.any(
    rule => rule.clue == :next_word("en") and rule.spelling == "está" and rule.hits == 2
  )
  expect rules.any(rule => rule.clue == :usual and rule.hits == 4 and rule.cases == 7)
}

test "a word with one spelling needs no context, and an unseen word has no list" {
  expect spanish().rules("nino").map(rule => (rule.clue, rule.spelling)) == [(:usual, "niño")]
  expect spanish().rules("perro").is_empty()
}

test "context doesn't run from one sample into the next" {
  expect not train(["uno esta", "dos está"])
    .rules("esta")
    .any(rule => rule.clue == :next_word("dos"))
}
