import ./tests/helpers { explained }

fn spanish() -> Model {
  train([
    "Esta casa es grande. Esta mesa es azul. Me gusta esta casa. Vivo en esta calle.",
    "El niño está en casa. Ana está en la calle. La compañía está cantando.",
    "Leo una canción, y la estación. La nación tiene un camión.",
  ])
}

test "a word is ambiguous if the samples spell it in two ways" {
  expect spanish().ambiguous_words() == ["esta"]
  expect train(["Él y el. SÍ, si\u{301}. Más o mas"]).ambiguous_words() == ["el", "mas"]
  expect train(["tú tu, él el, sé se"]).ambiguous_words() == ["el", "se", "tu"]
  expect train([]).ambiguous_words().is_empty()
}

test "an ambiguous word gets a ranked list of clues" {
  rules = spanish().rules("ESTÁ")
  expect rules.map(rule => -rule.strength).is_sorted()
  expect rules.any(
    rule => rule.clue == :next_word("en") and rule.spelling == "está" and rule.hits == 2
  )
  expect rules.any(rule => rule.clue == :usual and rule.hits == 4 and rule.cases == 7)
}

test "a word with one spelling needs no context, and an unseen word has no list" {
  expect spanish().rules("nino").map(rule => (rule.clue, rule.spelling)) == [(:usual, "niño")]
  expect spanish().rules("perro").is_empty()
}

test "context doesn't run from one sample into the next" {
  expect not train(["uno esta", "dos está"])
    .rules("esta")
    .any(rule => rule.clue == :next_word("dos"))
}

fn clues_of(word: Str, sample: Str) -> List<Clue> {
  train([copy sample]).rules(word).map(rule => rule.clue)
}

test "context stops at the end of a sentence" {
  stop = each(".", "!", "?", "…")
  gap = each(" ", "")
  learned = clues_of("esta", "uno{stop}{gap}Está{stop}{gap}Dos esta")
  expect learned.has(:previous_words("<start>", "<start>"))
  expect learned.has(:next_words(stop, "<end>"))

  model = train(["está", "y esta y", "o esta o"])
  expect model.restore("y{stop}{gap}Esta o", 0.0).decisions[0].rule.clue
    == :previous_word("<start>")
}

test "context runs past other punctuation, and past line breaks" {
  mark = each(",", ";", ":", "¿", "¡", "-", "(")
  learned = clues_of("esta", "uno{mark}\n\nestá{mark}\r\ndos esta")
  expect learned.has(:previous_words("uno", mark))
  expect learned.has(:next_words(mark, "dos"))
}

test "context settles an ambiguous word, and the clue is named" {
  restored = spanish().restore("Hoy el nino esta en esta casa.")
  expect restored.text == "Hoy el niño está en esta casa."
  expect explained(restored) == [
    `nino -> niño: the usual spelling, strength 0.917`,
    `esta -> está: before "en", strength 0.955`,
    `esta stays: before a word that ends in "a", strength 0.969`,
  ]

  expect restored.changes().map(change => (change.start, change.end)) == [(7, 11), (12, 16)]
}

test "a nearby ending settles a word whose neighbors are new" {
  model = train(["Ana está cantando", "Luis está bailando", "esta casa", "esta mesa", "esta flor"])
  restored = model.restore("Eva esta comiendo")
  expect restored.text == "Eva está comiendo"
  expect restored.changes().map(change => change.rule.clue) == [:next_ending("o")]
}

test "punctuation is a clue" {
  model = train(["¿Qué quieres? ¿Qué pasa? Creo que no. Dice que viene. Sé que hay."])
  expect model.restore("¿Que dices? Pienso que llueve.").text == "¿Qué dices? Pienso que llueve."
}

test "a word stays as typed below the threshold, and changes at it" {
  model = train(["está", "está", "esta"])
  strength = model.rules("esta")[0].strength
  expect model.restore("esta", strength).text == "está"
  expect model.restore("esta", 0.66).text == "esta"
  expect explained(model.restore("esta"))
    == ["esta stays: too weak a clue for está (the usual spelling, strength 0.656)"]
}

test "a clue that's exactly as strong as the threshold isn't held back" {
  // 96.1 / 99.2 is 0.96875.
  expect train(["está. ".repeat(96), "esta. ".repeat(3)]).restore("esta", 0.96875).text == "está"
}

test "the threshold is 0.75 if it's left out" {
  expect default_threshold == 0.75

  // These two clues have strengths of 0.7495 and 0.7520.
  expect train(["está. ".repeat(75), "esta. ".repeat(25)]).restore("esta").text == "esta"
  expect train(["está. ".repeat(76), "esta. ".repeat(25)]).restore("esta").text == "está"
}

test "a threshold is a number from 0 to 1" {
  for number in [0.0, 1.0] { expect Strength.of(number) == number }
  for number in [-0.001, 1.001, 0.0 / 0.0] { expect Strength.of(number) is none }
}

test "the threshold holds for a word with one spelling too" {
  expect spanish().restore("nino", 0.95).text == "nino"
  expect spanish().restore("el nino esta en casa", 1.0).changes().is_empty()
}

test "a typed accent is kept against the strongest clue, and the rest of its word is restored" {
  expect spanish().restore("está casa").text == "está casa"
  expect spanish().restore("la compan\u{303}ia").text == "la compan\u{303}ía"
  expect spanish().restore("nìno").decisions.is_empty()
}

test "case, spacing and identifiers are left alone" {
  restored = spanish().restore("  NINO,\r\n\tNino nino_2 🙂")
  expect restored.text == "  NIÑO,\r\n\tNiño nino_2 🙂"
}

test "samples may have their accents decomposed" {
  expect train(["de\u{301}ja\u{300}"]).restore("Deja").text == "Déjà"
}

test "with no samples, nothing changes" (text: Text) {
  expect train([]).restore(text, 0.0) == Restored { text, decisions: [] }
}

test "an unseen word is restored from the letters around each of its own" {
  restored = spanish().restore("Una Relacion, un perro")
  expect restored.text == "Una Relación, un perro"
  expect explained(restored) == [`o -> ó: in the letters "_n", strength 0.976`]
  expect restored.decisions.map(decision => (decision.start, decision.end)) == [(10, 11)]
}

test "an unseen word stays as typed below the threshold" {
  restored = spanish().restore("relacion", 0.98)
  expect restored.text == "relacion"
  expect restored.decisions.map(decision => decision.outcome) == [:too_weak]
}

test "each letter of an unseen word is held to the threshold by itself" {
  expect explained(train(["ño ñu té"]).restore("nae", 0.95)) == [
    `n -> ñ: in the letters "_", strength 0.955`,
    `e stays: too weak a clue for é (in the letters "_", strength 0.917)`,
  ]
}

test "an unseen word keeps its accents, and may gain others" {
  expect spanish().restore("relaciòn relacio\u{300}n").decisions.is_empty()
  expect spanish().restore("àccion").text == "àcción"
}

test "a known word never falls back on its letters" {
  model = train(["canción nación estación guion"])
  expect model.restore("guion accion", 0.0).text == "guion acción"
}

test "repeating a word doesn't add weight to its letters" {
  model = train(["canción canción canción canción"])
  expect model.restore("nacion").changes().map(change => change.rule.cases) == [1]
}

test "a clue learned beside a typographic apostrophe matches a typed one" {
  model = train(["jusqu’à demain", "jusqu’à lundi", "il a faim", "elle a soif", "on a froid"])
  expect model.restore("jusqu'a mardi").text == "jusqu'à mardi"
}

test "a clue learned beside a low or an angled single quote matches a typed one" {
  (opening, closing) = each(("‚", "‘"), ("‹", "›"))
  model = train(["řekl {opening}být nebo{closing}", "ten byt je", "ten byt je"])
  expect model.restore("chce 'byt tady'").text == "chce 'být tady'"
}

test "the apostrophe that Unicode calls a letter separates words like any other" {
  expect train(["jusquʼà demain", "il a faim"]).restore("jusqu'a mardi").text == "jusqu'à mardi"
}
