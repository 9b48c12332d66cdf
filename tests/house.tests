// Tries lists of house spellings, which overrule the samples for one call.

import accents { Capitals, Decision, Restored, Rule }
import ./helpers { explained }

fn outcomes(restored: Restored) -> List<accents.Outcome> {
  restored.decisions.map(decision => decision.outcome)
}

fn house_rule(spelling: Str) -> Rule {
  Rule { clue: :house_spelling, spelling, strength: 1.0, hits: 0, cases: 0 }
}

fn confirmation(start: Size, end: Size, typed: Str, spelling: Str) -> Decision {
  Decision { start, end, typed, written: typed, rule: house_rule(spelling), outcome: :confirmed }
}

test "the list overrules the samples' spelling of a word" {
  model = accents.train(["Él sólo come. Ella sólo bebe."])
  expect model.restore("El solo come").text == "Él sólo come"

  restored = model.restore("El solo come", house_spellings: ["solo"])
  expect restored.text == "Él solo come"
  expect outcomes(restored) == [:changed, :confirmed]
  expect restored.decisions[0].rule.clue == :usual
  expect restored.decisions[1] == confirmation(3, 7, "solo", "solo")
}

test "a listed word isn't decided by its letters" {
  model = accents.train(["camión"])
  expect model.restore("Leon avion").text == "León avión"

  restored = model.restore("Leon avion", house_spellings: ["Leon"])
  expect restored.text == "Leon avión"
  expect outcomes(restored) == [:confirmed, :changed]
  expect restored.decisions[0] == confirmation(0, 4, "Leon", "leon")

  change = restored.decisions[1]
  expect (change.start, change.end, change.rule.hits, change.rule.cases) == (8, 9, 1, 1)
  expect change.rule.clue == :letters("", "")
}

test "a listed word gains its accents in any case, whatever the threshold" {
  threshold = each(0.0, accents.default_threshold, 1.0)
  restored = accents.train([]).restore("Lecon, LECON, lecons", threshold, ["leçon"])
  expect restored.text == "Leçon, LEÇON, lecons"
  expect explained(restored) == [
    "Lecon -> Leçon: the house spelling, strength 1.000",
    "LECON -> LEÇON: the house spelling, strength 1.000",
  ]
}

test "the list overrules context, for that call alone" {
  model = accents.train(["Esta casa es grande. Me gusta esta casa. Ana está en casa."])
  typed = "Ana esta en esta casa"
  once = model.restore(typed, house_spellings: ["está"])
  expect once.text == "Ana está en está casa"
  expect outcomes(once) == [:changed, :changed]

  twice = model.restore(typed, house_spellings: ["está", "ESTA"])
  expect twice.text == typed
  expect outcomes(twice) == [:confirmed, :confirmed]

  expect model.restore(typed).text == "Ana está en esta casa"
}

test "an entry lists each of its words, and may have none" {
  restored =
    accents.train([]).restore("Sao Paulo, sao 12", house_spellings: ["São Paulo", "", "12"])
  expect restored.text == "São Paulo, são 12"
  expect outcomes(restored) == [:changed, :confirmed, :changed]
}

test "each word of an entry is listed everywhere, and not just in that phrase" {
  model = accents.train(["Il va à Paris."])
  typed = "Il va a Paris"
  expect model.restore(typed).text == "Il va à Paris"
  expect model.restore(typed, house_spellings: ["A Coruña"])
    == Restored { text: typed, decisions: [confirmation(6, 7, "a", "a")] }

  relisted = model.restore(typed, house_spellings: ["A Coruña", "à"])
  expect relisted.text == "Il va à Paris"
  expect relisted.decisions.map(decision => decision.rule) == [house_rule("à")]
}

test "a listed word is still a neighbor in another word's clues" {
  restored = accents.train(["El sol. Él canta."]).restore("el canta", house_spellings: ["cantá"])
  expect restored.text == "él cantá"
  expect outcomes(restored) == [:changed, :changed]

  rule = restored.decisions[0].rule
  expect (rule.clue, rule.hits, rule.cases) == (:next_word("canta"), 1, 1)
  expect restored.decisions[1].rule == house_rule("cantá")
}

test "entries are read with the model's capitals" {
  list: List<Text> = ["İzmir", "IŞIK"]
  turkish = accents.train([], capitals: :turkish).restore("Izmir isik", house_spellings: list)
  expect turkish.text == "İzmir ışık"
  expect outcomes(turkish) == [:changed, :changed]

  standard = accents.train([]).restore("Izmir isik", house_spellings: list)
  expect standard.text == "Izmir işik"
  expect outcomes(standard) == [:confirmed, :changed]
}

test "with Turkish capitals, a listed i is dotted" {
  model = accents.train(["vım"], capitals: :turkish)
  expect model.restore("Vim VIM", house_spellings: ["Vim"]).text == "Vim VİM"
  expect model.restore("vim VIM VİM", house_spellings: ["VIM"]).text == "vım VIM VİM"
}

test "with Turkish capitals, a listed I is dotless, even in a foreign name" {
  model = accents.train([], capitals: :turkish)
  expect model.restore("intel", house_spellings: ["Intel"]).text == "ıntel"
}

test "the last spelling stands, in one entry or in several, even if it came before" {
  model = accents.train([])
  expect model.restore("esta", house_spellings: ["está", "ésta", "está"]).text == "está"
  expect model.restore("esta", house_spellings: ["está ésta. Está, ésta"]).text == "ésta"
}

test "a listed word keeps the accents that were typed, and gains the rest" {
  typed = "compan\u{303}ia COMPAÑÍA"
  restored = accents.train([]).restore(typed, house_spellings: ["compañi\u{301}a"])
  expect restored.text == "compan\u{303}ía COMPAÑÍA"
  expect outcomes(restored) == [:changed, :confirmed]
  expect restored.decisions.all(decision => decision.rule == house_rule("compañía"))
}

test "a letter that's typed with one of its two accents doesn't get the other" {
  restored = accents.train([]).restore("Viet Viêt", house_spellings: ["Việt"])
  expect restored.text == "Việt Viêt"
  expect restored.decisions.map(decision => (decision.start, decision.end)) == [(0, 4)]
}

test "a word that contradicts its house spelling gains nothing, and isn't reported" {
  // Without the list, these restore it as a known word, an ambiguous one and an unseen one.
  model = accents.train([each("compañía", "compañía compañía compania", "día")])
  expect model.restore("compañia", 0.5).text == "compañía"

  list: List<Text> = ["compañía", each("compania", "cómpania")]
  expect model.restore("compañia", 0.5, list) == Restored { text: "compañia", decisions: [] }
}

test "the list doesn't reach what's left alone" {
  typed = "leon.es ana@leon /leon leon_2 leon3 ΚΟΣΜΟΣ"
  list: List<Text> = ["león", "κόσμος", "león.es", "león_2", "león3", "ΚΌΣΜΟΣ"]
  expect accents.train([], each(Capitals.all)).restore(typed, 0.0, list)
    == Restored { text: typed, decisions: [] }
}

test "what's left alone lists nothing" {
  model = accents.train(["león κόσμος"])
  list: List<Text> = ["leon.es", "ana@leon", "/leon", "leon_2", "ΚΟΣΜΟΣ"]
  expect model.restore("leon κοσμος", house_spellings: list) == model.restore("leon κοσμος")
}

test "invisible characters count for nothing in an entry or a listed word" {
  restored = accents.train([]).restore("le\u{ad}on\u{ad}", house_spellings: ["\u{feff}leó\u{ad}n"])
  expect restored.text == "le\u{ad}ón\u{ad}"
  expect restored.decisions.map(decision => (decision.start, decision.end, decision.rule))
    == [(0, 8, house_rule("león"))]
}

test "a word is listed even if an accent changes how the samples would look it up" {
  letter = each("Σ", "\u{374}", "\u{1fbe}", "\u{f900}")
  (bare, marked) = ("la{letter}", "la{letter}\u{300}")
  model = accents.train(["á"])
  expect model.restore(bare).text == "lá{letter}"
  expect model.restore(bare, house_spellings: [marked]).text == marked
  expect model.restore(marked, house_spellings: [bare]).text == marked
}
