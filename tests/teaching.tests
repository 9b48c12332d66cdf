// Tries teaching a model more samples, whether or not it's saved and loaded before and after.

import accents { Capitals, Clue, Model, Restored, Rule }
import ./helpers { reasons }

// The rule for a clue that was right in `hits` of its `cases`.
fn rule(take clue: Clue, spelling: Str, hits: Int, cases: Int) -> Rule {
  strength = F64(10 * hits + 1) / F64(10 * cases + 2)
  Rule { clue, spelling, strength, hits, cases }
}

fn perhaps_reloaded(take model: Model) -> Model {
  if each(false, true) { accents.load(model.save()) } else { model }
}

fn taught(take before: Model, sample: Str) -> Model {
  var model = perhaps_reloaded(before)
  model.teach([copy sample])
  perhaps_reloaded(model)
}

test "a word that gains a second spelling has context clues from the old samples" {
  before = accents.train(["Esta casa es grande. Me gusta esta casa."])
  typed = "Ana esta en esta casa"
  expect before.restore(typed) == Restored { text: typed, decisions: [] }
  expect before.ambiguous_words().is_empty()

  model = taught(before, "Ana está en casa.")
  expect model.ambiguous_words() == ["esta"]
  expect model.restore(typed).text == "Ana está en esta casa"
  expect reasons(model.restore(typed)) == [
    (:changed, rule(:previous_word("ana"), "está", 1, 1)),
    (:confirmed, rule(:next_word("casa"), "esta", 2, 2)),
  ]
}

test "a letter that gains its first accent has letter clues from the old words" {
  before = accents.train(["dio vio"])
  expect before.restore("avion radio") == Restored { text: "avion radio", decisions: [] }

  restored = taught(before, "camión").restore("avion radio")
  expect restored.text == "avión radio"
  expect restored.decisions.map(made => (made.start, made.end)) == [(3, 4)]
  expect reasons(restored) == [(:changed, rule(:letters("", "n"), "ó", 1, 1))]
  expect accents.train(["camión"]).restore("avion radio").text == "avión radió"
}

test "a sample that's taught twice counts twice, but only once for its letters" {
  before = accents.train(["canción"])
  expect before.restore("cancion nacion", 0.95).text == "cancion nacion"
  expect before.restore("cancion nacion", 0.95).decisions.map(made => made.outcome)
    == [:too_weak, :too_weak]

  restored = taught(before, "canción").restore("cancion nacion", 0.95)
  expect restored.text == "canción nacion"
  expect reasons(restored)
    == [(:changed, rule(:usual, "canción", 2, 2)), (:too_weak, rule(:letters("", ""), "ó", 1, 1))]
  expect restored.decisions[1].typed == "o"
}

test "a model is taught with the capitals that it was trained with" {
  model = taught(accents.train(["İzmir güzel."], capitals: :turkish), "Işık var.")
  restored = model.restore("Izmir isik")
  expect restored.text == "İzmir ışık"
  expect reasons(restored)
    == [(:changed, rule(:usual, "izmir", 1, 1)), (:changed, rule(:usual, "ışık", 1, 1))]
}

test "context doesn't run from an old sample into a new one" {
  model = taught(accents.train(["el sol, el mar, para"]), "él canta")
  stays = model.restore("para el")
  expect stays.text == "para el"
  expect reasons(stays) == [(:too_weak, rule(:usual, "el", 2, 3))]

  expect model.restore("el canta").text == "él canta"
  expect reasons(model.restore("el canta")) == [(:changed, rule(:next_word("canta"), "él", 1, 1))]
}

test "a model that was trained on nothing can be taught" {
  before = perhaps_reloaded(accents.train([]))
  expect before.restore("nino").text == "nino"
  expect taught(before, "niño").restore("nino").text == "niño"
}

test "teaching a copy leaves the original as it was" {
  original = accents.train(["esta casa"], each(Capitals.all))
  expect taught(original, "está niño").ambiguous_words() == ["esta"]
  expect original.restore("esta nino", 0.0).decisions.is_empty()
}

test "teaching no samples changes nothing" {
  var model = accents.train([each("", "Él y el niño")], each(Capitals.all))
  saved = model.save()
  model.teach([])
  expect model.save() == saved
}
