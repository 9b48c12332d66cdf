// Tries names in placeholders and markup, which an accent would break.

import accents { Model, Restored }

fn trained() -> Model { accents.train(["número à entrée"]) }

test "a placeholder stays as typed, even if its name is listed" {
  typed = `{numero} ${numero} $numero %(numero)s &numero; numero=3`
  list: List<Text> = each([], ["número"])
  expect trained().restore(typed, house_spellings: list) == Restored { text: typed, decisions: [] }
}

test "a tag stays as typed, and the word inside it is restored" {
  restored = trained().restore(`<a href="x">numero</a>`)
  expect restored.text == `<a href="x">número</a>`
  expect restored.decisions.map(decision => (decision.start, decision.end)) == [(12, 18)]
}

test "a word in brackets that aren't markup is restored" {
  restored = trained().restore("<Entree> <<numero>> (numero)")
  expect restored.text == "<Entrée> <<número>> (número)"
  expect restored.changes().size == 3
}

test "a placeholder in a sample teaches no spelling" {
  expect accents.train([`{número}`]).restore("numero") == Restored { text: "numero", decisions: [] }
}
