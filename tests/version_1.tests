// Loads models that were saved in version 1 of the format. People keep theirs for years, so never
// save these files again. A new version gets a folder of its own.

import accents { Capitals }

const standard_model: [u8] = embed "version_1/standard.model"
const standard_sample: Str = embed "version_1/standard.txt"
const turkish_model: [u8] = embed "version_1/turkish.model"
const turkish_sample: Str = embed "version_1/turkish.txt"

fn saved_and_sample(capitals: Capitals) -> ([u8], Str) {
  match capitals {
    :standard => (standard_model, standard_sample)
    :turkish => (turkish_model, turkish_sample)
  }
}

test "a model of version 1 loads, answers as its samples would, and can be taught" {
  capitals = each(Capitals.all)
  (saved, sample) = saved_and_sample(capitals)
  more: List<Text> = each([], ["Mé gústa lá vár"])
  var model = accents.load(saved)
  model.teach(more)

  trained = accents.train([copy sample] + more, capitals)
  typed = accents.strip(sample) + " habitacion Ilik"
  expect model.restore(typed, 0.0) == trained.restore(typed, 0.0)
  for word in typed.words() { expect model.rules(word) == trained.rules(word) }
}

// Only a new version of the format may change this.
test "the same samples are saved as the same bytes on every run" {
  capitals = each(Capitals.all)
  (saved, sample) = saved_and_sample(capitals)
  expect accents.train([copy sample], capitals).save() == saved
}

// An earlier release saved these two, from samples that are no longer read as they were then.
// This one is from "i\u{307}zmir i\u{307}çin izmir".
const dotted_model: [u8] = embed "version_1/dotted.model"

// This is from "Mira ../../música/canción y {número}. II. Mehmet, VI ví.", with Turkish capitals.
const names_model: [u8] = embed "version_1/names.model"

test "a model keeps the spellings that it learned from a path, a name in markup or a numeral" {
  model = accents.load(names_model)
  expect model.restore("musica numero Ii").text == "música número Iı"
  expect model.ambiguous_words() == ["vi"]
}

test "a model keeps the dots that it learned, and a typed dot still matches them" {
  model = accents.load(dotted_model)
  expect model.ambiguous_words() == ["izmir"]
  expect model.restore("icin i\u{307}cin").text == "i\u{307}çin i\u{307}çin"
  expect model.restore("i\u{307}çin").decisions.is_empty()
}

test "a typed dot matches a spelling that such a model is taught without one" {
  var taught = accents.load(dotted_model)
  taught.teach(["için", "için"])
  model = accents.load(taught.save())
  expect model.ambiguous_words() == ["icin", "izmir"]

  (typed, written) = each(("icin", "için"), ("i\u{307}cin", "i\u{307}çin"))
  restored = model.restore(typed)
  expect restored.text == written
  expect restored.decisions is [only]
    and (only.rule.spelling, only.rule.clue) == ("için", :previous_word("<start>"))
    and (only.rule.hits, only.rule.cases) == (2, 2)
}

test "such a model can be taught the same words, and saved again" {
  saved = each(dotted_model, names_model)
  var model = accents.load(saved)
  expect model.save() == saved

  model.teach(["i\u{307}çin i\u{307}zmir ../../música \{número} II VI", "numero mirá niño"])
  reloaded = accents.load(model.save())
  expect reloaded.save() == model.save()

  typed = "icin izmir musica numero Ii vi mira nino ninos"
  expect reloaded.restore(typed, 0.0) == model.restore(typed, 0.0)
  expect reloaded.restore("nino").text == "niño"
}
