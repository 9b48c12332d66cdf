// Loads models that were saved in version 1 of the format. People keep theirs for years, so never
// save these files again. A new version gets a folder of its own.

import accents { Capitals }

const standard_model: [u8] = embed "version_1/standard.model"
const standard_sample: Str = embed "version_1/standard.txt"
const turkish_model: [u8] = embed "version_1/turkish.model"
const turkish_sample: Str = embed "version_1/turkish.txt"

fn saved_and_sample(capitals: Capitals) -> ([u8], Str) {
  match capitals {
    :standard => (standard_model, standard_sample)
    :turkish => (turkish_model, turkish_sample)
  }
}

test "a model of version 1 loads, answers as its samples would, and can be taught" {
  capitals = each(Capitals.all)
  (saved, sample) = saved_and_sample(capitals)
  more: List<Text> = each([], ["Mé gústa lá vár"])
  var model = accents.load(saved)
  model.teach(more)

  trained = accents.train([copy sample] + more, capitals)
  typed = accents.strip(sample) + " habitacion Ilik"
  expect model.restore(typed, 0.0) == trained.restore(typed, 0.0)
  for word in typed.words() { expect model.rules(word) == trained.rules(word) }
}

// Only a new version of the format may change this.
test "the same samples are saved as the same bytes on every run" {
  capitals = each(Capitals.all)
  (saved, sample) = saved_and_sample(capitals)
  expect accents.train([copy sample], capitals).save() == saved
}
