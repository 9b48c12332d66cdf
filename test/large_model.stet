// Checks that loading a model of 20 MB of samples, and teaching it a sentence, each take under half
// as long as training it. Each should take far less than that, even on a busy machine.

import accents
import random

const page: Str = embed "../demo/spanish.txt"

// Returns the page's words in a random order, so that most of their clues are seldom seen twice.
fn shuffled_prose(size: Size) -> Text {
  words = page.replace("\n", " ").words().map(word => copy word)
  var rng = random.new(1), prose = ""
  while prose.size < size { prose.add("{words[rng.below(words.size)]} ") }
  prose
}

fn main() -> u8 {
  prose = shuffled_prose(20_000_000)
  var start = Clock.monotonic()
  trained = accents.train([prose])
  training = Clock.monotonic() - start

  saved = trained.save()
  start = Clock.monotonic()
  var model = accents.load(saved)
  loading = Clock.monotonic() - start
  is_same = model.save() == saved

  // This has the commonest ambiguous words, a new one, and a letter with its first accent.
  start = Clock.monotonic()
  model.teach(["Él quiere que le dé el curaçao que está en esta mesa."])
  teaching = Clock.monotonic() - start

  Console.print("{saved.size} bytes: training {training}, loading {loading}, teaching {teaching}")
  is_taught = model.ambiguous_words().has("de")
  if is_same and is_taught and loading * 2 < training and teaching * 2 < training { 0 } else { 1 }
}
