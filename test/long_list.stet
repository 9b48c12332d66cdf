// Checks that 10,000 house spellings don't make a long text take twice as long, whether they're all
// of its words or none. They should cost far less than that, even on a busy machine.

import accents { Model }
import random

fn invented_words(edit rng: random.Rng, ending: Str) -> List<Text> {
  syllables = "ca de li mo nu pa re si to vu".words().list()
  List.filled_by(10_000, number => {
    stem = [1, 10, 100, 1000].map(place => syllables[number / place % 10]).join("")
    "{stem}{if rng.chance(0.1) { "ñ" } else { "n" }}{ending}"
  })
}

// Returns the best of a few runs.
fn time_to_restore(model: Model, text: Str, list: [Text]) -> Duration {
  var best = 1h
  for _ in 0..5 {
    start = Clock.monotonic()
    _ = model.restore(text, house_spellings: list)
    best = min(best, Clock.monotonic() - start)
  }

  best
}

fn main() -> u8 {
  var rng = random.new(1)
  words = invented_words(edit rng, "a")
  others = invented_words(edit rng, "o")
  prose = List
    .filled_by(400_000, at => {
      words[rng.below(words.size)] + if at % 12 == 11 { ". " } else { " " }
    })
    .join("")

  // Each word is known and has one spelling, which is when restoring with no list is fastest.
  model = accents.train([prose])
  typed = accents.strip(prose)
  unlisted = time_to_restore(model, typed, [])
  none_listed = time_to_restore(model, typed, others)
  all_listed = time_to_restore(model, typed, words)

  Console.print("no list {unlisted}, no word listed {none_listed}, every word listed {all_listed}")
  is_right = accents.train([]).restore(typed, house_spellings: words).text == prose
  if is_right and max(none_listed, all_listed) < unlisted * 2 { 0 } else { 1 }
}
