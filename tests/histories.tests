// Brings models about by generated runs of calls. Each has to answer alike with one that's trained
// at once on the same samples.

import accents { Capitals, Model }
import random
import unicode
import ./helpers { all_chars }

// Most of these have a twin, so that words become ambiguous and letters gain accents as a run goes
// on. The rest are tokens of every other kind, and the oddest that there are.
const pieces = [
  "el",
  "Él",
  "esta",
  "está",
  "e\u{301}sta",
  "ano",
  "a\u{ad}ño",
  "ISI",
  "İsi",
  "οδος",
  "οδός",
  "ΟΔΟΣ",
  "\u{958}a",
  "\u{301}",
  "anticonstitucionalisimamente_larguisimo",
  "anticonstitucionalisimamentelarguisimo",
  "anticonstitucionalísimamentelarguísimo",
  "mp3",
  "12",
  "ana@x.es",
  "«",
  ",",
  ".",
]

fn text_of(edit rng: random.Rng, size: Size) -> Text {
  List.filled_by(size, _ => pieces[rng.below(pieces.size)]).join(" ")
}

fn expect_alike(model: Model, other: Model, text: Str) {
  expect model.save() == other.save()
  expect model.ambiguous_words() == other.ambiguous_words()
  for word in pieces { expect model.rules(word) == other.rules(word) }

  // The last has no word of the samples, so it's decided by letters.
  bare = accents.strip(text)
  for typed in [text, bare, bare.replace(" ", "n ")] {
    for threshold in [0.0, 0.95] {
      expect model.restore(typed, threshold) == other.restore(typed, threshold)
    }
  }
}

type SampleCount = u8 where it <= 3
type Step = teach(SampleCount) | save_and_load
type Steps = List<Step> where it.size <= 10

test "any run of calls answers alike with training at once" (
  steps: Steps,
  capitals: Capitals,
  seed: u32,
) {
  var rng = random.new(seed)
  var samples: List<Text> = [text_of(edit rng, rng.below(8))]
  var model = accents.train(samples, capitals)
  for step in steps {
    match step {
      :teach(count) => {
        more = List.filled_by(count, _ => text_of(edit rng, rng.below(8)))
        model.teach(more)
        samples.extend(more)
      }
      :save_and_load => model = accents.load(model.save())
    }

    expect_alike(model, accents.train(samples, capitals), text_of(edit rng, 12))
  }
}

test "a model of any text at all can be saved, loaded and taught" (first: Text, second: Text) {
  for capitals in Capitals.all {
    var model = accents.load(accents.train([first], capitals).save())
    model.teach([second])
    expect_alike(accents.load(model.save()), accents.train([first, second], capitals), first)
  }
}

// The loader checks each spelling against its key, and mustn't refuse any that training can make.
test "a model loads whatever character its words begin with, end with or have inside" {
  set_time_limit(120s)
  var sample = ""
  for c in all_chars() {
    // These large groups are all alike, and no case or accent applies to them.
    is_plain = unicode.category(c) is :unassigned | :private_use | :other_letter
    if is_plain and unicode.nfd("{c}") == "{c}" and not unicode.is_default_ignorable(c) { continue }
    sample.add("{c}\u{301} {c}ß{c}ß{c} ")
  }

  saved = accents.train([sample], each(Capitals.all)).save()
  expect accents.load(saved).save() == saved
}
