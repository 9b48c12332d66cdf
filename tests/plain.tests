// Compares the package with a slow version that has no tables and shares no code with it. For each
// word, that goes back through the samples and counts.

import accents

// There are few words, and most have a twin, so that generated samples often overlap and tie.
table Word | text: Str {
  esta     | "esta"
  esta_a   | "está"
  esta_e   | "ésta"
  ano      | "ano"
  ano_n    | "año"
  ano_no   | "añó"
  senor    | "señor"
  nacion   | "nación"
  cantando | "cantando"
  y        | "y"
  comma    | ","
}

type Sentence = List<Word> where it.size <= 8
type Sentences = List<Sentence> where it.size <= 12
type Percent = u8 where it <= 100

fn bare(text: Str) -> Text {
  text.replace("á", "a").replace("é", "e").replace("ó", "o").replace("ñ", "n")
}

// A place in the samples, with what was written there and its value for each kind of clue. The
// kinds are in the order in which they win ties.
data Place { written: Text, clues: List<Text?> }
data Choice { spelling: Text, strength: F64 }

fn word_clues(sentence: [Text], at: Int) -> List<Text?> {
  padded = ["", ""].map(edge => copy edge) + sentence.map(word => bare(word)) + ["", ""]
  [far_left, left, _, right, far_right] = padded[at..at + 5] else panic("there are five words")
  var clues: List<Text?> = ["", left, right]
  for word in [left, right] {
    for size in 1..=3 {
      clues.push(if size < word.size { copy word.last_bytes(size) } else { none })
    }
  }

  for pair in ["{left} {right}", "{far_left} {left}", "{right} {far_right}"] { clues.push(pair) }
  clues
}

fn letter_clues(word: Str, at: Int) -> List<Text?> {
  padded = "#{bare(word)}#"
  var clues = List<Text?>()
  for size in 0..=4 {
    for before in 0..=size {
      clues.push(padded.slice(at + 1 - before, at + 2 + size - before).map(window => copy window))
    }
  }

  clues
}

fn keeps_accents(typed: Str, spelling: Str) -> Bool {
  wanted = spelling.char_list()
  for at, c in typed.char_list() {
    if Int(c) > 127 and wanted[at] != c { return false }
  }

  true
}

fn strongest(places: [Place], clues: [Text?], typed: Str) -> Choice? {
  var best: Choice? = none
  for kind, clue in clues {
    if clue is none { continue }
    seen = places.filter(place => place.clues[kind] == clue).map(place => place.written).sorted()
    spelling = seen.max_by(written => seen.count(other => other == written)) else continue
    hits = seen.count(written => written == spelling)
    strength = (F64(hits) + 0.1) / (F64(seen.size) + 0.2)
    if keeps_accents(typed, spelling) and strength > (best?.strength else 0.0) {
      best = Choice { spelling, strength }
    }
  }

  best
}

// Returns what's written for `typed`, and adds the strength behind a change to `strengths`.
fn settle(typed: Str, choice: Choice?, threshold: F64, edit strengths: List<F64>) -> Text {
  chosen = choice else return typed
  if chosen.strength < threshold or chosen.spelling == typed { return typed }
  strengths.push(chosen.strength)
  chosen.spelling
}

fn restore_word(
  samples: [List<Text>],
  sentence: [Text],
  at: Int,
  threshold: F64,
  edit strengths: List<F64>,
) -> Text {
  typed = sentence[at]
  var places = List<Place>()
  for sample in samples {
    for i, word in sample {
      if bare(word) == bare(typed) {
        places.push(Place { written: word, clues: word_clues(sample, i) })
      }
    }
  }

  if not places.is_empty() {
    return settle(
      typed,
      strongest(places, word_clues(sentence, at), typed),
      threshold,
      edit strengths,
    )
  }

  var written = ""
  for i, c in typed.char_list() {
    choice = strongest(letter_places(samples, "{c}"), letter_clues(typed, i), "{c}")
    written.add(settle("{c}", choice, threshold, edit strengths))
  }

  written
}

fn letter_places(samples: [List<Text>], letter: Str) -> List<Place> {
  var places = List<Place>()
  for word in Set.of(samples.flat_map(sample => sample)) {
    for i, c in word.char_list() {
      if bare("{c}") == letter {
        places.push(Place { written: "{c}", clues: letter_clues(word, i) })
      }
    }
  }

  places
}

fn expect_agreement(samples: [List<Text>], sentence: [Text], threshold: accents.Strength) {
  var words = List<Text>(), strengths = List<F64>()
  for at in 0..sentence.size {
    words.push(restore_word(samples, sentence, at, threshold, edit strengths))
  }

  model = accents.train(samples.map(sample => sample.join(" ")))
  restored = model.restore(sentence.join(" "), threshold)
  expect restored.text == words.join(" ")
  expect restored.changes().map(change => F64(change.rule.strength)) == strengths
}

fn texts(sentence: [Word]) -> List<Text> { sentence.map(word => copy word.text) }

test "the package agrees with the plain version" (
  samples: Sentences,
  sentence: Sentence,
  percent: Percent,
) {
  typed = texts(sentence)
  for threshold in [0.0, F64(percent) / 100.0] {
    expect_agreement(samples.map(sample => texts(sample)), typed, threshold)
    expect_agreement(samples.map(sample => texts(sample)), typed.map(word => bare(word)), threshold)
  }
}

test "the order of the samples doesn't matter" (samples: Sentences, sentence: Sentence) {
  lines = samples.map(sample => texts(sample).join(" "))
  typed = bare(texts(sentence).join(" "))
  expect accents.train(lines).restore(typed, 0.0)
    == accents.train(lines.reversed()).restore(typed, 0.0)
}
