// Compares the package with a slow version that has no tables and shares no code with it. For each
// word, that goes back through the samples and counts. The two have to agree on the text, and on
// every field of every decision.

import accents { Clue, Decision, Outcome, Restored, Rule, Strength }

// There are few words, and most have a twin, so that generated samples often overlap and tie.
table Word | text: Str {
  esta     | "esta"
  esta_a   | "está"
  esta_e   | "ésta"
  ano      | "ano"
  ano_n    | "año"
  ano_no   | "añó"
  senor    | "señor"
  nacion   | "nación"
  cantando | "cantando"
  y        | "y"
  comma    | ","
}

type Sentence = List<Word> where it.size <= 8
type Sentences = List<Sentence> where it.size <= 12
type Percent = u8 where it <= 100

fn bare(text: Str) -> Text {
  text.replace("á", "a").replace("é", "e").replace("ó", "o").replace("ñ", "n")
}

// A place in the samples, with what was written there and the clues that held.
data Place { written: Text, clues: List<Clue> }

// The clues are in the order in which they win ties.
fn word_clues(sentence: [Text], at: Int) -> List<Clue> {
  var padded: List<Text> = ["<start>", "<start>"]
  padded.append(sentence.map(word => bare(word)) + ["<end>", "<end>"])
  [far_left, left, _, right, far_right] = padded[at..at + 5] else panic("there are five words")

  var clues: List<Clue> = [:usual, :previous_word(left), :next_word(right)]
  for size in 1..min(4, left.size) { clues.push(:previous_ending(left.last_bytes(size))) }
  for size in 1..min(4, right.size) { clues.push(:next_ending(right.last_bytes(size))) }
  clues + [:between(left, right), :previous_words(far_left, left), :next_words(right, far_right)]
}

// These are in that order too.
fn letter_clues(word: Str, at: Int) -> List<Clue> {
  padded = "#{bare(word)}#"
  var clues = List<Clue>()
  for size in 0..=4 {
    for back in 0..=size {
      before = padded.slice(at + 1 - back, at + 1) else continue
      after = padded.slice(at + 2, at + 2 + size - back) else continue
      clues.push(:letters(before, after))
    }
  }

  clues
}

fn word_places(samples: [List<Text>], typed: Str) -> List<Place> {
  var places = List<Place>()
  for sample in samples {
    for at, word in sample {
      if bare(word) == bare(typed) {
        places.push(Place { written: word, clues: word_clues(sample, at) })
      }
    }
  }

  places
}

fn letter_places(samples: [List<Text>], letter: Str) -> List<Place> {
  var places = List<Place>()
  for word in Set.of(samples.flat_map(sample => sample)) {
    for at, c in word.char_list() {
      if bare("{c}") == letter {
        places.push(Place { written: "{c}", clues: letter_clues(word, at) })
      }
    }
  }

  places
}

fn keeps_accents(typed: Str, spelling: Str) -> Bool {
  wanted = spelling.char_list()
  for at, c in typed.char_list() {
    if Int(c) > 127 and wanted[at] != c { return false }
  }

  true
}

fn strongest(places: [Place], clues: [Clue], typed: Str) -> Rule? {
  var best: Rule? = none
  for clue in clues {
    seen = places.filter(place => place.clues.has(clue)).map(place => place.written).sorted()
    spelling = seen.max_by(written => seen.count(other => other == written)) else continue
    hits = seen.count(written => written == spelling)
    strength = (F64(hits) + 0.1) / (F64(seen.size) + 0.2)
    if keeps_accents(typed, spelling) and strength > (best?.strength else 0.0) {
      best = Rule { clue, spelling, strength, hits, cases: seen.size }
    }
  }

  best
}

// Writes what becomes of `typed`, which is at `start` in the input, and reports the rule if any.
fn settle(edit restored: Restored, start: Size, typed: Str, deciding: Rule?, threshold: Strength) {
  rule = deciding else return restored.text.add(typed)
  is_weak = rule.strength < threshold
  written = if is_weak { typed } else { rule.spelling[..] }
  outcome: Outcome = if is_weak {
    :too_weak
  } else if written == typed {
    :confirmed
  } else {
    :changed
  }

  restored.text.add(written)
  restored.decisions.push(Decision {
    start,
    end: start + typed.size,
    typed,
    written,
    rule,
    outcome,
  })
}

fn restore_word(
  edit restored: Restored,
  samples: [List<Text>],
  sentence: [Text],
  at: Int,
  threshold: Strength,
) {
  typed = sentence[at]
  var start = sentence[..at].sum(word => word.size + 1)
  places = word_places(samples, typed)
  if places.any(place => place.written != places[0].written) {
    rule = strongest(places, word_clues(sentence, at), typed)
    settle(edit restored, start, typed, rule, threshold)
  } else if not places.is_empty() {
    rule = strongest(places, [:usual], typed)
    settle(edit restored, start, typed, unless_for(typed, rule), threshold)
  } else {
    for i, c in typed.char_list() {
      letter = "{c}"
      rule = strongest(letter_places(samples, letter), letter_clues(typed, i), letter)
      settle(edit restored, start, letter, unless_for(letter, rule), threshold)
      start += letter.size
    }
  }
}

// Only an ambiguous word is reported when its clue is for what was typed.
fn unless_for(typed: Str, rule: Rule?) -> Rule? {
  if rule?.spelling == typed { none } else { rule }
}

fn expect_agreement(samples: [List<Text>], sentence: [Text], threshold: Strength) {
  var expected = Restored { text: "", decisions: [] }
  for at in 0..sentence.size {
    if at > 0 { expected.text.add(" ") }
    restore_word(edit expected, samples, sentence, at, threshold)
  }

  model = accents.train(samples.map(sample => sample.join(" ")))
  expect model.restore(sentence.join(" "), threshold) == expected
}

fn texts(sentence: [Word]) -> List<Text> { sentence.map(word => copy word.text) }

test "the package agrees with the plain version" (
  samples: Sentences,
  sentence: Sentence,
  percent: Percent,
) {
  typed = texts(sentence)
  for threshold in [0.0, F64(percent) / 100.0] {
    expect_agreement(samples.map(sample => texts(sample)), typed, threshold)
    expect_agreement(samples.map(sample => texts(sample)), typed.map(word => bare(word)), threshold)
  }
}

test "the order of the samples doesn't matter" (samples: Sentences, sentence: Sentence) {
  lines = samples.map(sample => texts(sample).join(" "))
  typed = bare(texts(sentence).join(" "))
  expect accents.train(lines).restore(typed, 0.0)
    == accents.train(lines.reversed()).restore(typed, 0.0)
}
