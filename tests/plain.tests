// Compares the package with a slow version that has no tables and shares no code with it. For each
// word, that goes back through the samples and counts. The two have to agree on the text, and on
// every field of every decision.

import accents { Clue, Decision, Outcome, Restored, Rule, Strength }
import random

// There are few words, and most have a twin, so that generated samples often overlap and tie.
table Word | text: Str {
  esta     | "esta"
  esta_a   | "está"
  esta_e   | "ésta"
  ano      | "ano"
  ano_n    | "año"
  ano_no   | "añó"
  senor    | "señor"
  nacion   | "nación"
  cantando | "cantando"
  y        | "y"
  comma    | ","
  period   | "."
}

type Sentence = List<Word> where it.size <= 8
type Sentences = List<Sentence> where it.size <= 12
type Percent = u8 where it <= 100

fn bare(text: Str) -> Text {
  text.replace("á", "a").replace("é", "e").replace("ó", "o").replace("ñ", "n")
}

// A place in the samples, with what was written there and the clues that held.
data Place { written: Text, clues: List<Clue> }

fn is_stop(word: Str) -> Bool { word is "." | "!" | "?" | "…" }

// Returns the word at `other`, as it's seen from the one at `at`.
fn neighbor(words: [Text], at: Int, other: Int) -> Text {
  if other < 0 or (other < at and words[other..at].any(word => is_stop(word))) { return "<start>" }
  if other >= words.size or (other > at and is_stop(words[other - 1])) { return "<end>" }
  bare(words[other])
}

fn endings(word: Str) -> List<Text> {
  if not word[0].is_letter() { return [] }
  [1, 2, 3].filter(size => size < word.size).map(size => copy word.last_bytes(size))
}

// The clues are in the order in which they win ties.
fn word_clues(words: [Text], at: Int) -> List<Clue> {
  left = neighbor(words, at, at - 1)
  right = neighbor(words, at, at + 1)
  var clues: List<Clue> = [:usual, :previous_word(left), :next_word(right)]
  for ending in endings(left) { clues.push(:previous_ending(ending)) }
  for ending in endings(right) { clues.push(:next_ending(ending)) }
  clues.push(:between(left, right))
  clues.push(:previous_words(neighbor(words, at, at - 2), left))
  clues.push(:next_words(right, neighbor(words, at, at + 2)))
  clues
}

// These are in that order too.
fn letter_clues(word: Str, at: Int) -> List<Clue> {
  padded = "#{bare(word)}#"
  var clues = List<Clue>()
  for size in 0..=4 {
    for back in 0..=size {
      before = padded.slice(at + 1 - back, at + 1) else continue
      after = padded.slice(at + 2, at + 2 + size - back) else continue
      clues.push(:letters(before, after))
    }
  }

  clues
}

fn word_places(samples: [List<Text>], typed: Str) -> List<Place> {
  var places = List<Place>()
  for sample in samples {
    for at, word in sample {
      if bare(word) == bare(typed) {
        places.push(Place { written: word, clues: word_clues(sample, at) })
      }
    }
  }

  places
}

fn letter_places(samples: [List<Text>], letter: Str) -> List<Place> {
  var places = List<Place>()
  for word in Set.of(samples.flat_map(sample => sample)) {
    for at, c in word.char_list() {
      if bare("{c}") == letter {
        places.push(Place { written: "{c}", clues: letter_clues(word, at) })
      }
    }
  }

  places
}

fn keeps_accents(typed: Str, spelling: Str) -> Bool {
  wanted = spelling.char_list()
  for at, c in typed.char_list() {
    if Int(c) > 127 and wanted[at] != c { return false }
  }

  true
}

fn strongest(places: [Place], clues: [Clue], typed: Str) -> Rule? {
  var best: Rule? = none
  for clue in clues {
    seen = places.filter(place => place.clues.has(clue)).map(place => place.written).sorted()
    spelling = seen.max_by(written => seen.count(other => other == written)) else continue
    hits = seen.count(written => written == spelling)
    strength = F64(10 * hits + 1) / F64(10 * seen.size + 2)
    if keeps_accents(typed, spelling) and strength > (best?.strength else 0.0) {
      best = Rule { clue, spelling, strength, hits, cases: seen.size }
    }
  }

  best
}

// Writes what becomes of `typed`, which is at `start` in the input, and reports the rule if any.
fn settle(edit restored: Restored, start: Size, typed: Str, deciding: Rule?, threshold: Strength) {
  rule = deciding else return restored.text.add(typed)
  is_weak = rule.strength < threshold
  written = if is_weak { typed } else { rule.spelling[..] }
  outcome: Outcome = if is_weak {
    :too_weak
  } else if written == typed {
    :confirmed
  } else {
    :changed
  }

  restored.text.add(written)
  restored.decisions.push(Decision {
    start,
    end: start + typed.size,
    typed,
    written,
    rule,
    outcome,
  })
}

fn restore_word(
  edit restored: Restored,
  samples: [List<Text>],
  words: [Text],
  at: Int,
  threshold: Strength,
) {
  typed = words[at]
  var start = words[..at].sum(word => word.size + 1)
  places = word_places(samples, typed)
  if places.any(place => place.written != places[0].written) {
    rule = strongest(places, word_clues(words, at), typed)
    settle(edit restored, start, typed, rule, threshold)
  } else if not places.is_empty() {
    rule = strongest(places, [:usual], typed)
    settle(edit restored, start, typed, unless_for(typed, rule), threshold)
  } else {
    for i, c in typed.char_list() {
      letter = "{c}"
      rule = strongest(letter_places(samples, letter), letter_clues(typed, i), letter)
      settle(edit restored, start, letter, unless_for(letter, rule), threshold)
      start += letter.size
    }
  }
}

// Only an ambiguous word is reported when its clue is for what was typed.
fn unless_for(typed: Str, rule: Rule?) -> Rule? {
  if rule?.spelling == typed { none } else { rule }
}

fn expect_agreement(samples: [List<Text>], words: [Text], threshold: Strength) {
  var expected = Restored { text: "", decisions: [] }
  for at in 0..words.size {
    if at > 0 { expected.text.add(" ") }
    restore_word(edit expected, samples, words, at, threshold)
  }

  model = accents.train(samples.map(sample => sample.join(" ")))
  expect model.restore(words.join(" "), threshold) == expected
}

fn texts(sentence: [Word]) -> List<Text> { sentence.map(word => copy word.text) }

test "the package agrees with the plain version" (
  samples: Sentences,
  sentence: Sentence,
  percent: Percent,
) {
  typed = texts(sentence)
  for threshold in [0.0, F64(percent) / 100.0] {
    expect_agreement(samples.map(sample => texts(sample)), typed, threshold)
    expect_agreement(samples.map(sample => texts(sample)), typed.map(word => bare(word)), threshold)
  }
}

fn invented_word(edit rng: random.Rng, syllables: Size) -> Text {
  choices = ["na", "ná", "ña", "te", "té", "so", "só", "n"]
  List.filled_by(syllables, _ => choices[rng.below(choices.size)]).join("")
}

// Most words are short, and so ambiguous. The rest have up to 60 letters, and are seldom seen
// twice.
fn invented_text(edit rng: random.Rng, size: Size, marks: [Str]) -> List<Text> {
  List.filled_by(size, _ => match rng.below(12) {
    0 => invented_word(edit rng, 3 + rng.below(28))
    1 | 2 => copy marks[rng.below(marks.size)]
    else => invented_word(edit rng, 1 + rng.below(2))
  })
}

test "they agree on long words, long sentences and many sentences" {
  set_time_limit(120s)
  var rng = random.new(each(0..3))
  marks = each(",", ", ; : ¿ . ! ? …").words().list()
  samples = List.filled_by(3, _ => invented_text(edit rng, 60, marks))
  typed =
    invented_text(edit rng, 300, marks).map(word => if rng.chance(0.8) { bare(word) } else { word })
  expect_agreement(samples, typed, 0.93)
}

test "the order of the samples doesn't matter" (samples: Sentences, sentence: Sentence) {
  lines = samples.map(sample => texts(sample).join(" "))
  typed = bare(texts(sentence).join(" "))
  expect accents.train(lines).restore(typed, 0.0)
    == accents.train(lines.reversed()).restore(typed, 0.0)
}
