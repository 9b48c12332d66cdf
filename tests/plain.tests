// Compares the package with a slow version that has no tables and shares no code with it. For each
// word, that goes back through the samples and counts. The two have to agree on the text, and on
// every field of every decision.

import accents { Capitals, Clue, Decision, Model, Outcome, Restored, Rule, Strength }
import random
import unicode

// There are few words, and most have a twin, so that generated samples often overlap and tie.
table Word | text: Str {
  esta     | "esta"
  esta_a   | "está"
  esta_e   | "ésta"
  ano      | "ano"
  ano_n    | "año"
  ano_no   | "añó"
  senor    | "señor"
  nacion   | "nación"
  cantando | "cantando"
  y        | "y"
  comma    | ","
  period   | "."
}

type Sentence = List<Word> where it.size <= 8
type Sentences = List<Sentence> where it.size <= 12
type Percent = u8 where it <= 100

table bare_letter(c: Char) -> Char {
  'á'  => 'a'
  'Á'  => 'A'
  'é'  => 'e'
  'É'  => 'E'
  'ó'  => 'o'
  'Ó'  => 'O'
  'ñ'  => 'n'
  'Ñ'  => 'N'
  'ı'  => 'i'
  'İ'  => 'I'
  'ή'  => 'η'
  'Ή'  => 'Η'
  else => c
}

fn bare(text: Str) -> Text { Text.from_chars(text.char_list().map(bare_letter)) }

fn key(word: Str) -> Text { unicode.lower_simple(bare(word)) }

fn small(word: Str, capitals: Capitals) -> Text {
  unicode.lower_simple(word.replace("I", if capitals == :turkish { "ı" } else { "i" }))
}

// Returns the spelling with a capital wherever one was typed.
fn in_case_of(typed: Str, spelling: Str, capitals: Capitals) -> Text {
  var written = spelling.char_list()
  for at, c in typed.char_list() {
    if not unicode.is_upper(c) { continue }
    has_dot = c == 'İ' or (capitals == :turkish and written[at] == 'i')
    written[at] = if has_dot { 'İ' } else { unicode.upper_char(written[at]) }
  }

  Text.from_chars(written)
}

fn is_greek_in_capitals(word: Str) -> Bool {
  word.char_count() >= 2 and bare(word).chars.all(c => c is 'Α'..='Ω')
}

fn is_roman_numeral(word: Str) -> Bool {
  word.char_count() >= 2 and word.chars.all(c => c is 'I' | 'V' | 'X')
}

// There's a space between words, but none after a brace or before an equals sign.
fn written_out(words: [Text]) -> Text { words.join(" ").replace(`{ `, `{`).replace(" =", "=") }

fn is_markup_name(words: [Text], at: Int) -> Bool {
  words.get(at - 1) == `{` or words.get(at + 1) == "="
}

fn is_left_alone(words: [Text], at: Int) -> Bool {
  is_greek_in_capitals(words[at]) or is_roman_numeral(words[at]) or is_markup_name(words, at)
}

// Returns the words that teach a spelling.
fn prose(words: [Text]) -> List<Text> {
  var found = List<Text>()
  for at, word in words {
    if not is_left_alone(words, at) { found.push(word) }
  }

  found
}

// What `train` is given, with each sample as a list of words.
data Training { samples: List<List<Text>>, capitals: Capitals = :standard }

// A place in the samples, with what was written there and the clues that held.
data Place { written: Text, clues: List<Clue> }

fn is_stop(word: Str) -> Bool { word is "." | "!" | "?" | "…" }

// Returns the word at `other`, as it's seen from the one at `at`.
fn neighbor(words: [Text], at: Int, other: Int) -> Text {
  if other < 0 or (other < at and words[other..at].any(word => is_stop(word))) { return "<start>" }
  if other >= words.size or (other > at and is_stop(words[other - 1])) { return "<end>" }
  key(words[other])
}

fn endings(words: [Text], at: Int, other: Int) -> List<Text> {
  chars = neighbor(words, at, other).char_list()
  if not unicode.is_letter(chars[0]) or is_markup_name(words, other) { return [] }
  [1, 2, 3].filter(size => size < chars.size).map(size => Text.from_chars(chars.last_items(size)))
}

// The clues are in the order in which they win ties.
fn word_clues(words: [Text], at: Int) -> List<Clue> {
  left = neighbor(words, at, at - 1)
  right = neighbor(words, at, at + 1)
  var clues: List<Clue> = [:usual, :previous_word(left), :next_word(right)]
  for ending in endings(words, at, at - 1) { clues.push(:previous_ending(ending)) }
  for ending in endings(words, at, at + 1) { clues.push(:next_ending(ending)) }
  clues.push(:between(left, right))
  clues.push(:previous_words(neighbor(words, at, at - 2), left))
  clues.push(:next_words(right, neighbor(words, at, at + 2)))
  clues
}

// These are in that order too.
fn letter_clues(word: Str, at: Int) -> List<Clue> {
  padded = "#{key(word)}#".char_list()
  var clues = List<Clue>()
  for size in 0..=4 {
    for back in 0..=size {
      (start, end) = (at + 1 - back, at + 2 + size - back)
      if start < 0 or end > padded.size { continue }
      before = Text.from_chars(padded[start..at + 1])
      after = Text.from_chars(padded[at + 2..end])
      clues.push(:letters(before, after))
    }
  }

  clues
}

fn word_places(training: Training, typed: Str) -> List<Place> {
  var places = List<Place>()
  for sample in training.samples {
    for at, word in sample {
      if key(word) == key(typed) and not is_left_alone(sample, at) {
        written = small(word, training.capitals)
        places.push(Place { written, clues: word_clues(sample, at) })
      }
    }
  }

  places
}

fn letter_places(training: Training, letter: Str) -> List<Place> {
  var places = List<Place>()
  words = training.samples.flat_map(sample => prose(sample))
  for word in Set.of(words.map(written => small(written, training.capitals))) {
    for at, c in word.char_list() {
      if bare("{c}") == key(letter) {
        places.push(Place { written: "{c}", clues: letter_clues(word, at) })
      }
    }
  }

  places
}

fn keeps_accents(typed: Str, spelling: Str) -> Bool {
  wanted = spelling.char_list()
  for at, c in typed.char_list() {
    if bare_letter(c) != c and wanted[at] != unicode.lower_char(c) { return false }
  }

  true
}

fn rule_for(places: [Place], clue: Clue) -> Rule? {
  seen = places.filter(place => place.clues.has(clue)).map(place => place.written).sorted()
  spelling = try seen.max_by(written => seen.count(other => other == written))
  hits = seen.count(written => written == spelling)
  strength = F64(10 * hits + 1) / F64(10 * seen.size + 2)
  Rule { clue, spelling, strength, hits, cases: seen.size }
}

fn strongest(places: [Place], clues: [Clue], typed: Str) -> Rule? {
  var best: Rule? = none
  for clue in clues {
    rule = rule_for(places, clue) else continue
    if keeps_accents(typed, rule.spelling) and rule.strength > (best?.strength else 0.0) {
      best = rule
    }
  }

  best
}

fn tie_order(clue: Clue) -> (Int, Int) {
  match clue {
    :usual => (0, 0)
    :previous_word(_) => (1, 0)
    :next_word(_) => (2, 0)
    :previous_ending(ending) => (3, ending.size)
    :next_ending(ending) => (4, ending.size)
    :between(_, _) => (5, 0)
    :previous_words(_, _) => (6, 0)
    :next_words(_, _) => (7, 0)
    :house_spelling | :letters(_, _) => panic("the samples give a word no such clue")
  }
}

// Clues that are still tied stay in the order that the samples have them.
fn ranked_rules(training: Training, word: Str) -> List<Rule> {
  places = word_places(training, word)
  is_ambiguous = places.any(place => place.written != places[0].written)
  Set.of(places.flat_map(place => place.clues.filter(clue => is_ambiguous or clue == :usual)))
    .filter_map(clue => rule_for(places, clue))
    .sorted_by(rule => (-rule.strength, tie_order(rule.clue)))
}

// Returns none if the word isn't listed.
fn house_rule(list: [List<Text>], typed: Str, capitals: Capitals) -> Rule? {
  if not typed.chars.all(c => unicode.is_letter(c)) { return none }

  words = list.flat_map(entry => prose(entry))
  last = try words.last_where(word => key(word) == key(typed))
  Rule { clue: :house_spelling, spelling: small(last, capitals), strength: 1.0, hits: 0, cases: 0 }
}

// Writes what becomes of `typed`, which is at `start` in the input, and reports the rule if any.
fn settle(
  edit restored: Restored,
  start: Size,
  typed: Str,
  deciding: Rule?,
  threshold: Strength,
  capitals: Capitals,
) {
  rule = deciding else return restored.text.add(typed)
  is_weak = rule.strength < threshold
  written = if is_weak { copy typed } else { in_case_of(typed, rule.spelling, capitals) }
  outcome: Outcome = if is_weak {
    :too_weak
  } else if written == typed {
    :confirmed
  } else {
    :changed
  }

  restored.text.add(written)
  restored.decisions.push(Decision {
    start,
    end: start + typed.size,
    typed,
    written,
    rule,
    outcome,
  })
}

fn restore_word(
  edit restored: Restored,
  training: Training,
  words: [Text],
  at: Int,
  threshold: Strength,
  list: [List<Text>],
) {
  typed = words[at]
  capitals = training.capitals
  var start = written_out(words[..at + 1]).size - typed.size
  places = word_places(training, typed)
  if is_left_alone(words, at) {
    restored.text.add(typed)
  } else if house_rule(list, typed, capitals) is some(rule) {
    deciding: Rule? = if keeps_accents(typed, rule.spelling) { rule } else { none }
    settle(edit restored, start, typed, deciding, threshold, capitals)
  } else if places.any(place => place.written != places[0].written) {
    rule = strongest(places, word_clues(words, at), typed)
    settle(edit restored, start, typed, rule, threshold, capitals)
  } else if not places.is_empty() {
    rule = strongest(places, [:usual], typed)
    settle(
      edit restored,
      start,
      typed,
      unless_for(small(typed, capitals), rule),
      threshold,
      capitals,
    )
  } else if typed.contains("ή") or typed.contains("Ή") {
    restored.text.add(typed)
  } else {
    for i, c in typed.char_list() {
      letter = "{c}"
      rule = strongest(letter_places(training, letter), letter_clues(typed, i), letter)
      settle(
        edit restored,
        start,
        letter,
        unless_for(small(letter, capitals), rule),
        threshold,
        capitals,
      )
      start += letter.size
    }
  }
}

// Only an ambiguous word is reported when its clue is for what was typed.
fn unless_for(typed: Str, rule: Rule?) -> Rule? {
  if rule?.spelling == typed { none } else { rule }
}

// Some tools write İ in lower case as an i and a combining dot, which teaches just what İ does.
fn with_combining_dots(sample: Str) -> Text { sample.replace("İ", "i\u{307}") }

// Returns three models that have to answer alike. The first is trained at once. The second is
// taught a sample at a time, with each İ respelled as above. The third is that one, once loaded.
fn models_of(training: Training) -> List<Model> {
  samples = training.samples.map(sample => written_out(sample))
  var taught = accents.train([], training.capitals)
  for sample in samples { taught.teach([with_combining_dots(sample)]) }
  [accents.train(samples, training.capitals), taught, accents.load(taught.save())]
}

fn expect_agreement(
  training: Training,
  words: [Text],
  threshold: Strength,
  list: [List<Text>] = [],
) {
  var expected = Restored { text: "", decisions: [] }
  for at in 0..words.size {
    if at > 0 and words[at - 1] != `{` and words[at] != "=" { expected.text.add(" ") }
    restore_word(edit expected, training, words, at, threshold, list)
  }

  entries = list.map(entry => written_out(entry))
  for model in models_of(training) {
    expect model.restore(written_out(words), threshold, entries) == expected
  }
}

fn texts(sentence: [Word]) -> List<Text> { sentence.map(word => copy word.text) }

test "the package agrees with the plain version" (
  samples: Sentences,
  sentence: Sentence,
  percent: Percent,
) {
  training = Training { samples: samples.map(sample => texts(sample)) }
  typed = texts(sentence)
  for threshold in [0.0, F64(percent) / 100.0] {
    expect_agreement(training, typed, threshold)
    expect_agreement(training, typed.map(word => bare(word)), threshold)
  }
}

test "they agree on every word's ranked clues, and on their order" (samples: Sentences) {
  training = Training { samples: samples.map(sample => texts(sample)) }
  models = models_of(training)
  for word in ["esta", "ano", "senor", "y"] {
    expected = ranked_rules(training, word)
    for model in models { expect model.rules(word) == expected }
  }
}

fn invented_word(edit rng: random.Rng, syllables: Size) -> Text {
  choices = ["na", "ná", "ña", "te", "té", "so", "só", "n"]
  List.filled_by(syllables, _ => choices[rng.below(choices.size)]).join("")
}

// Most words are short, and so ambiguous. The rest have up to 60 letters, and are seldom seen
// twice.
fn invented_text(edit rng: random.Rng, size: Size, marks: [Str]) -> List<Text> {
  List.filled_by(size, _ => match rng.below(12) {
    0 => invented_word(edit rng, 3 + rng.below(28))
    1 | 2 => copy marks[rng.below(marks.size)]
    else => invented_word(edit rng, 1 + rng.below(2))
  })
}

test "they agree on long words, long sentences and many sentences" {
  set_time_limit(120s)
  var rng = random.new(each(0..3))
  marks = each(",", ", ; : ¿ . ! ? …").words().list()
  samples = List.filled_by(3, _ => invented_text(edit rng, 60, marks))
  typed =
    invented_text(edit rng, 300, marks).map(word => if rng.chance(0.8) { bare(word) } else { word })
  expect_agreement(Training { samples }, typed, 0.93)
}

// Returns words of up to four of these letters.
fn words_from(edit rng: random.Rng, size: Size, alphabet: Str) -> List<Text> {
  choices = alphabet.char_list()
  List.filled_by(size, _ => {
    Text.from_chars(List.filled_by(1 + rng.below(4), _ => choices[rng.below(choices.size)]))
  })
}

test "they agree on capitals, Turkish or not, whichever forms of i the samples have" (seed: u32) {
  var rng = random.new(seed)
  for alphabet in ["iıIİnÑ", "iİn", "In", "ñ"] {
    samples: List<List<Text>> = [words_from(edit rng, 20, alphabet)]
    typed = words_from(edit rng, 12, "iiIIıİnN")
    for capitals in Capitals.all {
      expect_agreement(Training { samples, capitals }, typed, rng.float())
    }
  }
}

test "they agree on Greek words in capitals, and on the words beside them" (seed: u32) {
  var rng = random.new(seed)
  for alphabet in ["ηήΗΉ", "ηήΗΗΉΝN"] {
    samples: List<List<Text>> = [words_from(edit rng, 30, alphabet)]
    expect_agreement(Training { samples }, words_from(edit rng, 20, alphabet), rng.float())
  }
}

test "they agree on Roman numerals, and on the words beside them" (seed: u32, capitals: Capitals) {
  var rng = random.new(seed)
  samples: List<List<Text>> = [words_from(edit rng, 30, "IIVXıİ")]
  list: List<List<Text>> = [words_from(edit rng, 3, "IVı")]
  typed = words_from(edit rng, 20, "IIVXi")
  expect_agreement(Training { samples, capitals }, typed, rng.float(), list)
}

test "they agree with a list of house spellings" (
  samples: Sentences,
  sentence: Sentence,
  entries: Sentences,
  percent: Percent,
) {
  training = Training { samples: samples.map(sample => texts(sample)) }
  list = entries.map(entry => texts(entry))
  typed = texts(sentence)
  for words in [typed, typed.map(word => bare(word))] {
    expect_agreement(training, words, F64(percent) / 100.0, list)
  }
}

test "they agree on listed words in any capitals, Turkish and Greek among them" (seed: u32) {
  var rng = random.new(seed)
  for alphabet in ["iıIİnÑ", "iIn", "ηήΗΉΝ"] {
    samples: List<List<Text>> = [words_from(edit rng, 12, alphabet)]
    list = List.filled_by(4, _ => words_from(edit rng, 2, alphabet))
    typed = words_from(edit rng, 12, alphabet)
    for capitals in Capitals.all {
      expect_agreement(Training { samples, capitals }, typed, rng.float(), list)
    }
  }
}

fn drawn(edit rng: random.Rng, size: Size, words: Str) -> List<Text> {
  choices = words.words().list()
  List.filled_by(size, _ => copy choices[rng.below(choices.size)])
}

test "they agree on names in markup, and on the words beside them" (seed: u32) {
  var rng = random.new(seed)
  words = `{ = . ña na ná ñaná nana ΉΝ ήν XI`
  samples: List<List<Text>> = [drawn(edit rng, 40, words)]
  list: List<List<Text>> = [drawn(edit rng, 3, words)]
  expect_agreement(Training { samples }, drawn(edit rng, 20, words), rng.float(), list)
}

test "the order of the samples doesn't matter" (samples: Sentences, sentence: Sentence) {
  lines = samples.map(sample => texts(sample).join(" "))
  typed = bare(texts(sentence).join(" "))
  expect accents.train(lines).restore(typed, 0.0)
    == accents.train(lines.reversed()).restore(typed, 0.0)
}
