// Tries the package's rules on text that mixes scripts, cases and stray accents.

import accents { Capitals }
import random
import unicode
import ./helpers { all_letters, expect_changes_replay }

const pieces = [
  "a",
  "e",
  "i",
  "I",
  "j",
  "J",
  "l",
  "L",
  "á",
  "É",
  "ệ",
  "ł",
  "ı",
  "İ",
  "ǰ",
  "ᾳ",
  "Σ",
  "ß",
  "ǅ",
  "한",
  "\u{301}",
  "\u{307}",
  "\u{323}",
  "\u{344}",
  "\u{5b0}",
  "\u{958}",
  "\u{212a}",
  "\u{2126}",
  " ",
  " ",
  ".",
  "7",
]

fn text_of(picks: [u8]) -> Text { picks.map(pick => pieces[Int(pick) % pieces.size]).join("") }

// Returns the accents on each character, as Unicode decomposes it.
fn accents_by_letter(text: Str) -> List<Text> {
  var found: List<Text> = [""]
  for c in text.chars {
    if c is not '\u{300}'..='\u{36f}' { found.push("") }
    if accents.strip("{c}") != "{c}" { found[found.size - 1].add(unicode.nfd("{c}")) }
  }

  found
}

fn expect_rules(model: accents.Model, text: Str, list: [Text] = []) {
  restored = model.restore(text, 0.0, list)
  expect accents.strip(restored.text) == accents.strip(text)

  after = accents_by_letter(restored.text)
  for at, typed in accents_by_letter(text) { expect typed.is_empty() or after[at] == typed }

  expect_changes_replay(text, restored)
}

test "only bare letters change, and every change is reported" (sample: List<u8>, typed: List<u8>) {
  written = text_of(sample)
  models = Capitals.all.map(capitals => accents.train([written], capitals))
  for text in [
    text_of(typed),
    written,
    accents.strip(written),
    unicode.upper(accents.strip(written)),
  ] {
    for model in models { expect_rules(model, text) }
  }
}

test "the same holds for any text at all" (sample: Text, typed: Text) {
  for capitals in Capitals.all {
    expect_rules(accents.train([sample, "á é í ó ú ñ"], capitals), typed)
  }
}

test "it holds with any list of house spellings too" (sample: Text, picks: List<u8>, other: Text) {
  entry = text_of(picks)
  for capitals in Capitals.all {
    model = accents.train([sample, "á é í ó ú ñ"], capitals)
    for text in [other, entry, unicode.upper(accents.strip(entry))] {
      expect_rules(model, text, [other, entry])
    }
  }
}

// Each of these is one word, since it begins with a letter and has no space, stop or digit.
fn word_of(picks: [u8]) -> Text {
  "l" + text_of(picks).replace(" ", "").replace(".", "").replace("7", "")
}

// Returns a form of the word in which some characters have lost their accents, and some have gained
// one.
fn varied(word: Str, edit rng: random.Rng) -> Text {
  word.char_list()
    .map(c => match rng.below(8) {
      0 => "{c}\u{300}"
      1 | 2 | 3 => "{c}"
      else => accents.strip("{c}")
    })
    .join("")
}

test "a listed word gains no accent but the list's, whatever the samples have" (
  picks: List<u8>,
  seed: u32,
) {
  var rng = random.new(seed)
  word = word_of(picks.first_items(6))
  (entry, typed) = (varied(word, edit rng), varied(word, edit rng))
  model = accents.train(List.filled_by(rng.below(4), _ => varied(word, edit rng)) + ["á é í ǰ ł"])

  before = accents_by_letter(typed)
  given = accents_by_letter(entry)
  for at, accent in accents_by_letter(model.restore(typed, 0.0, [entry]).text) {
    expect accent == before[at] or marks_of(given[at]).has_all(marks_of(accent))
  }
}

// Leaves out the letter that carries the accents, unless it has a stroke.
fn marks_of(accent: Str) -> Set<Char> {
  Set.of(unicode.lower_simple(accent).char_list().filter(c => accents.strip("{c}") != "{c}"))
}

test "words that aren't listed get the same text and decisions as with no list" (
  picks: List<u8>,
  seed: u32,
  capitals: Capitals,
) {
  var rng = random.new(seed)
  words = picks.chunks(2).map(pair => word_of(pair))
  sample = (words + words).map(word => varied(word, edit rng)).join(" ")
  model = accents.train([sample.first_bytes(rng.below(sample.size + 1))], capitals)
  list = words.filter(_ => rng.chance(0.3))

  // A model that's trained on the list has a rule for just the words that are listed.
  lister = accents.train(list.map(word => accents.strip(word)))
  text = words.map(word => varied(word, edit rng)).join(" ")
  (plain, restored) = (model.restore(text, 0.6), model.restore(text, 0.6, list))
  (expected, written) = (plain.text.words().list(), restored.text.words().list())
  var start = 0
  for at, word in text.words().list() {
    if lister.rules(accents.strip(word)).is_empty() {
      expect written[at] == expected[at]
      expect decisions_in(restored, start, word.size) == decisions_in(plain, start, word.size)
    }

    start += word.size + 1
  }
}

fn decisions_in(restored: accents.Restored, start: Int, size: Int) -> List<accents.Decision> {
  restored.decisions.filter(decision => start < decision.end and decision.start < start + size)
}

test "a sample in any of these languages comes back as it was written" {
  sample = each(
    "Příliš žluťoučký kůň úpěl ďábelské ódy.",
    "Zażółć gęślą jaźń, ŁÓDŹ.",
    "Tiếng Việt rất đẹp.",
    "L'été, où ça ? Noël à Nîmes.",
    "Καλημέρα κόσμε.",
    "Ọ\u{300}rọ\u{300} Yorùbá.",
    "Yarın güneş ışığı.",
  )

  expect accents.train([sample]).restore(accents.strip(sample)).text == sample
}

test "an apostrophe that's typed in place of an accent stays beside it" {
  expect accents.train(["la città"]).restore("la citta'").text == "la città'"
}

test "Romanian's two forms of an accented s are rival spellings" {
  model = accents.train(["ea \u{219}i el. tu \u{15f}i eu."])
  expect model.ambiguous_words() == ["si"]
  expect model.restore("ea si el. tu si eu. noi si voi").text
    == "ea \u{219}i el. tu \u{15f}i eu. noi si voi"
}

test "letters with strokes come back from plain ASCII" {
  (sample, typed) = each(
    ("Đà Nẵng rất đẹp", "Da Nang rat dep"),
    ("Ħamrun, il-ħobż", "Hamrun, il-hobz"),
    ("Ruoŧŧa, RUOŦŦA", "Ruotta, RUOTTA"),
    ("Øl og brød", "Ol og brod"),
  )

  expect accents.train([sample]).restore(typed).text == sample
}

test "every accented letter is restored in known and unseen words, and gains nothing once typed" {
  set_time_limit(120s)
  capitals = each(Capitals.all)
  for c in all_letters() {
    bare = accents.strip("{c}")
    if bare == "{c}" { continue }

    // README.md says that I only gets its dot with Turkish capitals.
    wanted = if c == 'İ' and capitals == :standard { "I" } else { "{c}" }
    restored = accents.train(["ß{c}ß"], capitals).restore("ß{bare}ß ßß{bare}ß")
    expect unicode.nfc(restored.text) == unicode.nfc("ß{wanted}ß ßß{wanted}ß")

    rival = accents.train(["ß{bare}\u{35b}ß"], capitals)
    for letter in ["{c}", unicode.nfd("{c}")] {
      typed = "ß{letter}ß ßß{letter}ß"
      expect rival.restore(typed, 0.0).text == typed
    }
  }
}
