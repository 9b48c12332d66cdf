// Tries the package's rules on text that mixes scripts, cases and stray accents.

import accents { Capitals }
import unicode

const pieces = [
  "a",
  "e",
  "i",
  "I",
  "j",
  "J",
  "l",
  "L",
  "á",
  "É",
  "ệ",
  "ł",
  "ı",
  "İ",
  "ǰ",
  "ᾳ",
  "Σ",
  "ß",
  "ǅ",
  "한",
  "\u{301}",
  "\u{307}",
  "\u{323}",
  "\u{344}",
  "\u{5b0}",
  "\u{958}",
  "\u{212a}",
  "\u{2126}",
  " ",
  " ",
  ".",
  "7",
]

fn text_of(picks: [u8]) -> Text { picks.map(pick => pieces[Int(pick) % pieces.size]).join("") }

// Returns the accents on each character, as Unicode decomposes it.
fn accents_by_letter(text: Str) -> List<Text> {
  var found: List<Text> = [""]
  for c in text.chars {
    if c is not '\u{300}'..='\u{36f}' { found.push("") }
    if accents.strip("{c}") != "{c}" { found[found.size - 1].add(unicode.nfd("{c}")) }
  }

  found
}

fn expect_rules(model: accents.Model, text: Str) {
  restored = model.restore(text, 0.0)
  expect accents.strip(restored.text) == accents.strip(text)

  after = accents_by_letter(restored.text)
  for at, typed in accents_by_letter(text) { expect typed.is_empty() or after[at] == typed }

  var replayed = copy text
  for change in reverse restored.changes() {
    expect text[change.start..change.end] == change.typed and change.written != change.typed
    replayed.replace_range(change.start, change.end, change.written)
  }

  expect replayed == restored.text
}

test "only bare letters change, and every change is reported" (sample: List<u8>, typed: List<u8>) {
  written = text_of(sample)
  models = Capitals.all.map(capitals => accents.train([written], capitals))
  for text in [
    text_of(typed),
    written,
    accents.strip(written),
    unicode.upper(accents.strip(written)),
  ] {
    for model in models { expect_rules(model, text) }
  }
}

test "the same holds for any text at all" (sample: Text, typed: Text) {
  for capitals in Capitals.all {
    expect_rules(accents.train([sample, "á é í ó ú ñ"], capitals), typed)
  }
}

test "a sample in any of these languages comes back as it was written" {
  sample = each(
    "Příliš žluťoučký kůň úpěl ďábelské ódy.",
    "Zażółć gęślą jaźń, ŁÓDŹ.",
    "Tiếng Việt rất đẹp.",
    "L'été, où ça ? Noël à Nîmes.",
    "Καλημέρα κόσμε.",
    "Ọ\u{300}rọ\u{300} Yorùbá.",
    "Yarın güneş ışığı.",
  )

  expect accents.train([sample]).restore(accents.strip(sample)).text == sample
}

test "letters with strokes come back from plain ASCII" {
  (sample, typed) = each(
    ("Đà Nẵng rất đẹp", "Da Nang rat dep"),
    ("Ħamrun, il-ħobż", "Hamrun, il-hobz"),
    ("Ruoŧŧa, RUOŦŦA", "Ruotta, RUOTTA"),
    ("Øl og brød", "Ol og brod"),
  )

  expect accents.train([sample]).restore(typed).text == sample
}

test "every accented letter is restored in known and unseen words, and gains nothing once typed" {
  set_time_limit(120s)
  capitals = each(Capitals.all)
  for code in 0..=0x10_ffff {
    c = Char.of(u32(code)) else continue
    bare = accents.strip("{c}")
    if not unicode.is_letter(c) or bare == "{c}" { continue }

    // README.md says that I only gets its dot with Turkish capitals.
    wanted = if c == 'İ' and capitals == :standard { "I" } else { "{c}" }
    restored = accents.train(["ß{c}ß"], capitals).restore("ß{bare}ß ßß{bare}ß")
    expect unicode.nfc(restored.text) == unicode.nfc("ß{wanted}ß ßß{wanted}ß")

    rival = accents.train(["ß{bare}\u{35b}ß"], capitals)
    for letter in ["{c}", unicode.nfd("{c}")] {
      typed = "ß{letter}ß ßß{letter}ß"
      expect rival.restore(typed, 0.0).text == typed
    }
  }
}
