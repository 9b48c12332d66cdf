// Tries text with characters that a reader can't see, such as soft hyphens and byte order marks.

import accents { Capitals }
import unicode
import ./helpers { all_chars, reasons }

test "a soft hyphen doesn't split a typed word" {
  model = accents.train(["La estación está aquí."])
  expect model.restore("La esta\u{ad}cion").text == "La esta\u{ad}ción"
  expect model.restore("La naci\u{ad}o\u{ad}n").text == "La naci\u{ad}ó\u{ad}n"
}

test "a soft hyphen doesn't split a word in a sample" {
  model = accents.train(["la mé\u{ad}dica"])
  expect model.rules("medica").map(rule => rule.spelling) == ["médica"]
  expect model.rules("me").is_empty()
}

test "a byte order mark doesn't hide the start of the first sentence" {
  model = accents.train(["Él canta. Veo el pan y el sol y el mar."])
  expect model.restore("\u{feff}El vive").text == "\u{feff}Él vive"
}

fn without(hidden: Str, text: Str) -> Text { text.replace(hidden, "") }

// Expects the same answer with `hidden` in the sample and the typed text as without it.
fn expect_no_effect(hidden: Str, sample: Str, typed: Str, capitals: Capitals = :standard) {
  expected = accents.train([without(hidden, sample)], capitals).restore(without(hidden, typed), 0.5)
  restored = accents.train([copy sample], capitals).restore(typed, 0.5)
  expect without(hidden, restored.text) == expected.text
  expect reasons(restored) == reasons(expected)
  expect accents.strip(restored.text) == accents.strip(typed)
}

const pieces = "a á A n ñ ó \u{301} i I \u{307} Σ ς 7 _ . , ) @ ww w. :/ /"

// About a quarter of the text is the hidden character, and another quarter is spaces.
fn text_of(picks: [u8], hidden: Str) -> Text {
  choices = pieces.words().list()
  picks
    .map(pick => match pick % 4 {
      0 => hidden
      1 => " "
      else => choices[Int(pick / 4) % choices.size]
    })
    .join("")
}

test "the accents and their clues are the same wherever such a character is put" (
  sample: List<u8>,
  typed: List<u8>,
) {
  for hidden in ["\u{ad}", "\u{200e}", "\u{fe0f}"] {
    written = text_of(sample, hidden)
    for text in [text_of(typed, hidden), written, accents.strip(written)] {
      for capitals in Capitals.all { expect_no_effect(hidden, written, text, capitals) }
    }
  }
}

// Puts `hidden` before and after every character.
fn riddled(text: Str, hidden: Str) -> Text {
  "{hidden}{text.char_list().map(c => "{c}{hidden}").join("")}"
}

const full_sample = "Él está. Ve el camión (www.x.es.) Él ve esta. Ο κόσμος"

const full_typed =
  "El esta. Ve WWW.camion.es y ftp://camion.) El CAMIO\u{301}N, nacion2 nacion ΚΟΣΜΟΣ κΟΣΜΟΣ"

test "that goes for each character that Unicode says to ignore" {
  set_time_limit(120s)
  for c in all_chars() {
    // U+034F is an accent by NOTES.md, and U+200B is tried below.
    if not unicode.is_default_ignorable(c) or c is '\u{34f}' | '\u{200b}' { continue }
    expect_no_effect("{c}", riddled(full_sample, "{c}"), riddled(full_typed, "{c}"))
  }
}

test "a zero-width space separates words as a space does, but doesn't end an address" {
  model = accents.train([full_sample])
  expect reasons(model.restore("\u{200b}El\u{200b}esta\u{200b}."))
    == reasons(model.restore("El esta."))
  expect model.restore("ftp:/\u{200b}/x.es/\u{200b}camion").decisions.is_empty()
}
