// Says what an accent is, and takes accents off letters and puts them on.
//
// A letter here is one character together with the combining accents that follow it.

import unicode

// Unicode has no character past this one that's a letter composed with an accent.
const last_accented = 0x212b

// The character that's left when each code point up to `last_accented` loses its accents.
const bases: List<Char> = List.filled_by(last_accented + 1, code => find_base(Char(u32(code))))

// A limited keyboard loses these strokes like any accent, but Unicode doesn't decompose them.
table without_stroke(c: Char) -> Char {
  'ł'  => 'l'
  'Ł'  => 'L'
  'đ'  => 'd'
  'Đ'  => 'D'
  'ø'  => 'o'
  'Ø'  => 'O'
  'ħ'  => 'h'
  'Ħ'  => 'H'
  'ŧ'  => 't'
  'Ŧ'  => 'T'
  'ı'  => 'i'
  else => c
}

fn find_base(c: Char) -> Char {
  parts = unicode.nfd("{c}").char_list()
  is_composed = unicode.is_letter(c) and parts.size > 1 and parts[1..].all(is_accent)
  without_stroke(if is_composed { parts[0] } else { c })
}

// Whether this is a combining accent, which is written after its letter.
pub fn is_accent(c: Char) -> Bool { c is '\u{300}'..='\u{36f}' }

// Returns the character without the accents that are composed with it.
pub fn base(c: Char) -> Char {
  if Int(c) <= last_accented { bases[Int(c)] } else { c }
}

pub fn strip(text: Str) -> Text {
  var stripped = ""
  for c in text.chars {
    if not is_accent(c) { stripped.push_char(base(c)) }
  }

  stripped
}

// Splits a word into its letters.
pub fn split(word: Str) -> List<Str> {
  var found = List<Str>(), start = 0
  for (at, c) in unicode.char_indices(word) {
    if at > 0 and not is_accent(c) {
      found.push(word[start..at])
      start = at
    }
  }

  if start < word.size { found.push(word[start..]) }
  found
}

// Returns the letter's one character, or none if it has an accent.
pub fn bare_char(letter: Str) -> Char? {
  var rest = letter
  c = try rest.next_char()
  if rest.is_empty() and base(c) == c and not is_accent(c) { c } else { none }
}

// Returns the word in lower case with its accents composed, which is how spellings are compared.
pub fn spelling(word: Str) -> Text {
  if word.bytes.is_ascii() { return word.lower_ascii() }

  var spelled = ""
  for letter in split(word) {
    if bare_char(letter) is some(c) {
      spelled.push_char(unicode.lower_char(c))
    } else {
      // It's composed twice, since İ and ǰ each have a composed form in only one case.
      spelled.add(unicode.nfc(unicode.lower_simple(unicode.nfc(letter))))
    }
  }

  spelled
}

// Whether a spelling of the typed word has each of the accented letters that were typed.
pub fn agrees(typed: Str, wanted: Str) -> Bool {
  if typed.bytes.is_ascii() { return true }

  wanted_letters = split(wanted)
  for at, letter in split(typed) {
    if bare_char(letter) is none and wanted_letters.get(at) != spelling(letter)[..] { return false }
  }

  true
}

// Gives each bare letter of the typed word the accents that it has in the wanted spelling. The
// word's case, and the letters that already have accents, stay as they are.
pub fn add_accents(typed: Str, wanted: Str) -> Text {
  wanted_letters = split(wanted)
  var written = ""
  for at, letter in split(typed) {
    if bare_char(letter) is some(c) and wanted_letters.get(at) is some(model) {
      written.add(Text.from_chars(accented_like(c, model)))
    } else {
      written.add(letter)
    }
  }

  written
}

// Returns the character `bare` with the accents of `model`, which is a letter in lower case.
fn accented_like(bare: Char, model: Str) -> List<Char> {
  chars = model.char_list()
  first = chars.first() else return [bare]
  cased = if base(first) == bare { first } else { unicode.upper_char(first) }
  if base(cased) == bare and not is_accent(cased) { return [cased] + chars[1..].filter(is_accent) }

  // Some letters, such as ǰ, have no composed capital.
  [bare] + unicode.nfd(model).char_list().filter(is_accent)
}
