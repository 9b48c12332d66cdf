// Says what an accent is, and takes accents off letters and puts them on.
//
// A letter here is one character together with the combining accents and the invisible characters
// that follow it.

part proofs/letters

import unicode

// Which capital goes with which small letter. In Turkish, I is the capital of ı, and İ of i.
pub type Capitals = standard | turkish

// Whether this is the capital of ı.
pub fn Capitals.is_dotless(self, c: Char) -> Bool { self == :turkish and c == 'I' }

// Whether the word has that capital. No other ASCII letter needs Unicode's rules, so ASCII text
// without it can take a shortcut.
pub fn has_dotless(word: Str, capitals: Capitals) -> Bool { capitals == :turkish and word.has('I') }

// Past this character, the only letters that are composed with an accent are those in `far_base`.
const last_listed = 0x212b

// The character that's left when each code point up to `last_listed` loses its accents.
const bases: List<Char> = List.filled_by(last_listed + 1, code => find_base(Char(u32(code))))

// These two letters of the Todhri script would make `bases` eight times as long.
table far_base(c: Char) -> Char {
  '\u{105c9}' => '\u{105d2}'
  '\u{105e4}' => '\u{105da}'
  else        => c
}

// A limited keyboard loses these strokes like any accent, but Unicode doesn't decompose them.
table without_stroke(c: Char) -> Char {
  'ł'  => 'l'
  'Ł'  => 'L'
  'đ'  => 'd'
  'Đ'  => 'D'
  'ø'  => 'o'
  'Ø'  => 'O'
  'ħ'  => 'h'
  'Ħ'  => 'H'
  'ŧ'  => 't'
  'Ŧ'  => 'T'
  'ı'  => 'i'
  else => c
}

fn find_base(c: Char) -> Char {
  parts = unicode.nfd("{c}").char_list()
  is_composed = unicode.is_letter(c) and parts.size > 1 and parts[1..].all(is_accent)
  without_stroke(if is_composed { parts[0] } else { c })
}

// Whether this is a combining accent, which is written after its letter.
pub fn is_accent(c: Char) -> Bool { c is '\u{300}'..='\u{36f}' }

// Whether this is a character that a reader doesn't see, such as a soft hyphen or a byte order
// mark.
pub fn is_invisible(c: Char) -> Bool {
  c >= '\u{ad}' and unicode.is_default_ignorable(c) and not is_accent(c)
}

// Returns the text as a reader sees it.
pub fn visible(text: Str) -> Text {
  if not text.chars.any(is_invisible) { return text }
  Text.from_chars(text.char_list().filter(c => not is_invisible(c)))
}

// Returns the character without the accents that are composed with it.
pub fn base(c: Char) -> Char {
  if Int(c) <= last_listed { bases[Int(c)] } else { far_base(c) }
}

pub fn strip(text: Str) -> Text {
  claim utf8_chars(result) == stripped(utf8_chars(text))

  // Otherwise, comparing stripped texts could hide a lost word or a changed digit.
  claim if utf8_chars(text).all(code => code < 128) { result == text }

  var kept = List<Char>()
  chars = text.char_list()
  for at, c in chars {
    invariant codes(kept) == stripped(codes(chars[..at]))

    if not is_accent(c) { kept.push(base(c)) }
  }

  proof ascii_has_no_accents(utf8_chars(text))
  proof unicode.utf8_round_trips_text(text)
  Text.from_chars(kept)
}

// Splits a word into its letters.
pub fn split(word: Str) -> List<Str> {
  claim joined(result) == word.bytes
  claim result.sum(letter => letter.size) == word.size

  var found = List<Str>(), start = 0
  for (at, c) in unicode.char_indices(word) {
    if at > 0 and not is_accent(c) and not is_invisible(c) {
      found.push(word[start..at])
      start = at
    }
  }

  if start < word.size { found.push(word[start..]) }
  found
}

// Returns the letter's one visible character, or none if it has an accent.
pub fn bare_char(letter: Str) -> Char? {
  claim if result is some(c) { utf8_chars(letter).first() == Int(c) and is_bare(Int(c)) }

  var rest = letter
  c = try rest.next_char()
  if rest.chars.all(is_invisible) and base(c) == c and not is_accent(c) { c } else { none }
}

// Whether the word has a Greek vowel with an acute, which marks the one syllable that's stressed.
pub fn has_tonos(word: Str) -> Bool {
  not word.bytes.is_ascii() and split(word).any(letter => is_stressed_greek_vowel(letter))
}

fn is_stressed_greek_vowel(letter: Str) -> Bool {
  if bare_char(letter) is not none { return false }

  var parts = unicode.nfd(letter)[..]
  parts.next_char() is some(vowel)
    and unicode.lower_char(vowel) is 'α' | 'ε' | 'η' | 'ι' | 'ο' | 'υ' | 'ω'
    and parts.contains("\u{301}")
}

// Gives each bare letter of the typed word the accents that it has in the wanted spelling. The
// word's case, and the letters that already have accents, stay as they are.
pub fn add_accents(typed: Str, wanted: Str, capitals: Capitals) -> Text {
  claim only_gains_accents(typed, result)

  // Most spellings have nothing to give, and a list of house spellings may bring every word here.
  proof gains_nothing(utf8_chars(typed))
  if wanted.bytes.is_ascii() and not has_dotless(typed, capitals) { return typed }

  typed_letters = split(typed)
  wanted_letters = split(wanted)
  var written = ""
  for at, letter in typed_letters {
    // Each letter only gains accents, so the part of the word that's done does too.
    invariant only_gains_accents(joined(typed_letters[..at]), written)

    new_letter = accented_like(letter, wanted_letters.get(at) else letter, capitals)
    proof gains_in_turn(joined(typed_letters[..at]), written, letter, new_letter)
    proof utf8_join(joined(typed_letters[..at]), letter)
    written.add(new_letter)
  }

  written
}

// If the letter is bare, gives it the accents of `wanted`, which is a letter in lower case.
fn accented_like(letter: Str, wanted: Str, capitals: Capitals) -> Text {
  claim only_gains_accents(letter, result)

  proof gains_nothing(utf8_chars(letter))
  bare = bare_char(letter) else return letter
  var invisible = letter
  _ = invisible.next_char()
  written = accented(bare, wanted, capitals)

  // The first character only gains accents, and the invisible ones after it gain nothing.
  prove utf8_chars(letter) == [Int(bare)] + utf8_chars(invisible)
  proof gains_join([Int(bare)], utf8_chars(written), utf8_chars(invisible), utf8_chars(invisible))
  written + invisible
}

// Returns the character with the accents of `wanted`, in its own case.
fn accented(bare: Char, wanted: Str, capitals: Capitals) -> Text {
  claim if is_bare(Int(bare)) { gains([Int(bare)], utf8_chars(result)) }

  if capitals.is_dotless(bare) and wanted == "i" { return "İ" }

  chars = wanted.char_list()
  first = chars.first() else return Text.from_chars([bare])
  cased = if base(first) == bare { first } else { unicode.upper_char(first) }
  if base(cased) == bare and not is_accent(cased) { return with_marks(cased, chars) }

  // Some letters, such as ǰ, have no composed capital.
  with_marks(bare, unicode.nfd(wanted).char_list())
}

// Returns `first`, followed by the combining accents among `others`.
fn with_marks(first: Char, others: [Char]) -> Text {
  claim every typed: Int {
    if gains([typed], [Int(first)]) { gains([typed], utf8_chars(result)) }
  }

  var chars: List<Char> = [first]
  for c in others {
    invariant every typed: Int {
      if gains([typed], [Int(first)]) { gains([typed], codes(chars)) }
    }

    if is_accent(c) { chars.push(c) }
  }

  Text.from_chars(chars)
}

// The claims above are written in terms of these definitions, in which a character is its code.

spec fn codes(chars: [Char]) -> [Int] { chars.map(c => Int(u32(c))) }

spec fn joined(parts: [Str]) -> [u8] { parts.flat_map(part => part.bytes) }

spec fn is_accent_code(code: Int) -> Bool { 0x300 <= code <= 0x36f }

spec fn base_code(code: Int) -> Int {
  if 0 <= code <= last_listed { return Int(bases[code]) }
  if code == 0x105c9 { 0x105d2 } else if code == 0x105e4 { 0x105da } else { code }
}

spec fn is_bare(code: Int) -> Bool { base_code(code) == code and not is_accent_code(code) }

pub spec fn stripped(text: [Int]) -> [Int] {
  last = text.last() else return []
  stripped(text[..text.size - 1]) + if is_accent_code(last) { [] } else { [base_code(last)] }
}

// Whether `written` is `typed`, apart from bare letters that were swapped for accented forms of
// themselves, and combining accents that were put in. So no accent is dropped or replaced.
pub spec fn only_gains_accents(typed: [u8], written: [u8]) -> Bool {
  gains(utf8_chars(typed), utf8_chars(written))
}

spec fn gains(typed: [Int], written: [Int]) -> Bool {
  last = written.last() else return typed.size == 0
  before = written[..written.size - 1]
  if is_accent_code(last) and gains(typed, before) { return true }

  original = typed.last() else return false
  is_swapped = is_bare(original) and base_code(last) == original and not is_accent_code(last)
  (last == original or is_swapped) and gains(typed[..typed.size - 1], before)
}
