// Says what an accent is, and takes accents off letters and puts them on.
//
// A letter here is one character together with the combining accents that follow it.

import unicode

// Unicode has no character past this one that's a letter composed with an accent.
const last_accented = 0x212b

// The character that's left when each code point up to `last_accented` loses its accents.
const bases: List<Char> = List.filled_by(last_accented + 1, code => find_base(Char(u32(code))))

// A limited keyboard loses these strokes like any accent, but Unicode doesn't decompose them.
table without_stroke(c: Char) -> Char {
  'ł'  => 'l'
  'Ł'  => 'L'
  'đ'  => 'd'
  'Đ'  => 'D'
  'ø'  => 'o'
  'Ø'  => 'O'
  'ħ'  => 'h'
  'Ħ'  => 'H'
  'ŧ'  => 't'
  'Ŧ'  => 'T'
  'ı'  => 'i'
  else => c
}

fn find_base(c: Char) -> Char {
  parts = unicode.nfd("{c}").char_list()
  is_composed = unicode.is_letter(c) and parts.size > 1 and parts[1..].all(is_accent)
  without_stroke(if is_composed { parts[0] } else { c })
}

// Whether this is a combining accent, which is written after its letter.
pub fn is_accent(c: Char) -> Bool { c is '\u{300}'..='\u{36f}' }

// Returns the character without the accents that are composed with it.
pub fn base(c: Char) -> Char {
  if Int(c) <= last_accented { bases[Int(c)] } else { c }
}

pub fn strip(text: Str) -> Text {
  var stripped = ""
  for c in text.chars {
    if not is_accent(c) { stripped.push_char(base(c)) }
  }

  stripped
}
