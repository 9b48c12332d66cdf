// Says which tokens are words that may gain accents, and which are left alone.

import unicode
import ./characters { continues_word, is_letter, starts_where }
import ./letters { is_accent, is_invisible }

// Only a `word` is learned from or restored. Every kind counts as a neighbor in a word's clues.
pub type Kind =
  | word
  // A Greek word in capitals or a Roman numeral. As with a word, its endings are clues too.
  | exempt_word
  // Punctuation, an address, a number, a name in markup, or something like mp3 or max_size. Its
  // endings aren't clues.
  | other

// `before` and `after` are the text on either side of the token, which isn't an address.
pub fn kind_of(before: Str, token: Str, after: Str) -> Kind {
  if not (starts_where(token, is_letter) and token.chars.all(continues_word)) { return :other }
  if is_markup_name(before, token, after) { return :other }
  if is_exempt(token) { :exempt_word } else { :word }
}

// Greek words in capitals and Roman numerals are written without accents, so they shouldn't gain
// any or teach a spelling. A single capital may well be an ordinary word.
fn is_exempt(word: Str) -> Bool {
  is_greek = word.chars.all(c => letters.base(c) is 'Α'..='Ω' or is_accent(c) or is_invisible(c))

  // L, C, D and M don't count, so words such as MI and DIVIDI are still restored.
  is_numeral = word.chars.all(c => c is 'I' | 'V' | 'X' or is_invisible(c))
  (is_greek or is_numeral) and letters.split(word).size >= 2
}

// An accent would break a placeholder, an entity, an attribute or a tag.
fn is_markup_name(before: Str, word: Str, after: Str) -> Bool {
  (_, next) = unicode.split_prefix_where(after, is_invisible)
  if next.starts_with("=") { return true }

  var rest = before
  match pop_visible(edit rest) {
    some('{' | '$' | '&') => true
    some('(') => pop_visible(edit rest) == '%'
    some('<') => pop_visible(edit rest) != '<' and starts_where(word, unicode.is_lower)
    some('/') => pop_visible(edit rest) == '<' and starts_where(word, unicode.is_lower)
    else => false
  }
}

// Removes and returns the last character that a reader sees.
fn pop_visible(edit text: Str) -> Char? {
  while text.next_back() is some(c) {
    if not is_invisible(c) { return c }
  }

  none
}
