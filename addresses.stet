// Recognizes what an accent would break: a web or e-mail address, a domain, a file name, a path or
// inline data.

import unicode
import ./characters { is_letter, is_letter_or_digit, is_opener, is_quote, starts_where }
import ./letters

// `chunk` is a run of text between spaces, without its invisible characters.
pub fn is_address(chunk: Str) -> Bool {
  // Every chunk of a text comes here, and most are plain words. So each slower test is behind a
  // quick search for a byte that it needs. Those searches change no answer.
  chunk.has('@')
    or chunk.contains("://")
    or (chunk.has('.') and (chunk.lower_ascii().contains("www.") or has_extension(chunk)))
    or ((chunk.has('/') or chunk.has('\\')) and has_path(chunk))
    or (chunk.has(';') and chunk.contains(";base64,"))
}

// Whether there's a lone dot before a letter from a to z, as in "camion.es" or "cancion.mp3".
fn has_extension(chunk: Str) -> Bool {
  for at, byte in chunk.bytes {
    if byte != '.' or chunk.get(at - 1) == '.' { continue }

    // An é isn't such a letter, whether its accent is composed or combining.
    var rest = chunk[at + 1..]
    if rest.next_char() is some('a'..='z') and not starts_where(rest, letters.is_accent) {
      return true
    }
  }

  false
}

// Whether a letter or a digit follows a backslash, or a slash that can't be joining two words.
fn has_path(chunk: Str) -> Bool {
  (openers, _) = unicode.split_prefix_where(chunk, is_opener)
  for at, byte in chunk.bytes {
    if byte is not '/' | '\\' or not starts_where(chunk[at + 1..], is_letter_or_digit) { continue }

    var before = chunk[..at]
    previous = before.next_back() else return true
    if byte == '\\' or leads_to_path(previous) { return true }

    // Any other bracket only counts among those that open the chunk, and only before a letter. So
    // "</musica>" is a path, but the closing tag of "<b>musica</b>" doesn't make one.
    if at == openers.size and starts_where(chunk[at + 1..], is_letter) { return true }
  }

  false
}

// Whether a slash after this character may start a path anywhere in a chunk, as in "[x](/musica)".
fn leads_to_path(c: Char) -> Bool { is_quote(c) or c is '`' | '.' | '~' | '=' | ':' | '(' | '[' }
