// Splits text into sentences, and each of those into words, numbers and punctuation.

import unicode
import ./letters

// `start` and `end` are byte offsets. `key` is how a clue refers to the token. For a word, that's
// in lower case and has no accents, so that it's the same in a sample as in typed text.
pub data Token { start: Size, end: Size, key: Text, is_word: Bool }

const number_key = "<number>"
const address_key = "<address>"

// A chunk is a run of text between spaces. `chunk_end` is the end of the last one that was seen.
pub type Sentences { text: Str, at: Size = 0, chunk_end: Size = 0 }

pub fn sentences(text: Str) -> Sentences { Sentences { text } }

pub Sentences is Iterator {
  fn next(edit self) -> List<Token>? {
    var sentence = List<Token>()
    while @next_token() is some(token) {
      is_last = is_stop(token.key)
      sentence.push(token)
      if is_last { break }
    }

    if sentence.is_empty() { none } else { sentence }
  }
}

fn is_stop(token: Str) -> Bool { token is "." | "!" | "?" | "…" }

fn Sentences.next_token(edit self) -> Token? {
  start = run_end(@text, @at, c => c.is_space())
  var rest = @text[start..]
  first = try rest.next_char()

  if start >= @chunk_end {
    @chunk_end = run_end(@text, start, c => not c.is_space())
    if is_address(@text[start..@chunk_end]) {
      @at = start + address_size(@text[start..@chunk_end])
      return Token { start, end: @at, key: address_key, is_word: false }
    }
  }

  after_first = start + first.utf8_size()
  @at = if starts_name(first) { run_end(@text, after_first, continues_name) } else { after_first }
  typed = @text[start..@at]
  key = if unicode.is_digit(first) { copy number_key } else { key_of(plain_quote(typed)) }
  is_word = unicode.is_letter(first) and typed.chars.all(c => unicode.is_letter(c) or is_mark(c))
  Token { start, end: @at, key, is_word }
}

pub fn key_of(word: Str) -> Text {
  if word.bytes.is_ascii() { word.lower_ascii() } else { letters.strip(letters.spelling(word)) }
}

// Well-written samples have typographic quotes, which the typed text probably lacks.
fn plain_quote(token: Str) -> Str {
  match token {
    "‘" | "’" => "'"
    "“" | "”" | "„" | "«" | "»" => "\""
    else => token
  }
}

// Returns the offset of the first character from `start` on that isn't part of the run.
fn run_end(text: Str, start: Size, is_part: fn(Char) -> Bool) -> Size {
  var end = start
  for c in text[start..].chars {
    if not is_part(c) { break }
    end += c.utf8_size()
  }

  end
}

// An accent would break a web or e-mail address.
fn is_address(chunk: Str) -> Bool {
  chunk.has('@')
    or chunk.contains("://")
    or (chunk.has('.') and chunk.lower_ascii().contains("www."))
}

// An address fills its chunk, unless a sentence ends there, as in "(see www.example.com.)".
fn address_size(chunk: Str) -> Size {
  (address, _) = unicode.split_suffix_where(chunk, c => is_stop("{c}") or is_closer("{c}"))
  run_end(chunk, address.size, c => not is_stop("{c}"))
}

fn is_closer(token: Str) -> Bool { plain_quote(token) is "\"" | "'" | ")" | "]" }

// A name is a word, or something like mp3 or max_size that has to be kept whole and left alone.
fn starts_name(c: Char) -> Bool { unicode.is_letter(c) or unicode.is_digit(c) or c == '_' }

fn continues_name(c: Char) -> Bool { starts_name(c) or is_mark(c) }

fn is_mark(c: Char) -> Bool {
  c >= '\u{300}' and unicode.category(c) is :nonspacing_mark | :spacing_mark | :enclosing_mark
}
