// Splits text into sentences, and each of those into words, numbers and punctuation.

import unicode
import ./addresses { is_address }
import ./characters { continues_word, is_closer, is_letter_or_digit }
import ./kinds { Kind, kind_of }
import ./letters { is_invisible }
import ./spellings

// `start` and `end` are byte offsets. `key` is how a clue refers to the token. For a word, that's
// in lower case and has no accents, so that it's the same in a sample as in typed text.
pub data Token { start: Size, end: Size, key: Text, kind: Kind }

const number_key = "<number>"
const address_key = "<address>"

// A chunk is a run of text between spaces. `chunk_end` is the end of the last one that was seen.
pub type Sentences { text: Str, at: Size = 0, chunk_end: Size = 0 }

pub fn sentences(text: Str) -> Sentences { Sentences { text } }

pub Sentences is Iterator {
  fn next(edit self) -> List<Token>? {
    claim if result is some(first) {
      (old self).remaining() == [first] + @remaining()
    } else {
      (old self).remaining().size == 0
    }

    var sentence = List<Token>()
    while @next_token() is some(token) {
      invariant (old self).tokens() == sentence + @tokens()
      invariant every earlier in sentence { not ends_sentence(earlier) }

      is_last = is_stop(token.key)
      sentence.push(token)
      if is_last { break }
    }

    if sentence.is_empty() { none } else { sentence }
  }
}

fn is_stop(token: Str) -> Bool { token is "." | "!" | "?" | "…" }

fn Sentences.next_token(edit self) -> Token? {
  claim @text == old @text
  claim if result is some(token) {
    old @at <= token.start < token.end and token.end == @at and @at <= @text.size
  }

  // Only spaces and invisible characters are passed over.
  claim @text.slice(old @at, result?.start else @text.size) is some(gap)
    and every c in gap.chars { c.is_space() or is_invisible(c) }

  start = run_end(@text, @at, c => c.is_space() or is_invisible(c))
  var rest = @text[start..]
  first = try rest.next_char()
  after_first = start + first.utf8_size()

  if start >= @chunk_end {
    @chunk_end = run_end(@text, start, c => not c.is_space())
    if is_address(letters.visible(@text[start..@chunk_end])) {
      @at = after_first + address_size(@text[after_first..@chunk_end])
      return Token { start, end: @at, key: address_key, kind: :other }
    }
  }

  @at = if starts_alphanumeric(first) {
    run_end(@text, after_first, continues_alphanumeric)
  } else {
    after_first
  }

  typed = @text[start..@at]
  key = token_key(first, typed)
  Token { start, end: @at, key, kind: kind_of(@text[..start], typed, @text[@at..]) }
}

// A word, a number, or something like mp3 or max_size is kept whole, as one token.
fn starts_alphanumeric(c: Char) -> Bool { is_letter_or_digit(c) or c == '_' }

fn continues_alphanumeric(c: Char) -> Bool { starts_alphanumeric(c) or continues_word(c) }

// `first` is the token's first character.
fn token_key(first: Char, typed: Str) -> Text {
  if unicode.is_digit(first) { return number_key }

  // Well-written samples have typographic quotes, which the typed text probably lacks.
  if characters.plain_quote(first) is some(quote) { "{quote}" } else { key_of(typed) }
}

// I, İ, ı and i all have the key i, so keys are the same with Turkish capitals as without.
pub fn key_of(word: Str) -> Text {
  if word.bytes.is_ascii() {
    word.lower_ascii()
  } else {
    letters.strip(spellings.spelling_of(word, :standard))
  }
}

// Returns the offset of the first character from `start` on that isn't part of the run.
fn run_end(text: Str, start: Size, is_part: fn(Char) -> Bool) -> Size {
  claim start <= result <= text.size and text.is_boundary(result)
  claim every c in text[start..result].chars { is_part(c) }

  var end = start
  for c in text[start..].chars {
    invariant start <= end and end + _rest.size == text.size
    invariant text.is_boundary(end) and _rest.bytes == text.bytes[end..]
    invariant every passed in text[start..end].chars { is_part(passed) }

    if not is_part(c) { break }
    spec next = end + c.utf8_size()
    prove utf8_chars(text.bytes[end..next]) == [Int(c)]
    prove text.bytes[start..next] == text.bytes[start..end] + text.bytes[end..next]
    proof utf8_chars_join(text.bytes[start..end], text.bytes[end..next])
    end += c.utf8_size()
  }

  end
}

// An address fills its chunk, unless a sentence ends there, as in "(see www.example.com.)".
fn address_size(chunk: Str) -> Size {
  (address, _) =
    unicode.split_suffix_where(chunk, c => is_stop("{c}") or is_closer(c) or is_invisible(c))
  run_end(chunk, address.size, c => not is_stop("{c}"))
}

// The claims above are written in terms of these definitions.

pub spec fn Sentences.remaining(self) -> [[Token]] {
  claim every sentence in result { sentence.size <= Size.max_items() }
  claim every sentence in result {
    every token in sentence { @tokens().has(token) }
  }

  in_sentences(@tokens())
}

pub spec fn Sentences.tokens(self) -> [Token] {
  decreases @text.size - @at
  claim result.size <= max(0, @text.size - @at)
  claim every found in result { @at <= found.start }
  claim every i in 0..result.size {
    every j in 0..i { result[j].end <= result[i].start }
  }

  (token, rest) = @stepped() else return []
  [token] + rest.tokens()
}

// A claim can't call `next_token` itself, since that edits its argument.
fn Sentences.stepped(self) -> (Token, Sentences)? {
  var rest = copy self
  token = try rest.next_token()
  (token, rest)
}

spec fn ends_sentence(token: Token) -> Bool { token.key is "." | "!" | "?" | "…" }

spec fn in_sentences(tokens: [Token]) -> [[Token]] {
  decreases tokens.size
  claim every sentence in result { sentence.size <= tokens.size }
  claim every sentence in result {
    every token in sentence { tokens.has(token) }
  }

  if tokens.size == 0 { return [] }
  last = tokens.find_where(token => ends_sentence(token)) else return [tokens]
  [tokens[..last + 1]] + in_sentences(tokens[last + 1..])
}
