// Tells apart the kinds of character that a text is split by.

import unicode
import ./letters { is_invisible }

const zero_width_space = '\u{200b}'

// Unicode counts this apostrophe as a letter, but it's typed as a plain one, which ends a word.
pub fn is_letter(c: Char) -> Bool { unicode.is_letter(c) and c != 'ʼ' }

pub fn is_letter_or_digit(c: Char) -> Bool { is_letter(c) or unicode.is_digit(c) }

// Whether this may follow a word's first letter.
pub fn continues_word(c: Char) -> Bool {
  is_letter(c) or is_mark(c) or (is_invisible(c) and c != zero_width_space)
}

fn is_mark(c: Char) -> Bool {
  c >= '\u{300}' and unicode.category(c) is :nonspacing_mark | :spacing_mark | :enclosing_mark
}

// Returns the quote that a limited keyboard has for this one, or none if it isn't a quote.
pub fn plain_quote(c: Char) -> Char? {
  match c {
    '\'' | '‘' | '’' | '‚' | '‛' | '‹' | '›' | 'ʼ' => '\''
    '"' | '“' | '”' | '„' | '\u{201f}' | '«' | '»' | '⹂' => '"'

    // These are their East Asian forms.
    '＇' | '『' | '』' | '﹃' | '﹄' => '\''
    '「' | '」' | '﹁' | '﹂' | '｢' | '｣' => '"'
    '\u{ff02}' | '\u{301d}' | '\u{301e}' | '\u{301f}' => '"'
    else => none
  }
}

pub fn is_quote(c: Char) -> Bool { plain_quote(c) is not none }

pub fn is_opener(c: Char) -> Bool {
  is_quote(c) or c == '<' or unicode.category(c) == :open_punctuation
}

pub fn is_closer(c: Char) -> Bool {
  is_quote(c) or c == '>' or unicode.category(c) == :close_punctuation
}

pub fn starts_where(text: Str, is_wanted: fn(Char) -> Bool) -> Bool {
  var rest = text
  rest.next_char() is some(first) and is_wanted(first)
}
