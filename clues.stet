// The kinds of clue, and how to find those that hold at a place in a text.

import ./tokens { Token }

// Something about a word's surroundings that may tell how it's spelled. The texts in a clue are in
// lower case and have no accents. A punctuation mark counts as a word, and so do <number>,
// <address>, and the <start> and <end> of the sentence.
pub type Clue =
  | house_spelling  // The caller listed the word. No model has this clue.
  | usual           // This always holds. It stands for the spelling that's most common.
  | previous_word(Text)
  | next_word(Text)
  | previous_ending(Text)
  | next_ending(Text)
  | between(Text, Text)
  | previous_words(Text, Text)
  | next_words(Text, Text)
  // What comes before and after one letter of an unseen word, where # is the edge of the word.
  | letters(Text, Text)

// Of two clues that are equally strong, the one with the lower precedence is ranked first. Two
// that hold at the same place never have the same precedence.
pub fn Clue.precedence(self) -> (Int, Int) {
  match self {
    :house_spelling => (-1, 0)
    :usual => (0, 0)
    :previous_word(_) => (1, 0)
    :next_word(_) => (2, 0)
    :previous_ending(ending) => (3, ending.size)
    :next_ending(ending) => (4, ending.size)
    :between(_, _) => (5, 0)
    :previous_words(_, _) => (6, 0)
    :next_words(_, _) => (7, 0)
    :letters(before, after) => (8 + before.char_count() + after.char_count(), before.char_count())
  }
}

pub Clue is Shown {
  fn text(self) -> Text {
    match self {
      :house_spelling => "the house spelling"
      :usual => "the usual spelling"
      :previous_word(word) => "after \"{word}\""
      :next_word(word) => "before \"{word}\""
      :previous_ending(ending) => "after a word that ends in \"{ending}\""
      :next_ending(ending) => "before a word that ends in \"{ending}\""
      :between(previous, next) => "between \"{previous}\" and \"{next}\""
      :previous_words(first, second) => "after \"{first} {second}\""
      :next_words(first, second) => "before \"{first} {second}\""
      :letters(before, after) => "in the letters \"{before}_{after}\""
    }
  }
}

const longest_ending = 3
const most_letters = 4

// Returns every clue that holds for the word at this position.
pub fn around_word(sentence: [Token], at: Size) -> List<Clue> {
  claim result.has(:usual)

  previous = key_at(sentence, at - 1)
  next = key_at(sentence, at + 1)
  var found: List<Clue> = [
    :usual,
    :previous_word(previous),
    :next_word(next),
    :between(previous, next),
    :previous_words(key_at(sentence, at - 2), previous),
    :next_words(next, key_at(sentence, at + 2)),
  ]

  for ending in endings_at(sentence, at - 1) { found.push(:previous_ending(ending)) }
  for ending in endings_at(sentence, at + 1) { found.push(:next_ending(ending)) }
  found
}

fn key_at(sentence: [Token], at: Int) -> Text {
  if at < 0 { "<start>" } else if at >= sentence.size { "<end>" } else { sentence[at].key }
}

// An ending is never the whole word, which is a clue of its own.
fn endings_at(sentence: [Token], at: Int) -> List<Text> {
  token = sentence.get(at) else return []
  if token.kind is not :word | :exempt_word { return [] }

  chars = token.key.char_list()
  var endings = List<Text>()
  for size in 1..min(longest_ending + 1, chars.size) {
    endings.push(Text.from_chars(chars.last_items(size)))
  }

  endings
}

// Returns every clue that holds for the letter at this position of a word's key.
pub fn around_letter(key: [Char], at: Size) -> List<Clue> {
  var found = List<Clue>()
  for before_size in 0..=min(most_letters, at + 1) {
    before = letters_between(key, at - before_size, at)
    for after_size in 0..=min(most_letters - before_size, key.size - at) {
      found.push(:letters(before, letters_between(key, at + 1, at + 1 + after_size)))
    }
  }

  found
}

fn letters_between(key: [Char], start: Int, end: Int) -> Text {
  var text = ""
  for at in start..end {
    text.push_char(if 0 <= at < key.size { key[at] } else { '#' })
  }

  text
}
