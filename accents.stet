// Restores missing accents by learning ranked clues from well-written samples.

pub module

import ./clues
import ./letters
import ./ranking
import ./tokens
import ./training { KnownWord }

pub type Clue = clues.Clue
pub type Rule = ranking.Rule
pub type Strength = ranking.Strength

// Returns the text as a keyboard without accents would have it, so that "Está" becomes "Esta".
pub fn strip(text: Str) -> Text { letters.strip(text) }

// What was learned about one language.
pub type Model { words: Map<Text, KnownWord> }

// Learns from correctly written texts. Each may be anything from a sentence to a book.
pub fn train(samples: [Text]) -> Model {
  spellings = training.find_spellings(samples)
  Model { words: training.learn_words(samples, spellings) }
}

// Returns the words that the samples spell in more than one way, in order and without accents.
pub fn Model.ambiguous_words(self) -> List<Text> {
  @words.filter_map((key, word) => if word.is_ambiguous { copy key } else { none }).sorted()
}

// Returns a word's ranked clues, with the strongest first, whatever the word's case and accents.
// The list is empty if the word wasn't in the samples.
pub fn Model.rules(self, word: Str) -> List<Rule> {
  known = @words.get(tokens.key_of(word)) else return []
  known.list.rules
}
