// Restores missing accents by learning ranked clues from well-written samples.

pub module

part saving, proofs/house

import ./clues
import ./decisions { are_sound, decide_text, followed }
import ./envelope
import ./house
import ./kinds { Kind }
import ./letters
import ./packing { Reader, Writer }
import ./ranking { DecisionList, Tally }
import ./rulings { avoid, leave_to_list, listed_spelling, touching }
import ./tokens
import ./training { KnownWord, Learned }
import ./transcript { Entry, Transcript }

pub type Capitals = letters.Capitals
pub type Clue = clues.Clue
pub type Decision = decisions.Decision
pub type LoadError = envelope.LoadError
pub type Outcome = decisions.Outcome
pub type Rule = ranking.Rule
pub type Strength = ranking.Strength

// A clue that was right three times out of four falls just short of this.
pub const default_threshold: Strength = 0.75

// Returns the text as a keyboard without accents would have it, so that "Está" becomes "Esta".
pub fn strip(text: Str) -> Text { letters.strip(text) }

// What was learned about one language.
pub type Model { learned: Learned, transcript: Transcript }

// Learns from correctly written texts. Each may be anything from a sentence to a book.
// For Turkish, pass `capitals: :turkish`, which the model then restores with too.
pub fn train(samples: [Text], capitals: Capitals = :standard) -> Model {
  var learned = Learned { words: Map(), letters: Map(), capitals }

  // A Turkish I needs a clue for its dot, even if the samples have no ı.
  if capitals == :turkish { learned.letters['i'] = DecisionList {} }

  var model = Model { learned, transcript: Transcript {} }
  model.teach(samples)
  model
}

// Learns from more texts. The model then answers as if it had been trained at once on its old
// samples followed by these.
pub fn Model.teach(edit self, samples: [Text]) {
  start = training.Start { entry: @transcript.entries.size, sentence: @transcript.sentences.size }
  for sample in samples { @transcript.record(sample, @learned.capitals) }

  training.learn_words(edit @learned.words, @transcript, start)
  training.learn_letters(edit @learned.letters, @transcript, start)
}

// Returns bytes that `load` turns back into this model. They hold the samples' wording, apart from
// addresses and numbers, so they're nearly as private as the samples are.
pub fn Model.save(self) -> List<u8> {
  claim envelope.is_whole(result)

  var out = Writer.new()
  write_model(edit out, self)
  envelope.wrap(out.bytes)
}

// Returns the model that was saved as these bytes, by this release or an earlier one.
pub fn load(saved: [u8]) -> Model fails LoadError {
  // envelope.stet proves that bytes which are cut short, added to or changed in one place aren't
  // whole.
  claim if succeeds { envelope.is_whole(saved) }
  claim never panics
  claim terminates

  var input = Reader.new(envelope.unwrap(saved))
  read_model(edit input)
}

// Returns the words that the samples spell in more than one way, in order and without accents.
pub fn Model.ambiguous_words(self) -> List<Text> {
  @learned.words.filter_map((key, word) => if word.is_ambiguous { copy key } else { none }).sorted()
}

// Returns a word's ranked clues, with the strongest first, whatever the word's case and accents.
// The list is empty if the word wasn't in the samples.
pub fn Model.rules(self, word: Str) -> List<Rule> {
  known = @learned.words.get(tokens.key_of(word)) else return []
  known.list.ranked()
}

// `decisions` is in the order of the text. It has every change, each one that the threshold held
// back, and the ambiguous or listed words that a clue left as they were typed.
pub data Restored { text: Text, decisions: List<Decision> }

pub fn Restored.changes(self) -> List<Decision> {
  @decisions.filter(decision => decision.outcome == :changed)
}

// Puts the accents back. The strongest clue that matches decides each word, and if it's below the
// threshold, the word stays as it was typed. A word that wasn't in the samples is decided in the
// same way, a letter at a time, unless it's Greek and has its tonos. But a word that's in
// `house_spellings`, whatever its case and accents, takes its accents from there alone.
//
// Addresses, names in markup, Greek words in capitals, Roman numerals and words that have a digit
// or an underscore are left alone.
pub fn Model.restore(
  self,
  text: Str,
  threshold: Strength = default_threshold,
  house_spellings: [Text] = [],
) -> Restored {
  // A claim can't see the body's values, so this names the list for the claims. It never runs.
  spec listed = house.read_list(house_spellings, @learned.capitals)

  claim strip(result.text) == strip(text)
  claim letters.only_gains_accents(text, result.text)
  claim result.text.bytes == decisions.rewritten(text, result.decisions)
  claim are_sound(result.decisions, text, threshold, @learned.capitals)

  // No word or letter is skipped, and each is decided by the strongest clue that matches it.
  claim identical(followed(result.decisions), rulings.of_text(@learned, listed, text))

  // No decision touches a token that's left alone, which is one of any kind but `word`.
  claim every token in tokens.sentences(text).tokens() {
    if token.kind != :word { avoid(followed(result.decisions), token) }
  } by {
    rulings.rulings_avoid(@learned, listed, text, token)
  }

  // An empty list has no word.
  claim if house_spellings.is_empty() { identical(listed, house.no_spellings()) }

  // The samples have no say in any part of a listed word.
  claim every token in tokens.sentences(text).tokens() {
    if listed_spelling(listed, text, token) is some(spelling) {
      leave_to_list(followed(result.decisions), token, spelling)
    }
  } by {
    rulings.list_rules_alone(@learned, listed, text, token)
  }

  made = decide_text(@learned, house.read_list(house_spellings, @learned.capitals), text, threshold)
  restored = decisions.apply(text, made)
  proof letters.strips_the_same(text, restored)
  Restored { text: restored, decisions: made }
}
