// Restores missing accents by learning ranked clues from well-written samples.

pub module

part saving, proofs/house

import ./clues
import ./decisions { followed }
import ./envelope
import ./house { Spellings }
import ./kinds { Kind }
import ./letters
import ./packing { Reader, Writer }
import ./ranking { DecisionList, Tally }
import ./rulings { avoid, leave_to_list, listed_spelling, touching }
import ./spellings
import ./tokens { Token }
import ./training { KnownWord, Learned }
import ./transcript { Entry, Transcript }

pub type Capitals = letters.Capitals
pub type Clue = clues.Clue
pub type Decision = decisions.Decision
pub type LoadError = envelope.LoadError
pub type Outcome = decisions.Outcome
pub type Rule = ranking.Rule
pub type Strength = ranking.Strength

// A clue that was right three times out of four falls just short of this.
pub const default_threshold: Strength = 0.75

// Returns the text as a keyboard without accents would have it, so that "Está" becomes "Esta".
pub fn strip(text: Str) -> Text { letters.strip(text) }

// What was learned about one language.
pub type Model { learned: Learned, transcript: Transcript }

// Learns from correctly written texts. Each may be anything from a sentence to a book.
// For Turkish, pass `capitals: :turkish`, which the model then restores with too.
pub fn train(samples: [Text], capitals: Capitals = :standard) -> Model {
  var learned = Learned { words: Map(), letters: Map(), capitals }

  // A Turkish I needs a clue for its dot, even if the samples have no ı.
  if capitals == :turkish { learned.letters['i'] = DecisionList {} }

  var model = Model { learned, transcript: Transcript {} }
  model.teach(samples)
  model
}

// Learns from more texts. The model then answers as if it had been trained at once on its old
// samples followed by these.
pub fn Model.teach(edit self, samples: [Text]) {
  start = training.Start { entry: @transcript.entries.size, sentence: @transcript.sentences.size }
  for sample in samples { @transcript.record(sample, @learned.capitals) }

  training.learn_words(edit @learned.words, @transcript, start)
  training.learn_letters(edit @learned.letters, @transcript, start)
}

// Returns bytes that `load` turns back into this model. They hold the samples' wording, apart from
// addresses and numbers, so they're nearly as private as the samples are.
pub fn Model.save(self) -> List<u8> {
  claim envelope.is_whole(result)

  var out = Writer.new()
  write_model(edit out, self)
  envelope.wrap(out.bytes)
}

// Returns the model that was saved as these bytes, by this release or an earlier one.
pub fn load(saved: [u8]) -> Model fails LoadError {
  // envelope.stet proves that bytes which are cut short, added to or changed in one place aren't
  // whole.
  claim if succeeds { envelope.is_whole(saved) }
  claim never panics
  claim terminates

  var input = Reader.new(envelope.unwrap(saved))
  read_model(edit input)
}

// Returns the words that the samples spell in more than one way, in order and without accents.
pub fn Model.ambiguous_words(self) -> List<Text> {
  @learned.words.filter_map((key, word) => if word.is_ambiguous { copy key } else { none }).sorted()
}

// Returns a word's ranked clues, with the strongest first, whatever the word's case and accents.
// The list is empty if the word wasn't in the samples.
pub fn Model.rules(self, word: Str) -> List<Rule> {
  known = @learned.words.get(tokens.key_of(word)) else return []
  known.list.ranked()
}

// `decisions` is in the order of the text. It has every change, each one that the threshold held
// back, and the ambiguous or listed words that a clue left as they were typed.
pub data Restored { text: Text, decisions: List<Decision> }

pub fn Restored.changes(self) -> List<Decision> {
  @decisions.filter(decision => decision.outcome == :changed)
}

// Puts the accents back. The strongest clue that matches decides each word, and if it's below the
// threshold, the word stays as it was typed. A word that wasn't in the samples is decided in the
// same way, a letter at a time, unless it's Greek and has its tonos. But a word that's in
// `house_spellings`, whatever its case and accents, takes its accents from there alone.
pub fn Model.restore(
  self,
  text: Str,
  threshold: Strength = default_threshold,
  house_spellings: [Text] = [],
) -> Restored {
  spec house_list = house.read_list(house_spellings, @learned.capitals)
  spec due = rulings.of_sentences(@learned, house_list, text, tokens.sentences(text).remaining())

  claim strip(result.text) == strip(text)
  claim letters.only_gains_accents(text, result.text)
  claim result.text.bytes == decisions.rewritten(text, result.decisions)
  claim are_sound(result.decisions, text, threshold, @learned.capitals)

  // No word or letter is skipped, and each is decided by the strongest clue that matches it.
  claim identical(followed(result.decisions), due)

  // No decision touches an address, a Greek word in capitals or any other token that's left alone.
  claim every token in tokens.sentences(text).tokens() {
    if token.kind != :word { avoid(followed(result.decisions), token) }
  } by {
    rulings.rulings_avoid(@learned, house_list, text, token)
  }

  // An empty list has no word.
  claim if house_spellings.is_empty() { identical(house_list, house.no_spellings()) }

  // The samples have no say in any part of a listed word.
  claim every token in tokens.sentences(text).tokens() {
    if listed_spelling(house_list, text, token) is some(spelling) {
      leave_to_list(followed(result.decisions), token, spelling)
    }
  } by {
    rulings.list_rules_alone(@learned, house_list, text, token)
  }

  listed = house.read_list(house_spellings, @learned.capitals)
  var made = List<Decision>()
  for sentence in tokens.sentences(text) {
    invariant are_sound(made, text, threshold, @learned.capitals)
    invariant identical(
      followed(made) + rulings.of_sentences(@learned, listed, text, _rest.remaining()),
      due,
    )

    spec earlier = followed(made)
    for at, token in sentence {
      invariant identical(
        followed(made),
        earlier + rulings.of_tokens(@learned, listed, text, sentence, at),
      )

      if token.kind != :word { continue }
      if listed.get(token, text[token.start..token.end]) is some(spelling) {
        if decide_listed(spelling, text, token, threshold, @learned.capitals) is some(decision) {
          made.push(decision)
        }
      } else if @learned.words.get(token.key) is some(known) {
        if decide_word(known, text, sentence, at, threshold, @learned.capitals) is some(decision) {
          made.push(decision)
        }
      } else if not letters.has_tonos(text[token.start..token.end]) {
        made.append(@decide_letters(text, token, threshold))
      }
    }
  }

  restored = decisions.apply(text, made)
  proof letters.strips_the_same(text, restored)
  Restored { text: restored, decisions: made }
}

spec fn are_sound(made: [Decision], text: Str, threshold: Strength, capitals: Capitals) -> Bool {
  every decision in made {
    decision.is_about(text) and decision.obeys(threshold) and decision.follows_rule(capitals)
  }
}

// Returns none if the house spelling contradicts an accent that was typed. The samples don't get a
// turn then, since they could add an accent that the list doesn't give.
fn decide_listed(
  spelling: Str,
  text: Str,
  token: Token,
  threshold: Strength,
  capitals: Capitals,
) -> Decision? {
  if not spellings.agrees(text[token.start..token.end], spelling) { return none }
  decisions.decide(text, token.start, token.end, house.rule_for(spelling), threshold, capitals)
}

// Returns none if no clue matches, or if the word was typed in its only known spelling.
fn decide_word(
  known: KnownWord,
  text: Str,
  sentence: [Token],
  at: Size,
  threshold: Strength,
  capitals: Capitals,
) -> Decision? {
  spec holding = clues.around_word(sentence, at)

  claim if result is some(decision) {
    decision.is_about(text) and decision.obeys(threshold) and decision.follows_rule(capitals)
  }

  // This is what says that the strongest clue that matches decides.
  claim text.slice(sentence[at].start, sentence[at].end) is some(part)
    and identical(result?.rule, rulings.word_rule(known, part, holding, capitals))
  claim if result is some(decision) {
    decision.start == sentence[at].start and decision.end == sentence[at].end
  }

  token = sentence[at]
  typed = text[token.start..token.end]
  found: List<Clue> = if known.is_ambiguous { clues.around_word(sentence, at) } else { [:usual] }
  rule = try known.list.strongest(found, spelling => spellings.agrees(typed, spelling))
  if not known.is_ambiguous and spellings.is_spelled(typed, rule.spelling, capitals) { return none }

  decisions.decide(text, token.start, token.end, rule, threshold, capitals)
}

// Returns a decision for each bare letter of an unseen word whose strongest clue is for an accent.
fn Model.decide_letters(self, text: Str, token: Token, threshold: Strength) -> List<Decision> {
  claim are_sound(result, text, threshold, @learned.capitals)
  claim text.slice(token.start, token.end) is some(word)
    and identical(followed(result), rulings.of_letters(@learned, token, letters.split(word)))

  typed = letters.split(text[token.start..token.end])
  key = token.key.char_list()
  var made = List<Decision>(), end = token.start
  for at, letter in typed {
    invariant end == token.start + typed[..at].sum(other => other.size)
    invariant identical(followed(made), rulings.of_letters(@learned, token, typed[..at]))

    start = end
    end += letter.size
    bare = letters.bare_char(letter) else continue

    list = @learned.letters.get(key[at]) else continue
    rule = list.strongest(clues.around_letter(key, at), _ => true) else continue
    as_typed = if @learned.capitals.is_dotless(bare) { 'ı' } else { key[at] }
    if rule.spelling != "{as_typed}" {
      made.push(decisions.decide(text, start, end, rule, threshold, @learned.capitals))
    }
  }

  made
}
