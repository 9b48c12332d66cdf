// Reads a caller's list of house spellings, which overrule the samples.

import ./letters { Capitals }
import ./ranking { Rule }
import ./tokens

// Each listed word's spelling, by the word's key.
pub type Spellings = Map<Text, Text>

// Reads each entry as a sample is read. If a word is listed twice, the later spelling stands.
pub fn spellings(entries: [Text], capitals: Capitals) -> Spellings {
  var listed = Spellings()
  for entry in entries {
    for sentence in tokens.sentences(entry) {
      for token in sentence {
        if token.kind != :word { continue }
        listed[token.key] = letters.spelling(entry[token.start..token.end], capitals)
      }
    }
  }

  listed
}

// No sample is behind this rule, and no threshold can hold it back.
pub fn rule_for(spelling: Str) -> Rule {
  Rule { clue: :house_spelling, spelling, strength: 1.0, hits: 0, cases: 0 }
}
