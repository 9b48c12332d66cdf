// Reads a caller's list of house spellings, which overrule the samples.

import ./letters { Capitals }
import ./ranking { Rule }
import ./spellings
import ./tokens { Token }

pub type Spellings { by_key: Map<Text, Text> }

// Reads each entry as a sample is read. If a word is listed twice, the later spelling stands.
pub fn read_list(entries: [Text], capitals: Capitals) -> Spellings {
  claim if entries.is_empty() { identical(result, no_spellings()) }

  var by_key = Map<Text, Text>()
  for entry in entries {
    for sentence in tokens.sentences(entry) {
      for token in sentence {
        if token.kind != :word { continue }
        word = entry[token.start..token.end]
        by_key[list_key(token, word)] = spellings.spelling_of(word, capitals)
      }
    }
  }

  Spellings { by_key }
}

// Returns none if the word isn't listed. `word` is the token's text.
pub fn Spellings.get(self, token: Token, word: Str) -> Text? {
  if @by_key.is_empty() { none } else { @by_key.get(list_key(token, word)) }
}

// A combining accent changes the key of a few letters, such as a final Σ, which it turns from ς to
// σ. Saved models depend on those keys, but the list has to ignore every accent.
fn list_key(token: Token, word: Str) -> Text {
  if word.chars.any(letters.is_accent) { tokens.key_of(letters.strip(word)) } else { token.key }
}

// No sample is behind this rule, and no threshold can hold it back.
pub fn rule_for(spelling: Str) -> Rule {
  Rule { clue: :house_spelling, spelling, strength: 1.0, hits: 0, cases: 0 }
}

pub spec fn no_spellings() -> Spellings { Spellings { by_key: Map() } }
