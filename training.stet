// Learns decision lists from correctly written samples.

import ./clues
import ./letters { Capitals }
import ./ranking { DecisionList }
import ./tokens

// The spellings that the samples have for each word, by the word's key.
pub type Spellings = Map<Text, Set<Text>>

pub type KnownWord { pub readonly is_ambiguous: Bool, pub readonly list: DecisionList }
  // So a word that isn't ambiguous can be decided without looking around it.
  claim @is_ambiguous or @list.has_no_context()

pub fn find_spellings(samples: [Text], capitals: Capitals) -> Spellings {
  var spellings = Map<Text, Set<Text>>()
  for sample in samples {
    for sentence in tokens.sentences(sample) {
      for token in sentence {
        if token.kind != :word { continue }
        spelling = letters.spelling(sample[token.start..token.end], capitals)
        spellings.get_or_insert_by(token.key, () => Set()).add(spelling)
      }
    }
  }

  spellings
}

// Context is only gathered for ambiguous words, since it has nothing to say about the others.
pub fn learn_words(
  samples: [Text],
  spellings: Spellings,
  capitals: Capitals,
) -> Map<Text, KnownWord> {
  var lists = Map<Text, DecisionList>()
  for sample in samples {
    invariant every key, counted in lists {
      spellings.get(key) is some(known) and (known.size > 1 or counted.has_no_context())
    }

    for sentence in tokens.sentences(sample) {
      for at, token in sentence {
        if token.kind != :word { continue }
        spelling = letters.spelling(sample[token.start..token.end], capitals)
        edit list = lists.get_or_insert_by(token.key, () => DecisionList {})
        if spellings[token.key].size > 1 {
          for clue in clues.around_word(sentence, at) { list.add(clue, spelling) }
        } else {
          list.add(:usual, spelling)
        }
      }
    }
  }

  Map.of_pairs(lists.map((key, list) => {
    (key, KnownWord { is_ambiguous: spellings[key].size > 1, list })
  }))
}

// Returns a list for each bare letter that ever has an accent. A spelling counts once however often
// it's used, because an unseen word is more like the rare words than the common ones.
pub fn learn_letters(spellings: Spellings, capitals: Capitals) -> Map<Char, DecisionList> {
  var lists = Map<Char, DecisionList>()
  each_letter(spellings, (key, at, letter) => {
    if letter != "{key[at]}" { _ = lists.get_or_insert_by(key[at], () => DecisionList {}) }
  })

  // A Turkish I needs a clue for its dot, even if the samples have no ı.
  if capitals == :turkish { lists['i'] = DecisionList {} }

  each_letter(spellings, (key, at, letter) => {
    edit list = lists.get(key[at]) else return
    for clue in clues.around_letter(key, at) { list.add(clue, letter) }
  })

  lists
}

// Calls `visit` with a word's key, a position in it, and the letter that a spelling has there.
fn each_letter(spellings: Spellings, visit: fn([Char], Size, Str)) {
  for key, known in spellings {
    chars = key.char_list()
    for spelling in known {
      for at, letter in letters.split(spelling) { visit(chars, at, letter) }
    }
  }
}
