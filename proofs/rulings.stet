// Shows that only a token's own rulings touch it. The three lemmas that `Model.restore` and
// proofs/house.stet use all follow from that.

part of rulings

// No ruling touches a token that's left alone, since it has none of its own.
pub proof fn rulings_avoid(learned: Learned, listed: Spellings, text: Str, kept: Token) {
  claim if tokens.sentences(text).tokens().has(kept) and kept.kind != :word {
    avoid(of_text(learned, listed, text), kept)
  }

  only_own_touch(learned, listed, text, kept)
}

// A listed word's own ruling is its house spelling.
pub proof fn list_rules_alone(learned: Learned, listed: Spellings, text: Str, word: Token) {
  claim if tokens.sentences(text).tokens().has(word)
      and listed_spelling(listed, text, word) is some(spelling) {
    leave_to_list(of_text(learned, listed, text), word, spelling)
  }

  only_own_touch(learned, listed, text, word)
}

// Any other word's own rulings don't depend on the list.
pub proof fn text_spares(learned: Learned, listed: Spellings, text: Str, word: Token) {
  claim if tokens.sentences(text).tokens().has(word)
      and listed_spelling(listed, text, word) is none {
    identical(
      touching(of_text(learned, listed, text), word),
      touching(of_text(learned, house.no_spellings(), text), word),
    )
  }

  only_own_touch(learned, listed, text, word)
  only_own_touch(learned, house.no_spellings(), text, word)
}

// The clues that hold at each place where the token stands.
spec fn places(sentences: [[Token]], token: Token) -> [[Clue]] {
  if sentences.size == 0 or sentences[0].size > Size.max_items() { return [] }
  places_before(sentences[0], sentences[0].size, token) + places(sentences[1..], token)
}

spec fn places_before(sentence: [Token], end: Int, token: Token) -> [[Clue]] {
  last = sentence.get(end - 1) else return []
  earlier = places_before(sentence, end - 1, token)
  if last == token { earlier + [clues.around_word(sentence, end - 1)] } else { earlier }
}

// The rulings that the token has at those places, and that touch it.
spec fn own_rulings(
  learned: Learned,
  listed: Spellings,
  text: Str,
  token: Token,
  found: [[Clue]],
) -> [Ruling] {
  found.flat_map(holding => touching(of_token(learned, listed, text, token, holding), token))
}

// Tokens don't overlap, and each ruling lies within its token. The two lemmas after this one carry
// that through the sentences, and through the tokens of each.
proof fn only_own_touch(learned: Learned, listed: Spellings, text: Str, token: Token) {
  spec sentences = tokens.sentences(text).remaining()

  claim if tokens.sentences(text).tokens().has(token) {
    identical(
      touching(of_text(learned, listed, text), token),
      own_rulings(learned, listed, text, token, places(sentences, token)),
    )
  }

  if tokens.sentences(text).tokens().has(token) {
    across_sentences(learned, listed, text, sentences, token)
  }
}

// Whether no other token of the sentence overlaps this one.
spec fn stands_apart(sentence: [Token], token: Token) -> Bool {
  every other in sentence {
    other == token or other.end <= token.start or token.end <= other.start
  }
}

proof fn across_sentences(
  learned: Learned,
  listed: Spellings,
  text: Str,
  sentences: [[Token]],
  token: Token,
) {
  require every sentence in sentences { stands_apart(sentence, token) }
  claim identical(
    touching(of_sentences(learned, listed, text, sentences), token),
    own_rulings(learned, listed, text, token, places(sentences, token)),
  )

  if sentences.size > 0 and sentences[0].size <= Size.max_items() {
    within_sentence(learned, listed, text, sentences[0], sentences[0].size, token)
    across_sentences(learned, listed, text, sentences[1..], token)
  }
}

proof fn within_sentence(
  learned: Learned,
  listed: Spellings,
  text: Str,
  sentence: [Token],
  end: Int,
  token: Token,
) {
  require stands_apart(sentence, token)
  claim identical(
    touching(of_tokens(learned, listed, text, sentence, end), token),
    own_rulings(learned, listed, text, token, places_before(sentence, end, token)),
  )

  if end > 0 {
    within_sentence(learned, listed, text, sentence, end - 1, token)
  }
}
