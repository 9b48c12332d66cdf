// Lemmas that show that no ruling touches a token that's left alone, and that a list of house
// spellings rules its own words, and no others.

part of rulings

pub proof fn rulings_avoid(learned: Learned, listed: Spellings, text: Str, kept: Token) {
  claim if tokens.sentences(text).tokens().has(kept) and kept.kind != :word {
    avoid(of_sentences(learned, listed, text, tokens.sentences(text).remaining()), kept)
  }

  if tokens.sentences(text).tokens().has(kept) and kept.kind != :word {
    sentences_avoid(learned, listed, text, tokens.sentences(text).remaining(), kept)
  }
}

spec fn words_avoid(sentence: [Token], kept: Token) -> Bool {
  every token in sentence {
    if token.kind == :word { token.end <= kept.start or kept.end <= token.start }
  }
}

proof fn sentences_avoid(
  learned: Learned,
  listed: Spellings,
  text: Str,
  sentences: [[Token]],
  kept: Token,
) {
  require every sentence in sentences { words_avoid(sentence, kept) }
  claim avoid(of_sentences(learned, listed, text, sentences), kept)

  if sentences.size > 0 and sentences[0].size <= Size.max_items() {
    sentence_avoids(learned, listed, text, sentences[0], sentences[0].size, kept)
    sentences_avoid(learned, listed, text, sentences[1..], kept)
  }
}

proof fn sentence_avoids(
  learned: Learned,
  listed: Spellings,
  text: Str,
  sentence: [Token],
  end: Int,
  kept: Token,
) {
  require words_avoid(sentence, kept)
  claim avoid(of_tokens(learned, listed, text, sentence, end), kept)

  if end > 0 {
    sentence_avoids(learned, listed, text, sentence, end - 1, kept)
  }
}

spec fn stands_apart(sentence: [Token], word: Token) -> Bool {
  every token in sentence {
    token == word or token.end <= word.start or word.end <= token.start
  }
}

pub proof fn list_rules_alone(learned: Learned, listed: Spellings, text: Str, word: Token) {
  claim if tokens.sentences(text).tokens().has(word)
      and listed_spelling(listed, text, word) is some(spelling) {
    leave_to_list(
      of_sentences(learned, listed, text, tokens.sentences(text).remaining()),
      word,
      spelling,
    )
  }

  if tokens.sentences(text).tokens().has(word)
      and listed_spelling(listed, text, word) is some(spelling) {
    sentences_leave_to_list(
      learned,
      listed,
      text,
      tokens.sentences(text).remaining(),
      word,
      spelling,
    )
  }
}

proof fn sentences_leave_to_list(
  learned: Learned,
  listed: Spellings,
  text: Str,
  sentences: [[Token]],
  word: Token,
  spelling: Text,
) {
  require listed_spelling(listed, text, word) == spelling
  require every sentence in sentences { stands_apart(sentence, word) }
  claim leave_to_list(of_sentences(learned, listed, text, sentences), word, spelling)

  if sentences.size > 0 and sentences[0].size <= Size.max_items() {
    sentence_leaves_to_list(learned, listed, text, sentences[0], sentences[0].size, word, spelling)
    sentences_leave_to_list(learned, listed, text, sentences[1..], word, spelling)
  }
}

proof fn sentence_leaves_to_list(
  learned: Learned,
  listed: Spellings,
  text: Str,
  sentence: [Token],
  end: Int,
  word: Token,
  spelling: Text,
) {
  require listed_spelling(listed, text, word) == spelling, stands_apart(sentence, word)
  claim leave_to_list(of_tokens(learned, listed, text, sentence, end), word, spelling)

  if end > 0 {
    sentence_leaves_to_list(learned, listed, text, sentence, end - 1, word, spelling)
  }
}

pub proof fn text_spares(learned: Learned, listed: Spellings, text: Str, word: Token) {
  spec sentences = tokens.sentences(text).remaining()
  spec is_unlisted =
    tokens.sentences(text).tokens().has(word) and listed_spelling(listed, text, word) is none

  claim if is_unlisted {
    identical(
      touching(of_sentences(learned, listed, text, sentences), word),
      touching(of_sentences(learned, house.no_spellings(), text, sentences), word),
    )
  }

  if is_unlisted { sentences_spare(learned, listed, text, sentences, word) }
}

proof fn sentences_spare(
  learned: Learned,
  listed: Spellings,
  text: Str,
  sentences: [[Token]],
  word: Token,
) {
  require listed_spelling(listed, text, word) is none
  require every sentence in sentences { stands_apart(sentence, word) }
  claim identical(
    touching(of_sentences(learned, listed, text, sentences), word),
    touching(of_sentences(learned, house.no_spellings(), text, sentences), word),
  )

  if sentences.size > 0 and sentences[0].size <= Size.max_items() {
    sentence_spares(learned, listed, text, sentences[0], sentences[0].size, word)
    sentences_spare(learned, listed, text, sentences[1..], word)
  }
}

proof fn sentence_spares(
  learned: Learned,
  listed: Spellings,
  text: Str,
  sentence: [Token],
  end: Int,
  word: Token,
) {
  require listed_spelling(listed, text, word) is none, stands_apart(sentence, word)
  claim identical(
    touching(of_tokens(learned, listed, text, sentence, end), word),
    touching(of_tokens(learned, house.no_spellings(), text, sentence, end), word),
  )

  if end > 0 {
    sentence_spares(learned, listed, text, sentence, end - 1, word)
  }
}
