// Lemmas that show that no ruling touches a token that's left alone.

part of accents

proof fn rulings_avoid(model: Model, listed: Spellings, text: Str, kept: Token) {
  claim if tokens.sentences(text).tokens().has(kept) and kept.kind != :word {
    avoid(model.rulings(listed, text, tokens.sentences(text).remaining()), kept)
  }

  if tokens.sentences(text).tokens().has(kept) and kept.kind != :word {
    sentences_avoid(model, listed, text, tokens.sentences(text).remaining(), kept)
  }
}

spec fn words_avoid(sentence: [Token], kept: Token) -> Bool {
  every token in sentence {
    if token.kind == :word { token.end <= kept.start or kept.end <= token.start }
  }
}

proof fn sentences_avoid(
  model: Model,
  listed: Spellings,
  text: Str,
  sentences: [[Token]],
  kept: Token,
) {
  require every sentence in sentences { words_avoid(sentence, kept) }
  claim avoid(model.rulings(listed, text, sentences), kept)

  if sentences.size > 0 and sentences[0].size <= Size.max_items() {
    sentence_avoids(model, listed, text, sentences[0], sentences[0].size, kept)
    sentences_avoid(model, listed, text, sentences[1..], kept)
  }
}

proof fn sentence_avoids(
  model: Model,
  listed: Spellings,
  text: Str,
  sentence: [Token],
  end: Int,
  kept: Token,
) {
  require words_avoid(sentence, kept)
  claim avoid(model.rulings_before(listed, text, sentence, end), kept)

  if end > 0 {
    sentence_avoids(model, listed, text, sentence, end - 1, kept)
  }
}
