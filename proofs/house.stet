// Lemmas that show that a list of house spellings rules its own words, and no others.

part of accents

spec fn stands_apart(sentence: [Token], word: Token) -> Bool {
  every token in sentence {
    token == word or token.end <= word.start or word.end <= token.start
  }
}

proof fn list_rules_alone(model: Model, listed: Spellings, text: Str, word: Token) {
  claim if tokens.sentences(text).tokens().has(word)
      and listed_spelling(listed, text, word) is some(spelling) {
    leave_to_list(model.rulings(listed, text, tokens.sentences(text).remaining()), word, spelling)
  }

  if tokens.sentences(text).tokens().has(word)
      and listed_spelling(listed, text, word) is some(spelling) {
    sentences_leave_to_list(model, listed, text, tokens.sentences(text).remaining(), word, spelling)
  }
}

proof fn sentences_leave_to_list(
  model: Model,
  listed: Spellings,
  text: Str,
  sentences: [[Token]],
  word: Token,
  spelling: Text,
) {
  require listed_spelling(listed, text, word) == spelling
  require every sentence in sentences { stands_apart(sentence, word) }
  claim leave_to_list(model.rulings(listed, text, sentences), word, spelling)

  if sentences.size > 0 and sentences[0].size <= Size.max_items() {
    sentence_leaves_to_list(model, listed, text, sentences[0], sentences[0].size, word, spelling)
    sentences_leave_to_list(model, listed, text, sentences[1..], word, spelling)
  }
}

proof fn sentence_leaves_to_list(
  model: Model,
  listed: Spellings,
  text: Str,
  sentence: [Token],
  end: Int,
  word: Token,
  spelling: Text,
) {
  require listed_spelling(listed, text, word) == spelling, stands_apart(sentence, word)
  claim leave_to_list(model.rulings_before(listed, text, sentence, end), word, spelling)

  if end > 0 {
    sentence_leaves_to_list(model, listed, text, sentence, end - 1, word, spelling)
  }
}

// A word that isn't listed is decided in the same places, and by the same rules, as with no list.
pub proof fn list_spares_other_words(model: Model, text: Str, threshold: Strength, list: [Text]) {
  claim every word in tokens.sentences(text).tokens() {
    if house.read_list(list, model.capitals) returns listed
        and model.restore(text, threshold, list) returns with_list
        and model.restore(text, threshold) returns without
        and listed_spelling(listed, text, word) is none {
      identical(
        touching(followed(with_list.decisions), word),
        touching(followed(without.decisions), word),
      )
    }
  } by {
    if house.read_list(list, model.capitals) returns listed {
      text_spares(model, listed, text, word)
    }
  }
}

proof fn text_spares(model: Model, listed: Spellings, text: Str, word: Token) {
  spec sentences = tokens.sentences(text).remaining()
  spec is_unlisted =
    tokens.sentences(text).tokens().has(word) and listed_spelling(listed, text, word) is none

  claim if is_unlisted {
    identical(
      touching(model.rulings(listed, text, sentences), word),
      touching(model.rulings(house.no_spellings(), text, sentences), word),
    )
  }

  if is_unlisted { sentences_spare(model, listed, text, sentences, word) }
}

proof fn sentences_spare(
  model: Model,
  listed: Spellings,
  text: Str,
  sentences: [[Token]],
  word: Token,
) {
  require listed_spelling(listed, text, word) is none
  require every sentence in sentences { stands_apart(sentence, word) }
  claim identical(
    touching(model.rulings(listed, text, sentences), word),
    touching(model.rulings(house.no_spellings(), text, sentences), word),
  )

  if sentences.size > 0 and sentences[0].size <= Size.max_items() {
    sentence_spares(model, listed, text, sentences[0], sentences[0].size, word)
    sentences_spare(model, listed, text, sentences[1..], word)
  }
}

proof fn sentence_spares(
  model: Model,
  listed: Spellings,
  text: Str,
  sentence: [Token],
  end: Int,
  word: Token,
) {
  require listed_spelling(listed, text, word) is none, stands_apart(sentence, word)
  claim identical(
    touching(model.rulings_before(listed, text, sentence, end), word),
    touching(model.rulings_before(house.no_spellings(), text, sentence, end), word),
  )

  if end > 0 {
    sentence_spares(model, listed, text, sentence, end - 1, word)
  }
}
