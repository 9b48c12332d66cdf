import ./tokens

fn described(text: Str, at: Size) -> List<Text> {
  sentence = tokens.sentences(text).first() else panic("the text has no sentence")
  around_word(sentence, at).map(clue => "{clue}")
}

test "a word's clues are its neighbors and their endings, without case or accents" {
  expect described("Su CAMIÓN esta en casa.", 2) == [
    `the usual spelling`,
    `after "camion"`,
    `before "en"`,
    `between "camion" and "en"`,
    `after "su camion"`,
    `before "en casa"`,
    `after a word that ends in "n"`,
    `after a word that ends in "on"`,
    `after a word that ends in "ion"`,
    `before a word that ends in "n"`,
  ]
}

test "clues stop at the edges of the sentence, and only words have endings" {
  expect described("2027 esta. Otra", 1) == [
    `the usual spelling`,
    `after "<number>"`,
    `before "."`,
    `between "<number>" and "."`,
    `after "<start> <number>"`,
    `before ". <end>"`,
  ]
}
