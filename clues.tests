import ./tokens

fn described(text: Str, at: Size) -> List<Text> {
  sentence = tokens.sentences(text).first() else panic("the text has no sentence")
  around_word(sentence, at).map(clue => "{clue}")
}

test "a word's clues are its neighbors and their endings, without case or accents" {
  expect described("Su CAMIÓN esta en casa.", 2) == [
    `the usual spelling`,
    `after "camion"`,
    `before "en"`,
    `between "camion" and "en"`,
    `after "su camion"`,
    `before "en casa"`,
    `after a word that ends in "n"`,
    `after a word that ends in "on"`,
    `after a word that ends in "ion"`,
    `before a word that ends in "n"`,
  ]
}

test "clues stop at the edges of the sentence, and only words have endings" {
  expect described("2027 esta. Otra", 1) == [
    `the usual spelling`,
    `after "<number>"`,
    `before "."`,
    `between "<number>" and "."`,
    `after "<start> <number>"`,
    `before ". <end>"`,
  ]
}

test "a letter's clues are the windows of up to four letters around it, as far as the word's edges" {
  expect around_letter("avion".char_list(), 3).map(clue => "{clue}")
    == [
      "_", "_n", "_n#", "i_", "i_n", "i_n#", "vi_", "vi_n", "vi_n#", "avi_", "avi_n", "#avi_",
    ].map(window => "in the letters \"{window}\"")
}

test "no two clues that hold at one place have the same precedence" {
  sentence = tokens.sentences("una canción esta sonando hoy").first() else panic("no sentence")
  for found in [around_word(sentence, 2), around_letter("internacional".char_list(), 6)] {
    expect Set.of(found.map(clue => clue.precedence())).size == found.size
  }
}

test "ties go to the kind that comes first in Clue, and then to the shorter ending" {
  sentence = tokens.sentences("una canción esta sonando hoy").first() else panic("no sentence")
  expect around_word(sentence, 2).sorted_by(clue => clue.precedence()) == [
    :usual,
    :previous_word("cancion"),
    :next_word("sonando"),
    :previous_ending("n"),
    :previous_ending("on"),
    :previous_ending("ion"),
    :next_ending("o"),
    :next_ending("do"),
    :next_ending("ndo"),
    :between("cancion", "sonando"),
    :previous_words("una", "cancion"),
    :next_words("sonando", "hoy"),
  ]
}
