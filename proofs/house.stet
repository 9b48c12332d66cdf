// A claim about two calls of `restore`, one with a list of house spellings and one without.

part of accents

// A word that isn't listed is decided in the same places, and by the same rules, as with no list.
pub proof fn list_spares_other_words(model: Model, text: Str, threshold: Strength, list: [Text]) {
  claim every word in tokens.sentences(text).tokens() {
    if house.read_list(list, model.learned.capitals) returns listed
        and model.restore(text, threshold, list) returns with_list
        and model.restore(text, threshold) returns without
        and listed_spelling(listed, text, word) is none {
      identical(
        touching(followed(with_list.decisions), word),
        touching(followed(without.decisions), word),
      )
    }
  } by {
    if house.read_list(list, model.learned.capitals) returns listed {
      rulings.text_spares(model.learned, listed, text, word)
    }
  }
}
