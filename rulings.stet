// Says which rule has to decide each part of a text. `Model.restore` is proved to follow this.

part proofs/rulings

import ./clues { Clue }
import ./house { Spellings }
import ./letters { Capitals }
import ./ranking { Rule }
import ./spellings
import ./tokens { Token }
import ./training { KnownWord, Learned }

// A word or a letter, by its byte offsets, and the rule that decides it.
pub spec data Ruling { start: Int, end: Int, rule: Rule }

pub spec fn of_text(learned: Learned, listed: Spellings, text: Str) -> [Ruling] {
  of_sentences(learned, listed, text, tokens.sentences(text).remaining())
}

pub spec fn of_sentences(
  learned: Learned,
  listed: Spellings,
  text: Str,
  sentences: [[Token]],
) -> [Ruling] {
  // No sentence is too long, as `Sentences.remaining` claims, but a spec has to test that itself.
  if sentences.size == 0 or sentences[0].size > Size.max_items() { return [] }
  of_tokens(learned, listed, text, sentences[0], sentences[0].size)
    + of_sentences(learned, listed, text, sentences[1..])
}

// The rulings for the tokens before `end`.
pub spec fn of_tokens(
  learned: Learned,
  listed: Spellings,
  text: Str,
  sentence: [Token],
  end: Int,
) -> [Ruling] {
  token = sentence.get(end - 1) else return []
  of_tokens(learned, listed, text, sentence, end - 1)
    + of_token(learned, listed, text, token, clues.around_word(sentence, end - 1))
}

// A token's own rulings, at a place where these clues hold.
spec fn of_token(
  learned: Learned,
  listed: Spellings,
  text: Str,
  token: Token,
  holding: [Clue],
) -> [Ruling] {
  if token.kind != :word { return [] }

  typed = text.slice(token.start, token.end) else return []
  if listed.get(token, typed) is some(spelling) {
    return if spellings.agrees(typed, spelling) { [house_ruling(token, spelling)] } else { [] }
  }

  known = learned.words.get(token.key) else {
    return if letters.has_tonos(typed) {
      []
    } else {
      of_letters(learned, token, letters.split(typed))
    }
  }

  rule = word_rule(known, typed, holding, learned.capitals) else return []
  [Ruling { start: token.start, end: token.end, rule }]
}

spec fn house_ruling(token: Token, spelling: Text) -> Ruling {
  rule = Rule { clue: :house_spelling, spelling, strength: 1.0, hits: 0, cases: 0 }
  Ruling { start: token.start, end: token.end, rule }
}

pub spec fn word_rule(known: KnownWord, typed: Str, holding: [Clue], capitals: Capitals) -> Rule? {
  rule = try known.list.best_match(holding, spelling => spellings.agrees(typed, spelling))

  // There's nothing to decide about a word that was typed in its only spelling.
  if known.is_ambiguous or not spellings.is_spelled(typed, rule.spelling, capitals) {
    rule
  } else {
    none
  }
}

// `typed` is the first letters of the token, which is a word that wasn't in the samples.
pub spec fn of_letters(learned: Learned, token: Token, typed: [Str]) -> [Ruling] {
  claim every ruling in result {
    token.start <= ruling.start and ruling.end <= token.start + typed.sum(other => other.size)
  }

  letter = typed.last() else return []
  before = typed[..typed.size - 1]
  earlier = of_letters(learned, token, before)
  c = letters.bare_char(letter) else return earlier

  key = token.key.char_list()
  bare = key.get(before.size) else return earlier
  list = learned.letters.get(bare) else return earlier
  rule = list.best_match(clues.around_letter(key, before.size), _ => true) else return earlier

  // A Turkish I already spells ı, so it's a clue for i that would change it.
  as_typed = if learned.capitals == :turkish and c == 'I' { 'ı' } else { bare }
  if rule.spelling == "{as_typed}" { return earlier }

  start = token.start + before.sum(other => other.size)
  earlier + [Ruling { start, end: start + letter.size, rule }]
}

pub spec fn avoid(rulings: [Ruling], token: Token) -> Bool {
  every ruling in rulings { ruling.end <= token.start or token.end <= ruling.start }
}

pub spec fn listed_spelling(listed: Spellings, text: Str, token: Token) -> Text? {
  if token.kind == :word { listed.get(token, try text.slice(token.start, token.end)) } else { none }
}

// Whether nothing but its house spelling rules any part of the word.
pub spec fn leave_to_list(rulings: [Ruling], word: Token, spelling: Text) -> Bool {
  every ruling in rulings {
    ruling.end <= word.start
      or word.end <= ruling.start
      or identical(ruling, house_ruling(word, spelling))
  }
}

pub spec fn touching(rulings: [Ruling], token: Token) -> [Ruling] {
  rulings.filter(ruling => token.start < ruling.end and ruling.start < token.end)
}
