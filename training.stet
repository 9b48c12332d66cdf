// Learns decision lists from correctly written samples. Each function adds what's new in a
// transcript to lists that already have the rest of it.

import ./clues
import ./letters { Capitals }
import ./ranking { DecisionList }
import ./transcript { Transcript }

// All that a text is decided by, apart from a caller's list. `words` is by each word's key, and
// `letters` by each bare letter.
pub data Learned {
  words: Map<Text, KnownWord>,
  letters: Map<Char, DecisionList>,
  capitals: Capitals,
}

pub type KnownWord { pub readonly is_ambiguous: Bool, pub readonly list: DecisionList }
  // So a word that isn't ambiguous can be decided without looking around it.
  claim @is_ambiguous or @list.has_no_context()

// Only an ambiguous word is given context, and it always has some.
pub fn KnownWord.of(take list: DecisionList) -> KnownWord {
  KnownWord { is_ambiguous: list.tallies.any((clue, _) => clue != :usual), list }
}

// Whether more can be learned on top of these, which may have come from forged bytes. Each word of
// the transcript has to be known, and to have as many letters in its spelling as in its key.
pub fn can_resume(words: Map<Text, KnownWord>, transcript: Transcript) -> Bool {
  transcript.entries.all(entry => {
    entry.kind != :word
      or (words.has(entry.key) and letters.split(entry.spelling).size == entry.key.char_count())
  })
}

// Where the part of a transcript that hasn't been learned begins.
pub data Start { entry: Size, sentence: Size }

// Context is only gathered for ambiguous words, since it has nothing to say about the others. So a
// word that has just gained its second spelling is counted again, from the first sentence on.
pub fn learn_words(edit words: Map<Text, KnownWord>, transcript: Transcript, start: Start) {
  var newly_ambiguous = Set<Text>()
  transcript.each_word(start.entry, word => {
    if not words.has(word.key) {
      words[word.key] = KnownWord { is_ambiguous: false, list: DecisionList {} }
    } else if not words[word.key].is_ambiguous {
      words[word.key] = KnownWord { is_ambiguous: true, list: DecisionList {} }
      newly_ambiguous.add(word.key)
    }
  })

  if not newly_ambiguous.is_empty() {
    is_due = transcript.entries.map(entry => newly_ambiguous.has(entry.key))
    for sentence in transcript.sentences[..start.sentence] {
      count_words(edit words, transcript, sentence, position => is_due[position])
    }
  }

  for sentence in transcript.sentences[start.sentence..] {
    count_words(edit words, transcript, sentence, _ => true)
  }
}

// Counts those of the sentence's words whose entries are due.
fn count_words(
  edit words: Map<Text, KnownWord>,
  transcript: Transcript,
  sentence: [Int],
  is_due: fn(Int) -> Bool,
) {
  if not sentence.any(is_due) { return }

  tokens = transcript.tokens_of(sentence)
  for at, position in sentence {
    word = transcript.entries.key_at(position)
    if word.kind != :word or not is_due(position) { continue }

    edit known = words[word.key]
    if known.is_ambiguous {
      for clue in clues.around_word(tokens, at) { known.list.add(clue, word.spelling) }
    } else {
      known.list.add(:usual, word.spelling)
    }
  }
}

// Keeps a list for each bare letter that ever has an accent, so one that has just gained its first
// is counted in the old words too. A spelling counts once however often it's used, because an
// unseen word is more like the rare words than the common ones.
pub fn learn_letters(edit lists: Map<Char, DecisionList>, transcript: Transcript, start: Start) {
  var fresh = Map<Char, DecisionList>()
  each_letter(transcript, start.entry, (key, at, letter) => {
    if letter != "{key[at]}" and not lists.has(key[at]) { fresh[key[at]] = DecisionList {} }
  })

  count_letters(edit lists, transcript, start.entry)
  count_letters(edit fresh, transcript, 0)
  for (bare, list) in fresh.into_list() { lists[bare] = list }
}

fn count_letters(edit lists: Map<Char, DecisionList>, transcript: Transcript, first: Size) {
  if lists.is_empty() { return }

  each_letter(transcript, first, (key, at, letter) => {
    edit list = lists.get(key[at]) else return
    for clue in clues.around_letter(key, at) { list.add(clue, letter) }
  })
}

// Calls `visit` with a word's key, a position in it, and the letter that a spelling has there.
fn each_letter(transcript: Transcript, first: Size, visit: fn([Char], Size, Str)) {
  transcript.each_word(first, word => {
    key = word.key.char_list()
    for at, letter in letters.split(word.spelling) { visit(key, at, letter) }
  })
}
