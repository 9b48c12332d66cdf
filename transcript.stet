// Keeps as much of the samples as a clue can see. Any word may gain a second spelling later, and
// its context in the old samples is then counted from here.

import ./kinds { Kind }
import ./letters { Capitals }
import ./spellings
import ./tokens { Token }

// A token without its place. Only a `:word` has a spelling, so all that's kept of an address or a
// number is the key that it shares with the others of its kind.
pub data Entry { kind: Kind, key: Text, spelling: Text }

// `entries` has each distinct one, in the order that the samples have them. A sentence is a list of
// positions in `entries`.
pub data Transcript { entries: Set<Entry> = Set(), sentences: List<List<Int>> = [] }

pub fn Transcript.record(edit self, sample: Str, capitals: Capitals) {
  for sentence in tokens.sentences(sample) {
    @sentences.push(sentence.map(token => @position_for(entry_of(token, sample, capitals))))
  }
}

fn entry_of(token: Token, sample: Str, capitals: Capitals) -> Entry {
  typed = sample[token.start..token.end]
  spelling = if token.kind == :word { spellings.spelling_of(typed, capitals) } else { "" }
  Entry { kind: token.kind, key: token.key, spelling }
}

// Returns the entry's position, after adding it if it's new.
pub fn Transcript.position_for(edit self, take entry: Entry) -> Int {
  if @entries.position(entry) is some(position) { return position }
  @entries.put(entry)
  @entries.size - 1
}

// No clue can have more cases than this, since each is a token or a letter of a spelling. It's
// none if that's more than any memory could hold.
pub fn Transcript.most_cases(self) -> Size? {
  var total: Size = 0
  for sentence in @sentences { total = try Size.of(total + sentence.size) }
  for entry in @entries { total = try Size.of(total + entry.spelling.size) }
  total
}

// Calls `visit` once for each spelling, from this position in `entries` on.
pub fn Transcript.each_word(self, first: Size, visit: fn(Entry)) {
  for position in first..@entries.size {
    entry = @entries.key_at(position)
    if entry.kind == :word { visit(entry) }
  }
}

// Returns a sentence as the tokens that clues are found in. Their offsets weren't kept.
pub fn Transcript.tokens_of(self, sentence: [Int]) -> List<Token> {
  sentence.map(position => {
    entry = @entries.key_at(position)
    Token { start: 0, end: 0, key: entry.key, kind: entry.kind }
  })
}
