// Writes a model's contents as bytes, and reads them back. This is version 1 of the format, which
// every later release has to read, so any change to it needs a new version in envelope.stet.
//
// The contents are these, in packing.stet's numbers and texts. A list begins with its size.
// - The capitals.
// - The transcript, as a list of sentences, each a list of entries. An entry is 0, its kind, its
//   key and its spelling. But one that's short and has come before is just its place, from 1 up.
// - A list of words, each a key and its clues.
// - A list of letters, each a code point and its clues.
// In a list of clues, each is its kind, its texts, the spelling that it stands for with its count,
// and a list of the other spellings with theirs.
//
// The clues could be counted again from the transcript, but that's most of the work of training.

part of accents

// The number that's saved for each of these is its position.
const saved_capitals: [Capitals; 2] = [:standard, :turkish]
const saved_kinds: [Kind; 3] = [:word, :exempt_word, :other]

fn is_short(entry: Entry) -> Bool {
  packing.is_short(entry.key) and packing.is_short(entry.spelling)
}

fn write_model(edit out: Writer, model: Model) {
  learned = model.learned
  out.number(saved_capitals.find(learned.capitals) else panic("every choice is listed"))
  write_transcript(edit out, model.transcript)

  out.number(learned.words.size)
  for key, known in learned.words {
    out.text(key)
    write_clues(edit out, known.list)
  }

  out.number(learned.letters.size)
  for bare, list in learned.letters {
    out.number(Int(bare))
    write_clues(edit out, list)
  }
}

// No size that the bytes claim is used to reserve memory, and each item of a list takes a byte or
// more. So a list that's said to be huge just runs out of bytes.
fn read_model(edit input: Reader) -> Model {
  capitals = saved_capitals.get(input.number()) else fail LoadError.damaged
  transcript = read_transcript(edit input)
  most_cases = transcript.most_cases() else fail LoadError.damaged

  var words = Map<Text, KnownWord>()
  for _ in 0..input.number() {
    key = input.text()
    if words.has(key) { fail LoadError.damaged }
    words[key] = KnownWord.of(read_clues(edit input, most_cases))
  }

  var lists = Map<Char, DecisionList>()
  for _ in 0..input.number() {
    code = u32.of(input.number()) else fail LoadError.damaged
    bare = Char.of(code) else fail LoadError.damaged
    if lists.has(bare) { fail LoadError.damaged }
    lists[bare] = read_clues(edit input, most_cases)
  }

  if not input.is_at_end() or not training.can_resume(words, transcript) { fail LoadError.damaged }
  Model { learned: Learned { words, letters: lists, capitals }, transcript }
}

fn write_transcript(edit out: Writer, transcript: Transcript) {
  var entries_written = 0
  out.number(transcript.sentences.size)
  for sentence in transcript.sentences {
    out.number(sentence.size)
    for position in sentence {
      entry = transcript.entries.key_at(position)
      if position < entries_written and is_short(entry) {
        out.number(position + 1)
      } else {
        out.number(0)
        out.number(saved_kinds.find(entry.kind) else panic("every kind is listed"))
        out.text(entry.key)
        out.text(entry.spelling)
        entries_written = max(entries_written, position + 1)
      }
    }
  }
}

fn read_transcript(edit input: Reader) -> Transcript {
  var transcript = Transcript {}
  for _ in 0..input.number() {
    var sentence = List<Int>()
    for _ in 0..input.number() { sentence.push(read_entry(edit input, edit transcript)) }
    transcript.sentences.push(sentence)
  }

  transcript
}

// Returns the entry's position in the transcript, after adding it if it's new.
fn read_entry(edit input: Reader, edit transcript: Transcript) -> Int {
  place = input.number()
  if place > 0 {
    if place > transcript.entries.size or not is_short(transcript.entries.key_at(place - 1)) {
      fail LoadError.damaged
    }

    return place - 1
  }

  kind = saved_kinds.get(input.number()) else fail LoadError.damaged
  entry = Entry { kind, key: input.text(), spelling: input.text() }
  if is_short(entry) and transcript.entries.has(entry) { fail LoadError.damaged }
  transcript.position_for(entry)
}

fn write_clues(edit out: Writer, list: DecisionList) {
  out.number(list.tallies.size)
  for clue, tally in list.tallies {
    write_clue(edit out, clue)
    out.text(tally.spelling)
    out.number(tally.hits)
    out.number(tally.rivals.size)
    for spelling, count in tally.rivals {
      out.text(spelling)
      out.number(count)
    }
  }
}

fn read_clues(edit input: Reader, most_cases: Size) -> DecisionList {
  var list = DecisionList {}
  for _ in 0..input.number() {
    clue = read_clue(edit input)
    tally = read_tally(edit input, most_cases)
    if list.tallies.put(clue, tally) is not none { fail LoadError.damaged }
  }

  list
}

// Holding forged counts to `most_cases` keeps them from overflowing, now or after any teaching.
fn read_tally(edit input: Reader, most_cases: Size) -> Tally {
  var tally = Tally.new(input.text(), read_count(edit input, most_cases))
  for _ in 0..input.number() {
    rival = input.text()
    if tally.rivals.has(rival) { fail LoadError.damaged }
    tally.add(rival, read_count(edit input, most_cases - tally.cases))
    if rival == tally.spelling { fail LoadError.damaged }
  }

  tally
}

fn read_count(edit input: Reader, most: Int) -> Size {
  count = input.number()
  if count == 0 or count > most { fail LoadError.damaged }
  count
}

fn write_clue(edit out: Writer, clue: Clue) {
  match clue {
    :house_spelling => panic("a house spelling is never learned or loaded")
    :usual => write_parts(edit out, 0, [])
    :previous_word(word) => write_parts(edit out, 1, [word])
    :next_word(word) => write_parts(edit out, 2, [word])
    :previous_ending(ending) => write_parts(edit out, 3, [ending])
    :next_ending(ending) => write_parts(edit out, 4, [ending])
    :between(previous, next) => write_parts(edit out, 5, [previous, next])
    :previous_words(first, second) => write_parts(edit out, 6, [first, second])
    :next_words(first, second) => write_parts(edit out, 7, [first, second])
    :letters(before, after) => write_parts(edit out, 8, [before, after])
  }
}

fn write_parts(edit out: Writer, kind: Size, texts: [Str]) {
  out.number(kind)
  for text in texts { out.text(text) }
}

fn read_clue(edit input: Reader) -> Clue {
  match input.number() {
    0 => :usual
    1 => :previous_word(input.text())
    2 => :next_word(input.text())
    3 => :previous_ending(input.text())
    4 => :next_ending(input.text())
    5 => :between(input.text(), input.text())
    6 => :previous_words(input.text(), input.text())
    7 => :next_words(input.text(), input.text())
    8 => :letters(input.text(), input.text())
    else => fail LoadError.damaged
  }
}
