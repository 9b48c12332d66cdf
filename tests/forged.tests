// Tries bytes that have the right size and checksum, but that no model was saved as. They may be
// refused. If they load, the model has to keep the rules, and no use of it may panic.

import accents { Capitals, Model }
import crc
import leb128
import ./helpers { expect_changes_replay }

const sample = "Él está, el ΟΔΟΣ esta 7 a@b. Isı anticonstitucionalísimamentelarguísimo el."

fn contents_of(model: Model) -> List<u8> {
  saved = model.save()
  copy saved[20..saved.size - 4]
}

fn forged(contents: [u8]) -> List<u8> {
  var saved = copy accents.train([]).save()[..12]
  saved.put_le64(u64(contents.size))
  saved.extend(contents)
  saved.put_le32(crc.crc32(0, saved))
  saved
}

fn expect_rules(model: Model) {
  typed = "El esta el ΟΔΟΣ ésta 7 el@b.es ISI lesta Iá"
  restored = model.restore(typed, 0.6)
  expect accents.strip(restored.text) == accents.strip(typed)
  for kept in [" ΟΔΟΣ é", " el@b.es ", "á"] { expect restored.text.contains(kept) }

  expect_changes_replay(typed, restored)
  for change in restored.changes() {
    expect change.rule.strength >= 0.6 and 0 < change.rule.hits <= change.rule.cases
  }

  for word in model.ambiguous_words() {
    expect model.rules(word).map(rule => -rule.strength).is_sorted()
  }
}

fn try_out(contents: [u8]) {
  saved = forged(contents)
  var model = accents.load(saved) catch reason {
    expect reason == :damaged
    return
  }

  expect_rules(model)
  model.teach([])
  expect model.save() == saved

  // This has the old words, second spellings for them, and accents on letters that had none.
  model.teach([sample, "ísi ėşţã"])
  expect_rules(accents.load(model.save()))
}

test "any one byte of the contents may be forged" {
  set_time_limit(120s)
  var contents = contents_of(accents.train(["Él el ΟΔ 7. Isı"], each(Capitals.all)))
  for at in 0..contents.size {
    original = contents[at]
    for byte in [0, 1, original -% 1, original +% 1, 0x7f, 0xff] {
      contents[at] = byte
      try_out(contents)
    }

    contents[at] = original
  }
}

type Forgery = put(u8) | put_number(Size) | insert(u8) | remove
type Forgeries = List<(u16, Forgery)> where it.size <= 3

fn number(value: Size) -> List<u8> {
  var bytes = List<u8>()
  leb128.put(edit bytes, u64(value))
  bytes
}

test "several parts may be forged at once" (forgeries: Forgeries, capitals: Capitals) {
  var contents = contents_of(accents.train([sample], capitals))
  for (place, forgery) in forgeries {
    at = Int(place) % contents.size
    match forgery {
      :put(byte) => contents[at] = byte
      :put_number(value) => contents = concat([contents[..at], number(value), contents[at + 1..]])
      :insert(byte) => contents.insert(at, byte)
      :remove => _ = contents.remove(at)
    }
  }

  try_out(contents)
}

test "contents that are cut short or added to are refused" {
  contents = contents_of(accents.train(["Él el ΟΔ 7."]))
  expect accents.load(forged(contents + [0])) fails :damaged
  for size in 0..contents.size { expect accents.load(forged(contents[..size])) fails :damaged }
}

// This sets no time limit, so it has a limit on steps, which believing any of these would exceed.
test "a huge size, count or place is refused wherever it stands" {
  contents = contents_of(accents.train(["é e"]))
  huge = number(each(1 << 32, 1 << 56))
  for at in 0..contents.size {
    expect accents.load(forged(concat([contents[..at], huge, contents[at + 1..]]))) fails :damaged
  }
}

fn text(value: Str) -> List<u8> { concat([[0], number(value.size), value]) }

// The contents up to the end of one sentence, which is said to have this many entries, and begins
// with a word.
fn opening(entries: u8, key: Str, spelling: Str) -> List<u8> {
  concat([[0, 1, entries, 0, 0], text(key), text(spelling)])
}

test "a word that teaching couldn't build on is refused" {
  one_word: List<u8> = [1, 1, 0, 0]
  expect accents.load(forged(opening(1, "a", "á") + one_word)) succeeds
  expect accents.load(forged(opening(1, "a", "áb") + one_word)) fails :damaged
  expect accents.load(forged(opening(1, "a", "á") + [0, 0])) fails :damaged
}

test "one byte can't stand for another use of a long word" {
  for (size, is_accepted) in [(16, true), (17, false)] {
    saved = forged(opening(2, "a".repeat(size), "á".repeat(size)) + [1, 1, 1, 0, 0])
    if is_accepted {
      expect accents.load(saved) succeeds
    } else {
      expect accents.load(saved) fails :damaged
    }
  }
}

test "a forged count can't outgrow what a later load accepts" {
  // "isi" has a long spelling, so the bytes shrink when teaching has that word counted again.
  shrinking = concat([text("isi"), [1, 0], text("i".repeat(20_000)), [1, 0, 0]])
  count = number(each(1, 2, 3, 4, 20_000))
  try_out(concat([opening(1, "a", "á"), [2, 1, 1, 0, 2], count, [0], shrinking]))
}

// A house spelling's clue has none. If a model could be given one, saving it would panic.
test "the usual spelling is the only clue that's loaded without any text" {
  for kind in 0..=127 {
    saved = forged(concat([opening(1, "a", "á"), [1, 1], [1, u8(kind), 2, 1, 0], [0]]))
    if kind == 0 {
      expect accents.load(saved).rules("a").map(rule => rule.clue) == [:usual]
    } else {
      expect accents.load(saved) fails :damaged
    }
  }
}
