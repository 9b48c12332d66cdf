// Tries Roman numerals, which have no accents or dots in any language.

import accents { Capitals, Clue, Restored }
import unicode
import ./helpers { all_runs }

test "a numeral gains no dot with Turkish capitals, though a word does" {
  restored = accents.train(["iki bir"], capitals: :turkish).restore("II. Mehmet, XIX. IKI")
  expect restored.text == "II. Mehmet, XIX. İKİ"
  expect restored.decisions.map(decision => (decision.start, decision.end)) == [(17, 20)]
}

test "a numeral stays as typed, and teaches no spelling" {
  model = accents.train(["VI ví"])
  expect model.ambiguous_words().is_empty()

  restored = model.restore("XVI. VI Vi vi")
  expect restored.text == "XVI. VI Ví ví"
  expect restored.decisions.size == 2
  for decision in restored.decisions {
    expect decision.outcome == :changed
    expect (decision.rule.clue, decision.rule.hits, decision.rule.cases) == (:usual, 1, 1)
  }
}

test "the list doesn't reach a numeral" {
  expect accents.train(["VI ví"]).restore("VI", house_spellings: ["ví"])
    == Restored { text: "VI", decisions: [] }
}

fn is_numeral(word: Str) -> Bool {
  seen = word.replace("\u{ad}", "")
  seen.size >= 2 and seen.chars.all(c => c is 'I' | 'V' | 'X')
}

// Each of these is a numeral's letter, or only just isn't one.
const letters = ["I", "V", "X", "L", "i", "x", "İ", "Í", "I\u{301}", "Ι", "I\u{ad}"]

test "every short word is left alone if it's a numeral, and is learned and listed if it isn't" {
  capitals = each(Capitals.all)
  model = accents.train(["í ṽ ẍ"], capitals)
  for size in 1..=3 {
    for run in all_runs(letters, size) {
      word = run.join("")

      // The other two are Greek words in capitals.
      is_left_alone = is_numeral(word) or word is "ΙΙ" | "ΙΙΙ"
      expect accents.train([word], capitals).rules(word).is_empty() == is_left_alone

      small = unicode.lower_simple(accents.strip(word))
      expect model.restore(small, 1.0, [word]).decisions.all(made => made.outcome == :too_weak)
        == is_left_alone

      if is_numeral(word) {
        list: List<Text> = [small.replace("i", "í")]
        expect model.restore(word, 0.0) == Restored { text: word, decisions: [] }
        expect model.restore(word, 0.0, list) == Restored { text: word, decisions: [] }
      }
    }
  }
}

test "a numeral is still a neighbor in another word's clues, by itself and by its ending" {
  model = accents.train(["XVI él. el sol. el mar."])
  expect model.restore("XVI el").changes().map(change => change.rule.clue)
    == [:previous_word("xvi")]
  expect model.restore("II el").changes().map(change => change.rule.clue) == [:previous_ending("i")]
}

test "a word with an L, C, D or M isn't a numeral" {
  restored = accents.train(["mí dividí ví cí"]).restore("MI DIVIDI VI CI")
  expect restored.text == "MÍ DIVIDÍ VI CÍ"
  expect restored.decisions.map(decision => (decision.start, decision.end, decision.outcome))
    == [(0, 2, :changed), (3, 9, :changed), (13, 15, :changed)]
  expect accents.train(["lí"]).restore("LI").text == "LÍ"
}

test "a numeral that's a name in markup is a neighbor by itself, but not by its ending" {
  model = accents.train(["XVI él. el sol. el mar."])
  for (typed, written, clue) in [
    ("$XVI el", "$XVI él", Clue.previous_word("xvi")),
    ("II el", "II él", Clue.previous_ending("i")),
  ] {
    restored = model.restore(typed)
    expect restored.text == written
    expect restored.decisions.map(decision => decision.rule.clue) == [clue]
  }

  stays = model.restore("$II el")
  expect stays.text == "$II el"
  expect stays.decisions is [only]
    and only.outcome == :too_weak
    and (only.rule.clue, only.rule.spelling, only.rule.hits, only.rule.cases)
      == (:usual, "el", 2, 3)
}
