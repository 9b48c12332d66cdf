// Tries Greek words: those in capitals, which are written without their accents, those that end in
// sigma, and those that already have their accent.

import accents { Capitals, Restored }
import unicode
import ./helpers { all_letters }

test "a Greek word in capitals stays as typed, and teaches no spelling" {
  model = accents.train(["ΚΟΣΜΟΣ ΚΟΣΜΟΣ κόσμος ή"])
  expect model.ambiguous_words().is_empty()

  restored = model.restore("ΚΟΣΜΟΣ Κοσμος κοσμος Η ΚΟΣΜΟΙ ΚΌΣΜΟΣ")
  expect restored.text == "ΚΟΣΜΟΣ Κόσμος κόσμος Ή ΚΟΣΜΟΙ ΚΌΣΜΟΣ"
  expect restored.decisions.size == 3
  for decision in restored.decisions {
    expect decision.outcome == :changed
    expect (decision.rule.clue, decision.rule.hits, decision.rule.cases) == (:usual, 1, 1)
  }
}

test "it's still a neighbor in another word's clues" {
  model = accents.train(["ΝΑΙ ή όχι. η μέρα. η ώρα."])
  seen = model.restore("ΝΑΙ η")
  expect seen.text == "ΝΑΙ ή"
  expect seen.decisions.map(decision => decision.rule.clue) == [:previous_word("ναι")]

  unseen = model.restore("ΚΑΙ η")
  expect unseen.text == "ΚΑΙ ή"
  expect unseen.decisions.map(decision => decision.rule.clue) == [:previous_ending("ι")]
  expect model.rules("ναι").is_empty()
}

test "it doesn't get a missing diaeresis either" {
  expect accents.train(["προϊόν"]).restore("ΠΡΟΙΟΝ") == Restored { text: "ΠΡΟΙΟΝ", decisions: [] }
}

// Whether Unicode takes this apart into one of the 24 capitals and any accents.
fn is_greek_capital(c: Char) -> Bool {
  parts = unicode.nfd("{c}").char_list()
  is_ohm_sign = c == '\u{2126}'
  "ΑΒΓΔΕΖΗΘΙΚΛΜΝΞΟΠΡΣΤΥΦΧΨΩ".contains("{parts[0]}") and not is_ohm_sign
}

test "every Greek capital, and no other letter, makes a word that's left alone" {
  set_time_limit(120s)
  model = accents.train(["ά"], each(Capitals.all))
  for c in all_letters() {
    if is_greek_capital(c) {
      typed = "Α{c} {c}Α\u{ad} Α\u{ad}{unicode.nfd("{c}")}Α"
      expect model.restore(typed, 0.0) == Restored { text: typed, decisions: [] }
      expect accents.train([typed, "ΆΆ{c}"]).restore("α α{c}", 0.0).decisions.is_empty()
    } else if is_stressed("{c}") {
      // Letter clues don't apply to a word that has its tonos, but a list still does.
      expect model.restore("Α{c}", house_spellings: ["ά{c}"]).text.starts_with("Ά")
      expect model.restore("{c}Α", house_spellings: ["{c}ά"]).text.ends_with("Ά")
    } else {
      expect model.restore("Α{c}").text.starts_with("Ά")
      expect model.restore("{c}Α").text.ends_with("Ά")
    }
  }
}

test "a single capital is one letter, whatever accents or invisible characters follow it" {
  sample = each("Ή", "Η\u{301}", "Η\u{ad}\u{301}\u{ad}")
  expect accents.train([sample]).restore("Η Η\u{ad} η").text == "Ή Ή\u{ad} ή"
}

test "a Greek word that ends in sigma is the same word in capitals" {
  model = accents.train(["ο κόσμος", "ουρανός καιρός"])
  expect model.rules("ΚΟΣΜΟΣ") == model.rules("κοσμος")

  // These have one small letter, or they would be left alone.
  expect model.restore("κΟΣΜΟΣ").text == "κΌΣΜΟΣ"
  expect accents.train(["κΌΣΜΟΣ"]).rules("κοσμος").map(rule => rule.spelling) == ["κόσμος"]
  expect accents.train(["καιρός ο"]).restore("λΑΟΣ").changes().map(change => change.rule.clue)
    == [:letters("", "ς")]
}

test "an unseen word that has its tonos stays as typed, and isn't reported" {
  typed = each("διδάσκω", "διδα\u{301}σκω")
  expect accents.train(["δίνω"]).restore(typed) == Restored { text: typed, decisions: [] }
}

test "a grave isn't a tonos, so its word is reported when the threshold holds a letter back" {
  typed = "διδάσκω διδ\u{1f70}σκω"
  restored = accents.train(["δίνω"]).restore(typed, 1.0)
  expect restored.text == typed
  expect restored.decisions is [only]
    and (only.start, only.end, only.outcome) == (17, 19, :too_weak)
    and (only.rule.spelling, only.rule.hits, only.rule.cases) == ("ί", 1, 1)
}

test "an unseen word without a tonos is decided by its letters" {
  restored = accents.train(["δίνω"]).restore("διδασκω")
  expect restored.text == "δίδασκω"
  expect restored.changes().map(change => (change.start, change.end)) == [(2, 4)]
  expect accents.train(["día"]).restore("médico").text == "médíco"
}

test "a known or a listed word may gain a second tonos" {
  expect accents.train(["πρόσωπό"]).restore("πρόσωπο").text == "πρόσωπό"
  expect accents.train([]).restore("πρόσωπο", house_spellings: ["πρόσωπό"]).text == "πρόσωπό"
}

// Whether Unicode takes this letter apart into a Greek vowel and accents that include an acute.
fn is_stressed(letter: Str) -> Bool {
  parts = unicode.nfd(letter).char_list()
  "αεηιουωΑΕΗΙΟΥΩ".contains("{parts[0]}") and parts.has('\u{301}')
}

// `model` gives every n of an unseen word a tilde.
fn expect_kept_if_stressed(model: accents.Model, letter: Str) {
  for typed in ["n{letter}", "{letter}n"] {
    restored = model.restore(typed)
    if is_stressed(letter) {
      expect restored == Restored { text: typed, decisions: [] }
    } else {
      expect restored.text == typed.replace("n", "ñ")
    }
  }
}

test "a Greek vowel with an acute, and no other letter, keeps letter clues from its word" {
  set_time_limit(120s)
  model = accents.train(["ñ"])
  for c in all_letters() {
    if Int(c) < 0x80 or unicode.is_default_ignorable(c) { continue }

    expect_kept_if_stressed(model, "{c}")
    expect_kept_if_stressed(model, "{c}\u{301}")
  }
}

test "the acute may be written in any way, among other accents and invisible characters" {
  model = accents.train(["ñ"], each(Capitals.all))
  (vowel, between) = (each("ι", "Υ", "ἀ"), each("", "\u{308}", "\u{ad}"))
  for code in 0x300..=0x36f {
    expect_kept_if_stressed(model, "{vowel}{between}{Char(u32(code))}")
  }
}

test "an acute on another letter of the word doesn't count for its Greek vowel" {
  expect accents.train(["ñ"]).restore("nαé nαλ\u{301}").text == "ñαé ñαλ\u{301}"
}
