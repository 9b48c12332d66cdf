// Tries the rules in NOTES.md that say which of two equally strong clues decides.

import accents { Clue }

fn deciding_clue(accented: Str, bare: Str, typed: Str) -> Clue {
  changes = accents.train([copy accented, copy bare]).restore(typed).changes()
  expect changes == accents.train([copy bare, copy accented]).restore(typed).changes()
  expect changes.size == 1
  changes[0].rule.clue
}

// Each sample has the word once, so every clue that's in only one of them is equally strong. In
// each row, the typed text shares one clue with the first sample and a rival with the second.
test deciding_clue {
  "b está c", "d esta f", "b esta f"     => :previous_word("b")
  "b está c", "dg esta f", "hg esta c"   => :next_word("c")
  "bg está c", "d esta fk", "hg esta mk" => :previous_ending("g")
  "bcd está f", "g esta h", "kcd esta m" => :previous_ending("d")
  "f está bcd", "g esta h", "m esta kcd" => :next_ending("d")
}

test "the two words before beat the two words after" {
  // Both samples have the same neighbors, so only the words beyond those tell them apart.
  expect deciding_clue("b c está d f", "g c esta d h", "b c esta d h") == :previous_words("b", "c")
}

test "a clue that was seen as often with two spellings is for the first by code point" {
  samples = each(["ésta", "está", "esta"], ["esta", "está", "ésta"]).map(sample => copy sample)
  expect accents.train(samples).restore("esta", 0.0).text == "esta"
  expect accents.train(samples.filter(sample => sample != "esta")).restore("esta", 0.0).text
    == "está"
}

test "the first spelling by code point may be the accented one" {
  expect accents.train(["Η μέρα. Ή όχι."]).restore("Η ζωη", 0.5).text.starts_with("Ή")
}

test "the narrower window of letters decides, and then the one that reaches less far back" {
  expect deciding_clue("bcád", "fgah", "bcak") == :letters("c", "")
  expect deciding_clue("bác", "daf", "dac") == :letters("", "c")
}

test "clues with different counts may be equally strong" {
  // 34 out of 37 and 1 out of 1 both have a strength of exactly 11/12.
  accented = "b está c. ".repeat(34) + "b esta c. ".repeat(3)
  bare = "d esta f. " + "k esta m. ".repeat(30)
  expect deciding_clue(accented, bare, "b esta f") == :previous_word("b")
}
