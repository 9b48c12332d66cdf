// Tries texts that are far longer than generated ones, to catch a limit on counts or positions.
//
// A test that sets no time limit has a limit on steps, which work that grows as a square exceeds.
// So the tests that don't set one also check that the work keeps in proportion.

import accents

const times = 70_000

test "every word of a long text is counted and restored, in one sentence or in many" {
  set_time_limit(120s)
  sample = each("está ", "está. ", "está,").repeat(times)
  model = accents.train([sample, "y esta y"])
  expect model.rules("esta").first_where(rule => rule.clue == :usual) is some(usual)
    and (usual.hits, usual.cases) == (times, times + 1)

  restored = model.restore(accents.strip(sample))
  expect restored.text == sample
  expect restored.changes().size == times
}

test "every letter of a long word is learned from and restored" {
  set_time_limit(120s)
  word = "ña".repeat(times)
  restored = accents.train([word]).restore(accents.strip("{word} {word}ña"))
  expect restored.text == "{word} {word}ña"
  expect restored.decisions.last()?.rule.cases == times
}

test "an address may begin with very many dots or brackets" {
  typed = each("(", "..N", "(/").repeat(times) + "/n.n"
  expect accents.train(["ñ"]).restore("{typed} n").text == "{typed} ñ"
}

test "very many slashes may follow very many brackets, and make no path" {
  typed = "⟨".repeat(times) + "a/".repeat(times)
  expect accents.train(["ñ"]).restore("{typed}n").text == "{typed}ñ"
}

test "very many invisible characters may come between a name and its marks" {
  hidden = each("\u{ad}", "\u{200b}").repeat(times)
  typed = "%{hidden}({hidden}n n{hidden}= "
  expect accents.train(["ñ"]).restore("{typed}n").text == "{typed}ñ"
}

// Text from the web may have "Zalgo" letters, each with its own heap of accents.
fn heap(number: Int) -> Text {
  Text.from_chars([0, 1, 2].map(place => Char(u32(0x300 + number / 50.pow(place) % 50))))
}

test "a word may have very many spellings" {
  model = accents.train([List.filled_by(times, number => "ma{heap(number)}s").join(" ")])
  expect model.rules("mas").first_where(rule => rule.clue == :usual)?.cases == times
}

// Returns a different word for each number.
fn name(number: Int) -> Text {
  Text.from_chars([0, 1, 2, 3].map(place => Char(u32(0x62 + number / 20.pow(place) % 20))))
}

// Everything that training keeps a count or a list of.
type Plenty = words | neighbors | spellings | forms_of_a_letter | accents_on_a_letter

fn part_of(plenty: Plenty, number: Int) -> Text {
  match plenty {
    :words => "{name(number)} "
    :neighbors => "{name(number)} á a "
    :spellings => "a{heap(number % 300)}e{heap(number / 300)} "
    :forms_of_a_letter => "a{heap(number)}{name(number)} "
    :accents_on_a_letter => heap(number)
  }
}

test "the work keeps in proportion to the samples, whatever they have plenty of" {
  plenty = each(Plenty.all)
  sample = "a" + List.filled_by(120_000, number => part_of(plenty, number)).join("")
  expect accents.train([sample]).restore(sample, 1.0).text == sample
}

test "so does the work of saving, loading and teaching" {
  plenty = each(Plenty.all)
  sample = "a" + List.filled_by(40_000, number => part_of(plenty, number)).join("")
  var model = accents.load(accents.train([sample]).save())
  model.teach(["á ḅ"])
  expect model.save() == accents.train([sample, "á ḅ"]).save()
}

test "a sentence that brings no new accent is taught without going through the old samples" {
  var model =
    accents.train([List.filled_by(30_000, number => part_of(:neighbors, number)).join("")])
  for number in 0..30_000 { model.teach([part_of(:neighbors, 30_000 + number)]) }
  expect model.rules("a").first_where(rule => rule.clue == :usual)?.cases == 120_000
}

// Searching the list for each word would exceed the limit on steps.
test "every word of a long list is used, in many entries or in one" {
  words = List.filled_by(times, number => "ñ{name(number)}")
  prose = words.join(" ")
  list: List<Text> = if each(true, false) { words } else { [prose] }
  restored = accents.train([]).restore(accents.strip(prose), house_spellings: list)
  expect restored.text == prose
  expect restored.changes().size == times
}
