// Tries saving a model and loading it.

import accents { Model }
import crc

fn spanish() -> Model {
  accents.train([
    "Esta casa es grande. Me gusta esta casa. El niño está en la estación.",
    "Ana está en el camión, y canta una canción.",
  ])
}

test "a loaded model answers as the saved one did, and saves to the same bytes" {
  saved = spanish().save()
  model = accents.load(saved)
  typed = "El nino esta en esta casa, en su habitacion."
  restored = model.restore(typed)
  expect restored == spanish().restore(typed)
  expect restored.text == "El niño está en esta casa, en su habitación."
  expect restored.decisions.size == 4

  last = restored.decisions[3]
  expect (last.start, last.end, last.typed, last.written) == (41, 42, "o", "ó")
  expect (last.rule.clue, last.rule.hits, last.rule.cases) == (:letters("", "n"), 3, 3)
  expect model.ambiguous_words() == ["esta"]
  expect model.save() == saved
}

test "swapping an address and a number changes no byte" {
  saved = accents.train(["Mira ana@x.es él. El 12 de mayo. El sol."]).save()
  expect saved == accents.train(["Mira www.otro.example él. El 3456 de mayo. El sol."]).save()

  restored = accents.load(saved).restore("Ve notas.txt el")
  expect restored.text == "Ve notas.txt él"
  expect restored.changes().map(change => change.rule.clue) == [:previous_word("<address>")]
}

const addresses = [
  "ana@x.es",
  "WWW.SECRETO.ES",
  "https://secreto/él?a=1",
  "(camión.secreto)",
  "~/secreto/más",
  "él.secre\u{ad}to",
]

const numbers = ["7", "987654321", "3secreto", "1_él", "٤٢"]

test "the bytes are the same whichever address or number a sample has, wherever it is" {
  (before, after) = each(("", ""), ("el ", " él"), ("él el ", ". El"), ("él el. ", "?) el"))
  secrets = each(addresses[..], numbers[..])
  all = secrets.map(secret => accents.train(["{before}{secret}{after}", "él"]).save())
  for saved in all { expect saved == all[0] }
}

test "a number stops at a hyphen, so what follows it is saved" {
  saved = accents.train(["4F7K-QWER"]).save()
  expect saved.contains("qwer") and not saved.contains("4f7k")
}

test "no bytes, and an ordinary text, aren't a saved model" {
  expect accents.load([]) fails :not_a_model
  expect accents.load("El niño está en la estación.") fails :not_a_model
}

test "a saved model is refused if it's cut short or added to" {
  saved = spanish().save()
  expect accents.load(saved + [0]) fails :damaged
  for size in 0..8 { expect accents.load(saved[..size]) fails :not_a_model }
  for size in 8..saved.size { expect accents.load(saved[..size]) fails :damaged }
}

test "a saved model is refused if any one byte is changed" {
  set_time_limit(120s)
  var saved = spanish().save()
  for at in 0..saved.size {
    original = saved[at]
    for flipped in 1..=255 {
      saved[at] = original ^ u8(flipped)
      if at < 8 {
        expect accents.load(saved) fails :not_a_model
      } else if at < 12 and saved[at] != 0 {
        expect accents.load(saved) fails :newer_format
      } else {
        expect accents.load(saved) fails :damaged
      }
    }

    saved[at] = original
  }
}

test "a saved model whose version is raised by one is in a newer format" {
  var saved = spanish().save()
  saved.store_le32(8, saved.load_le32(8) + 1)
  saved.store_le32(saved.size - 4, crc.crc32(0, saved[..saved.size - 4]))
  expect accents.load(saved) fails :newer_format
}
