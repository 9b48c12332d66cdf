// Tries web and e-mail addresses, domains, file names and paths, which an accent would break.

import accents { Model, Restored }
import ./helpers { all_runs }

fn spanish() -> Model {
  accents.train(["El camión llegó. Él oyó la canción y la música."])
}

test "a domain, a file name or a path stays as typed" {
  typed = "camion.es cancion.mp3 (/musica/cancion) ~/musica ../musica .cancion"
  expect spanish().restore(typed) == Restored { text: typed, decisions: [] }
}

test "an e-mail address stays as typed" {
  expect accents.train(["niño camión"]).restore("Nino nino@camion.es").text == "Niño nino@camion.es"
}

test "an address is left alone whatever its case" {
  address = each("www.camion.es", "Www.camion.es", "WWW.CAMION.ES", "HTTP://CAMION.ES")
  expect spanish().restore("{address} camion").text == "{address} camión"
}

test "other words beside a dot or a slash are restored" {
  expect spanish().restore("llego.Cancion cancion/musica llego...cancion / camion CANCION.MP3").text
    == "llegó.Canción canción/música llegó...canción / camión CANCIÓN.MP3"
}

test "a file name is an address in a clue, and may end a sentence" {
  model = accents.train(["Mira ana@x.es él. El perro, el gato, el sol."])
  within = model.restore("Ve notas.txt el")
  expect within.text == "Ve notas.txt él"
  expect within.changes().map(change => change.rule.clue) == [:previous_word("<address>")]

  after = model.restore("Ve notas.txt. El")
  expect after.text == "Ve notas.txt. El"
  expect after.decisions.map(decision => (decision.outcome, decision.rule.clue))
    == [(:confirmed, :previous_word("<start>"))]
}

test "a sentence that ends in an address stops before any bracket or quote" {
  closer = each("}", ">", "›")
  learned = accents.train(["ana@x.es.{closer} Él ve el pan"]).rules("el").map(rule => rule.clue)
  expect not learned.has(:previous_word("<address>"))
}

test "a file name or a path in a sample teaches no spelling" {
  model = accents.train(["La canción está en cancion.mp3, en ~/musica."])
  expect model.rules("cancion").map(rule => rule.spelling) == ["canción"]
  expect model.rules("musica").is_empty()
}

test "a path stays as typed wherever it starts in its run of text, and so does inline data" {
  typed = each(
    "../../musica/cancion",
    `C:\musica\cancion`,
    "/2024/cancion",
    `href="/musica"`,
    "[x](/musica)",
    "`/musica`",
    "data:text/plain;base64,x/cancion",
  )

  expect accents.train(["música canción"]).restore(typed) == Restored { text: typed, decisions: [] }
}

test "a slash between two words doesn't make a path" {
  restored = accents.train(["música canción"]).restore("musica/cancion (cancion) cancion.7z")
  expect restored.text == "música/canción (canción) canción.7z"
  expect restored.changes().size == 4
}

test "a brace or an angle bracket comes before a path only at the start of its run of text" {
  restored =
    accents.train(["música"]).restore(`{/Musica} </Musica> x{/Musica} x</Musica> x</musica>`)
  expect restored.text == `{/Musica} </Musica> x{/Música} x</Música> x</musica>`
  expect restored.decisions.map(decision => (decision.start, decision.end)) == [(23, 29), (34, 40)]
}

test "a path that starts inside its run of text teaches no spelling, and isn't saved" {
  model = accents.train(["Mira ../../música/canción hoy."])
  expect model.restore("musica cancion") == Restored { text: "musica cancion", decisions: [] }
  expect model.save() == accents.train([`Mira C:\otra hoy.`]).save()
}

// A run of text is made of these. There's one for each kind of character that the rule tells apart.
table Piece  | text: Str  | is_letter: Bool {
  small      | "n"        | true
  capital    | "N"        | true
  accented   | "ñ"        | true
  decomposed | "n\u{303}" | true
  digit      | "7"        | false
  dot        | "."        | false
  slash      | "/"        | false
  backslash  | `\`        | false
  tilde      | "~"        | false
  opener     | "("        | false
  angle      | "⟨"        | false
  closer     | ")"        | false
  invisible  | "\u{ad}"   | false
}

fn is_address(run: [Piece]) -> Bool {
  seen = run.filter(piece => piece != :invisible)
  for at, piece in seen {
    (mark, lead) = (seen.get(at - 1), seen.get(at - 2))
    if piece == :small and mark == :dot and lead != :dot { return true }
    if not piece.is_letter and piece != :digit { continue }
    if mark == :backslash { return true }
    if mark == :slash and lead is none | some(:dot | :tilde | :opener) { return true }
  }

  start = seen.find_where(piece => piece is not :opener | :angle) else return false
  letter = seen.find_where(piece => piece.is_letter) else return false
  seen[start..letter] is [:slash] | [:tilde, :slash] | [:dot, :slash] | [:dot, :dot, :slash]
}

// Outside an address or a word with a digit, `model` gives every n a tilde.
fn expect_kept_if_address(model: Model, run: [Piece]) {
  text = run.map(piece => piece.text).join("")
  restored = model.restore("n {text}\nn")
  if is_address(run) {
    expect restored.text == "ñ {text}\nñ"
    expect restored.decisions.size == 2

    // A sample learns and saves just what it would from an e-mail address, with any stop that ends
    // it.
    last = run.find_last_where(piece => piece is not :dot | :closer | :invisible)
      else panic("an address has a letter or a digit")
    ending = run[last + 1..].map(piece => piece.text).join("")
    (learned, expected) = (accents.train(["ñ {text} n"]), accents.train(["ñ a@b{ending} n"]))
    expect learned.rules("n") == expected.rules("n")
    expect learned.save() == expected.save()
  } else if not run.has(:digit) {
    accented = run.map(piece => match piece {
      :small => "ñ"
      :capital => "Ñ"
      else => piece.text
    })

    expect restored.text == "ñ {accented.join("")}\nñ"
  }
}

test "every short run of text is left alone if it's an address, and restored if it isn't" {
  set_time_limit(120s)
  model = accents.train(["ñ"])

  // The invisible piece makes these cover the shorter runs too.
  for run in all_runs(Piece.all, 5) { expect_kept_if_address(model, run) }
}

test "the same goes for longer runs of text" (run: List<Piece>) {
  expect_kept_if_address(accents.train(["ñ"]), run)
}
