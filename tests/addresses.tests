// Tries domains, file names and paths, which an accent would break.

import accents { Model, Restored }

fn spanish() -> Model {
  accents.train(["El camión llegó. Él oyó la canción y la música."])
}

test "a domain, a file name or a path stays as typed" {
  typed = "camion.es cancion.mp3 (/musica/cancion) ~/musica ../musica .cancion"
  expect spanish().restore(typed) == Restored { text: typed, decisions: [] }
}

test "other words beside a dot or a slash are restored" {
  expect spanish().restore("llego.Cancion cancion/musica llego...cancion / camion CANCION.MP3").text
    == "llegó.Canción canción/música llegó...canción / camión CANCIÓN.MP3"
}

test "a file name is an address in a clue, and may end a sentence" {
  model = accents.train(["Mira ana@x.es él. El perro, el gato, el sol."])
  within = model.restore("Ve notas.txt el")
  expect within.text == "Ve notas.txt él"
  expect within.changes().map(change => change.rule.clue) == [:previous_word("<address>")]

  after = model.restore("Ve notas.txt. El")
  expect after.text == "Ve notas.txt. El"
  expect after.decisions.map(decision => (decision.outcome, decision.rule.clue))
    == [(:confirmed, :previous_word("<start>"))]
}

test "a file name or a path in a sample teaches no spelling" {
  model = accents.train(["La canción está en cancion.mp3, en ~/musica."])
  expect model.rules("cancion").map(rule => rule.spelling) == ["canción"]
  expect model.rules("musica").is_empty()
}
