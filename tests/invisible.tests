// Tries text with characters that a reader can't see, such as soft hyphens and byte order marks.

import accents

test "a soft hyphen doesn't split a typed word" {
  model = accents.train(["La estación está aquí."])
  expect model.restore("La esta\u{ad}cion").text == "La esta\u{ad}ción"
  expect model.restore("La naci\u{ad}o\u{ad}n").text == "La naci\u{ad}ó\u{ad}n"
}

test "a soft hyphen doesn't split a word in a sample" {
  model = accents.train(["la mé\u{ad}dica"])
  expect model.rules("medica").map(rule => rule.spelling) == ["médica"]
  expect model.rules("me").is_empty()
}

test "a byte order mark doesn't hide the start of the first sentence" {
  model = accents.train(["Él canta. Veo el pan y el sol y el mar."])
  expect model.restore("\u{feff}El vive").text == "\u{feff}Él vive"
}
