// Tries names in placeholders and markup, which an accent would break.

import accents { Model, Restored }
import unicode
import ./helpers { all_runs }

fn trained() -> Model { accents.train(["número à entrée"]) }

test "a placeholder stays as typed, even if its name is listed" {
  typed = `{numero} ${numero} $numero %(numero)s &numero; numero=3`
  list: List<Text> = each([], ["número"])
  expect trained().restore(typed, house_spellings: list) == Restored { text: typed, decisions: [] }
}

test "a tag stays as typed, and the word inside it is restored" {
  restored = trained().restore(`<a href="x">numero</a>`)
  expect restored.text == `<a href="x">número</a>`
  expect restored.decisions.map(decision => (decision.start, decision.end)) == [(12, 18)]
}

test "a word in brackets that aren't markup is restored" {
  restored = trained().restore("<Entree> <<numero>> (numero)")
  expect restored.text == "<Entrée> <<número>> (número)"
  expect restored.changes().size == 3
}

test "a placeholder in a sample teaches no spelling" {
  expect accents.train([`{número}`]).restore("numero") == Restored { text: "numero", decisions: [] }
}

// A run of text is made of these. There's one for each kind of character that the rule tells apart.
table Piece | text: Str | accented: Str {
  small     | "n"       | "ñ"
  capital   | "N"       | "Ñ"
  brace     | `{`       | `{`
  percent   | "%"       | "%"
  bracket   | "("       | "("
  equals    | "="       | "="
  angle     | "<"       | "<"
  slash     | "/"       | "/"
  invisible | "\u{ad}"  | "\u{ad}"
}

fn Piece.is_letter(self) -> Bool { self is :small | :capital }

// A word, by its positions among the visible pieces.
data Word { start: Int, end: Int }

fn words_in(seen: [Piece]) -> List<Word> {
  var words = List<Word>()
  for at, piece in seen {
    if not piece.is_letter() { continue }
    if words.last()?.end != at { words.push(Word { start: at, end: at }) }
    words[words.size - 1].end += 1
  }

  words
}

fn is_name(seen: [Piece], word: Word) -> Bool {
  before = seen[..word.start]
  is_tag = (before is [.., :angle] | [.., :angle, :slash]) and before is not [.., :angle, :angle]
  before is [.., :brace] | [.., :percent, :bracket]
    or seen.get(word.end) == :equals
    or (is_tag and seen[word.start] == :small)
}

// `model` gives a tilde to every n that it may touch. The dash keeps a path from starting the run.
fn expect_only_names_kept(model: Model, run: [Piece]) {
  seen = run.filter(piece => piece != :invisible)
  words = words_in(seen)
  is_address = words.any(word => seen[..word.start] is [.., :bracket | :equals, :slash])
  prose = words.filter(word => not is_address and not is_name(seen, word))

  var typed = "-", sample = "-", expected = "-", at = 0
  for piece in run {
    typed.add(piece.text)
    sample.add(piece.accented)
    is_prose = prose.any(word => word.start <= at < word.end)
    expected.add(if is_prose { piece.accented } else { piece.text })
    if piece != :invisible { at += 1 }
  }

  expect model.restore(typed).text == expected

  // In a sample or a list, a spelling comes from each of the other words, and from no name.
  cases = prose.count(word => word.end - word.start == 1)
  learned = accents.train([sample])
  expect learned.rules("n").sum(rule => rule.cases) == cases
  expect learned.restore("nnnnnnnn").changes().is_empty() == prose.is_empty()
  expect model.restore("n", 1.0, [sample]).text == if cases > 0 { "ñ" } else { "n" }
}

test "in every short run of text, the names are left alone and the other words aren't" {
  set_time_limit(120s)
  model = accents.train(["ñ"])

  // The invisible piece makes these cover the shorter runs too.
  for run in all_runs(Piece.all, 5) { expect_only_names_kept(model, run) }
}

test "the same goes for longer runs of text" (run: List<Piece>) {
  expect_only_names_kept(accents.train(["ñ"]), run)
}

test "no other mark beside a word makes a name of it" {
  model = accents.train(["ñ"])
  for code in 0..0x3000 {
    c = Char(u32(code))

    // These make an address, or a word with an underscore.
    if not unicode.is_punctuation_or_symbol(c) or c is '@' | '\\' | '_' { continue }
    expect model.restore("x{c}N").text.ends_with("N") == (c is '{' | '$' | '&')
    expect model.restore("n{c}").text.starts_with("n") == (c == '=')
  }
}

test "a tag may begin with a small letter of any script, accented or not" {
  expect accents.train(["ñ"]).restore("<én> <e\u{301}n> <яn> <Én> <Яn> <한n>").text
    == "<én> <e\u{301}n> <яn> <Éñ> <Яñ> <한ñ>"
}

test "a zero-width space doesn't hide markup, but ends a name" {
  expect accents.train(["ñ"]).restore("$\u{200b}n\u{200b}n n\u{200b}n\u{200b}=").text
    == "$\u{200b}n\u{200b}ñ ñ\u{200b}n\u{200b}="
}
