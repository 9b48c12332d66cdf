// Says how a word is spelled, and whether typed text fits a spelling. Words are spelled alike if
// `spelling_of` gives them the same text, apart from one allowance for older models, at the end.

import unicode
import ./letters { Capitals, bare_char, has_dotless, is_accent, split, visible }

// Returns the word in the form that spellings are learned and compared in. That's what's visible of
// it, in lower case and with its accents composed.
pub fn spelling_of(word: Str, capitals: Capitals) -> Text {
  if word.bytes.is_ascii() and not has_dotless(word, capitals) { return word.lower_ascii() }

  seen = visible(word)
  parts = split(seen)
  var spelled = ""
  for at, letter in parts {
    if bare_char(letter) is some(c) {
      is_final_sigma = c == 'Σ' and 0 < at and at == parts.size - 1
      small = if capitals.is_dotless(c) { 'ı' } else { unicode.lower_char(c) }
      spelled.push_char(if is_final_sigma { 'ς' } else { small })
    } else {
      spelled.add(spelling_of_accented(letter))
    }
  }

  spelled
}

// Does the same for one letter that has an accent, and no invisible characters.
fn spelling_of_accented(letter: Str) -> Text {
  if has_second_dot(letter) { return "i" }

  // It's composed twice, since İ and ǰ each have a composed form in only one case.
  composed = unicode.nfc(unicode.lower_simple(unicode.nfc(letter)))

  // Composing takes a few characters apart, such as U+0958, and one letter has to stay one.
  var marks = composed[..]
  _ = marks.next_char()
  if marks.chars.all(c => is_accent(c)) { composed } else { unicode.lower_simple(letter) }
}

// Some tools write İ in lower case as an i and a combining dot, though an i has its dot already.
// The other two are that letter with İ, composed or not, for its capital.
fn has_second_dot(letter: Str) -> Bool { letter is "i\u{307}" | "İ\u{307}" | "I\u{307}\u{307}" }

// Whether the whole word is typed in this spelling.
pub fn is_spelled(typed: Str, wanted: Str, capitals: Capitals) -> Bool {
  spelling_of(typed, capitals) == wanted or matches_older_word(typed, wanted, capitals)
}

// Whether the letters that were typed with accents are as this spelling has them.
pub fn agrees(typed: Str, wanted: Str) -> Bool {
  if typed.bytes.is_ascii() { return true }

  wanted_letters = split(wanted)
  for at, letter in split(typed) {
    if bare_char(letter) is not none { continue }
    wanted_letter = wanted_letters.get(at) else return false
    seen = visible(letter)
    is_same =
      spelling_of_accented(seen) == wanted_letter or matches_older_letter(seen, wanted_letter)
    if not is_same { return false }
  }

  true
}

// Earlier releases learned a second dot as an accent, so a model that they saved may have spellings
// that keep it. These two let text that's typed with the same dots still match those.

const older_dotted_i = "i\u{307}"

fn matches_older_letter(typed: Str, wanted: Str) -> Bool {
  wanted == older_dotted_i and has_second_dot(typed)
}

fn matches_older_word(typed: Str, wanted: Str, capitals: Capitals) -> Bool {
  if typed.bytes.is_ascii() or not typed.contains("\u{307}") { return false }

  (seen, spelled) = (visible(typed), spelling_of(typed, capitals))
  var older = split(spelled)
  for at, letter in split(seen) {
    if has_second_dot(letter) { older[at] = older_dotted_i }
  }

  older.join("") == wanted
}
