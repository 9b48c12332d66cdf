// Lemmas about text that only gains accents.

part of letters

pub proof fn gains_nothing(text: [Int]) {
  claim gains(text, text)

  if text.size > 0 { gains_nothing(text[..text.size - 1]) }
}

proof fn gains_join(typed: [Int], written: [Int], more_typed: [Int], more_written: [Int]) {
  require gains(typed, written), gains(more_typed, more_written)
  claim gains(typed + more_typed, written + more_written)

  if more_written.last() is some(last) {
    before = more_written[..more_written.size - 1]
    if is_accent_code(last) and gains(more_typed, before) {
      gains_join(typed, written, more_typed, before)
    } else {
      rest = more_typed[..more_typed.size - 1]
      gains_join(typed, written, rest, before)
    }
  }
}

pub proof fn gains_in_turn(typed: [u8], written: [u8], more_typed: [u8], more_written: [u8]) {
  require is_utf8(typed), is_utf8(written)
  require only_gains_accents(typed, written), only_gains_accents(more_typed, more_written)
  claim only_gains_accents(typed + more_typed, written + more_written)

  gains_join(
    utf8_chars(typed),
    utf8_chars(written),
    utf8_chars(more_typed),
    utf8_chars(more_written),
  )
}

proof fn gains_strip_away(typed: [Int], written: [Int]) {
  require gains(typed, written)
  claim stripped(typed) == stripped(written)

  if written.last() is some(last) {
    before = written[..written.size - 1]
    if is_accent_code(last) and gains(typed, before) {
      gains_strip_away(typed, before)
    } else {
      gains_strip_away(typed[..typed.size - 1], before)
    }
  }
}

pub proof fn strips_the_same(typed: Str, written: Str) {
  require only_gains_accents(typed, written)
  claim strip(written) == strip(typed)

  gains_strip_away(utf8_chars(typed), utf8_chars(written))
  unicode.utf8_round_trips_text(strip(typed))
  unicode.utf8_round_trips_text(strip(written))
}

proof fn ascii_has_no_accents(text: [Int]) {
  claim if text.all(code => code < 128) { stripped(text) == text }

  if text.size > 0 { ascii_has_no_accents(text[..text.size - 1]) }
}
