// Helpers that several files of tests use. None of them knows a rule of the package.

import accents { Outcome, Restored, Rule }
import unicode

// Returns each decision as it's printed.
pub fn explained(restored: Restored) -> List<Text> {
  restored.decisions.map(decision => "{decision}")
}

// Returns each decision without its place and its text.
pub fn reasons(restored: Restored) -> List<(Outcome, Rule)> {
  restored.decisions.map(decision => (decision.outcome, decision.rule))
}

// Expects the reported changes, and nothing else, to turn the typed text into the restored one.
pub fn expect_changes_replay(typed: Str, restored: Restored) {
  var replayed = copy typed
  for change in reverse restored.changes() {
    expect typed[change.start..change.end] == change.typed and change.written != change.typed
    replayed.replace_range(change.start, change.end, change.written)
  }

  expect replayed == restored.text
}

// Returns every character of Unicode, assigned or not. A test that uses it needs a time limit.
pub fn all_chars() -> List<Char> {
  List.filled_by(0x11_0000, code => Char.of(u32(code))).filter_map(c => c)
}

pub fn all_letters() -> List<Char> { all_chars().filter(unicode.is_letter) }

// Returns every way of putting this many of the choices in a row, with repeats.
pub fn all_runs<T: Copy>(choices: [T], size: Size) -> List<List<T>> {
  List.filled_by(choices.size.pow(size), number => {
    List.filled_by(size, at => choices[number / choices.size.pow(at) % choices.size])
  })
}

test "the helpers that list cases leave none out" {
  set_time_limit(120s)
  expect all_runs([0, 1], 2) == [[0, 0], [1, 0], [0, 1], [1, 1]]

  // Only the surrogates aren't characters.
  expect all_chars().size == 0x11_0000 - 0x800
}
