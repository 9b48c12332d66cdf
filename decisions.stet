// Holds a deciding clue to the caller's threshold, and writes the outcome into the text.

import ./letters { Capitals }
import ./ranking { Rule, Strength }
import ./rulings { Ruling }

// `confirmed` means that the clue is for what was typed. `too_weak` means that it's below the
// threshold, whatever it's for.
pub type Outcome = changed | confirmed | too_weak

// How one word was settled, or one letter of a word that wasn't in the samples. `start` and `end`
// are its byte offsets in the input.
pub data Decision {
  start: Size,
  end: Size,
  typed: Text,
  written: Text,
  rule: Rule,
  outcome: Outcome,
}

pub Decision is Shown {
  fn text(self) -> Text {
    reason = "{@rule.clue}, strength {@rule.strength.to_fixed(3)}"
    match @outcome {
      :changed => "{@typed} -> {@written}: {reason}"
      :confirmed => "{@typed} stays: {reason}"
      :too_weak => "{@typed} stays: too weak a clue for {@rule.spelling} ({reason})"
    }
  }
}

pub fn decide(
  text: Str,
  start: Size,
  end: Size,
  take rule: Rule,
  threshold: Strength,
  capitals: Capitals,
) -> Decision {
  claim result.start == start and result.end == end and identical(result.rule, old rule)
  claim result.is_about(text) and result.obeys(threshold) and result.follows_rule(capitals)
  claim if result.outcome != :too_weak {
    result.written == letters.add_accents(text[start..end], result.rule.spelling, capitals)
  }

  typed = text[start..end]
  proof letters.gains_nothing(utf8_chars(typed))
  if rule.strength < threshold {
    return Decision { start, end, typed, written: typed, rule, outcome: :too_weak }
  }

  written = letters.add_accents(typed, rule.spelling, capitals)
  outcome: Outcome = if written == typed { :confirmed } else { :changed }
  Decision { start, end, typed, written, rule, outcome }
}

// The decisions have to be about this text, and in order.
pub fn apply(text: Str, decisions: [Decision]) -> Text {
  proved require every decision in decisions { decision.is_about(text) }
  claim result.bytes == rewritten(text, decisions)
  claim letters.only_gains_accents(text, result)

  var restored = "", done = 0
  for at, decision in decisions {
    invariant done == end_of(decisions[..at])
      and restored.bytes == written_so_far(text, decisions[..at])

    // Gaps gain nothing and decisions only gain accents, so the same goes for the two in turn.
    invariant letters.only_gains_accents(text[..done], restored)

    gap = text[done..decision.start]
    proof letters.gains_nothing(utf8_chars(gap))
    proof letters.gains_in_turn(text[..done], restored, gap, gap)
    restored.add(gap)

    proof letters.gains_in_turn(text[..decision.start], restored, decision.typed, decision.written)
    restored.add(decision.written)
    done = decision.end
  }

  rest = text[done..]
  proof letters.gains_in_turn(text[..done], restored, rest, rest)
  restored.add(rest)
  restored
}

// Whether the decision quotes its part of the text, and does no more than add accents to it.
pub spec fn Decision.is_about(self, text: Str) -> Bool {
  @start <= @end <= text.size
    and text.is_boundary(@start)
    and text.is_boundary(@end)
    and @typed.bytes == text.bytes[@start..@end]
    and letters.only_gains_accents(@typed, @written)
}

// Whether the decision respects the threshold, and its outcome tells the truth.
pub spec fn Decision.obeys(self, threshold: Strength) -> Bool {
  (@outcome == :too_weak) == (@rule.strength < threshold)
    and (@outcome == :changed) == (@written != @typed)
}

// Whether a clue that was strong enough had its own spelling's accents put on the word.
pub spec fn Decision.follows_rule(self, capitals: Capitals) -> Bool {
  @outcome == :too_weak or @written == letters.add_accents(@typed, @rule.spelling, capitals)
}

// Where the decisions are, and which rule each followed.
pub spec fn followed(made: [Decision]) -> [Ruling] {
  made.map(decision => Ruling { start: decision.start, end: decision.end, rule: decision.rule })
}

// The text with each decision's part replaced by what it wrote, and the rest left alone.
pub spec fn rewritten(text: [u8], decisions: [Decision]) -> [u8] {
  written_so_far(text, decisions) + between(text, end_of(decisions), text.size)
}

spec fn written_so_far(text: [u8], decisions: [Decision]) -> [u8] {
  last = decisions.last() else return []
  earlier = decisions[..decisions.size - 1]
  written_so_far(text, earlier) + between(text, end_of(earlier), last.start) + last.written.bytes
}

spec fn end_of(decisions: [Decision]) -> Int {
  if decisions.last() is some(last) { last.end } else { 0 }
}

spec fn between(text: [u8], start: Int, end: Int) -> [u8] {
  if 0 <= start <= end <= text.size { text[start..end] } else { [] }
}
