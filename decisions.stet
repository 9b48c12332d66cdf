// Holds a deciding clue to the caller's threshold, and writes the outcome into the text.

import ./letters
import ./ranking { Rule, Strength }

// `confirmed` means that the clue is for what was typed. `too_weak` means that it's below the
// threshold, whatever it's for.
pub type Outcome = changed | confirmed | too_weak

// How one word was settled, or one letter of a word that wasn't in the samples. `start` and `end`
// are its byte offsets in the input.
pub data Decision {
  start: Size,
  end: Size,
  typed: Text,
  written: Text,
  rule: Rule,
  outcome: Outcome,
}

pub Decision is Shown {
  fn text(self) -> Text {
    reason = "{@rule.clue}, strength {@rule.strength.to_fixed(3)}"
    match @outcome {
      :changed => "{@typed} -> {@written}: {reason}"
      :confirmed => "{@typed} stays: {reason}"
      :too_weak => "{@typed} stays: too weak a clue for {@rule.spelling} ({reason})"
    }
  }
}

pub fn decide(text: Str, start: Size, end: Size, take rule: Rule, threshold: Strength) -> Decision {
  typed = text[start..end]
  if rule.strength < threshold {
    return Decision { start, end, typed, written: typed, rule, outcome: :too_weak }
  }

  written = letters.add_accents(typed, rule.spelling)
  outcome: Outcome = if written == typed { :confirmed } else { :changed }
  Decision { start, end, typed, written, rule, outcome }
}

// The decisions have to be about this text, and in order.
pub fn apply(text: Str, decisions: [Decision]) -> Text {
  var restored = "", done = 0
  for decision in decisions {
    restored.add(text[done..decision.start])
    restored.add(decision.written)
    done = decision.end
  }

  restored.add(text[done..])
  restored
}
