// Finds the clue that decides each part of a text, holds it to the caller's threshold, and writes
// the outcome into the text.

import ./clues { Clue }
import ./house { Spellings }
import ./letters { Capitals }
import ./ranking { Rule, Strength }
import ./rulings { Ruling }
import ./spellings
import ./tokens { Token }
import ./training { KnownWord, Learned }

// `confirmed` means that the clue is for what was typed. `too_weak` means that it's below the
// threshold, whatever it's for.
pub type Outcome = changed | confirmed | too_weak

// How one word was settled, or one letter of a word that wasn't in the samples. `start` and `end`
// are its byte offsets in the input.
pub data Decision {
  start: Size,
  end: Size,
  typed: Text,
  written: Text,
  rule: Rule,
  outcome: Outcome,
}

pub Decision is Shown {
  fn text(self) -> Text {
    reason = "{@rule.clue}, strength {@rule.strength.to_fixed(3)}"
    match @outcome {
      :changed => "{@typed} -> {@written}: {reason}"
      :confirmed => "{@typed} stays: {reason}"
      :too_weak => "{@typed} stays: too weak a clue for {@rule.spelling} ({reason})"
    }
  }
}

// Decides each word by the list if it's there, else by its own clues if it was in the samples, and
// else by its letters.
pub fn decide_text(
  learned: Learned,
  listed: Spellings,
  text: Str,
  threshold: Strength,
) -> List<Decision> {
  spec due = rulings.of_text(learned, listed, text)

  claim are_sound(result, text, threshold, learned.capitals)
  claim identical(followed(result), due)

  capitals = learned.capitals
  var made = List<Decision>()
  for sentence in tokens.sentences(text) {
    invariant are_sound(made, text, threshold, capitals)
    invariant identical(
      followed(made) + rulings.of_sentences(learned, listed, text, _rest.remaining()),
      due,
    )

    spec earlier = followed(made)
    for at, token in sentence {
      invariant identical(
        followed(made),
        earlier + rulings.of_tokens(learned, listed, text, sentence, at),
      )

      if token.kind != :word { continue }
      if listed.get(token, text[token.start..token.end]) is some(spelling) {
        if decide_listed(spelling, text, token, threshold, capitals) is some(decision) {
          made.push(decision)
        }
      } else if learned.words.get(token.key) is some(known) {
        if decide_word(known, text, sentence, at, threshold, capitals) is some(decision) {
          made.push(decision)
        }
      } else if not letters.has_tonos(text[token.start..token.end]) {
        made.append(decide_letters(learned, text, token, threshold))
      }
    }
  }

  made
}

// Returns none if the house spelling contradicts an accent that was typed. The samples don't get a
// turn then, since they could add an accent that the list doesn't give.
fn decide_listed(
  spelling: Str,
  text: Str,
  token: Token,
  threshold: Strength,
  capitals: Capitals,
) -> Decision? {
  if not spellings.agrees(text[token.start..token.end], spelling) { return none }
  decide(text, token.start, token.end, house.rule_for(spelling), threshold, capitals)
}

// Returns none if no clue matches, or if the word was typed in its only known spelling.
fn decide_word(
  known: KnownWord,
  text: Str,
  sentence: [Token],
  at: Size,
  threshold: Strength,
  capitals: Capitals,
) -> Decision? {
  spec holding = clues.around_word(sentence, at)

  claim if result is some(decision) {
    decision.is_about(text) and decision.obeys(threshold) and decision.follows_rule(capitals)
  }

  // This is what says that the strongest clue that matches decides.
  claim text.slice(sentence[at].start, sentence[at].end) is some(part)
    and identical(result?.rule, rulings.word_rule(known, part, holding, capitals))
  claim if result is some(decision) {
    decision.start == sentence[at].start and decision.end == sentence[at].end
  }

  token = sentence[at]
  typed = text[token.start..token.end]
  found: List<Clue> = if known.is_ambiguous { clues.around_word(sentence, at) } else { [:usual] }
  rule = try known.list.strongest(found, spelling => spellings.agrees(typed, spelling))
  if not known.is_ambiguous and spellings.is_spelled(typed, rule.spelling, capitals) { return none }

  decide(text, token.start, token.end, rule, threshold, capitals)
}

// Returns a decision for each bare letter of an unseen word whose strongest clue is for an accent.
fn decide_letters(
  learned: Learned,
  text: Str,
  token: Token,
  threshold: Strength,
) -> List<Decision> {
  claim are_sound(result, text, threshold, learned.capitals)
  claim text.slice(token.start, token.end) is some(word)
    and identical(followed(result), rulings.of_letters(learned, token, letters.split(word)))

  typed = letters.split(text[token.start..token.end])
  key = token.key.char_list()
  var made = List<Decision>(), end = token.start
  for at, letter in typed {
    invariant end == token.start + typed[..at].sum(other => other.size)
    invariant identical(followed(made), rulings.of_letters(learned, token, typed[..at]))

    start = end
    end += letter.size
    bare = letters.bare_char(letter) else continue

    list = learned.letters.get(key[at]) else continue
    rule = list.strongest(clues.around_letter(key, at), _ => true) else continue
    as_typed = if learned.capitals.is_dotless(bare) { 'ı' } else { key[at] }
    if rule.spelling != "{as_typed}" {
      made.push(decide(text, start, end, rule, threshold, learned.capitals))
    }
  }

  made
}

// Holds the deciding rule to the threshold, and puts its accents on that part of the text.
fn decide(
  text: Str,
  start: Size,
  end: Size,
  take rule: Rule,
  threshold: Strength,
  capitals: Capitals,
) -> Decision {
  claim result.start == start and result.end == end and identical(result.rule, old rule)
  claim result.is_about(text) and result.obeys(threshold) and result.follows_rule(capitals)
  claim if result.outcome != :too_weak {
    result.written == letters.add_accents(text[start..end], result.rule.spelling, capitals)
  }

  typed = text[start..end]
  proof letters.gains_nothing(utf8_chars(typed))
  if rule.strength < threshold {
    return Decision { start, end, typed, written: typed, rule, outcome: :too_weak }
  }

  written = letters.add_accents(typed, rule.spelling, capitals)
  outcome: Outcome = if written == typed { :confirmed } else { :changed }
  Decision { start, end, typed, written, rule, outcome }
}

// The decisions have to be about this text, and in order.
pub fn apply(text: Str, decisions: [Decision]) -> Text {
  proved require every decision in decisions { decision.is_about(text) }
  claim result.bytes == rewritten(text, decisions)
  claim letters.only_gains_accents(text, result)

  var restored = "", done = 0
  for at, decision in decisions {
    invariant done == end_of(decisions[..at])
      and restored.bytes == written_so_far(text, decisions[..at])

    // Gaps gain nothing and decisions only gain accents, so the same goes for the two in turn.
    invariant letters.only_gains_accents(text[..done], restored)

    gap = text[done..decision.start]
    proof letters.gains_nothing(utf8_chars(gap))
    proof letters.gains_in_turn(text[..done], restored, gap, gap)
    restored.add(gap)

    proof letters.gains_in_turn(text[..decision.start], restored, decision.typed, decision.written)
    restored.add(decision.written)
    done = decision.end
  }

  rest = text[done..]
  proof letters.gains_in_turn(text[..done], restored, rest, rest)
  restored.add(rest)
  restored
}

// The claims above are written in terms of these definitions, and those in rulings.stet.

pub spec fn are_sound(
  made: [Decision],
  text: Str,
  threshold: Strength,
  capitals: Capitals,
) -> Bool {
  every decision in made {
    decision.is_about(text) and decision.obeys(threshold) and decision.follows_rule(capitals)
  }
}

// Whether the decision quotes its part of the text, and does no more than add accents to it.
pub spec fn Decision.is_about(self, text: Str) -> Bool {
  @start <= @end <= text.size
    and text.is_boundary(@start)
    and text.is_boundary(@end)
    and @typed.bytes == text.bytes[@start..@end]
    and letters.only_gains_accents(@typed, @written)
}

// Whether the decision respects the threshold, and its outcome tells the truth.
pub spec fn Decision.obeys(self, threshold: Strength) -> Bool {
  (@outcome == :too_weak) == (@rule.strength < threshold)
    and (@outcome == :changed) == (@written != @typed)
}

// Whether a clue that was strong enough had its own spelling's accents put on the word.
pub spec fn Decision.follows_rule(self, capitals: Capitals) -> Bool {
  @outcome == :too_weak or @written == letters.add_accents(@typed, @rule.spelling, capitals)
}

// Where the decisions are, and which rule each followed.
pub spec fn followed(made: [Decision]) -> [Ruling] {
  made.map(decision => Ruling { start: decision.start, end: decision.end, rule: decision.rule })
}

// The text with each decision's part replaced by what it wrote, and the rest left alone.
pub spec fn rewritten(text: [u8], decisions: [Decision]) -> [u8] {
  written_so_far(text, decisions) + between(text, end_of(decisions), text.size)
}

spec fn written_so_far(text: [u8], decisions: [Decision]) -> [u8] {
  last = decisions.last() else return []
  earlier = decisions[..decisions.size - 1]
  written_so_far(text, earlier) + between(text, end_of(earlier), last.start) + last.written.bytes
}

spec fn end_of(decisions: [Decision]) -> Int {
  if decisions.last() is some(last) { last.end } else { 0 }
}

spec fn between(text: [u8], start: Int, end: Int) -> [u8] {
  if 0 <= start <= end <= text.size { text[start..end] } else { [] }
}
