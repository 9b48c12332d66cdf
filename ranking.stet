// Counts how clues and spellings go together, ranks the clues, and finds the one that decides.

import ./clues { Clue }

// How sure a clue is. At 0.5, the samples were against it as often as they were for it.
pub type Strength = F64 where 0.0 <= it <= 1.0

// What the samples say about a clue. It held in `cases` places, and `hits` of those had `spelling`.
pub data Rule { clue: Clue, spelling: Text, strength: Strength, hits: Int, cases: Int }

// A tenth is added to the counts for and against a clue, so that one that was right 20 times out of
// 20 is stronger than one that was right once. It's worked out in whole tenths, so that only the
// division rounds, and equal fractions are equal strengths.
fn strength_of(hits: Int, cases: Int) -> Strength { F64(10 * hits + 1) / F64(10 * cases + 2) }

// How many times each clue was seen with each spelling.
pub type Tally { counts: Map<Clue, Map<Text, Int>> }

pub fn Tally.new() -> Tally { Tally { counts: Map() } }

pub spec fn Tally.has_no_context(self) -> Bool {
  every clue, _ in @counts { clue == :usual }
}

// Records one place in the samples where the clue held and the spelling was used.
pub fn Tally.add(edit self, clue: Clue, spelling: Str) {
  @counts.get_or_insert_by(clue, () => Map()).increment(spelling)
}

// Each clue stands for the spelling that it was seen with most. Ties are broken by the clues and
// the spellings themselves, so that no decision depends on the order of the samples.
pub fn Tally.ranked(self) -> DecisionList {
  claim if @has_no_context() {
    every rule in result.rules { rule.clue == :usual }
  }

  var rules = @counts.map((clue, counts) => rule_for(clue, counts))

  // There's one rule for each clue that was counted.
  prove every i in 0..rules.size { rules[i].clue == @counts.key_at(i) }
  rules.sort_by(rule => (-rule.strength, rule.clue.precedence()))

  // So no clue has two rules after the sort, and each has one rank.
  prove rules.all_distinct(rule => rule.clue)

  var ranks = Map<Clue, Int>()
  for rank, rule in rules {
    invariant every i in 0..rank { ranks.get(rules[i].clue) == i }
    invariant every clue, i in ranks { 0 <= i < rank and rules[i].clue == clue }

    ranks[rule.clue] = rank
  }

  DecisionList { rules, ranks }
}

fn rule_for(clue: Clue, counts: Map<Text, Int>) -> Rule {
  entries = counts.entry_list()
  top = entries.min_by(entry => (-entry.value, entry.key[..]))
    else panic("a clue is only stored along with a count")
  cases = entries.sum(entry => entry.value)
  Rule { clue, spelling: top.key, strength: strength_of(top.value, cases), hits: top.value, cases }
}

// Whether this rule is the stronger, or is as strong and doesn't lose the tie.
pub spec fn Rule.outranks(self, other: Rule) -> Bool {
  @strength > other.strength
    or (@strength == other.strength and @clue.precedence() <= other.clue.precedence())
}

// The rules for one choice, with the strongest first. `ranks` has each clue's position in `rules`.
pub type DecisionList { pub readonly rules: List<Rule>, ranks: Map<Clue, Int> }
  claim every i in 0..@rules.size {
    every j in 0..i { @rules[j].outranks(@rules[i]) }
  }
  claim every rank, rule in @rules { @ranks.get(rule.clue) == rank }
  claim every clue, rank in @ranks { 0 <= rank < @rules.size and @rules[rank].clue == clue }

// Returns the strongest rule whose clue is among those found and whose spelling is allowed.
pub fn DecisionList.strongest(self, found: [Clue], allows: fn(Str) -> Bool) -> Rule? {
  claim identical(result, @first_match(found, allows))
  claim if result is some(chosen) {
    @rules.has(chosen) and found.has(chosen.clue) and allows(chosen.spelling)
  }

  claim every rule in @rules {
    if found.has(rule.clue) and allows(rule.spelling) {
      result is some(chosen) and chosen.outranks(rule)
    }
  }

  var best = @rules.size
  for at, clue in found {
    invariant 0 <= best <= @rules.size
    invariant if best < @rules.size {
      found.has(@rules[best].clue) and allows(@rules[best].spelling)
    }

    invariant every rank in 0..best {
      not (found[..at].has(@rules[rank].clue) and allows(@rules[rank].spelling))
    }

    if @ranks.get(clue) is some(rank) and rank < best and allows(@rules[rank].spelling) {
      best = rank
    }
  }

  // So a search from the top of the list would have stopped at `best`.
  prove best
    == (@rules.find_where(rule => found.has(rule.clue) and allows(rule.spelling)) else @rules.size)
  if best < @rules.size { @rules[best] } else { none }
}

// The rules are ranked, so the first that matches is the strongest.
pub spec fn DecisionList.first_match(self, found: [Clue], allows: fn(Str) -> Bool) -> Rule? {
  claim every rule in @rules {
    if found.has(rule.clue) and allows(rule.spelling) {
      result is some(first) and first.outranks(rule)
    }
  }

  @rules.first_where(rule => found.has(rule.clue) and allows(rule.spelling))
}
