// Counts how clues and spellings go together, ranks the clues, and finds the one that decides.

import ./clues { Clue }

// How sure a clue is. At 0.5, the samples were against it as often as they were for it.
pub type Strength = F64 where 0.0 <= it <= 1.0

// What the samples say about a clue. It held in `cases` places, and `hits` of those had `spelling`.
pub data Rule { clue: Clue, spelling: Text, strength: Strength, hits: Int, cases: Int }

// This is added to the counts for and against a clue, so that one that was right 20 times out of 20
// is stronger than one that was right once.
const smoothing = 0.1

fn strength_of(hits: Int, cases: Int) -> Strength {
  (F64(hits) + smoothing) / (F64(cases) + 2.0 * smoothing)
}

data Count { spelling: Text, times: Int }

pub type Tally { counts: Map<Clue, List<Count>> }

pub fn Tally.new() -> Tally { Tally { counts: Map() } }

// Records one place in the samples where the clue held and the spelling was used.
pub fn Tally.add(edit self, clue: Clue, spelling: Str) {
  edit counts = @counts.get_or_insert(clue, [])
  if edit counts.first_where(count => count.spelling == spelling) is some(count) {
    count.times += 1
  } else {
    counts.push(Count { spelling, times: 1 })
  }
}

// Each clue stands for the spelling that it was seen with most. Ties are broken by the clues and
// the spellings themselves, so that no decision depends on the order of the samples.
pub fn Tally.ranked(self) -> DecisionList {
  var rules = @counts.map((clue, counts) => rule_for(clue, counts))
  rules.sort_by(rule => (-rule.strength, rule.clue.precedence()))
  ranks = Map.of_pairs(List.filled_by(rules.size, rank => (rules[rank].clue, rank)))
  DecisionList { rules, ranks }
}

fn rule_for(clue: Clue, counts: [Count]) -> Rule {
  top = counts.min_by(count => (-count.times, count.spelling[..]))
    else panic("a clue is only stored along with a count")
  cases = counts.sum(count => count.times)
  Rule {
    clue,
    spelling: top.spelling,
    strength: strength_of(top.times, cases),
    hits: top.times,
    cases,
  }
}

// The rules for one choice, with the strongest first. `ranks` has each clue's position in `rules`.
pub type DecisionList { pub readonly rules: List<Rule>, ranks: Map<Clue, Int> }

// Returns the strongest rule whose clue is among those found and whose spelling is allowed.
pub fn DecisionList.strongest(self, found: [Clue], allows: fn(Str) -> Bool) -> Rule? {
  var best = @rules.size
  for clue in found {
    if @ranks.get(clue) is some(rank) and rank < best and allows(@rules[rank].spelling) {
      best = rank
    }
  }

  if best < @rules.size { @rules[best] } else { none }
}
