// Counts how clues and spellings go together, ranks the clues, and finds the one that decides.

import ./clues { Clue }

// How sure a clue is. At 0.5, the samples were against it as often as they were for it.
pub type Strength = F64 where 0.0 <= it <= 1.0

// What the samples say about a clue. It held in `cases` places, and `hits` of those had `spelling`.
pub data Rule { clue: Clue, spelling: Text, strength: Strength, hits: Int, cases: Int }

// A tenth is added to the counts for and against a clue, so that one that was right 20 times out of
// 20 is stronger than one that was right once. It's worked out in whole tenths, so that only the
// division rounds, and equal fractions are equal strengths.
fn strength_of(hits: Size, cases: Size) -> Strength {
  require hits <= cases
  claim never panics

  F64(10 * hits + 1) / F64(10 * cases + 2)
}

// Whether this rule is the stronger, or is as strong and doesn't lose the tie.
pub spec fn Rule.outranks(self, other: Rule) -> Bool {
  @strength > other.strength
    or (@strength == other.strength and @clue.precedence() <= other.clue.precedence())
}

// How often one clue was seen with each spelling. It stands for `spelling`, which has `hits`, and
// `rivals` has the counts of the others.
pub type Tally {
  pub readonly spelling: Text,
  pub readonly hits: Int,
  pub readonly rivals: Map<Text, Int>,
  pub readonly cases: Int,
  strength: Strength,
}
  claim 0 <= @hits <= @cases
  claim every _, count in @rivals { 0 <= count <= @cases }

pub fn Tally.new(take spelling: Text, hits: Size) -> Tally {
  Tally { spelling, hits, rivals: Map(), cases: hits, strength: strength_of(hits, hits) }
}

// A clue stands for the spelling that it was seen with most. Ties are broken by the spellings
// themselves, so that no decision depends on the order of the samples.
pub fn Tally.add(edit self, spelling: Str, times: Size) {
  if spelling == @spelling {
    @hits += times
  } else {
    @rivals.get_or_insert(spelling, 0) += times
    hits = @rivals[spelling]
    if hits > @hits or (hits == @hits and spelling < @spelling) {
      @rivals.swap_remove(spelling)
      @rivals[@spelling] = @hits
      (@spelling, @hits) = (spelling, hits)
    }
  }

  @cases += times
  @strength = strength_of(@hits, @cases)
}

fn Tally.rule(self, clue: Clue) -> Rule {
  Rule { clue, spelling: @spelling, strength: @strength, hits: @hits, cases: @cases }
}

// The clues for one choice, in the order that the samples have them. Any new count may change their
// ranks, so those are worked out when they're needed.
pub data DecisionList { tallies: Map<Clue, Tally> = Map() }

pub spec fn DecisionList.has_no_context(self) -> Bool {
  every clue, _ in @tallies { clue == :usual }
}

// Records one place in the samples where the clue held and the spelling was used.
pub fn DecisionList.add(edit self, clue: Clue, spelling: Str) {
  @tallies.get_or_insert_by(clue, () => Tally.new(spelling, 0)).add(spelling, 1)
}

// Returns a rule for each clue, with the strongest first.
pub fn DecisionList.ranked(self) -> List<Rule> {
  claim is_permutation(result, @rules())
  claim every i in 0..result.size {
    every j in 0..i { result[j].outranks(result[i]) }
  }

  var rules = @tallies.map((clue, tally) => tally.rule(clue))
  rules.sort_by(rule => (-rule.strength, rule.clue.precedence()))
  rules
}

// Returns the strongest rule whose clue is among those found and whose spelling is allowed.
pub fn DecisionList.strongest(self, found: [Clue], allows: fn(Str) -> Bool) -> Rule? {
  // The claims on `best_match` say that it matches, and that no rule that matches outranks it.
  claim identical(result, @best_match(found, allows))

  var best: Int? = none
  for clue in found {
    position = @tallies.position(clue) else continue
    if best is some(leader) and not @beats(position, leader) { continue }
    if allows(@tallies.value_at(position).spelling) { best = position }
  }

  best.map(position => @tallies.value_at(position).rule(@tallies.key_at(position)))
}

fn DecisionList.beats(self, position: Int, other: Int) -> Bool {
  (strength, rival) = (@tallies.value_at(position).strength, @tallies.value_at(other).strength)
  if strength != rival { return strength > rival }
  @tallies.key_at(position).precedence() < @tallies.key_at(other).precedence()
}

pub spec fn DecisionList.rules(self) -> [Rule] { @tallies.map((clue, tally) => tally.rule(clue)) }

// The highest-ranked rule that matches, if any does.
pub spec fn DecisionList.best_match(self, found: [Clue], allows: fn(Str) -> Bool) -> Rule? {
  claim if result is some(best) {
    @rules().has(best) and found.has(best.clue) and allows(best.spelling)
  }

  claim every rule in @rules() {
    if found.has(rule.clue) and allows(rule.spelling) {
      result is some(best) and best.outranks(rule)
    }
  }

  // Without context, there's only one rule that it can be.
  claim if @has_no_context() {
    identical(result, if found.has(:usual) { @usual_match(allows) } else { none })
  }

  clue = found.last() else return none
  earlier = @best_match(found[..found.size - 1], allows)
  tally = @tallies.get(clue) else return earlier
  rule = tally.rule(clue)
  if not allows(rule.spelling) or (earlier is some(leader) and leader.outranks(rule)) {
    return earlier
  }

  rule
}

spec fn DecisionList.usual_match(self, allows: fn(Str) -> Bool) -> Rule? {
  tally = try @tallies.get(:usual)
  if allows(tally.spelling) { tally.rule(:usual) } else { none }
}
