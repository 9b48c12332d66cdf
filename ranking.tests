fn list_of(seen: [(Clue, Str, Int)]) -> DecisionList {
  var list = DecisionList {}
  for (clue, spelling, times) in seen {
    for _ in 0..times { list.add(clue, spelling) }
  }

  list
}

fn esta() -> DecisionList {
  list_of([
    (:usual, "esta", 7),
    (:usual, "está", 5),
    (:next_word("casa"), "esta", 1),
    (:next_word("en"), "está", 4),
    (:previous_word("y"), "está", 1),
    (:previous_word("y"), "esta", 1),
  ])
}

test "clues are ranked by how often they were right, and then by how often they were seen" {
  lines =
    esta().ranked().map(r => "{r.spelling} {r.clue} {r.hits}/{r.cases} {r.strength.to_fixed(3)}")
  expect lines == [
    `está before "en" 4/4 0.976`,
    `esta before "casa" 1/1 0.917`,
    `esta the usual spelling 7/12 0.582`,
    `esta after "y" 1/2 0.500`,
  ]
}

test "the strongest clue decides, wherever it comes among those found" {
  list = esta()
  expect list.strongest([:usual, :next_word("en"), :previous_word("y")], _ => true)
    == list.ranked()[0]
  expect list.strongest([:previous_word("y"), :usual], _ => true) == list.ranked()[2]
  expect list.strongest([:next_word("tarde")], _ => true) is none
}

test "a clue for a spelling that isn't allowed is passed over" {
  list = esta()
  expect list.strongest([:next_word("en"), :usual], spelling => spelling != "está")
    == list.ranked()[2]
}

test "of two equally strong clues, the simpler decides" {
  list = list_of([(:between("y", "en"), "esta", 2), (:next_word("en"), "está", 2)])
  expect list.strongest([:between("y", "en"), :next_word("en")], _ => true)?.spelling == "está"
}

type Spelling = u8 where it < 4

test "a clue stands for the spelling that's ahead after each new count" (seen: List<Spelling>) {
  var list = DecisionList {}, counts = [0; 4]
  for at, spelling in seen {
    list.add(:usual, "{spelling}")
    counts[Int(spelling)] += 1
    leader = counts.find_max_by(count => count) else panic("there are four")
    expect list.ranked().map(rule => (rule.spelling, rule.hits, rule.cases))
      == [("{leader}", counts[leader], at + 1)]
  }
}

// A strength is (hits + 0.1) / (cases + 0.2). This is that fraction in whole numbers.
data Fraction { above: Int, below: Int, strength: Strength }

fn fractions() -> List<Fraction> {
  var all = List<Fraction>()
  for cases in 1..=300 {
    for hits in 1..=cases {
      strength = strength_of(hits, cases)
      all.push(Fraction { above: 10 * hits + 1, below: 10 * cases + 2, strength })
    }
  }

  all
}

test "strengths are in the order of their exact values, and equal just where those are" {
  sorted = fractions().sorted_by(fraction => fraction.strength)
  for at in 1..sorted.size {
    (a, b) = (sorted[at - 1], sorted[at])
    expect a.above * b.below <= b.above * a.below
    expect (a.strength == b.strength) == (a.above * b.below == b.above * a.below)
  }
}

test "a strength is below a threshold of five places just when its exact value is" {
  for fraction in fractions() {
    nearest = fraction.above * 100_000 / fraction.below
    for digits in [nearest, nearest + 1] {
      threshold = "{digits}e-5".to_float() else panic("that's a number")
      is_below = fraction.above * 100_000 < digits * fraction.below
      expect (fraction.strength < threshold) == is_below
    }
  }
}
