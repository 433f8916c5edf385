import random

// Three constraints, which are satisfied by picking every choice, with `spare` left over.
fn constraints_of(choices: [[i8; 3]], spare: [u8; 3]) -> List<Constraint> {
  List.filled_by(3, at => {
    gains = choices.map(choice => i128(choice[at]))
    Constraint { slack: i128(spare[at] % 40) - gains.sum(), gains }
  })
}

// Three constraints, which may have no answer.
fn constraints_from(choices: [[i8; 3]], slacks: [i8; 3]) -> List<Constraint> {
  List.filled_by(3, at => {
    Constraint { slack: i128(slacks[at]), gains: choices.map(choice => i128(choice[at])) }
  })
}

fn satisfies(constraints: [Constraint], picked: [Size]) -> Bool {
  constraints.all(
    constraint => constraint.slack + picked.sum(choice => constraint.gains[choice]) >= 0
  )
}

fn fewest_of_every_set(constraints: [Constraint]) -> Size? {
  sets = List.filled_by(256, set => {
    List.filled_by(8, at => Size(at)).filter(at => (set >> at) % 2 == 1)
  })

  sets.filter(picked => satisfies(constraints, picked)).map(picked => picked.size).min()
}

fn expect_as_by_every_set(constraints: [Constraint]) {
  fewest = fewest_of_every_set(constraints) else {
    expect satisfy(constraints, 8) fails :impossible
    return
  }

  found = satisfy(constraints, 8)
  expect satisfies(constraints, found.picked) and found.is_fewest
  expect found.picked.size == fewest and Set.of(found.picked).size == fewest
}

test "it finds as few choices as trying every set does" (choices: [[i8; 3]; 8], spare: [u8; 3]) {
  expect_as_by_every_set(constraints_of(choices, spare))
}

test "if picking every choice may not work, it fails just when no set does" (
  choices: [[i8; 3]; 8],
  slacks: [i8; 3],
) {
  expect_as_by_every_set(constraints_from(choices, slacks))
}

// Two constraints, which are satisfied just when the gains add up to `total`.
fn adding_up_to(total: Int, gains: [Int]) -> List<Constraint> {
  [1, -1].map(sign => Constraint {
    slack: -sign * total,
    gains: gains.map(gain => i128(sign * gain)),
  })
}

test "it finds an answer that the first guess passes by" {
  expect satisfy(adding_up_to(10, [9, 5, 5]), 3) == Found { picked: [1, 2], is_fewest: true }
}

test "it rules out every set of 16 choices, and of more if they can't gain enough" {
  // Even gains never add up to an odd total, and the 1,000 keeps the search from seeing that early.
  expect satisfy(adding_up_to(15, List.filled(14, 2) + [1_000, -1_000]), 16) fails :impossible
  expect satisfy(adding_up_to(2_001, List.filled(1_000, 2)), 1_000) fails :impossible
  expect satisfy(adding_up_to(1, []), 0) fails :impossible
}

test "it doesn't call an answer impossible when it has only run out of budget" {
  expect satisfy(adding_up_to(15, List.filled(30, 2)), 30, budget: 1_000) fails :gave_up
}

test "with no budget, the answer still works and has nothing needless" (
  choices: List<[i8; 3]>,
  spare: [u8; 3],
) {
  constraints = constraints_of(choices, spare)
  picked = satisfy(constraints, choices.size, budget: 0).picked
  expect satisfies(constraints, picked)
  expect picked.all(choice => not satisfies(constraints, picked.filter(other => other != choice)))
}

test "an answer is only called the fewest once smaller ones are ruled out" {
  // The first choice looks best, but the other two satisfy both constraints without it.
  constraints = [
    Constraint { slack: -10, gains: [6, 10, 0] },
    Constraint { slack: -10, gains: [6, 0, 10] },
  ]
  expect satisfy(constraints, 3) == Found { picked: [1, 2], is_fewest: true }
  expect not satisfy(constraints, 3, budget: 0).is_fewest
}

test "an answer that's too long to search for is still found if the first guess passes it by" {
  // It takes both large gains and all 18 ones. The first guess gets to the large ones too late.
  gains = List.filled(10, -1) + List.filled(18, 1) + [1_000, -900]
  expect satisfy(adding_up_to(118, gains), 30, budget: 1_000)
    == Found { picked: List.filled_by(20, at => Size(at + 10)), is_fewest: false }
}

test "among 40 choices of very different sizes, it finds an answer that's known to exist" {
  var rng = random.new(each(0..20))
  var constraints = List<Constraint>()
  answer = List.filled_by(40, at => Size(at)).filter(_ => rng.chance(0.5))
  for _ in 0..2 {
    gains = List.filled_by(40, _ => rng.between(-9, 9) * 10.pow(rng.below(4)))
    exact = adding_up_to(answer.sum(choice => gains[choice]), gains)
    constraints += exact.map(constraint => Constraint {
      ..constraint,
      slack: constraint.slack + 50,
    })
  }

  picked = satisfy(constraints, 40, budget: 20_000).picked
  expect satisfies(constraints, picked) and Set.of(picked).size == picked.size
  expect picked.all(choice => not satisfies(constraints, picked.filter(other => other != choice)))
}

test "however soon the budget runs out, an answer works and is only called the fewest if it is" (
  choices: [[i8; 3]; 8],
  slacks: [i8; 3],
  budget: u8,
) {
  constraints = constraints_from(choices, slacks)
  found = satisfy(constraints, 8, Int(budget)) catch why {
    if why is :impossible { expect fewest_of_every_set(constraints) is none }
    return
  }

  expect satisfies(constraints, found.picked) and Set.of(found.picked).size == found.picked.size
  if found.is_fewest { expect found.picked.size == fewest_of_every_set(constraints) }
}
