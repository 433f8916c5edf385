// Three gaps, which are closed by picking every choice, with `spare` left over.
fn gaps_of(choices: [[i8; 3]], spare: [u8; 3]) -> List<Gap> {
  List.filled_by(3, at => {
    gains = choices.map(choice => i128(choice[at]))
    Gap { slack: i128(spare[at] % 40) - gains.sum(), gains }
  })
}

fn closes(gaps: [Gap], picked: [Size]) -> Bool {
  gaps.all(gap => gap.slack + picked.sum(choice => gap.gains[choice]) >= 0)
}

fn expect_as_by_every_set(gaps: [Gap]) {
  sets = List.filled_by(256, set => {
    List.filled_by(8, at => Size(at)).filter(at => (set >> at) % 2 == 1)
  })

  fewest = sets.filter(picked => closes(gaps, picked)).map(picked => picked.size).min() else {
    expect close(gaps, 8) fails :impossible
    return
  }

  found = close(gaps, 8)
  expect closes(gaps, found.picked) and found.is_fewest
  expect found.picked.size == fewest and Set.of(found.picked).size == fewest
}

test "it finds as few choices as trying every set does" (choices: [[i8; 3]; 8], spare: [u8; 3]) {
  expect_as_by_every_set(gaps_of(choices, spare))
}

test "if picking every choice may not work, it fails just when no set does" (
  choices: [[i8; 3]; 8],
  slacks: [i8; 3],
) {
  expect_as_by_every_set(List.filled_by(3, at => {
    Gap { slack: i128(slacks[at]), gains: choices.map(choice => i128(choice[at])) }
  }))
}

// Two gaps, which are closed just when the gains add up to `total`.
fn adding_up_to(total: Int, gains: [Int]) -> List<Gap> {
  [1, -1].map(sign => Gap { slack: -sign * total, gains: gains.map(gain => i128(sign * gain)) })
}

test "it finds an answer that the first guess passes by" {
  expect close(adding_up_to(10, [9, 5, 5]), 3) == Found { picked: [1, 2], is_fewest: true }
}

test "it rules out every set of 16 choices, and of more if they can't gain enough" {
  // Even gains never add up to an odd total, and the 1,000 keeps the search from seeing that early.
  expect close(adding_up_to(15, List.filled(14, 2) + [1_000, -1_000]), 16) fails :impossible
  expect close(adding_up_to(2_001, List.filled(1_000, 2)), 1_000) fails :impossible
  expect close(adding_up_to(1, []), 0) fails :impossible
}

test "it doesn't call an answer impossible when it has only run out of budget" {
  expect close(adding_up_to(15, List.filled(30, 2)), 30, budget: 1_000) fails :gave_up
}

test "with no budget, the answer still works and has nothing needless" (
  choices: List<[i8; 3]>,
  spare: [u8; 3],
) {
  gaps = gaps_of(choices, spare)
  picked = close(gaps, choices.size, budget: 0).picked
  expect closes(gaps, picked)
  expect picked.all(choice => not closes(gaps, picked.filter(other => other != choice)))
}

test "an answer is only called the fewest once smaller ones are ruled out" {
  // The first choice looks best, but the other two close both gaps without it.
  gaps = [Gap { slack: -10, gains: [6, 10, 0] }, Gap { slack: -10, gains: [6, 0, 10] }]
  expect close(gaps, 3) == Found { picked: [1, 2], is_fewest: true }
  expect not close(gaps, 3, budget: 0).is_fewest
}
