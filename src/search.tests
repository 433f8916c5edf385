// Three gaps, which are closed by picking every choice, with `spare` left over.
fn gaps_of(choices: [[i8; 3]], spare: [u8; 3]) -> List<Gap> {
  List.filled_by(3, at => {
    gains = choices.map(choice => i128(choice[at]))
    Gap { slack: i128(spare[at] % 40) - gains.sum(), gains }
  })
}

fn closes(gaps: [Gap], picked: [Size]) -> Bool {
  gaps.all(gap => gap.slack + picked.sum(choice => gap.gains[choice]) >= 0)
}

test "it finds as few choices as trying every set does" (choices: [[i8; 3]; 8], spare: [u8; 3]) {
  gaps = gaps_of(choices, spare)
  var fewest = 8
  for set in 0..256 {
    picked = List.filled_by(8, at => Size(at)).filter(at => (set >> at) % 2 == 1)
    if closes(gaps, picked) { fewest = min(fewest, picked.size) }
  }

  found = close(gaps, 8)
  expect closes(gaps, found.picked) and found.is_fewest
  expect found.picked.size == fewest and Set.of(found.picked).size == fewest
}

test "with no budget, the answer still works and has nothing needless" (
  choices: List<[i8; 3]>,
  spare: [u8; 3],
) {
  gaps = gaps_of(choices, spare)
  picked = close(gaps, choices.size, budget: 0).picked
  expect closes(gaps, picked)
  expect picked.all(choice => not closes(gaps, picked.filter(other => other != choice)))
}

test "an answer is only called the fewest once smaller ones are ruled out" {
  // The first choice looks best, but the other two close both gaps without it.
  gaps = [Gap { slack: -10, gains: [6, 10, 0] }, Gap { slack: -10, gains: [6, 0, 10] }]
  expect close(gaps, 3) == Found { picked: [1, 2], is_fewest: true }
  expect not close(gaps, 3, budget: 0).is_fewest
}
