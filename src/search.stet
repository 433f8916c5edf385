// Picks a few choices that together close some gaps. That's a hard problem in general, so this
// makes a good guess, and then looks for a smaller answer for as long as its budget lasts.
import random

// A gap is closed if `slack`, plus the gains of the choices that were picked, is at least 0.
pub data Gap { slack: i128, gains: List<i128> }

// `is_fewest` is false if the budget ran out before every smaller answer was ruled out.
pub data Found { picked: List<Size>, is_fewest: Bool }

// It gives up if the budget runs out before any answer is found, so there may still be one.
pub type NotFound = impossible | gave_up

// It's always enough for 16 choices, and usually for many more.
const usual_budget = 1_000_000

// Each gap has a gain for each choice. It never fails if picking them all closes every gap.
pub fn close(gaps: [Gap], choices: Size, budget: Int = usual_budget) -> Found {
  if gaps.any(gap => gap.slack + gap.gains.sum(gain => max(gain, 0)) < 0) {
    fail NotFound.impossible
  }

  guess = greedy_guess(gaps, choices)
  var search = Search { picks: Picks.new(gaps), choices, budget, best_gains: gaps.map(best_gains) }
  for size in 0..(guess?.size else (choices + 1)) {
    if search.extend(gaps, 0, size) {
      return Found { picked: search.picks.picked, is_fewest: true }
    }

    if search.budget == 0 {
      picked = guess else guess_again(gaps, choices, budget) else fail NotFound.gave_up
      return Found { picked, is_fewest: picked.size == size }
    }
  }

  Found { picked: guess else fail NotFound.impossible, is_fewest: true }
}

fn greedy_guess(gaps: [Gap], choices: Size) -> List<Size>? {
  var guess = Picks.new(gaps)
  guess.pick_greedily(gaps, choices)
  if not guess.closes_all() { return none }
  guess.drop_needless(gaps)
  guess.picked.sorted()
}

// The first guess can pass every answer by. These start from every choice and then from random
// ones, and the shortest wins. The seed is fixed, so the same gaps always get the same answer.
fn guess_again(gaps: [Gap], choices: Size, budget: Int) -> List<Size>? {
  var rng = random.new(1), guesses = List<List<Size>>()

  // A guess weighs each choice up to `choices / 2` times, so this is a few budgets' worth of work.
  for attempt in 0..(8 * budget).ceil_div(choices * choices) {
    share = if attempt == 0 { 1.0 } else { rng.float() }
    start = List.filled_by(choices, _ => rng.chance(share))
    if guess_from(gaps, start) is some(guess) { guesses.push(guess) }
  }

  guesses.min_by(guess => guess.size)
}

// A guess that begins with the choices that are true in `start`, and may drop those or add others.
fn guess_from(gaps: [Gap], start: [Bool]) -> List<Size>? {
  changes = try greedy_guess(gaps.map(gap => gap.seen_from(start)), start.size)
  var guess = Picks.new(gaps)
  for choice, is_picked in start {
    if is_picked != changes.has(choice) { guess.add(gaps, choice) }
  }

  guess.drop_needless(gaps)
  guess.picked
}

// What's left of a gap once `start` is picked. Picking one of those again drops it.
fn Gap.seen_from(self, start: [Bool]) -> Gap {
  var seen = self
  for choice, is_picked in start {
    if is_picked {
      seen.slack += @gains[choice]
      seen.gains[choice] = -@gains[choice]
    }
  }

  seen
}

// Some choices, and each gap's slack once they're picked.
type Picks { picked: List<Size> = [], slacks: List<i128> }

fn Picks.new(gaps: [Gap]) -> Picks { Picks { slacks: gaps.map(gap => gap.slack) } }

fn Picks.closes_all(self) -> Bool { @slacks.all(slack => slack >= 0) }

fn Picks.add(edit self, gaps: [Gap], choice: Size) {
  @picked.push(choice)
  for at, gap in gaps { @slacks[at] += gap.gains[choice] }
}

fn Picks.remove_at(edit self, gaps: [Gap], position: Size) {
  choice = @picked.remove(position)
  for at, gap in gaps { @slacks[at] -= gap.gains[choice] }
}

// Keeps picking whichever choice leaves the least open, until nothing is open or no choice is left.
// Gaps are in different units, so each is measured against its largest gain.
fn Picks.pick_greedily(edit self, gaps: [Gap], choices: Size) {
  scales = gaps.map(gap => F64(gap.gains.map(gain => gain.abs()).max() else 0) + 1.0)
  var left = List.filled_by(choices, choice => Size(choice))
  while not @closes_all() {
    best = left.find_min_by(choice => @shortfall_with(gaps, scales, choice)) else return
    @add(gaps, left.remove(best))
  }
}

fn Picks.shortfall_with(self, gaps: [Gap], scales: [F64], choice: Size) -> F64 {
  var shortfall = 0.0
  for at, gap in gaps {
    slack = @slacks[at] + gap.gains[choice]
    if slack < 0 { shortfall -= F64(slack) / scales[at] }
  }

  shortfall
}

fn Picks.drop_needless(edit self, gaps: [Gap]) {
  while @picked.find_last_where(choice => @can_drop(gaps, choice)) is some(position) {
    @remove_at(gaps, position)
  }
}

fn Picks.can_drop(self, gaps: [Gap], choice: Size) -> Bool {
  every at, gap in gaps { @slacks[at] >= gap.gains[choice] }
}

// `best_gains[gap][choice]` is the most that this choice or a later one gains, and at least 0.
type Search { picks: Picks, choices: Size, budget: Int, best_gains: List<List<i128>> }

fn best_gains(gap: Gap) -> List<i128> {
  var best = List.filled(gap.gains.size + 1, i128(0))
  for at, gain in reverse gap.gains { best[at] = max(gain, best[at + 1]) }
  best
}

// Tries to close every gap with at most `room` more picks, none of them before `first`. If it
// can't, the picks are left as they were.
fn Search.extend(edit self, gaps: [Gap], first: Size, room: Int) -> Bool {
  claim terminates

  if @picks.closes_all() { return true }
  for choice in first..@choices {
    if @budget == 0 or @is_out_of_reach(choice, room) { return false }
    @budget -= 1
    @picks.add(gaps, choice)

    // allow(deep-input): each level picks one more choice, so there are no more levels than choices.
    if @extend(gaps, choice + 1, room - 1) { return true }
    @picks.remove_at(gaps, @picks.picked.size - 1)
  }

  false
}

fn Search.is_out_of_reach(self, first: Size, room: Int) -> Bool {
  any at, slack in @picks.slacks { slack + @best_gains[at][first] * room < 0 }
}
