// Picks a few choices that together satisfy some constraints. That's a hard problem in general, so
// this makes a good guess, and then looks for a smaller answer for as long as its budget lasts.
import random

// It's satisfied if `slack`, plus the gains of the choices that were picked, is at least 0.
pub data Constraint { slack: i128, gains: List<i128> }

// `is_fewest` is false if the budget ran out before every smaller answer was ruled out.
pub data Found { picked: List<Size>, is_fewest: Bool }

// It gives up if the budget runs out before any answer is found, so there may still be one.
pub type NotFound = impossible | gave_up

// It's always enough for 16 choices, and usually for many more.
const usual_budget = 1_000_000

// Each constraint has a gain for each choice. It never fails if picking them all is an answer.
pub fn satisfy(constraints: [Constraint], choices: Size, budget: Int = usual_budget) -> Found {
  if constraints.any(each => each.slack + each.gains.sum(gain => max(gain, 0)) < 0) {
    fail NotFound.impossible
  }

  guess = greedy_guess(constraints, choices)
  var search = Search {
    picks: Picks.new(constraints),
    choices,
    budget,
    best_gains: constraints.map(best_gains),
  }

  for size in 0..(guess?.size else (choices + 1)) {
    if search.extend(constraints, 0, size) {
      return Found { picked: search.picks.picked, is_fewest: true }
    }

    if search.budget == 0 {
      picked = guess else guess_again(constraints, choices, budget) else fail NotFound.gave_up
      return Found { picked, is_fewest: picked.size == size }
    }
  }

  Found { picked: guess else fail NotFound.impossible, is_fewest: true }
}

fn greedy_guess(constraints: [Constraint], choices: Size) -> List<Size>? {
  var guess = Picks.new(constraints)
  guess.pick_greedily(constraints, choices)
  if not guess.satisfies_all() { return none }
  guess.drop_needless(constraints)
  guess.picked.sorted()
}

// The first guess can pass every answer by. These start from every choice and then from random
// ones, and the shortest wins. The seed is fixed, so the same input always gets the same answer.
fn guess_again(constraints: [Constraint], choices: Size, budget: Int) -> List<Size>? {
  var rng = random.new(1), guesses = List<List<Size>>()

  // A guess weighs each choice up to `choices / 2` times, so this is a few budgets' worth of work.
  for attempt in 0..(8 * budget).ceil_div(choices * choices) {
    share = if attempt == 0 { 1.0 } else { rng.float() }
    start = List.filled_by(choices, _ => rng.chance(share))
    if guess_from(constraints, start) is some(guess) { guesses.push(guess) }
  }

  guesses.min_by(guess => guess.size)
}

// A guess that begins with the choices that are true in `start`, and may drop those or add others.
fn guess_from(constraints: [Constraint], start: [Bool]) -> List<Size>? {
  changes = try greedy_guess(constraints.map(constraint => constraint.seen_from(start)), start.size)
  var guess = Picks.new(constraints)
  for choice, is_picked in start {
    if is_picked != changes.has(choice) { guess.add(constraints, choice) }
  }

  guess.drop_needless(constraints)
  guess.picked
}

// What's left of a constraint once `start` is picked. Picking one of those again drops it.
fn Constraint.seen_from(self, start: [Bool]) -> Constraint {
  var seen = self
  for choice, is_picked in start {
    if is_picked {
      seen.slack += @gains[choice]
      seen.gains[choice] = -@gains[choice]
    }
  }

  seen
}

// Some choices, and each constraint's slack once they're picked.
type Picks { picked: List<Size> = [], slacks: List<i128> }

fn Picks.new(constraints: [Constraint]) -> Picks {
  Picks { slacks: constraints.map(constraint => constraint.slack) }
}

fn Picks.satisfies_all(self) -> Bool { @slacks.all(slack => slack >= 0) }

fn Picks.add(edit self, constraints: [Constraint], choice: Size) {
  @picked.push(choice)
  for at, constraint in constraints { @slacks[at] += constraint.gains[choice] }
}

fn Picks.remove_at(edit self, constraints: [Constraint], position: Size) {
  choice = @picked.remove(position)
  for at, constraint in constraints { @slacks[at] -= constraint.gains[choice] }
}

// Keeps picking whichever choice leaves the least shortfall, until there's none or no choice is
// left. Constraints are in different units, so each is measured against its largest gain.
fn Picks.pick_greedily(edit self, constraints: [Constraint], choices: Size) {
  scales = constraints.map(each => F64(each.gains.map(gain => gain.abs()).max() else 0) + 1.0)
  var left = List.filled_by(choices, choice => Size(choice))
  while not @satisfies_all() {
    best = left.find_min_by(choice => @shortfall_with(constraints, scales, choice)) else return
    @add(constraints, left.remove(best))
  }
}

fn Picks.shortfall_with(self, constraints: [Constraint], scales: [F64], choice: Size) -> F64 {
  var shortfall = 0.0
  for at, constraint in constraints {
    slack = @slacks[at] + constraint.gains[choice]
    if slack < 0 { shortfall -= F64(slack) / scales[at] }
  }

  shortfall
}

fn Picks.drop_needless(edit self, constraints: [Constraint]) {
  while @picked.find_last_where(choice => @can_drop(constraints, choice)) is some(position) {
    @remove_at(constraints, position)
  }
}

fn Picks.can_drop(self, constraints: [Constraint], choice: Size) -> Bool {
  every at, constraint in constraints { @slacks[at] >= constraint.gains[choice] }
}

// `best_gains[constraint][choice]` is the most that this choice or a later one gains, and at
// least 0.
type Search { picks: Picks, choices: Size, budget: Int, best_gains: List<List<i128>> }

fn best_gains(constraint: Constraint) -> List<i128> {
  var best = List.filled(constraint.gains.size + 1, i128(0))
  for at, gain in reverse constraint.gains { best[at] = max(gain, best[at + 1]) }
  best
}

// Tries to satisfy every constraint with at most `room` more picks, none of them before `first`. If
// it can't, the picks are left as they were.
fn Search.extend(edit self, constraints: [Constraint], first: Size, room: Int) -> Bool {
  claim terminates

  if @picks.satisfies_all() { return true }
  for choice in first..@choices {
    if @budget == 0 or @is_out_of_reach(choice, room) { return false }
    @budget -= 1
    @picks.add(constraints, choice)

    // allow(deep-input): each level picks one more choice, so there are no more levels than choices.
    if @extend(constraints, choice + 1, room - 1) { return true }
    @picks.remove_at(constraints, @picks.picked.size - 1)
  }

  false
}

fn Search.is_out_of_reach(self, first: Size, room: Int) -> Bool {
  any at, slack in @picks.slacks { slack + @best_gains[at][first] * room < 0 }
}
