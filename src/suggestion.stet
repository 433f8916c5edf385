// Suggests which corrections the client should accept, to bring the totals within limits.
import ./assessment { Assessment, Item, Measure }
import ./search { Constraint }

// `is_fewest` is false if there were too many errors to rule out a shorter list.
pub data Suggestion { numbers: List<Int>, is_fewest: Bool }

// The errors in `left_out` aren't asked for. They still count, so there may be no answer.
pub fn suggest(assessment: Assessment, left_out: Set<Int> = Set()) -> Suggestion {
  claim if succeeds {
    assessment.after_accepting(result.numbers).is_within_limits()
  }

  claim if succeeds { result.numbers.all(number => not left_out.has(number)) }

  // An error that's left out keeps its status and its amounts in the figures afterward.
  claim if succeeds {
    afterward = assessment.after_accepting(result.numbers)
    every at, item in assessment.items {
      if left_out.has(item.number) { afterward.items[at] == item }
    }
  }

  claim if fails {
    assessment.items.any(item => item.is_uncorrected() and left_out.has(item.number))
  }

  candidates =
    assessment.items.filter(item => { item.is_uncorrected() and not left_out.has(item.number) })

  found = search.satisfy(constraints(assessment, candidates), candidates.size) catch why {
    if not assessment.uncorrected().any(item => left_out.has(item.number)) {
      panic("accepting every correction leaves nothing to total")
    }

    fail why
  }

  numbers = found.picked.map(at => candidates[at].number)
  if assessment.after_accepting(numbers).conclusion() is not :within_limits {
    panic("the search's answer brings the totals within limits")
  }

  Suggestion { numbers, is_fewest: found.is_fewest }
}

fn constraints(assessment: Assessment, candidates: [Item]) -> List<Constraint> {
  var constraints = List<Constraint>()
  for measure in Measure.all {
    tally = assessment.tally(measure)

    // One keeps the net under the limit, and the other keeps it over minus the limit.
    for sign in [1, -1] {
      constraints.push(Constraint {
        slack: tally.limit.units - sign * tally.net.units,
        gains: candidates.map(item => i128(sign * item.amount(measure).units)),
      })
    }
  }

  for at in 0..assessment.loans.size {
    constraints.push(loan_constraint(assessment, at, candidates))
  }

  constraints
}

// The reported ratio has to end up on the same side of its limit as the corrected one. That may
// mean showing a breach.
fn loan_constraint(assessment: Assessment, loan: Size, candidates: [Item]) -> Constraint {
  condition = assessment.loans[loan].condition
  headroom = condition.headroom(assessment.reported(loan))
  shifts = candidates.map(item => condition.headroom(item.ratios[loan]))
  if condition.is_met(assessment.corrected(loan)) {
    Constraint { slack: headroom, gains: shifts }
  } else {
    Constraint { slack: -headroom - 1, gains: shifts.map(shift => -shift) }
  }
}
