// Suggests which corrections the client should accept, to bring the totals within limits.
import ./assessment { Assessment, Item, Measure }
import ./search { Gap }

// `is_fewest` is false if there were too many errors to rule out a shorter list.
pub data Suggestion { numbers: List<Int>, is_fewest: Bool }

// The errors in `left_out` aren't asked for, but they still count, so it can fail to find an
// answer. Without them there's always one, since accepting every correction leaves nothing to
// total.
pub fn suggest(assessment: Assessment, left_out: Set<Int> = Set()) -> Suggestion {
  claim if succeeds {
    assessment.after_accepting(result.numbers).is_within_limits()
  }

  candidates = assessment.uncorrected().filter(item => not left_out.has(item.number))
  found = search.close(gaps(assessment, candidates), candidates.size)
  numbers = found.picked.map(at => candidates[at].number)
  if assessment.after_accepting(numbers).conclusion() is not :within_limits {
    panic("the search's answer brings the totals within limits")
  }

  Suggestion { numbers, is_fewest: found.is_fewest }
}

fn gaps(assessment: Assessment, candidates: [Item]) -> List<Gap> {
  var gaps = List<Gap>()
  for measure in Measure.all {
    tally = assessment.tally(measure)

    // One gap keeps the net under the limit, and the other keeps it over minus the limit.
    for sign in [1, -1] {
      gaps.push(Gap {
        slack: tally.limit.units - sign * tally.net.units,
        gains: candidates.map(item => i128(sign * item.amount(measure).units)),
      })
    }
  }

  for at in 0..assessment.loans.size { gaps.push(loan_gap(assessment, at, candidates)) }
  gaps
}

// The reported ratio has to end up on the same side of its limit as the corrected one. That may
// mean showing a breach.
fn loan_gap(assessment: Assessment, loan: Size, candidates: [Item]) -> Gap {
  condition = assessment.loans[loan].condition
  headroom = condition.headroom(assessment.reported(loan))
  shifts = candidates.map(item => condition.headroom(item.ratios[loan]))
  if condition.is_met(assessment.corrected(loan)) {
    Gap { slack: headroom, gains: shifts }
  } else {
    Gap { slack: -headroom - 1, gains: shifts.map(shift => -shift) }
  }
}
