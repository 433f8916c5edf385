// Finds the errors that have to reach the partner, because they can change whether a loan condition
// is met. Neither the client's answer nor an offsetting error keeps one off the list.
import ./assessment { Assessment, Item }

// `conditions` names those that are at stake, and that this error moves.
pub data Referral { number: Int, conditions: List<Text> }

pub fn referrals(assessment: Assessment) -> List<Referral> {
  claim every item in assessment.items {
    every loan in 0..assessment.loans.size {
      if item.status is not :withdrawn
          and straddles(assessment, loan)
          and shift(assessment, loan, item) != 0 {
        result.any(referral => referral.number == item.number)
      }
    }
  }

  claim every number: Int {
    result.any(referral => referral.number == number) == is_referred(assessment, number)
  }

  // No other error is referred, and each referral names just its own conditions.
  claim every referral in result {
    not referral.conditions.is_empty() and any item in assessment.items {
      item.number == referral.number and referral.conditions == at_stake_for(assessment, item)
    }
  }

  at_stake = loans_at_stake(assessment)
  assessment.standing().filter_map(item => {
    conditions = conditions_moved(assessment, at_stake, item)
    if conditions.is_empty() { none } else { Referral { number: item.number, conditions } }
  })
}

pub spec fn is_referred(assessment: Assessment, number: Int) -> Bool {
  opaque
  any item in assessment.items {
    item.number == number and not at_stake_for(assessment, item).is_empty()
  }
}

fn loans_at_stake(assessment: Assessment) -> List<Size> {
  claim result == range_list(0, assessment.loans.size).filter(loan => straddles(assessment, loan))

  loans = List.filled_by(assessment.loans.size, loan => Size(loan))
  loans.filter(loan => is_at_stake(assessment, loan))
}

fn conditions_moved(assessment: Assessment, loans: [Size], item: Item) -> List<Text> {
  claim result == names_moved(assessment, loans, item)
  claim result.is_empty() == loans.all(loan => shift(assessment, loan, item) == 0)

  moved = loans.filter(loan => assessment.loans[loan].condition.headroom(item.ratios[loan]) != 0)
  prove moved == loans.filter(loan => shift(assessment, loan, item) != 0)
  moved.map(loan => assessment.loans[loan].condition.name)
}

spec fn names_moved(assessment: Assessment, loans: [Int], item: Item) -> [Text] {
  loans
    .filter(loan => shift(assessment, loan, item) != 0)
    .map(loan => assessment.loans.get(loan)?.condition.name else "")
}

// The names of the conditions that are at stake, and that this error moves.
spec fn at_stake_for(assessment: Assessment, item: Item) -> [Text] {
  if item.status is :withdrawn { return [] }
  at_stake = range_list(0, assessment.loans.size).filter(loan => straddles(assessment, loan))
  names_moved(assessment, at_stake, item)
}

// Whether some mix of corrections meets the condition and another breaks it. The worst mix is all
// those that take headroom away, and the best is all those that add it, so no other needs trying.
fn is_at_stake(assessment: Assessment, loan: Size) -> Bool {
  claim result == straddles(assessment, loan)

  condition = assessment.loans[loan].condition
  unadjusted = condition.headroom(assessment.loans[loan].unadjusted)
  standing = assessment.standing()
  worst = unadjusted + standing.sum(item => min(condition.headroom(item.ratios[loan]), 0))
  best = unadjusted + standing.sum(item => max(condition.headroom(item.ratios[loan]), 0))
  worst < 0 <= best
}

// If booking one more correction changes whether a condition is met, whichever others are booked,
// then it's referred.
pub proof fn decisive_error_is_referred(
  assessment: Assessment,
  loan: Size,
  booked: [Int],
  number: Int,
) {
  require loan < assessment.loans.size
  require assessment.is_met_with(loan, mix(assessment, booked))
    != assessment.is_met_with(loan, mix(assessment, booked + [number]))
  claim referrals(assessment).any(referral => referral.number == number)

  mix_is_between(assessment, loan, booked)
  mix_is_between(assessment, loan, booked + [number])
  if every item in assessment.items {
    if item.number == number and item.status is not :withdrawn {
      shift(assessment, loan, item) == 0
    }
  } {
    sum_same(
      assessment.items,
      item => if is_in(item, booked) { shift(assessment, loan, item) } else { 0 },
      item => if is_in(item, booked + [number]) { shift(assessment, loan, item) } else { 0 },
    )
  }
}

// If any two mixes differ on whether a condition is met, then every error that moves it is
// referred, including those that offset the others.
pub proof fn offsetting_errors_are_referred(
  assessment: Assessment,
  loan: Size,
  one: [Int],
  other: [Int],
) {
  require loan < assessment.loans.size
  require assessment.is_met_with(loan, mix(assessment, one))
    != assessment.is_met_with(loan, mix(assessment, other))
  claim every item in assessment.items {
    if item.status is not :withdrawn and shift(assessment, loan, item) != 0 {
      referrals(assessment).any(referral => referral.number == item.number)
    }
  }

  mix_is_between(assessment, loan, one)
  mix_is_between(assessment, loan, other)
}

// A condition is only at stake if one mix of corrections really breaks it, and another meets it.
pub proof fn stake_is_real(assessment: Assessment, loan: Size) {
  require loan < assessment.loans.size and straddles(assessment, loan)

  spec standing = assessment.items.filter(item => item.status is not :withdrawn)
  spec worst = standing.filter(item => shift(assessment, loan, item) < 0)
  spec best = standing.filter(item => shift(assessment, loan, item) > 0)
  claim not assessment.is_met_with(loan, worst) and assessment.is_met_with(loan, best)

  prove worst.sum(item => shift(assessment, loan, item)) == worst_shift(assessment, loan)
  prove best.sum(item => shift(assessment, loan, item)) == best_shift(assessment, loan)
  shifts_add_up(assessment, loan, worst)
  shifts_add_up(assessment, loan, best)
}

spec fn is_in(item: Item, booked: [Int]) -> Bool {
  item.status is not :withdrawn and booked.has(item.number)
}

spec fn mix(assessment: Assessment, booked: [Int]) -> [Item] {
  assessment.items.filter(item => is_in(item, booked))
}

spec fn unadjusted_headroom(assessment: Assessment, loan: Int) -> Int {
  found = assessment.loans.get(loan) else return 0
  found.condition.exact_headroom(
    found.unadjusted.numerator.units, found.unadjusted.denominator.units,
  )
}

// What booking one item adds to a loan's headroom.
spec fn shift(assessment: Assessment, loan: Int, item: Item) -> Int {
  found = assessment.loans.get(loan) else return 0
  change = item.ratios.get(loan) else return 0
  found.condition.exact_headroom(change.numerator.units, change.denominator.units)
}

spec fn worst_shift(assessment: Assessment, loan: Int) -> Int {
  assessment.items.sum(item => if item.status is :withdrawn {
    0
  } else {
    min(shift(assessment, loan, item), 0)
  })
}

spec fn best_shift(assessment: Assessment, loan: Int) -> Int {
  assessment.items.sum(item => if item.status is :withdrawn {
    0
  } else {
    max(shift(assessment, loan, item), 0)
  })
}

spec fn straddles(assessment: Assessment, loan: Int) -> Bool {
  unadjusted = unadjusted_headroom(assessment, loan)
  unadjusted + worst_shift(assessment, loan) < 0 <= unadjusted + best_shift(assessment, loan)
}

proof fn mix_is_between(assessment: Assessment, loan: Size, booked: [Int]) {
  require loan < assessment.loans.size

  spec moved = assessment.items.sum(item => if is_in(item, booked) {
    shift(assessment, loan, item)
  } else {
    0
  })

  claim assessment.is_met_with(loan, mix(assessment, booked))
    == (unadjusted_headroom(assessment, loan) + moved >= 0)
  claim worst_shift(assessment, loan) <= moved <= best_shift(assessment, loan)

  shifts_add_up(assessment, loan, mix(assessment, booked))
}

proof fn shifts_add_up(assessment: Assessment, loan: Size, items: [Item]) {
  require loan < assessment.loans.size
  claim items.sum(item => shift(assessment, loan, item))
    == assessment.loans[loan].condition.exact_headroom(
      items.sum(item => item.ratios.get(loan)?.numerator.units else 0),
      items.sum(item => item.ratios.get(loan)?.denominator.units else 0),
    )

  if items.size > 0 { shifts_add_up(assessment, loan, items[..items.size - 1]) }
}
