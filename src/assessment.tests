import ./any_audit { AnyAudit }
import ./samples { assessed, difference }

test "only errors that the client hasn't accepted are totaled" {
  assessment = assessed([
    difference("costs", "payables", 1, :open),
    difference("costs", "payables", 2, :disputed),
    difference("sales", "receivables", 4, :waived),
    difference("sales", "receivables", 8, :accepted),
    difference("sales", "receivables", 16, :withdrawn),
  ])

  expect assessment.tally(:profit).net == -7 and assessment.tally(:assets).net == -4
}

test "errors that offset each other are shown separately and combined" {
  assessment =
    assessed([difference("costs", "payables", 500), difference("receivables", "sales", 480)])
  expect assessment.tally(:profit) == Tally {
    increases: 480,
    decreases: -500,
    this_year: -20,
    last_year: 0,
    net: -20,
    limit: 100,
    is_within_limit: true,
  }

  expect assessment.items.all(item => assessment.is_over_a_limit_alone(item))
  expect assessment.conclusion() == :outside_limits  // They don't offset in the assets.
}

test "several errors on each side are all shown, under the year that they were made in" {
  (up, down) = (difference("cash", "sales", 5), difference("costs", "cash", 5))
  last_years = Difference { ..down, last_years_entry: up.entry }
  tally = assessed([up, up, down, last_years]).tally(:profit)
  expect tally.increases == 10 and tally.decreases == -10
  expect tally.this_year == 5 and tally.last_year == -5
}

test "a total that's exactly at its limit is within it, in either direction" {
  (debited, credited) = each(("costs", "cash"), ("cash", "costs"))
  expect assessed([difference(debited, credited, 100)]).conclusion() == :within_limits
  expect assessed([difference(debited, credited, 100.01)]).conclusion() == :outside_limits
}

test "no errors, or a move between two assets, leave the totals at zero" {
  expect assessed([]).conclusion() == :within_limits
  expect assessed([difference("plant", "cash", 900)]).tally(:assets).increases == 0
}

test "a small error that hides a breach is outside the limits" {
  expect assessed([difference("costs", "payables", 78.43)]).conclusion() == :within_limits

  hidden = assessed([difference("costs", "payables", 78.44)])
  expect hidden.tally(:profit).is_within_limit and hidden.is_misreported(0)
  expect hidden.conclusion() == :outside_limits
}

test "a breach that the statements show is within the limits, unless it isn't real" {
  breach = difference("costs", "payables", 80, :accepted)
  expect assessed([breach]).conclusion() == :within_limits
  expect assessed([breach, difference("costs", "payables", 5)]).conclusion() == :within_limits
  expect assessed([breach, difference("payables", "costs", 5)]).conclusion() == :outside_limits
}

test "any company's totals and ratios agree with booking its errors by hand" (audit: AnyAudit) {
  assessment = audit.assessed()
  expect (assessment.tally(:profit).net.units, assessment.tally(:assets).net.units)
    == audit.added_by()
  expect (assessment.conclusion() is :within_limits) == audit.is_within_limits()
  for loan in 0..2 {
    (reported, corrected) = (assessment.reported(loan), assessment.corrected(loan))
    expect (reported.numerator.units, reported.denominator.units)
      == audit.ratio(loan, audit.accepted())
    expect (corrected.numerator.units, corrected.denominator.units) == audit.ratio(loan)
  }
}
