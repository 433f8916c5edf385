import ./assessment { assess }
import ./audit { Terms }
import ./difference { Status }
import ./entry { Amount }
import ./samples

test "a line that's a cent out is a gap, and gaps come in name order" {
  statements = samples.terms().statements
  corrections = [samples.entry("costs", "payables", 80), samples.entry("payables", "cash", 5)]
  expect gaps(statements, [], samples.balances()) == []
  expect gaps(statements, corrections, samples.balances()) == [
    Gap { line: "cash", expected: 995, found: 1_000 },
    Gap { line: "costs", expected: 8_080, found: 8_000 },
    Gap { line: "payables", expected: 2_175, found: 2_100 },
  ]

  var balances = samples.balances()
  balances["loan"] = each<Money>(3_899.99, 3_900.01, -3_900)
  expect gaps(statements, [], balances).map(gap => gap.line) == ["loan"]
}

test "a missing line counts as 0" {
  statements = samples.terms().statements
  var balances = samples.balances()
  balances.swap_remove("cash")
  expect gaps(statements, [], balances) == [Gap { line: "cash", expected: 1_000, found: 0 }]

  balances["loan"] = 2_900
  expect gaps(statements, [samples.entry("loan", "cash", 1_000)], balances) == []
}

// What an entry turns in an audit whose one error is a missed bill of 80, which breaks the gearing.
fn turned_by(entry: Entry, status: Status) -> List<Text> {
  (terms, differences) =
    (samples.terms(), [(1, samples.difference("costs", "payables", 80, status))])
  statements = terms.statements.with_entries([entry]) else panic("it's small")
  conditions_turned(assess(terms, differences), assess(Terms { ..terms, statements }, differences))
}

test "a condition is turned if it changes as reported or as corrected, in either direction" {
  (sale, bill) = (samples.entry("cash", "sales", 10), samples.entry("costs", "payables", 80))
  expect turned_by(sale, each(Status.accepted, Status.waived)) == ["gearing"]
  expect turned_by(bill, each(Status.waived, Status.withdrawn)) == ["gearing"]
  expect turned_by(sale, :withdrawn) == [] and turned_by(bill, :accepted) == []
  expect turned_by(samples.entry("costs", "payables", 900), :waived) == ["gearing", "current ratio"]
}
