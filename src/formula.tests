import ./entry { Amount }
import ./samples

fn figure(formula: Str) -> Figure {
  json.decode<Formula>(formula).figure(samples.terms().statements)
}

fn booking(debited: Name, credited: Name, amount: Amount) -> List<Movement> {
  samples.terms().statements.movements(samples.entry(debited, credited, amount))
}

test "the totals come from the lines, and equity includes this year's profit" {
  expect figure(`{"add":["total_assets"]}`).unadjusted == 10_000
  expect figure(`{"add":["total_liabilities"]}`).unadjusted == 6_000
  expect figure(`{"add":["total_equity"]}`).unadjusted == 4_000
  expect figure(`{"add":["profit"]}`).unadjusted == 1_000
  expect figure(`{"add":["total_equity"]}`).change(booking("costs", "payables", 5)) == -5
}

test "a formula adds and subtracts lines as the statements show them" {
  net_debt = figure(`{"add":["loan"],"subtract":["cash"]}`)
  expect net_debt.unadjusted == 2_900
  expect net_debt.change(booking("plant", "loan", 5)) == 5
  expect net_debt.change(booking("cash", "loan", 5)) == 0

  before_costs = figure(`{"add":["profit","costs"]}`)
  expect before_costs.unadjusted == 9_000
  expect before_costs.change(booking("costs", "cash", 5)) == 0
}

test "a formula has to name something, and only once" {
  expect json.try_decode<Formula>(each("\{}", `{"add":["cash"],"subtract":["cash"]}`)) is none
}
