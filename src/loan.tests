fn condition(must_be: Direction, limit: Threshold) -> Condition {
  formula = Formula { add: ["cash"] }
  Condition { name: "a", numerator: formula, denominator: formula, must_be, limit }
}

fn ratio(numerator: Money, denominator: Money) -> Ratio { Ratio { numerator, denominator } }

test "a ratio that's exactly at its limit meets the condition, and a cent past it doesn't" {
  expect condition(each(:at_least, :at_most), 1.5).is_met(ratio(3_000_000, 2_000_000))

  over = ratio(3_000_000.01, 2_000_000)
  expect over.quotient() == 1.5 and not condition(:at_most, 1.5).is_met(over)
  expect not condition(:at_least, 1.5).is_met(ratio(2_999_999.99, 2_000_000))
}

test "debt over no equity breaks a ceiling, and a profit with no interest meets a floor" {
  odd = ratio(100, each(0, -50))
  expect odd.quotient() is none
  expect not condition(:at_most, 2).is_met(odd) and condition(:at_least, 2).is_met(odd)
}
