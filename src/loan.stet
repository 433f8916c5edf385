// A condition of a loan, which limits the ratio of two figures.
import json { Json }
import ./entry { Money }
import ./formula { Formula }
import ./words { Name }

pub type Quotient = Decimal(4)

pub type Threshold = Quotient
  where -1_000_000 <= it <= 1_000_000, "must be within 1,000,000 of zero"

pub type Direction = at_least | at_most

pub data Condition is Json {
  name: Name,
  numerator: Formula,
  denominator: Formula,
  must_be: Direction,
  limit: Threshold,
}

// The two figures of a ratio, or what a correction adds to each.
pub data Ratio { numerator: Money, denominator: Money }

pub fn Ratio.plus(self, changes: [Ratio]) -> Ratio {
  Ratio {
    numerator: @numerator + changes.sum(change => change.numerator),
    denominator: @denominator + changes.sum(change => change.denominator),
  }
}

// This is rounded, so it's only for showing. It's none if the denominator isn't positive, or the
// quotient is too large to hold.
pub fn Ratio.quotient(self) -> Quotient? {
  if @denominator <= 0 { return none }
  Quotient.from_ratio(@numerator.units, @denominator.units, :half_even)
}

// How far the numerator is on the right side of the limit, in ten-thousandths of a cent. Nothing is
// divided, so it's exact, and each correction moves it by the same amount whatever else is booked.
pub fn Condition.headroom(self, ratio: Ratio) -> i128 {
  claim result == @exact_headroom(ratio.numerator.units, ratio.denominator.units)

  excess = i128(ratio.numerator.units) * 10_000 - i128(@limit.units) * ratio.denominator.units
  match @must_be {
    :at_least => excess
    :at_most => -excess
  }
}

pub spec fn Condition.exact_headroom(self, numerator: Int, denominator: Int) -> Int {
  match @must_be {
    :at_least => numerator * 10_000 - @limit.units * denominator
    :at_most => @limit.units * denominator - numerator * 10_000
  }
}

pub fn Condition.is_met(self, ratio: Ratio) -> Bool {
  claim result == @holds(ratio.numerator.units, ratio.denominator.units)

  @headroom(ratio) >= 0
}

pub spec fn Condition.holds(self, numerator: Int, denominator: Int) -> Bool {
  match @must_be {
    :at_least => numerator * 10_000 >= @limit.units * denominator
    :at_most => numerator * 10_000 <= @limit.units * denominator
  }
}
