// Judges the combined effect of the errors that are left uncorrected. Every amount is what a
// correction would add to a figure, so an overstated profit shows as a negative one.
import json { Json }
import ./audit { Limits, Terms }
import ./books
import ./difference { Difference, Status, Year }
import ./entry { Amount, Money }
import ./loan { Condition, Ratio }
import ./statements { Statements }

// What one difference's correction does.
pub data Item {
  number: Int,
  description: Text,
  year: Year,
  status: Status,
  reason: Text?,
  profit: Money,
  assets: Money,
  ratios: List<Ratio>,  // One for each of the assessment's loans, in order.
}

pub fn Item.is_uncorrected(self) -> Bool {
  // An error counts until the client accepts it, even if they dispute it or say nothing.
  claim result == (@status is not :accepted and @status is not :withdrawn)

  @status is :open | :disputed | :waived
}

// The totals that have limits.
pub type Measure = profit | assets

pub fn Item.amount(self, measure: Measure) -> Money {
  match measure {
    :profit => @profit
    :assets => @assets
  }
}

// A loan condition, and its ratio before any correction.
pub data Loan { condition: Condition, unadjusted: Ratio }

pub data Assessment { limits: Limits, loans: List<Loan>, items: List<Item> }
  where every item in items { item.ratios.size == loans.size }

// `differences` is all of an audit's, each with its number.
pub fn assess(terms: Terms, differences: [(Int, Difference)]) -> Assessment {
  claim result.is_of(terms, differences)

  figures = terms.conditions.map(condition => {
    (condition.numerator.figure(terms.statements), condition.denominator.figure(terms.statements))
  })

  loans = List.filled_by(figures.size, at => Loan {
    condition: terms.conditions[at],
    unadjusted: Ratio {
      numerator: figures[at].0.unadjusted,
      denominator: figures[at].1.unadjusted,
    },
  })

  items = differences.map(((number, difference)) => {
    movements = terms.statements.movements(difference.entry)
    Item {
      number,
      description: difference.description,
      year: difference.year(),
      status: difference.status,
      reason: difference.reason,
      profit: terms.statements.change_in(:profit, difference.entry),
      assets: terms.statements.change_in(:total_assets, difference.entry),
      ratios: figures.map(((numerator, denominator)) => Ratio {
        numerator: numerator.change(movements),
        denominator: denominator.change(movements),
      }),
    }
  })

  Assessment { limits: terms.limits, loans, items }
}

// Whether it has each condition and each difference, with the figures that the books would show.
pub spec fn Assessment.is_of(self, terms: Terms, differences: [(Int, Difference)]) -> Bool {
  opaque
  @limits == terms.limits
    and @loans.size == terms.conditions.size
    and @items.size == differences.size
    and every at, condition in terms.conditions { @loans[at].is_of(terms.statements, condition) }
    and every at, (number, difference) in differences {
      @items[at].number == number and @items[at].is_of(terms, difference)
    }
}

spec fn Loan.is_of(self, statements: Statements, condition: Condition) -> Bool {
  @condition == condition
    and @unadjusted.numerator.units == books.figure(statements, condition.numerator, [])
    and @unadjusted.denominator.units == books.figure(statements, condition.denominator, [])
}

spec fn Item.is_of(self, terms: Terms, difference: Difference) -> Bool {
  (statements, postings) = (terms.statements, difference.entry.postings)
  @status == difference.status
    and (@year is :last) == (difference.last_years_entry is not none)
    and @profit.units == books.change_in(statements, :profit, postings)
    and @assets.units == books.change_in(statements, :total_assets, postings)
    and @ratios.size == terms.conditions.size
    and every at, condition in terms.conditions {
      @ratios[at].numerator.units
          == books.change_in_figure(statements, condition.numerator, postings)
        and @ratios[at].denominator.units
          == books.change_in_figure(statements, condition.denominator, postings)
    }
}

// How things would stand if the client accepted these corrections.
pub fn Assessment.after_accepting(self, numbers: [Int]) -> Assessment {
  // `suggest`'s claim rests on this, so it mustn't accept more than it's told to.
  claim result.limits == @limits and result.loans == @loans and result.items.size == @items.size
  claim every at, item in @items {
    is_chosen = numbers.has(item.number) and item.status is not :withdrawn
    result.items[at] == Item { ..item, status: if is_chosen { :accepted } else { item.status } }
  }

  items = @items.map(item => {
    if item.is_uncorrected() and numbers.has(item.number) {
      Item { ..item, status: :accepted }
    } else {
      item
    }
  })

  Assessment { ..self, items }
}

// How things would stand if this error were withdrawn.
pub fn Assessment.after_withdrawing(self, number: Int) -> Assessment {
  claim result.is_without(self, number)

  items = @items.map(item => if item.number == number {
    Item { ..item, status: :withdrawn }
  } else {
    item
  })

  Assessment { ..self, items }
}

pub spec fn Assessment.is_without(self, earlier: Assessment, number: Int) -> Bool {
  @limits == earlier.limits
    and @loans == earlier.loans
    and @items.size == earlier.items.size
    and every at, item in earlier.items {
      @items[at]
        == Item { ..item, status: if item.number == number { :withdrawn } else { item.status } }
    }
}

pub fn Assessment.limit(self, measure: Measure) -> Amount {
  match measure {
    :profit => @limits.profit
    :assets => @limits.assets
  }
}

pub fn Assessment.uncorrected(self) -> List<Item> {
  claim result
    == @items.filter(item => item.status is not :accepted and item.status is not :withdrawn)

  @items.filter(item => item.is_uncorrected())
}

// The uncorrected errors in one measure, both separately and combined.
pub data Tally is Json {
  increases: Money,
  decreases: Money,
  this_year: Money,
  last_year: Money,
  net: Money,
  limit: Money,
  is_within_limit: Bool,
}

pub fn Assessment.tally(self, measure: Measure) -> Tally {
  claim result.net.units == @cents_left(measure)
  claim result.limit == if measure is :profit { @limits.profit } else { @limits.assets }
  claim result.is_within_limit == (result.net.abs() <= result.limit)

  // Each part has all of its own errors, in full, and no others.
  claim result.increases.units == @items.sum(item => max(item.cents_left(measure), 0))
  claim result.decreases.units == @items.sum(item => min(item.cents_left(measure), 0))
  claim result.this_year.units
    == @items.filter(item => item.year is :this).sum(item => item.cents_left(measure))
  claim result.last_year.units
    == @items.filter(item => item.year is :last).sum(item => item.cents_left(measure))

  // No error is hidden by another that offsets it.
  claim result.increases + result.decreases == result.net
  claim result.this_year + result.last_year == result.net
  claim every item in @items {
    if item.is_uncorrected() { result.decreases <= item.amount(measure) <= result.increases }
  }

  left = @uncorrected()
  net = left.sum(item => item.amount(measure))
  Tally {
    increases: left.sum(item => max(item.amount(measure), 0)),
    decreases: left.sum(item => min(item.amount(measure), 0)),
    this_year: left.sum(item => if item.year is :this { item.amount(measure) } else { 0 }),
    last_year: left.sum(item => if item.year is :last { item.amount(measure) } else { 0 }),
    net,
    limit: @limit(measure),
    is_within_limit: net.abs() <= @limit(measure),
  }
}

pub spec fn Assessment.cents_left(self, measure: Measure) -> Int {
  @items.sum(item => item.cents_left(measure))
}

spec fn Item.cents_left(self, measure: Measure) -> Int {
  match (@status, measure) {
    (:accepted | :withdrawn, _) => 0
    (_, :profit) => @profit.units
    (_, :assets) => @assets.units
  }
}

pub fn Assessment.is_over_a_limit_alone(self, item: Item) -> Bool {
  claim result
    == (item.profit.units.abs() > @limits.profit.units
      or item.assets.units.abs() > @limits.assets.units)

  Measure.all.any(measure => item.amount(measure).abs() > @limit(measure))
}

// What each of these items does to one loan's ratio.
fn changes(items: [Item], loan: Size) -> List<Ratio> { items.map(item => item.ratios[loan]) }

fn Assessment.accepted(self) -> List<Item> { @items.filter(item => item.status is :accepted) }

// The errors that haven't been withdrawn, whatever the client answered.
pub fn Assessment.standing(self) -> List<Item> {
  @items.filter(item => item.status is not :withdrawn)
}

// A loan's ratio in the statements that the client will publish, with what they've accepted.
pub fn Assessment.reported(self, loan: Size) -> Ratio {
  claim @is_ratio_with(result, loan, @items.filter(item => item.status is :accepted))

  @loans[loan].unadjusted.plus(changes(@accepted(), loan))
}

// The same ratio, if every error were corrected.
pub fn Assessment.corrected(self, loan: Size) -> Ratio {
  claim @is_ratio_with(result, loan, @items.filter(item => item.status is not :withdrawn))

  @loans[loan].unadjusted.plus(changes(@standing(), loan))
}

spec fn Assessment.is_ratio_with(self, ratio: Ratio, loan: Int, booked: [Item]) -> Bool {
  Loan { unadjusted, .. } = @loans.get(loan) else return false
  ratio.numerator.units
      == unadjusted.numerator.units
        + booked.sum(item => item.ratios.get(loan)?.numerator.units else 0)
    and ratio.denominator.units
      == unadjusted.denominator.units
        + booked.sum(item => item.ratios.get(loan)?.denominator.units else 0)
}

// Whether the uncorrected errors hide a breach of this loan's condition, or make one appear.
pub fn Assessment.is_misreported(self, loan: Size) -> Bool {
  claim result == not @is_truly_reported(loan)

  condition = @loans[loan].condition
  condition.is_met(@reported(loan)) != condition.is_met(@corrected(loan))
}

pub spec fn Assessment.is_truly_reported(self, loan: Int) -> Bool {
  @is_met_with(loan, @items.filter(item => item.status is :accepted))
    == @is_met_with(loan, @items.filter(item => item.status is not :withdrawn))
}

// Whether a loan's condition is met once just these items are booked.
pub spec fn Assessment.is_met_with(self, loan: Int, booked: [Item]) -> Bool {
  Loan { condition, unadjusted } = @loans.get(loan) else return true
  condition.holds(
    unadjusted.numerator.units + booked.sum(item => item.ratios.get(loan)?.numerator.units else 0),
    unadjusted.denominator.units
      + booked.sum(item => item.ratios.get(loan)?.denominator.units else 0),
  )
}

pub type Conclusion = within_limits | outside_limits
pub Conclusion is Json

pub fn Assessment.conclusion(self) -> Conclusion {
  claim (result is :within_limits) == @is_within_limits()

  is_within = @tally(:profit).is_within_limit
    and @tally(:assets).is_within_limit
    and every loan in 0..@loans.size { not @is_misreported(loan) }
  if is_within { :within_limits } else { :outside_limits }
}

pub spec fn Assessment.is_within_limits(self) -> Bool {
  @cents_left(:profit).abs() <= @limits.profit.units
    and @cents_left(:assets).abs() <= @limits.assets.units
    and every loan in 0..@loans.size { @is_truly_reported(loan) }
}
