// A generated audit of any small company, and a plain model of its books, in cents. Its lines have
// any kinds, its formulas add and subtract, and its errors have several postings and are from
// either year. The model shares no arithmetic with the program.
import ./assessment { Assessment, assess }
import ./audit { Limits, Terms }
import ./difference { Difference, Status, Year }
import ./entry { Amount, Entry, Money, Posting, Side }
import ./formula { Formula }
import ./loan { Condition, Direction, Quotient }
import ./statements { Kind, Line, Statements }
import ./words { Name }

pub const error_count = 5
const every_error = (1 << error_count) - 1

// The last line is retained earnings, and its balance is whatever makes the statements balance.
type LineId = a | b | c | d | e | reserves

const names: List<Name> = [
  "a", "b", "c", "d", "e", "reserves", "profit", "total_assets", "total_liabilities",
  "total_equity",
]

type Use = left_out | add | subtract
data AnyFormula { uses: [Use; 10] }

data AnyCondition {
  numerator: AnyFormula,
  denominator: AnyFormula,
  must_be: Direction,
  quarters: i8,
}

// What the moves leave over is posted to `rest_to`.
data AnyError { moves: [(LineId, Side, u8); 3], rest_to: LineId, year: Year, status: Status }

pub data AnyAudit {
  lines: [(Kind, i8); 5],
  limits: [u8; 2],
  conditions: [AnyCondition; 2],
  errors: [AnyError; error_count],
}

fn amount(cents: Int) -> Amount { Amount(Money.units(cents)) }

// A formula has to name something, so an empty one adds the first line.
fn AnyFormula.use_of(self, at: Int) -> Use {
  if at == 0 and @uses.all(use => use is :left_out) { :add } else { @uses[at] }
}

fn AnyFormula.formula(self) -> Formula {
  all = List.filled_by(names.size, at => at)
  Formula {
    add: all.filter(at => @use_of(at) is :add).map(at => names[at]),
    subtract: all.filter(at => @use_of(at) is :subtract).map(at => names[at]),
  }
}

// Each posting's line, and its cents. A credit is negative.
fn AnyError.debits(self) -> List<(LineId, Int)> {
  moves = @moves.map(
    ((line, side, size)) => (line, if side is :debit { Int(size) + 1 } else { -Int(size) - 1 })
  )
  rest = -moves.sum(move => move.1)
  if rest == 0 { moves } else { moves + [(@rest_to, rest)] }
}

pub fn AnyAudit.postings(self, at: Int) -> List<Posting> {
  @errors[at].debits().map(((line, cents)) => {
    Posting {
      line: names[Int(line)],
      side: if cents > 0 { :debit } else { :credit },
      amount: amount(cents.abs()),
    }
  })
}

fn AnyAudit.kind(self, line: LineId) -> Kind {
  if line is :reserves { :equity } else { @lines[Int(line)].0 }
}

// An error with nothing to reverse would be refused as last year's, so it's this year's.
pub fn AnyAudit.year(self, at: Int) -> Year {
  kinds = @errors[at].debits().map(((line, _)) => @kind(line))
  reverses =
    (kinds.has(:income) or kinds.has(:expense)) and (kinds.has(:asset) or kinds.has(:liability))
  if reverses { @errors[at].year } else { :this }
}

pub fn AnyAudit.status(self, at: Int) -> Status { @errors[at].status }

pub fn AnyAudit.with_status(self, at: Int, status: Status) -> AnyAudit {
  var changed = self
  changed.errors[at].status = status
  changed
}

// The last error becomes one that the client can book as an entry of their own.
pub fn AnyAudit.with_own_entry(self) -> AnyAudit {
  var changed = @with_status(error_count - 1, :open)
  changed.errors[error_count - 1].year = :this
  changed
}

pub fn AnyAudit.terms(self) -> Terms {
  unadjusted = @books(0)
  lines = Map.of(
    LineId.all,
    line => (
      names[Int(line)],
      Line { kind: @kind(line), balance: Money.units(unadjusted[Int(line)]) },
    ),
  )
  Terms {
    statements: Statements { lines, retained_earnings: "reserves" },
    limits: Limits { profit: amount(Int(@limits[0]) + 1), assets: amount(Int(@limits[1]) + 1) },
    conditions: List.filled_by(2, at => Condition {
      name: "loan {at}",
      numerator: @conditions[at].numerator.formula(),
      denominator: @conditions[at].denominator.formula(),
      must_be: @conditions[at].must_be,
      limit: Quotient.units(2_500 * Int(@conditions[at].quarters)),
    }),
  }
}

pub fn AnyAudit.assessed(self) -> Assessment {
  terms = @terms()
  assess(terms, List.filled_by(error_count, at => {
    entry = Entry.of(@postings(at)) catch e { panic("{e}") }
    difference = Difference {
      description: "an error",
      entry,
      proposed_by: "ann",
      status: @errors[at].status,
    }

    if @year(at) is :this { return (at + 1, difference) }
    reversal = terms.statements.reversal(entry) else panic("it has something to reverse")
    (at + 1, Difference { ..difference, entry: reversal, last_years_entry: entry })
  }))
}

// The model starts here. A mix is a set of errors, with a bit for each.
pub fn mixes() -> List<Int> { List.filled_by(every_error + 1, mix => mix) }
pub fn mix_of(numbers: [Int]) -> Int { numbers.sum(number => 1 << (number - 1)) }

pub fn numbers_of(mix: Int) -> List<Int> {
  List.filled_by(error_count, at => at + 1).filter(number => (mix >> (number - 1)) % 2 == 1)
}

pub fn AnyAudit.accepted(self) -> Int {
  List.filled_by(error_count, at => if @errors[at].status is :accepted { 1 << at } else { 0 }).sum()
}

// What the statements show for each of `names`, with this mix booked.
fn AnyAudit.books(self, mix: Int) -> List<Int> {
  var debits =
    @lines.map(((kind, shown)) => if kind is :asset | :expense { Int(shown) } else { -Int(shown) })
  debits.push(-debits.sum())
  for at, error in @errors {
    if error.status is :withdrawn or (mix >> at) % 2 == 0 { continue }
    for (line, cents) in error.debits() {
      if @year(at) is :this {
        debits[Int(line)] += cents
      } else if @kind(line) is :income | :expense {
        debits[Int(line)] -= cents
        debits[Int(LineId.reserves)] += cents
      }
    }
  }

  shown = LineId.all.map(line => if @kind(line) is :asset | :expense {
    debits[Int(line)]
  } else {
    -debits[Int(line)]
  })

  totals = Kind.all.map(kind => LineId.all.sum(line => if @kind(line) == kind {
    shown[Int(line)]
  } else {
    0
  }))

  [assets, liabilities, _, income, expenses] = totals else panic("there are five kinds")
  shown + [income - expenses, assets, liabilities, assets - liabilities]
}

// Each line's balance in a draft that has this mix booked.
pub fn AnyAudit.balances(self, mix: Int) -> Map<Text, Money> {
  books = @books(mix)
  Map.of(LineId.all, line => (Text(line.name), Money.units(books[Int(line)])))
}

// What booking the errors in `extra` would add to the profit and the assets that will be reported.
pub fn AnyAudit.added_by(self, extra: Int = every_error) -> (Int, Int) {
  (before, after) = (@books(@accepted()), @books(@accepted() | extra))
  (after[6] - before[6], after[7] - before[7])
}

// The same for one error, whatever has become of it.
pub fn AnyAudit.added_by_one(self, at: Int) -> (Int, Int) {
  @with_status(at, :open).added_by(1 << at)
}

pub fn AnyAudit.is_over_a_limit(self, at: Int) -> Bool {
  (profit, assets) = @added_by_one(at)
  profit.abs() > Int(@limits[0]) + 1 or assets.abs() > Int(@limits[1]) + 1
}

pub fn AnyAudit.ratio(self, loan: Int, mix: Int = every_error) -> (Int, Int) {
  books = @books(mix)
  (@conditions[loan].numerator.value(books), @conditions[loan].denominator.value(books))
}

fn AnyFormula.value(self, books: [Int]) -> Int {
  List
    .filled_by(names.size, at => match @use_of(at) {
      :left_out => 0
      :add => books[at]
      :subtract => -books[at]
    })
    .sum()
}

// How far the numerator is over the limit times the denominator, in quarters of a cent.
fn AnyAudit.excess(self, loan: Int, mix: Int) -> Int {
  (numerator, denominator) = @ratio(loan, mix)
  4 * numerator - Int(@conditions[loan].quarters) * denominator
}

pub fn AnyAudit.is_met(self, loan: Int, mix: Int = every_error) -> Bool {
  if @conditions[loan].must_be is :at_least {
    @excess(loan, mix) >= 0
  } else {
    @excess(loan, mix) <= 0
  }
}

// Whether the totals would be within limits if the client also accepted the errors in `extra`.
pub fn AnyAudit.is_within_limits(self, extra: Int = 0) -> Bool {
  (all, part) = (@added_by(), @added_by(extra))
  (all.0 - part.0).abs() <= Int(@limits[0]) + 1
    and (all.1 - part.1).abs() <= Int(@limits[1]) + 1
    and [0, 1].all(loan => @is_met(loan, @accepted() | extra) == @is_met(loan))
}

// It's none if every mix that works has one of the errors in `left_out`.
pub fn AnyAudit.fewest_to_accept(self, left_out: Int = 0) -> Int? {
  mixes()
    .filter(mix => (mix & left_out) == 0 and @is_within_limits(mix))
    .map(mix => Int(mix.count_ones()))
    .min()
}

// The number of each error that moves a condition on which two mixes differ, and those conditions.
pub fn AnyAudit.referrals(self) -> List<(Int, List<Text>)> {
  at_stake = [0, 1].filter(loan => mixes().any(mix => @is_met(loan, mix) != @is_met(loan, 0)))
  List
    .filled_by(error_count, at => {
      moved = at_stake.filter(loan => @excess(loan, 1 << at) != @excess(loan, 0))
      (at + 1, moved.map(loan => "loan {loan}"))
    })
    .filter(((_, conditions)) => not conditions.is_empty())
}
