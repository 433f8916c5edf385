// The figures that a loan agreement defines, such as net debt.
part proofs/formula

import json { Json }
import ./books
import ./entry { Money, Posting }
import ./statements { Kind, Movement, Statements, Total, per_debit }
import ./words { Name }

// Each is the name of a line or of a `Total`.
pub type Names = List<Name> where it.size <= 100, "must have at most 100 names"

pub data Formula { add: Names = [], subtract: Names = [] }
  where add.size + subtract.size > 0, "must name a line or a total",
    Set.of(add + subtract).size == add.size + subtract.size, "can't have a name twice"

pub Formula is Json

pub fn Formula.fits(self, statements: Statements) -> Bool { @unknown_name(statements) is none }

// The first of its names that's neither a line nor a total.
pub fn Formula.unknown_name(self, statements: Statements) -> Name? {
  names = @add + @subtract
  names.first_where(name => not statements.lines.has(name) and Total.from_name(name) is none)
}

// A formula that has been worked out for one set of statements.
pub type Figure {
  pub readonly unadjusted: Money,
  weights: List<Int>,  // What a debit of 1 to each line adds to the figure, in the lines' order.
}

pub fn Formula.figure(self, statements: Statements) -> Figure {
  claim result.unadjusted.units == books.figure(statements, self, [])
  claim result.weighs(self, statements)

  proof books.unadjusted_figure(statements, self)
  totals = Total.all.map(total => (total, @sign_of(total.name)))
  var unadjusted: Money = 0, weights = List<Int>()
  spec lines = statements.lines.entry_list()
  for name, line in statements.lines {
    invariant weights.size + _rest.size() == lines.size
    invariant every at, each in weights { each == books.weight(statements, self, lines[at].key) }
    invariant unadjusted.units == lines[..weights.size].sum(
      each => books.unadjusted_debits(each.value) * books.weight(statements, self, each.key)
    )

    weight = @sign_of(name) * line.kind.debit_sign
      + totals.sum(((total, sign)) => sign * per_debit(total, line.kind))
    prove weight == books.weight(statements, self, name) by {
      weight_by_signs(self, statements, name, line.kind)
      prove totals.size == 4
      prove every at, total in Total.all {
        totals[at].0 == total and totals[at].1 == @sign(total.name)
      }

      prove totals.sum(((total, sign)) => sign * per_debit(total, line.kind))
        == Total.all.sum(total => @sign(total.name) * per_debit(total, line.kind))
    }

    unadjusted += line.balance * line.kind.debit_sign * weight
    weights.push(weight)
  }

  Figure { unadjusted, weights }
}

pub spec fn Figure.weighs(self, formula: Formula, statements: Statements) -> Bool {
  @weights == statements.lines.entry_list().map(line => books.weight(statements, formula, line.key))
}

spec fn Formula.sign(self, name: Str) -> Int {
  (if @add.any(each => each == name) { 1 } else { 0 })
    - (if @subtract.any(each => each == name) { 1 } else { 0 })
}

fn Formula.sign_of(self, name: Str) -> Int {
  claim result == @sign(name)

  if @add.any(each => each == name) {
    1
  } else if @subtract.any(each => each == name) {
    -1
  } else {
    0
  }
}

// What booking an entry would add to the figure.
pub fn Figure.change(self, movements: [Movement]) -> Money {
  claim result.units == @exact_change(movements)

  movements.sum(movement => movement.signed_amount * @weights[movement.line])
}

pub spec fn Figure.exact_change(self, movements: [Movement]) -> Int {
  movements.sum(movement => movement.signed_amount.units * (@weights.get(movement.line) else 0))
}
