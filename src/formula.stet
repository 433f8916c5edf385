// The figures that a loan agreement defines, such as net debt.
import json { Json }
import ./entry { Money }
import ./statements { Movement, Statements, Total, per_debit }
import ./words { Name }

// Each is the name of a line or of a `Total`.
pub type Names = List<Name> where it.size <= 100, "must have at most 100 names"

pub data Formula { add: Names = [], subtract: Names = [] }
  where add.size + subtract.size > 0, "must name a line or a total",
    Set.of(add + subtract).size == add.size + subtract.size, "can't have a name twice"

pub Formula is Json

pub fn Formula.fits(self, statements: Statements) -> Bool {
  (@add + @subtract).all(name => statements.lines.has(name) or Total.from_name(name) is not none)
}

// A formula that has been worked out for one set of statements.
pub type Figure {
  pub readonly draft: Money,
  weights: List<Int>,  // What a debit of 1 to each line adds to the figure, in the lines' order.
}

pub fn Formula.figure(self, statements: Statements) -> Figure {
  totals = Total.all.map(total => (total, @sign_of(total.name)))
  var draft: Money = 0, weights = List<Int>()
  for name, line in statements.lines {
    weight = @sign_of(name) * line.kind.debit_sign
      + totals.sum(((total, sign)) => sign * per_debit(total, line.kind))
    draft += line.balance * line.kind.debit_sign * weight
    weights.push(weight)
  }

  Figure { draft, weights }
}

fn Formula.sign_of(self, name: Str) -> Int {
  if @add.any(each => each == name) {
    1
  } else if @subtract.any(each => each == name) {
    -1
  } else {
    0
  }
}

// What booking an entry would add to the figure.
pub fn Figure.change(self, movements: [Movement]) -> Money {
  movements.sum(movement => movement.signed_amount * @weights[movement.line])
}
