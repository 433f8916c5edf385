// What the statements would show once some postings are booked, in cents. Only claims use this. It
// books each posting to its line and adds the lines up, as an accountant would, so it has to stay
// apart from the code's tables of signs and weights.
part proofs/books

import ./entry { Entry, Posting }
import ./formula { Formula }
import ./statements { Kind, Line, Statements, Total, per_debit }

// A debit raises an asset or an expense, and a credit raises any other line.
spec fn effect(kind: Kind, posting: Posting) -> Int {
  match (kind, posting.side) {
    (:asset | :expense, :debit) | (:liability | :equity | :income, :credit) => posting.amount.units
    else => -posting.amount.units
  }
}

pub spec fn balance(statements: Statements, name: Str, booked: [Posting]) -> Int {
  line = statements.lines.get(name) else return 0
  line.balance.units
    + booked.sum(posting => if posting.line == name { effect(line.kind, posting) } else { 0 })
}

// What booking the postings adds to a line.
pub spec fn change_in_line(statements: Statements, name: Str, booked: [Posting]) -> Int {
  balance(statements, name, booked) - balance(statements, name, [])
}

pub spec fn balance_with(statements: Statements, name: Str, entries: [Entry]) -> Int {
  balance(statements, name, [])
    + entries.sum(entry => change_in_line(statements, name, entry.postings))
}

spec fn sum_of(statements: Statements, kind: Kind, booked: [Posting]) -> Int {
  statements.lines.entry_list().sum(line => {
    if line.value.kind == kind { balance(statements, line.key, booked) } else { 0 }
  })
}

pub spec fn total(statements: Statements, which: Total, booked: [Posting]) -> Int {
  profit = sum_of(statements, :income, booked) - sum_of(statements, :expense, booked)
  match which {
    :profit => profit
    :total_assets => sum_of(statements, :asset, booked)
    :total_liabilities => sum_of(statements, :liability, booked)
    :total_equity => sum_of(statements, :equity, booked) + profit
  }
}

// What booking the postings adds to a total.
pub spec fn change_in(statements: Statements, which: Total, booked: [Posting]) -> Int {
  total(statements, which, booked) - total(statements, which, [])
}

spec fn named(statements: Statements, name: Str, booked: [Posting]) -> Int {
  which = Total.from_name(name) else return balance(statements, name, booked)
  total(statements, which, booked)
}

pub spec fn figure(statements: Statements, formula: Formula, booked: [Posting]) -> Int {
  formula.add.sum(name => named(statements, name, booked))
    - formula.subtract.sum(name => named(statements, name, booked))
}

// What booking the postings adds to a figure.
pub spec fn change_in_figure(statements: Statements, formula: Formula, booked: [Posting]) -> Int {
  figure(statements, formula, booked) - figure(statements, formula, [])
}
