// The client's later drafts of the statements, and how one is tied to the accepted corrections.
import json { Json }
import ./assessment { Assessment }
import ./books
import ./entry { Entry, Money }
import ./statements { Statements }
import ./team { Person }
import ./words { Name, Note }

// A line that's missing counts as 0. These have no limit of their own, since a correction can take
// a line past that of the terms.
pub type Balances = Map<Name, Money>

// The numbers of the corrections that a draft includes. None is there twice.
pub type Booked = List<Int> where every at in 1..it.size { it[at - 1] < it[at] }

// One of the client's own entries. What it adds to the totals is kept, since later terms may drop
// its lines or change their kinds.
pub data ClientEntry { description: Note, entry: Entry, profit: Money, assets: Money }

// A draft that was taken in. `booked` has all of its corrections, but `entries` has only those
// since the draft before.
pub data Draft {
  by: Person,
  at: Moment,
  balances: Balances,
  booked: Booked,
  entries: List<ClientEntry>,
  conditions_turned: List<Text>,
}

pub data Gap is Json { line: Text, expected: Money, found: Money }

// Each line on which the balances differ from the statements with these corrections, in name order.
pub fn gaps(statements: Statements, corrections: [Entry], balances: Balances) -> List<Gap> {
  claim every gap in result {
    gap.expected.units == books.balance_with(statements, gap.line, corrections)
      and gap.found == (balances.get(gap.line) else 0)
      and gap.found != gap.expected
  }

  claim every name, _ in statements.lines {
    (balances.get(name)?.units else 0) == books.balance_with(statements, name, corrections)
      or result.any(gap => gap.line == name)
  }

  claim if every name, _ in balances { statements.lines.has(name) } {
    result.is_empty() == ties(statements, corrections, balances)
  }

  expected = statements.balances_with(corrections)
  lines = List.filled_by(expected.size, at => {
    line = statements.lines.key_at(at)
    Gap { line, expected: expected[at], found: balances.get(line) else 0 }
  })

  lines.filter(gap => gap.found != gap.expected).sorted_by(gap => gap.line[..])
}

// Whether the statements with these corrections have these balances, to the cent, on every line.
pub spec fn ties(statements: Statements, corrections: [Entry], balances: Balances) -> Bool {
  opaque
  every name: Text {
    (balances.get(name)?.units else 0) == books.balance_with(statements, name, corrections)
  }
}

// The accepted corrections that a draft leaves out.
pub fn not_booked(assessment: Assessment, booked: [Int]) -> List<Int> {
  assessment.items
    .filter(item => item.status is :accepted and not booked.has(item.number))
    .map(item => item.number)
}

// The conditions that are met in just one of two assessments, either as reported or as corrected.
// Both have to be of the same conditions.
pub fn conditions_turned(before: Assessment, after: Assessment) -> List<Text> {
  loans = List.filled_by(before.loans.size, loan => Size(loan))
  turned = loans.filter(loan => {
    condition = before.loans[loan].condition
    condition.is_met(before.reported(loan)) != condition.is_met(after.reported(loan))
      or condition.is_met(before.corrected(loan)) != condition.is_met(after.corrected(loan))
  })

  turned.map(loan => before.loans[loan].condition.name)
}
