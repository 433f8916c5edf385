// Shows that booking postings moves a total by each one's own share, which is how the code works
// it out.
part of books

// Debits are positive, and credits are negative.
pub spec fn debited(posting: Posting) -> Int {
  if posting.side is :debit { posting.amount.units } else { -posting.amount.units }
}

// What a debit of 1 to a line adds to a total.
pub spec fn total_weight(statements: Statements, which: Total, line: Str) -> Int {
  found = statements.lines.get(line) else return 0
  per_debit(which, found.kind)
}

pub proof fn total_moves(statements: Statements, which: Total, booked: [Posting]) {
  claim change_in(statements, which, booked)
    == booked.sum(posting => debited(posting) * total_weight(statements, which, posting.line))

  if booked.last() is some(last) {
    earlier = booked[..booked.size - 1]
    prove booked == earlier + [last]
    total_moves(statements, which, earlier)
    prove every kind: Kind {
      sum_of(statements, kind, booked) - sum_of(statements, kind, earlier)
        == if statements.lines.get(last.line)?.kind == kind { effect(kind, last) } else { 0 }
    } by {
      posting_moves_its_kind(statements, kind, earlier, last)
    }
  }
}

proof fn posting_moves_its_kind(
  statements: Statements,
  kind: Kind,
  earlier: [Posting],
  last: Posting,
) {
  claim sum_of(statements, kind, earlier + [last]) - sum_of(statements, kind, earlier)
    == if statements.lines.get(last.line)?.kind == kind { effect(kind, last) } else { 0 }

  lines = statements.lines.entry_list()
  if statements.lines.position(last.line) is some(at) {
    sum_differs_at(
      lines,
      at,
      line => if line.value.kind == kind {
        balance(statements, line.key, earlier + [last])
      } else {
        0
      },
      line => if line.value.kind == kind { balance(statements, line.key, earlier) } else { 0 },
    )
  }
}
