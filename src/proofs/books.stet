// Shows that booking postings moves a total or a figure by each one's own share, which is how the
// code works it out.
part of books

// Debits are positive, and credits are negative.
pub spec fn debited(posting: Posting) -> Int {
  if posting.side is :debit { posting.amount.units } else { -posting.amount.units }
}

// What a debit of 1 to a line adds to a total.
pub spec fn total_weight(statements: Statements, which: Total, line: Str) -> Int {
  found = statements.lines.get(line) else return 0
  per_debit(which, found.kind)
}

pub proof fn total_moves(statements: Statements, which: Total, booked: [Posting]) {
  claim change_in(statements, which, booked)
    == booked.sum(posting => debited(posting) * total_weight(statements, which, posting.line))

  if booked.last() is some(last) {
    earlier = booked[..booked.size - 1]
    total_moves(statements, which, earlier)
    prove every kind: Kind {
      sum_of(statements, kind, booked) - sum_of(statements, kind, earlier)
        == if statements.lines.get(last.line)?.kind == kind { effect(kind, last) } else { 0 }
    } by {
      posting_moves_its_kind(statements, kind, earlier, last)
    }
  }
}

proof fn posting_moves_its_kind(
  statements: Statements,
  kind: Kind,
  earlier: [Posting],
  last: Posting,
) {
  claim sum_of(statements, kind, earlier + [last]) - sum_of(statements, kind, earlier)
    == if statements.lines.get(last.line)?.kind == kind { effect(kind, last) } else { 0 }

  lines = statements.lines.entry_list()
  if statements.lines.position(last.line) is some(at) {
    sum_differs_at(
      lines,
      at,
      line => if line.value.kind == kind {
        balance(statements, line.key, earlier + [last])
      } else {
        0
      },
      line => if line.value.kind == kind { balance(statements, line.key, earlier) } else { 0 },
    )
  }
}

// What a debit of 1 to a line adds to the line or the total that has this name.
spec fn name_weight(statements: Statements, name: Str, line: Str) -> Int {
  found = statements.lines.get(line) else return 0
  which = Total.from_name(name) else return if name == line { found.kind.debit_sign } else { 0 }
  per_debit(which, found.kind)
}

pub spec fn names_weight(statements: Statements, names: [Text], line: Str) -> Int {
  names.sum(name => name_weight(statements, name, line))
}

// What a debit of 1 to a line adds to a figure.
pub spec fn weight(statements: Statements, formula: Formula, line: Str) -> Int {
  names_weight(statements, formula.add, line) - names_weight(statements, formula.subtract, line)
}

// A line's debits before any correction, less its credits.
pub spec fn unadjusted_debits(line: Line) -> Int { line.balance.units * line.kind.debit_sign }

pub proof fn unadjusted_figure(statements: Statements, formula: Formula) {
  claim figure(statements, formula, []) == statements.lines.entry_list()
    .sum(line => unadjusted_debits(line.value) * weight(statements, formula, line.key))

  unadjusted_names(statements, formula.add)
  unadjusted_names(statements, formula.subtract)
}

proof fn unadjusted_names(statements: Statements, names: [Text]) {
  claim names.sum(name => named(statements, name, [])) == statements.lines.entry_list()
    .sum(line => unadjusted_debits(line.value) * names_weight(statements, names, line.key))

  if names.last() is some(last) {
    unadjusted_names(statements, names[..names.size - 1])
    unadjusted_name(statements, last)
  }
}

proof fn unadjusted_name(statements: Statements, name: Str) {
  claim named(statements, name, []) == statements.lines.entry_list()
    .sum(line => unadjusted_debits(line.value) * name_weight(statements, name, line.key))

  if Total.from_name(name) is some(which) {
    unadjusted_total(statements, which)
    sum_same(
      statements.lines.entry_list(),
      line => unadjusted_debits(line.value) * name_weight(statements, name, line.key),
      line => unadjusted_debits(line.value) * per_debit(which, line.value.kind),
    )
  } else if statements.lines.position(name) is some(at) {
    sum_differs_at(
      statements.lines.entry_list(),
      at,
      line => unadjusted_debits(line.value) * name_weight(statements, name, line.key),
      _ => 0,
    )
  }
}

proof fn unadjusted_total(statements: Statements, which: Total) {
  claim total(statements, which, []) == statements.lines.entry_list()
    .sum(line => unadjusted_debits(line.value) * per_debit(which, line.value.kind))

  cases which
}

pub proof fn figure_moves(statements: Statements, formula: Formula, booked: [Posting]) {
  claim change_in_figure(statements, formula, booked)
    == booked.sum(posting => debited(posting) * weight(statements, formula, posting.line))

  names_move(statements, formula.add, booked)
  names_move(statements, formula.subtract, booked)
}

proof fn names_move(statements: Statements, names: [Text], booked: [Posting]) {
  claim names.sum(name => named(statements, name, booked))
      - names.sum(name => named(statements, name, []))
    == booked.sum(posting => debited(posting) * names_weight(statements, names, posting.line))

  if names.last() is some(last) {
    names_move(statements, names[..names.size - 1], booked)
    name_moves(statements, last, booked)
  }
}

proof fn name_moves(statements: Statements, name: Str, booked: [Posting]) {
  claim named(statements, name, booked) - named(statements, name, [])
    == booked.sum(posting => debited(posting) * name_weight(statements, name, posting.line))

  if Total.from_name(name) is some(which) { total_moves(statements, which, booked) }
}

// With no name twice, a list's weight depends only on which names it has.
pub proof fn weight_of_distinct(statements: Statements, names: [Text], line: Str, kind: Kind) {
  require names.all_distinct(name => name), statements.lines.get(line)?.kind == kind
  claim names_weight(statements, names, line)
    == (if names.has(line) { kind.debit_sign } else { 0 })
      + Total.all.sum(which => if names.has(which.name) { per_debit(which, kind) } else { 0 })

  if names.size > 0 {
    weight_of_distinct(statements, names[..names.size - 1], line, kind)
  }
}

pub proof fn total_changes_add(statements: Statements, which: Total, a: [Posting], b: [Posting]) {
  claim change_in(statements, which, a + b)
    == change_in(statements, which, a) + change_in(statements, which, b)

  total_moves(statements, which, a + b)
}

pub proof fn figure_changes_add(
  statements: Statements,
  formula: Formula,
  a: [Posting],
  b: [Posting],
) {
  claim change_in_figure(statements, formula, a + b)
    == change_in_figure(statements, formula, a) + change_in_figure(statements, formula, b)

  figure_moves(statements, formula, a + b)
}

pub proof fn line_moves_alike(one: Statements, other: Statements, name: Str, booked: [Posting]) {
  require every posting in booked {
    one.lines.get(posting.line)?.kind == other.lines.get(posting.line)?.kind
  }

  claim change_in_line(one, name, booked) == change_in_line(other, name, booked)

  if booked.size > 0 {
    line_moves_alike(one, other, name, booked[..booked.size - 1])
  }
}
