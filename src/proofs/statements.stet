// Shows that the postings which `reversal` builds have the effects that it claims.
part of statements

// The postings to income and expenses, each on its other side.
spec fn Statements.turned(self, postings: [Posting]) -> [Posting] {
  postings
    .filter(posting => @is_in_profit(posting.line))
    .map(posting => Posting { ..posting, side: posting.side.opposite() })
}

proof fn reversal_is_right(statements: Statements, last_year: [Posting], postings: [Posting]) {
  spec turned = statements.turned(last_year)
  spec excess = turned.sum(books.debited)

  require if excess == 0 {
    postings == turned
  } else {
    postings.last() is some(last)
      and postings == turned + [last]
      and last.line == statements.retained_earnings
      and books.debited(last) == -excess
  }

  claim statements.is_reversal(postings, last_year)
  claim every total: Total {
    books.change_in(statements, total, postings)
      == if total is :profit { -books.change_in(statements, :profit, last_year) } else { 0 }
  }

  turned_totals(statements, last_year, :profit)
  prove excess == books.change_in(statements, :profit, last_year)
  prove every name, line in statements.lines {
    books.balance(statements, name, turned) - line.balance.units
      == if statements.is_in_profit(name) {
        line.balance.units - books.balance(statements, name, last_year)
      } else {
        0
      }
  } by {
    turned_line(statements, last_year, name, line)
  }

  prove every total: Total {
    books.change_in(statements, total, postings) == if total is :profit { -excess } else { 0 }
  } by {
    books.total_moves(statements, total, postings)
    turned_totals(statements, last_year, total)
  }
}

proof fn turned_line(statements: Statements, last_year: [Posting], name: Str, line: Line) {
  require statements.lines.get(name) == line
  claim books.balance(statements, name, statements.turned(last_year)) - line.balance.units
    == if statements.is_in_profit(name) {
      line.balance.units - books.balance(statements, name, last_year)
    } else {
      0
    }

  if last_year.size > 0 {
    turned_line(statements, last_year[..last_year.size - 1], name, line)
  }
}

proof fn turned_totals(statements: Statements, last_year: [Posting], total: Total) {
  spec turned = statements.turned(last_year)
  spec profit = last_year.sum(
    posting => books.debited(posting) * books.total_weight(statements, :profit, posting.line)
  )
  claim turned.sum(books.debited) == profit
  claim turned.sum(
    posting => books.debited(posting) * books.total_weight(statements, total, posting.line)
  ) == if total is :profit | :total_equity { -profit } else { 0 }

  if last_year.size > 0 {
    turned_totals(statements, last_year[..last_year.size - 1], total)
  }
}
