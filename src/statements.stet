// The company's financial statements, as an audit's terms have them. They're unadjusted, which
// means that no correction is in them, even one that the client has booked.
part proofs/statements

import json { Json }
import ./books
import ./entry { Entry, Money, Posting, Side, max_amount }
import ./words { Name }

// `debit_sign` is 1 if a debit raises the line's balance, and -1 if it lowers it.
pub table Kind | debit_sign: Int {
  asset        | 1
  liability    | -1
  equity       | -1
  income       | -1
  expense      | 1
}

pub type Balance = Money
  where -max_amount <= it <= max_amount, "must be within 1,000,000,000,000 of zero"

// A balance is as the statements show it, so a liability or an expense is usually positive.
pub data Line { kind: Kind, balance: Balance }

pub type Lines = Map<Name, Line>
  where it.size <= 500, "must have at most 500 lines",
    Total.all.all(total => not it.has(total.name)), "can't give a line the name of a total"

// The equity lines leave out this year's profit, as in a trial balance. `retained_earnings` names
// the one that holds the profits of earlier years.
pub data Statements { lines: Lines, retained_earnings: Name }
  where is_balanced(lines), "must have assets + expenses = liabilities + equity + income",
    lines.get(retained_earnings)?.kind == :equity, "must name an equity line as retained_earnings"

pub Statements is Json

fn is_balanced(lines: Lines) -> Bool {
  lines.values().sum(line => line.balance * line.kind.debit_sign) == 0
}

fn Statements.kind_of(self, line: Str) -> Kind {
  @lines.get(line)?.kind else panic("an entry only names lines that are in the statements")
}

// A line that's missing from either counts as 0.
pub fn Statements.has_same_balances_as(self, other: Statements) -> Bool {
  claim result == every name: Text {
    books.balance(self, name, []) == books.balance(other, name, [])
  }

  @lines.all((name, line) => line.balance == (other.lines.get(name)?.balance else 0))
    and other.lines.all((name, line) => @lines.has(name) or line.balance == 0)
}

// A posting whose line has been looked up, so that each of many figures needn't do it again.
pub data Movement { line: Size, signed_amount: Money }

pub fn Statements.movements(self, entry: Entry) -> List<Movement> {
  claim @are_movements_of(result, entry.postings)

  entry.postings.map(posting => Movement {
    line: @lines.position(posting.line)
      else panic("an entry only names lines that are in the statements"),
    signed_amount: posting.signed_amount(),
  })
}

pub spec fn Statements.are_movements_of(self, movements: [Movement], postings: [Posting]) -> Bool {
  movements.size == postings.size and every at, posting in postings {
    @lines.position(posting.line) == movements[at].line
      and movements[at].signed_amount.units == books.debited(posting)
  }
}

// Each line's balance once these entries are booked, in the lines' order.
pub fn Statements.balances_with(self, entries: [Entry]) -> List<Money> {
  claim result.size == @lines.size
  claim every at, line in @lines.entry_list() {
    result[at].units == books.balance_with(self, line.key, entries)
  }

  var balances = @lines.values().map(line => Money(line.balance))
  for done, entry in entries {
    invariant every at, line in @lines.entry_list() {
      balances[at].units == books.balance_with(self, line.key, entries[..done])
    }

    @book(edit balances, entry.postings)
  }

  balances
}

fn Statements.book(self, edit balances: List<Money>, postings: [Posting]) {
  require balances.size == @lines.size
  claim balances.size == @lines.size
  claim every at, line in @lines.entry_list() {
    balances[at].units == (old balances)[at].units + books.change_in_line(self, line.key, postings)
  }

  for done, posting in postings {
    invariant every at, line in @lines.entry_list() {
      balances[at].units
        == (old balances)[at].units + books.change_in_line(self, line.key, postings[..done])
    }

    moved = @lines.position(posting.line)
      else panic("an entry only names lines that are in the statements")
    balances[moved] += posting.signed_amount() * @lines.value_at(moved).kind.debit_sign
  }
}

// The statements once these entries are booked. Returns none if a balance ends up past its limit.
pub fn Statements.with_entries(self, entries: [Entry]) -> Statements? {
  claim (result is none) == any line in @lines.entry_list() {
    books.balance_with(self, line.key, entries).abs() > max_amount.units
  }

  claim if result is some(later) { later.is_after(self, entries) }

  balances = @balances_with(entries)
  if balances.any(balance => balance.abs() > max_amount) { return none }
  var lines = @lines
  for at, balance in balances {
    invariant lines.size == @lines.size
    invariant every each, line in @lines.entry_list() {
      lines.key_at(each) == line.key
        and lines.value_at(each).kind == line.value.kind
        and if each < at { lines.value_at(each).balance == balances[each] }
    }

    lines.value_at(at).balance = balance
  }

  Statements { ..self, lines }
}

// Whether these are the earlier statements with just these entries booked.
pub spec fn Statements.is_after(self, earlier: Statements, entries: [Entry]) -> Bool {
  opaque
  @retained_earnings == earlier.retained_earnings and every name: Text {
    @lines.get(name)?.kind == earlier.lines.get(name)?.kind
      and books.balance(self, name, []) == books.balance_with(earlier, name, entries)
  }
}

pub type Total = profit | total_assets | total_liabilities | total_equity

// What a debit of 1 to a line of this kind adds to a total. Equity includes this year's profit.
pub table per_debit(total: Total, kind: Kind) -> Int {
  :profit            | :income or :expense            => -1
  :total_assets      | :asset                         => 1
  :total_liabilities | :liability                     => -1
  :total_equity      | :equity or :income or :expense => -1
  _                  | _                              => 0
}

// Every debit moves the two sides of the balance sheet apart by its amount, so a correction that
// balances keeps them equal.
claim every kind: Kind {
  per_debit(:total_assets, kind)
      - per_debit(:total_liabilities, kind)
      - per_debit(:total_equity, kind)
    == 1
}

// What booking the entry would add to a total.
pub fn Statements.change_in(self, total: Total, entry: Entry) -> Money {
  claim result.units == books.change_in(self, total, entry.postings)

  proof books.total_moves(self, total, entry.postings)
  entry.postings.sum(posting => posting.signed_amount() * per_debit(total, @kind_of(posting.line)))
}

// One of last year's errors can only reverse through one of these. `reversal` doesn't ask for it,
// since that also has to fit the errors that an earlier release stored.
pub fn Statements.has_asset_or_liability_in(self, entry: Entry) -> Bool {
  entry.postings.any(posting => @kind_of(posting.line) is :asset | :liability)
}

// This year's correction for an error that was left in last year's statements, and has reversed
// since. What was missing from last year's income or expenses was booked in this year's, so the
// correction moves it back to retained earnings. The assets and liabilities are right by now.
//
// Returns none if last year's correction had no income or expense in it.
pub fn Statements.reversal(self, last_year: Entry) -> Entry? {
  claim (result is none) == last_year.postings.all(posting => not @is_in_profit(posting.line))
  claim if result is some(entry) { @is_reversal(entry.postings, last_year.postings) }

  // Last year's error comes out of this year's profit in full, and moves no other total.
  claim if result is some(entry) {
    every total: Total {
      books.change_in(self, total, entry.postings)
        == if total is :profit { -books.change_in(self, :profit, last_year.postings) } else { 0 }
    }
  }

  var postings = last_year.postings
    .filter(posting => @kind_of(posting.line) is :income | :expense)
    .map(posting => Posting { ..posting, side: posting.side.opposite() })

  prove postings == @turned(last_year.postings)
  excess = postings.sum(posting => posting.signed_amount())
  prove excess.units == postings.sum(books.debited)
  if excess != 0 {
    side: Side = if excess > 0 { :credit } else { :debit }
    postings.push(Posting { line: @retained_earnings, side, amount: excess.abs() })
  }

  proof reversal_is_right(self, last_year.postings, postings)
  if postings.is_empty() { return none }
  Entry.of(postings) catch _ {
    panic("a reversal balances, and is no larger than its entry")
  }
}

spec fn Statements.is_in_profit(self, line: Str) -> Bool {
  @lines.get(line)?.kind is some(:income | :expense)
}

// Each income or expense line moves back by what last year's correction would have moved it,
// retained earnings take what it would have added to profit, and no other line moves.
pub spec fn Statements.is_reversal(self, postings: [Posting], last_year: [Posting]) -> Bool {
  every name, line in @lines {
    books.balance(self, name, postings) - line.balance.units
      == if @is_in_profit(name) {
        line.balance.units - books.balance(self, name, last_year)
      } else if name == @retained_earnings {
        books.change_in(self, :profit, last_year)
      } else {
        0
      }
  }
}
