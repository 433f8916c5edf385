import ./entry { Amount }
import ./samples { SampleLine }

fn problem(lines: Str) -> Text {
  _ = json.decode<Statements>(`{"retained_earnings":"reserves","lines":{` + lines + "}}") catch e {
    return "{e}"
  }

  "none"
}

test "statements have to balance to the cent" {
  cash = `"cash":{"kind":"asset","balance":10},`
  expect problem(cash + `"reserves":{"kind":"equity","balance":10}`) == "none"
  expect problem(cash + `"reserves":{"kind":"equity","balance":10.01}`).contains("must have assets")
  expect samples.terms().statements.lines.size == 8
}

test "a line can't be listed twice" {
  line = `"reserves":{"kind":"equity","balance":0}`
  expect problem(line) == "none"
  expect problem("{line},{line}") != "none"
}

test "retained earnings have to be an equity line" {
  expect problem(each("", `"reserves":{"kind":"asset","balance":0}`)).contains("an equity line")
}

// Statements with a balance, or no line at all, for each of two assets.
fn with_assets(cash: Money?, plant: Money?) -> Statements {
  var lines = Map<Name, Line>()
  if cash is some(balance) { lines["cash"] = Line { kind: :asset, balance } }
  if plant is some(balance) { lines["plant"] = Line { kind: :asset, balance } }
  lines["reserves"] = Line { kind: :equity, balance: (cash else 0) + (plant else 0) }
  Statements { lines, retained_earnings: "reserves" }
}

test "a missing line has the same balance as one of 0, and no other" {
  (one, other) = each(
    (with_assets(none, none), with_assets(5, -5)),
    (with_assets(5, none), with_assets(none, 5)),
    (with_assets(5, 0), with_assets(4.99, 0.01)),
  )

  expect not one.has_same_balances_as(other) and not other.has_same_balances_as(one)
  expect with_assets(5, each(none, 0)).has_same_balances_as(with_assets(5, each(none, 0)))
}

test "a cost that was missed last year comes out of this year's costs" {
  statements = samples.terms().statements
  expect statements.reversal(samples.entry("costs", "payables", 70))?.postings
    == samples.entry("reserves", "costs", 70).postings.reversed()
  expect statements.reversal(samples.entry("plant", "cash", 70)) is none
}

test "a reversal undoes last year's effect on profit, and leaves the assets alone" (
  moves: [(SampleLine, SampleLine, u16); 3],
) {
  statements = samples.terms().statements
  postings = moves.flat_map(((debited, credited, cents)) => {
    samples.entry(debited.name, credited.name, Amount(Money.units(Int(cents) + 1))).postings
  })

  last_year = Entry.of(postings)
  reversal = statements.reversal(last_year) else {
    expect postings.all(posting => posting.line != "sales" and posting.line != "costs")
    return
  }

  expect statements.change_in(:profit, reversal) == -statements.change_in(:profit, last_year)
  expect reversal.postings.all(posting => posting.line != "cash" and posting.line != "payables")
}

test "the longest and largest correction reverses into one that still fits" {
  share = Amount(Money.units(max_amount.units / 25))
  postings = List.filled(25, Posting { line: "costs", side: :debit, amount: share })
    + List.filled(24, Posting { line: "sales", side: :credit, amount: share })
    + [Posting { line: "payables", side: :credit, amount: share }]
  reversal = samples.terms().statements.reversal(Entry.of(postings)) else panic("it has costs")
  expect reversal.postings.size == 50
  expect reversal.postings.last() == Posting { line: "reserves", side: :debit, amount: share }
}

test "entries move each line by its kind, and only the final balances have to be within the limit" {
  statements = samples.terms().statements
  entries = [samples.entry("costs", "payables", 80), samples.entry("sales", "cash", 0.01)]
  expect statements.with_entries(entries)?.lines.values().map(line => Money(line.balance))
    == [999.99, 3_000, 6_000, 2_180, 3_900, 3_000, 8_999.99, 8_080]

  huge = samples.entry("cash", "loan", max_amount)
  expect statements.with_entries([huge]) is none
  expect statements.with_entries([huge, samples.entry("loan", "cash", max_amount)]) == statements
  expect with_assets(0, 0).with_entries([samples.entry("cash", "plant", max_amount)])
    == with_assets(max_amount, -max_amount)
  expect with_assets(0, -0.01).with_entries([samples.entry("cash", "plant", max_amount)]) is none
}
