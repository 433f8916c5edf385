import ./entry { Amount }
import ./samples

fn problem(lines: Str) -> Text {
  _ = json.decode<Statements>(`{"retained_earnings":"reserves","lines":{` + lines + "}}") catch e {
    return "{e}"
  }

  "none"
}

test "statements have to balance to the cent" {
  cash = `"cash":{"kind":"asset","balance":10},`
  expect problem(cash + `"reserves":{"kind":"equity","balance":10}`) == "none"
  expect problem(cash + `"reserves":{"kind":"equity","balance":10.01}`).contains("must have assets")
  expect samples.terms().statements.lines.size == 8
}

test "a line can't be listed twice" {
  line = `"reserves":{"kind":"equity","balance":0}`
  expect problem(line) == "none"
  expect problem("{line},{line}") != "none"
}

test "retained earnings have to be an equity line" {
  expect problem(each("", `"reserves":{"kind":"asset","balance":0}`)).contains("an equity line")
}

test "a cost that was missed last year comes out of this year's costs" {
  statements = samples.terms().statements
  expect statements.reversal(samples.entry("costs", "payables", 70))?.postings
    == samples.entry("reserves", "costs", 70).postings.reversed()
  expect statements.reversal(samples.entry("plant", "cash", 70)) is none
}

type SampleLine = cash | payables | reserves | sales | costs

test "a reversal undoes last year's effect on profit, and leaves the assets alone" (
  moves: [(SampleLine, SampleLine, u16); 3],
) {
  statements = samples.terms().statements
  postings = moves.flat_map(((debited, credited, cents)) => {
    samples.entry(debited.name, credited.name, Amount(Money.units(Int(cents) + 1))).postings
  })

  last_year = Entry.of(postings)
  reversal = statements.reversal(last_year) else {
    expect postings.all(posting => posting.line != "sales" and posting.line != "costs")
    return
  }

  expect statements.change_in(:profit, reversal) == -statements.change_in(:profit, last_year)
  expect reversal.postings.all(posting => posting.line != "cash" and posting.line != "payables")
}

test "the longest and largest correction reverses into one that still fits" {
  share = Amount(Money.units(max_amount.units / 25))
  postings = List.filled(25, Posting { line: "costs", side: :debit, amount: share })
    + List.filled(24, Posting { line: "sales", side: :credit, amount: share })
    + [Posting { line: "payables", side: :credit, amount: share }]
  reversal = samples.terms().statements.reversal(Entry.of(postings)) else panic("it has costs")
  expect reversal.postings.size == 50
  expect reversal.postings.last() == Posting { line: "reserves", side: :debit, amount: share }
}
