import ./samples

fn problem(lines: Str) -> Text {
  _ = json.decode<Statements>(`{"lines":{` + lines + "}}") catch e { return "{e}" }
  "none"
}

test "statements have to balance to the cent" {
  cash = `"cash":{"kind":"asset","balance":10},`
  expect problem(cash + `"reserves":{"kind":"equity","balance":10}`) == "none"
  expect problem(cash + `"reserves":{"kind":"equity","balance":10.01}`).contains("must have assets")
  expect samples.terms().statements.lines.size == 8
}

test "a line can't be listed twice" {
  line = `"reserves":{"kind":"equity","balance":0}`
  expect problem(line) == "none"
  expect problem("{line},{line}") != "none"
}
