fn debit(amount: Amount) -> Posting { Posting { line: "a", side: :debit, amount } }
fn credit(amount: Amount) -> Posting { Posting { line: "b", side: :credit, amount } }

test "an entry has to balance to the cent" {
  expect Entry.of([debit(0.10), debit(0.20), credit(0.30)]).postings.size == 3
  expect Entry.of([debit(100), credit(99.99)]) fails :unbalanced(100, 99.99)
  expect Entry.of([debit(5), debit(5)]) fails :unbalanced(10, 0)
}

test "an entry's debits can add up to the largest amount, and no more" {
  largest: List<Posting> = [debit(max_amount), credit(max_amount)]
  expect Entry.of(largest).postings.size == 2
  expect Entry.of(largest + [debit(0.01), credit(0.01)]) fails :too_large
}

test "an amount is read exactly, or refused" {
  expect json.try_decode<Amount>("12.5") == 12.50
  expect json.try_decode<Amount>(each("0", "-1", "1.005", "1000000000000.01")) is none
}
