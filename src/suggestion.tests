import json
import ./any_audit { AnyAudit, mix_of, mixes, numbers_of }
import ./assessment { assess }
import ./audit { Terms }
import ./by_hand { Books, SampleError }
import ./difference as differences { Difference }
import ./entry { max_amount }
import ./samples { assessed, difference }

fn suggested(errors: [Difference]) -> List<Int> { suggest(assessed(errors)).numbers }

test "nothing is suggested while the totals are within limits" {
  expect suggested([]) == [] and suggested([difference("costs", "cash", 100)]) == []
}

test "the largest error isn't suggested if another offsets it" {
  expect suggested([
    difference("costs", "cash", 900),
    difference("cash", "costs", 890),
    difference("costs", "cash", 110),
  ]) == [3]
}

test "a correction is suggested if it would show a breach that's hidden" {
  expect suggested([difference("plant", "cash", 5), difference("costs", "payables", 80)]) == [2]
}

test "a ratio that's left exactly at its limit doesn't show a breach" {
  // Borrowing 200 takes gearing to exactly 1.55.
  expect suggested([difference("cash", "loan", 200), difference("cash", "loan", 0.01)]) == [1, 2]
}

// Works out the conclusion as an auditor would, by booking the corrections and reading the sample
// company's statements. The errors in the bit set `extra` are taken as accepted.
fn is_within_by_hand(errors: [SampleError], extra: Int) -> Bool {
  var reported = Books(), corrected = Books()
  for at, error in errors {
    if error.status is :withdrawn { continue }
    corrected.book(error)
    if error.status is :accepted or (extra >> at) % 2 == 1 { reported.book(error) }
  }

  (corrected.profit() - reported.profit()).abs() <= 100
    and (corrected.assets() - reported.assets()).abs() <= 250
    and corrected.conditions_met() == reported.conditions_met()
}

test "the conclusion and the suggestion agree with booking every mix by hand" (
  errors: [SampleError; 6],
) {
  assessment = assessed(errors.map(error => error.difference()))
  expect (assessment.conclusion() is :within_limits) == is_within_by_hand(errors, 0)

  var fewest = 6
  for mix in 0..64 {
    if is_within_by_hand(errors, mix) { fewest = min(fewest, mix.count_ones()) }
  }

  numbers = suggest(assessment).numbers
  expect numbers.size == fewest and is_within_by_hand(errors, numbers.sum(n => 1 << (n - 1)))
}

test "any company's suggestion works, and no mix that works is shorter" (audit: AnyAudit) {
  Suggestion { numbers, is_fewest } = suggest(audit.assessed())
  expect audit.is_within_limits(mix_of(numbers))
  expect is_fewest and numbers.size == audit.fewest_to_accept()
}

test "whichever errors are left out, it's the shortest mix of the others, if any works" (
  audit: AnyAudit,
) {
  assessment = audit.assessed()
  for mix in mixes() {
    left_out = Set.of(numbers_of(mix))
    fewest = audit.fewest_to_accept(mix) else {
      expect suggest(assessment, left_out) fails :impossible
      continue
    }

    Suggestion { numbers, is_fewest } = suggest(assessment, left_out)
    expect audit.is_within_limits(mix_of(numbers)) and (mix_of(numbers) & mix) == 0
    expect is_fewest and numbers.size == fewest
  }
}

test "the largest errors, all one way and each counted many times over, don't overflow" {
  heaviest = `{"add":["sales","profit","total_equity"],"subtract":["payables","total_liabilities"]}`
  terms = json.decode<Terms>(
    samples.terms_json.replace(`{"add": ["total_equity"]}`, heaviest).replace("1.55", "1000000")
  )

  errors = List.filled_by(1_000, at => (at + 1, difference("sales", "payables", max_amount)))
  assessment = assess(terms, errors)
  expect assessment.corrected(0).denominator == 8_000 - 2_100 - max_amount * 5_000
  expect suggest(assessment).numbers.size == 1_000
}
