import ./any_audit { AnyAudit }
import ./by_hand { Books, SampleError }
import ./difference as differences { Difference }
import ./samples { assessed, difference }

fn referred(errors: [Difference]) -> List<Int> {
  referrals(assessed(errors)).map(referral => referral.number)
}

test "an error that breaks a condition is referred, whatever the client answers" {
  bill = difference("costs", "payables", 78.44, each(:open, :accepted, :disputed, :waived))
  expect referrals(assessed([bill])) == [Referral { number: 1, conditions: ["gearing"] }]
  expect referred([difference("costs", "payables", 78.43)]) == []
  expect referred([difference("costs", "payables", 78.44, :withdrawn)]) == []
}

test "errors that cancel out exactly are both referred" {
  errors = [difference("costs", "payables", 80), difference("payables", "costs", 80)]
  expect assessed(errors).conclusion() == :within_limits and referred(errors) == [1, 2]
}

test "errors that only break a condition together are referred, but not one that can't move it" {
  bill = difference("costs", "payables", 40)
  expect referred([bill, difference("plant", "cash", 5), bill]) == [1, 3]
}

fn conditions_met(errors: [SampleError], mix: Int) -> [Bool; 2] {
  var books = Books()
  for at, error in errors {
    if error.status is not :withdrawn and (mix >> at) % 2 == 1 { books.book(error) }
  }

  books.conditions_met()
}

test "the referrals agree with booking every mix by hand" (errors: [SampleError; 5]) {
  numbers = referred(errors.map(error => error.difference()))
  var does_any_matter = false
  for mix in 0..32 {
    for at in 0..5 {
      if conditions_met(errors, mix) != conditions_met(errors, mix | (1 << at)) {
        does_any_matter = true
        expect numbers.has(at + 1)
      }
    }
  }

  expect numbers.is_empty() == not does_any_matter
}

test "any company's referrals are just those that booking every mix finds" (audit: AnyAudit) {
  found = referrals(audit.assessed()).map(referral => (referral.number, referral.conditions))
  expect found == audit.referrals()
}
