// What the conclusion and the referrals mean, in terms of an audit's own terms and differences.
// These join up the claims of assessment.stet and referral.stet, so that nothing between them is
// taken on trust. Nothing calls them, and `stet prove` proves them.
part proofs/outcomes

import ./assessment { Assessment, Item }
import ./audit { Terms }
import ./books
import ./difference { Difference, Status }
import ./entry { Posting }
import ./formula { Formula }
import ./loan { Condition }
import ./referral { referrals }
import ./statements { Statements, Total }

// The totals are within limits just when the statements that the client will publish are close
// enough to the fully corrected ones, and agree with them on every loan condition.
pub proof fn conclusion_is_by_the_books(
  assessment: Assessment,
  terms: Terms,
  differences: [(Int, Difference)],
) {
  require assessment.is_of(terms, differences)

  spec statements = terms.statements
  spec reported = postings_of(differences, (_, status) => status is :accepted)
  spec corrected = postings_of(differences, (_, status) => status is not :withdrawn)
  spec profit =
    books.total(statements, :profit, corrected) - books.total(statements, :profit, reported)
  spec assets = books.total(statements, :total_assets, corrected)
    - books.total(statements, :total_assets, reported)
  claim assessment.cents_left(:profit) == profit and assessment.cents_left(:assets) == assets
  claim assessment.is_within_limits()
    == (profit.abs() <= terms.limits.profit.units
      and assets.abs() <= terms.limits.assets.units
      and every condition in terms.conditions {
        meets(statements, condition, reported) == meets(statements, condition, corrected)
      })

  totals_add_up(
    assessment,
    terms,
    differences,
    (_, status) => status is :accepted,
    differences.size,
  )
  totals_add_up(
    assessment,
    terms,
    differences,
    (_, status) => status is not :withdrawn,
    differences.size,
  )
  prove assessment.cents_left(:profit) == profit
  prove assessment.cents_left(:assets) == assets
  prove every loan, condition in terms.conditions {
    assessment.is_truly_reported(loan)
      == (meets(statements, condition, reported) == meets(statements, condition, corrected))
  } by {
    booking_items(assessment, terms, differences, loan, (_, status) => status is :accepted)
    booking_items(assessment, terms, differences, loan, (_, status) => status is not :withdrawn)
  }
}

// If booking a difference on top of some others changes whether the statements meet a loan
// condition, then it's referred to the partner.
pub proof fn decisive_difference_is_referred(
  assessment: Assessment,
  terms: Terms,
  differences: [(Int, Difference)],
  loan: Size,
  others: [Int],
  number: Int,
) {
  require assessment.is_of(terms, differences), loan < terms.conditions.size
  require meets(terms.statements, terms.conditions[loan], mix(differences, others))
    != meets(terms.statements, terms.conditions[loan], mix(differences, others + [number]))
  claim referrals(assessment).any(each => each.number == number)

  booking_items(
    assessment,
    terms,
    differences,
    loan,
    (each, status) => status is not :withdrawn and others.has(each),
  )
  booking_items(
    assessment,
    terms,
    differences,
    loan,
    (each, status) => status is not :withdrawn and (others + [number]).has(each),
  )
  referral.decisive_error_is_referred(assessment, loan, others, number)
}

spec fn meets(statements: Statements, condition: Condition, booked: [Posting]) -> Bool {
  condition.holds(
    books.figure(statements, condition.numerator, booked),
    books.figure(statements, condition.denominator, booked),
  )
}

// The postings of the differences that are chosen by their number and status.
spec fn postings_of(
  differences: [(Int, Difference)],
  is_chosen: fn(Int, Status) -> Bool,
) -> [Posting] {
  (number, last) = differences.last() else return []
  earlier = postings_of(differences[..differences.size - 1], is_chosen)
  if is_chosen(number, last.status) { earlier + last.entry.postings } else { earlier }
}

spec fn mix(differences: [(Int, Difference)], numbers: [Int]) -> [Posting] {
  postings_of(differences, (number, status) => status is not :withdrawn and numbers.has(number))
}
