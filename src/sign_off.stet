// The reviews and signatures that close an audit.
import json { Json }
import server/store
import ./assessment { Assessment, Conclusion }
import ./draft { Booked, not_booked }
import ./referral { is_referred, referrals }
import ./team { Person, Role }

pub data Signature is Json { by: Person, role: Role, conclusion: Conclusion, at: Moment }

// `revision` goes up whenever the figures change. The reviews and signatures are all of the current
// revision, and a review is a partner's id with a difference's number.
pub type SignOff {
  pub readonly revision: Int = 1,
  pub readonly reviews: Set<(Text, Int)> = Set(),
  pub readonly signatures: List<Signature> = [],
}
  claim @signatures.size <= 3
  claim every at, signature in @signatures { signer_after(at) == signature.role }
  // allow(slow-guard): there are at most three.
  claim every at, signature in @signatures {
    every earlier in @signatures[..at] { earlier.by.id != signature.by.id }
  }

pub SignOff is store.Row

pub fn SignOff.new() -> SignOff { SignOff {} }

table signer_after(signatures: Int) -> Role? {
  0    => :manager
  1    => :partner
  2    => :reviewer
  else => none
}

// Returns none once everyone has signed.
pub fn SignOff.next_signer(self) -> Role? { signer_after(@signatures.size) }

// The audit's conclusion, once it's signed off.
pub fn SignOff.conclusion(self) -> Conclusion? {
  claim (result is not none)
    == (@signatures.map(each => each.role) == [:manager, :partner, :reviewer])
  claim if result is some(signed) { @signatures.last()?.conclusion == signed }

  @signatures.get(2)?.conclusion
}

// Call this whenever the figures change.
pub fn SignOff.reopened(self) -> SignOff {
  claim result.revision > @revision and result.signatures.is_empty() and result.reviews.is_empty()

  SignOff { revision: @revision + 1 }
}

pub type Refusal =
  | stale_revision
  | out_of_turn
  | signed_twice
  | unanswered(number: Int)
  | not_booked(number: Int)
  | unreviewed(number: Int)
  | not_a_difference(number: Int)
  | wrong_conclusion(actual: Conclusion)
  | signers_disagree

// `revision` is the one that the partner looked at. Reviews close when a partner signs, so that the
// independent reviewer sees them all.
pub fn SignOff.review(
  edit self,
  partner_id: Str,
  revision: Int,
  numbers: [Int],
  assessment: Assessment,
) {
  claim @revision == old @revision and @signatures == old @signatures
  claim every review in @reviews {
    (old @reviews).has(review)
      or (review.0 == partner_id and numbers.has(review.1) and revision == @revision)
  }

  // Each number is recorded, and no earlier review is lost.
  claim if succeeds { numbers.all(number => @reviews.has((partner_id, number))) }
  claim @reviews.has_all(old @reviews)
  claim if fails { identical(@reviews, old @reviews) }

  // A review is refused for these reasons, and no others.
  claim succeeds
    == (revision == @revision
      and @signatures.all(signature => signature.role is not :partner)
      and numbers.all(number => {
        assessment.items.any(item => item.number == number and item.status is not :withdrawn)
      }))

  if revision != @revision { fail Refusal.stale_revision }
  if @signatures.size >= 2 { fail Refusal.out_of_turn }
  standing = Set.of(assessment.standing().map(item => item.number))
  if numbers.first_where(number => not standing.has(number)) is some(number) {
    fail Refusal.not_a_difference(number)
  }

  for number in numbers { @reviews.add((partner_id, number)) }
}

// `revision` is the one that the signer looked at. `booked` is the latest draft's, if there is one.
pub fn SignOff.sign(
  edit self,
  signature: Signature,
  revision: Int,
  assessment: Assessment,
  booked: Booked? = none,
) {
  claim @revision == old @revision and identical(@reviews, old @reviews)
  claim @signatures == if succeeds { old @signatures + [signature] } else { old @signatures }

  // The same, in the words that the store's rules use.
  claim if succeeds {
    identical(@signatures.last(), some(signature)) and @is_fit(signature, assessment)
  }

  // A signature is refused for these reasons, and no others.
  claim succeeds
    == (revision == @revision
      and (old self).next_signer() == signature.role
      and (old @signatures).all(earlier => earlier.by.id != signature.by.id)
      and (old @signatures).all(earlier => earlier.conclusion == signature.conclusion)
      and @is_fit(signature, assessment)
      and if booked is some(numbers) {
        assessment.items.all(item => item.status is not :accepted or numbers.has(item.number))
      })

  if revision != @revision { fail Refusal.stale_revision }
  if @next_signer() != signature.role { fail Refusal.out_of_turn }
  if @signatures.any(earlier => earlier.by.id == signature.by.id) { fail Refusal.signed_twice }
  if assessment.items.first_where(item => item.status is :open) is some(item) {
    fail Refusal.unanswered(item.number)
  }

  if booked is some(numbers) and not_booked(assessment, numbers).first() is some(number) {
    fail Refusal.not_booked(number)
  }

  if signature.role is :partner {
    for referral in referrals(assessment) {
      if not @reviews.has((signature.by.id, referral.number)) {
        fail Refusal.unreviewed(referral.number)
      }
    }
  }

  actual = assessment.conclusion()
  if signature.conclusion != actual { fail Refusal.wrong_conclusion(actual) }

  // The figures can't change within a revision, but a new release could judge them differently.
  if @signatures.any(earlier => earlier.conclusion != actual) { fail Refusal.signers_disagree }
  @signatures.push(signature)
}

// Whether a signature may stand on these figures.
pub spec fn SignOff.is_fit(self, signature: Signature, assessment: Assessment) -> Bool {
  opaque
  (signature.conclusion is :within_limits) == assessment.is_within_limits()
    and assessment.items.all(item => item.status is not :open)
    and every number: Int {
      if signature.role is :partner and is_referred(assessment, number) {
        @reviews.has((signature.by.id, number))
      }
    }
}
