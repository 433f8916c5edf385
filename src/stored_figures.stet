// Ties signatures and withdrawals to the terms and the differences that are stored. Only claims use
// this, since working it out would assess a whole audit again while other writers wait.
part of state

// Whoever adds a signature signs for the audit as it's stored, and as its latest draft has it.
spec fn signatures_fit_the_figures(before: State, after: State) -> Bool {
  every id: Text {
    if inside(after.sign_offs.row(id)) is some(now)
        and not now.signatures.is_empty()
        and inside(before.sign_offs.row(id))?.signatures != now.signatures {
      before.bears_out(id, now) and before.has_booked_all_accepted(id)
    }
  }
}

// Whether the newest signature may stand on this audit's stored figures.
pub spec fn State.bears_out(self, audit_id: Str, sign_off: SignOff) -> Bool {
  opaque
  newest = sign_off.signatures.last() else return false
  any assessment: Assessment {
    @is_assessed_by(audit_id, assessment) and sign_off.is_fit(newest, assessment)
  }
}

// Otherwise withdrawing an error would be a way to keep it from the partner.
spec fn others_only_withdraw_minor_errors(before: State, after: State, user_id: Str) -> Bool {
  every id: Text {
    every number: Int {
      if is_withdrawn_without_a_partner(before, after, user_id, id, number) {
        any assessment: Assessment {
          before.is_assessed_by(id, assessment) and is_minor(assessment, number)
        }
      }
    }
  }
}

// This compares the audit as it was stored with how it's left, however the route judged it.
spec fn only_a_partner_withdraws_into_limits(before: State, after: State, user_id: Str) -> Bool {
  every id: Text {
    every number: Int {
      if is_withdrawn_without_a_partner(before, after, user_id, id, number) {
        before.concludes(id, :within_limits) or after.concludes(id, :outside_limits)
      }
    }
  }
}

spec fn is_withdrawn_without_a_partner(
  before: State,
  after: State,
  user_id: Str,
  audit_id: Str,
  number: Int,
) -> Bool {
  inside(after.differences.row((audit_id, number)))?.status == :withdrawn
    and inside(before.differences.row((audit_id, number)))?.status != :withdrawn
    and inside(before.seats.row((audit_id, user_id)))?.role != :partner
}

// Whether the audit's stored terms and differences give this conclusion.
pub spec fn State.concludes(self, audit_id: Str, conclusion: Conclusion) -> Bool {
  opaque
  any assessment: Assessment {
    @is_assessed_by(audit_id, assessment)
      and assessment.is_within_limits() == (conclusion is :within_limits)
  }
}

// Whether the totals would be outside their limits if this error were withdrawn.
pub spec fn State.is_outside_without(self, audit_id: Str, number: Int) -> Bool {
  opaque
  any assessment: Assessment {
    @is_assessed_by(audit_id, assessment) and any remaining: Assessment {
      remaining.is_without(assessment, number) and not remaining.is_within_limits()
    }
  }
}

// A withdrawal is judged before it's stored. This shows that storing it has the same effect.
pub proof fn withdrawal_is_as_foreseen(before: State, after: State, id: Text, number: Int) {
  require identical(after.audits, before.audits)
  require after.differences.differs_only_at(before.differences, (id, number))
  require inside(before.differences.row((id, number))) is some(was)
    and inside(after.differences.row((id, number))) is some(now)
    and now == Difference { ..was, status: :withdrawn, reason: now.reason }
  claim if before.is_outside_without(id, number) { after.concludes(id, :outside_limits) }

  if inside(before.audits.row(id)) is some(audit)
      and inside(after.differences.row((id, number))) is some(now) {
    prove every assessment: Assessment {
      every remaining: Assessment {
        every differences: List<(Int, Difference)> {
          if before.has_just(id, differences)
              and assessment.is_of(audit.terms, differences)
              and remaining.is_without(assessment, number) {
            after.is_assessed_by(id, remaining)
          }
        }
      }
    } by {
      spec later = differences.map(each => if each.0 == number { (number, now) } else { each })
      prove after.has_just(id, later)
      prove remaining.is_of(audit.terms, later)
    }
  }
}

// Whether an error is unanswered, isn't referred, and is within both limits by itself.
pub spec fn is_minor(assessment: Assessment, number: Int) -> Bool {
  opaque
  not referral.is_referred(assessment, number) and every item in assessment.items {
    if item.number == number {
      item.status is :open
        and item.profit.units.abs() <= assessment.limits.profit.units
        and item.assets.units.abs() <= assessment.limits.assets.units
    }
  }
}

// Whether it's the assessment of this audit's terms, and of all of its differences.
pub spec fn State.is_assessed_by(self, audit_id: Str, assessment: Assessment) -> Bool {
  opaque
  audit = inside(@audits.row(audit_id)) else return false
  any differences: List<(Int, Difference)> {
    @has_just(audit_id, differences) and assessment.is_of(audit.terms, differences)
  }
}

// Whether the list has each of the audit's differences once, and no others.
pub spec fn State.has_just(self, audit_id: Str, differences: [(Int, Difference)]) -> Bool {
  opaque
  differences.all_distinct(each => each.0)
    and every (number, difference) in differences {
      inside(@differences.row((audit_id, number))) == difference
    }
    and every number: Int {
      if @differences.row((audit_id, number)) is not none {
        differences.any(each => each.0 == number)
      }
    }
}

// The spec functions read rows by this, so that a slip in the rules' `contents` can't change both.
spec fn inside<T: Copy>(stored: Private<T>?) -> T? {
  row = stored else return none
  row.read(private_rows.read_as(row.owner))
}
