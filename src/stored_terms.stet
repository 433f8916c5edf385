// What revised terms have to show about the differences that are stored. Only claims use this.
part of state

pub spec fn State.statements_of(self, id: Str) -> Statements? {
  inside(@audits.row(id))?.terms.statements
}

// Whether each of the audit's corrections would still be right under the revised statements.
pub spec fn State.corrections_carry_over(
  self,
  audit_id: Str,
  current: Statements,
  revised: Statements,
) -> Bool {
  opaque
  every number: Int {
    if inside(@differences.row((audit_id, number))) is some(difference) {
      difference.means_the_same_in(current, revised)
        and (difference.status is :withdrawn or difference.is_reversed_as_in(revised))
    }
  }
}

// Whether each line that one of the audit's corrections posts to has the same kind in both.
pub spec fn State.kinds_carry_over(
  self,
  id: Str,
  current: Statements,
  revised: Statements,
) -> Bool {
  opaque
  every number: Int {
    if inside(@differences.row((id, number))) is some(difference) {
      every posting in difference.entry.postings {
        current.lines.get(posting.line)?.kind == revised.lines.get(posting.line)?.kind
      }
    }
  }
}

pub spec fn State.has_none_accepted(self, audit_id: Str) -> Bool {
  opaque
  every number: Int {
    inside(@differences.row((audit_id, number)))?.status != :accepted
  }
}
