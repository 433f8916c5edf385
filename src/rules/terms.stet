// The rules about revising an audit's terms. drafts.stet has one more, for an audit with a draft.
part of state

fn keep_terms_rules(before: State, after: State, edit tx: Tx) {
  State { audits, .. } = after

  terms_fit_errors = audits.all_changes(before.audits, (id, was, now) => {
    earlier = contents(was) else return true
    later = contents(now) else return true
    before.keeps_corrections(id, earlier.terms.statements, later.terms.statements)
  })

  kept_meanings =
    tx.keeps_rule("revised terms give each error the correction that it has", terms_fit_errors)
  proved require kept_meanings

  terms_reopen = audits.all_changes(before.audits, (id, was, _) => {
    was is none or (before.role_of(id, tx.user_id) == :partner and is_reopened(before, after, id))
  })

  kept_terms =
    tx.keeps_rule("only a partner revises the terms, and that reopens the conclusion", terms_reopen)
  proved require kept_terms

  balances_stay_unadjusted = audits.all_changes(before.audits, (id, was, now) => {
    earlier = contents(was) else return true
    later = contents(now) else return true
    later.terms.statements.has_same_balances_as(earlier.terms.statements)
      or says_before_corrections(before, after, id)
      or has_new_draft(before, after, id)
      or not before.has_accepted_correction(id)
  })

  kept_unadjusted = tx.keeps_rule(
    "while a correction is accepted, new balances need the partner's word",
    balances_stay_unadjusted,
  )
  proved require kept_unadjusted
}

fn State.keeps_corrections(self, audit_id: Str, current: Statements, revised: Statements) -> Bool {
  claim if @corrections_carry_over(audit_id, current, revised) { result }

  for (_, number) in @differences.all().under(audit_id).keys() {
    difference = contents(@differences.get((audit_id, number))) else continue
    if not difference.means_the_same_in(current, revised) { return false }
    if difference.status is not :withdrawn and not difference.is_reversed_as_in(revised) {
      return false
    }
  }

  true
}

fn State.has_accepted_correction(self, audit_id: Str) -> Bool {
  claim result == not @has_none_accepted(audit_id)

  for (_, number) in @differences.all().under(audit_id).keys() {
    if contents(@differences.get((audit_id, number)))?.status == :accepted { return true }
  }

  false
}

// Whether this change's own event says so. An earlier one's word doesn't count.
fn says_before_corrections(before: State, after: State, audit_id: Str) -> Bool {
  event = contents(after.history.get((audit_id, before.history.count_under(audit_id) + 1)))
  event?.deed is some(:set_terms(set)) and set.before_corrections
}
