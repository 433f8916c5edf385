// The rules about proposing, answering and withdrawing a difference.
part of state

fn keep_difference_rules(before: State, after: State, edit tx: Tx) {
  State { audits, differences, .. } = after

  right_role = differences.all_changes(before.differences, ((id, _), was, now) => {
    role = before.role_of(id, tx.user_id)
    match contents(now)?.status {
      some(:accepted | :disputed | :waived) => role == :client and was is not none
      some(:open | :withdrawn) | none => role is some(:auditor | :manager | :partner)
    }
  })

  kept_sides = tx.keeps_rule("the audit team proposes, and only the client answers", right_role)
  proved require kept_sides

  entries_stay = differences.all_changes(before.differences, (_, was, now) => {
    earlier = contents(was) else return true
    contents(now) is some(later)
      and later == Difference { ..earlier, status: later.status, reason: later.reason }
  })

  kept_entries = tx.keeps_rule("a correction is never changed or removed", entries_stay)
  proved require kept_entries

  errors_reopen =
    differences.all_changes(before.differences, ((id, _), _, _) => is_reopened(before, after, id))
  kept_reopening = tx.keeps_rule("a new or changed error reopens the conclusion", errors_reopen)
  proved require kept_reopening

  statuses_move_on = differences.all_changes(before.differences, (_, was, now) => {
    earlier = contents(was) else return true
    earlier.status is not :withdrawn and contents(now)?.status != :open
  })

  kept_statuses =
    tx.keeps_rule("a withdrawal is final, and an answer is never wiped", statuses_move_on)
  proved require kept_statuses

  last_year_reverses = differences.all_changes(before.differences, ((id, _), was, now) => {
    if was is not none { return true }
    difference = contents(now) else return true
    if difference.last_years_entry is none { return true }
    contents(audits.get(id)) is some(audit) and difference.is_reversed_as_in(audit.terms.statements)
  })

  kept_reversals =
    tx.keeps_rule("last year's error is corrected by its reversal", last_year_reverses)
  proved require kept_reversals

  // Only new errors are held to this, since an earlier release stored some without it.
  last_year_carries_over = differences.all_changes(before.differences, ((id, _), was, now) => {
    if was is not none { return true }
    last_year = contents(now)?.last_years_entry else return true
    contents(audits.get(id)) is some(audit) and last_year.postings.any(posting => {
      audit.terms.statements.lines.get(posting.line)?.kind is some(:asset | :liability)
    })
  })

  kept_carrying =
    tx.keeps_rule("last year's error names an asset or a liability", last_year_carries_over)
  proved require kept_carrying

  // These are only proved. stored_figures.stet has them.
  if not tx.skips_proof {
    proved require others_only_withdraw_minor_errors(before, after, tx.user_id)
    proved require only_a_partner_withdraws_into_limits(before, after, tx.user_id)
  }
}
