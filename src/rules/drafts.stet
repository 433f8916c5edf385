// The rules about the client's drafts, and about what has to stay tied to the latest one.
part of state

fn keep_draft_rules(before: State, after: State, edit tx: Tx) {
  State { audits, differences, drafts, .. } = after

  drafts_follow_on = drafts.all_changes(before.drafts, ((id, number), was, now) => {
    was is none
      and number == before.drafts.count_under(id) + 1
      and contents(now)?.by.id == tx.user_id
      and before.role_of(id, tx.user_id) == :partner
      and is_reopened(before, after, id)
  })

  kept_drafts = tx.keeps_rule(
    "only a partner adds a draft, which reopens the conclusion and never changes",
    drafts_follow_on,
  )
  proved require kept_drafts

  balances_follow_drafts = audits.all_changes(before.audits, (id, was, now) => {
    earlier = contents(was) else return true
    later = contents(now) else return true
    before.drafts.count_under(id) == 0
      or has_new_draft(before, after, id)
      or later.terms.statements.has_same_balances_as(earlier.terms.statements)
  })

  kept_balances =
    tx.keeps_rule("once there's a draft, only another changes a balance", balances_follow_drafts)
  proved require kept_balances

  booked_stay_accepted = differences.all_changes(before.differences, ((id, number), was, now) => {
    if contents(was)?.status != :accepted or contents(now)?.status == :accepted { return true }
    draft = contents(after.latest_draft(id)) else return true
    not draft.booked.has(number)
  })

  kept_booked = tx.keeps_rule("a booked correction stays accepted", booked_stay_accepted)
  proved require kept_booked

  // These are only proved. stored_drafts.stet has them.
  if not tx.skips_proof {
    proved require new_drafts_tie(before, after)
    proved require old_drafts_stand(before, after)
    proved require booked_corrections_stand(before, after)
  }
}

fn has_new_draft(before: State, after: State, audit_id: Str) -> Bool {
  after.drafts.count_under(audit_id) > before.drafts.count_under(audit_id)
}
