// The rules about the record of who did what.
part of state

fn keep_history_rules(before: State, after: State, edit tx: Tx) {
  State { audits, seats, sign_offs, history, .. } = after

  is_recorded = history.all_old_rows(before.history, _ => false)
    and audits.all_changes(before.audits, (id, _, _) => has_new_event(before, after, id))
    and seats.all_changes(before.seats, ((id, _), _, _) => has_new_event(before, after, id))
    and sign_offs.all_changes(before.sign_offs, (id, _, _) => has_new_event(before, after, id))
  kept_history = tx.keeps_rule("every change is added to the history, and stays there", is_recorded)
  proved require kept_history

  // Every change has an event, so this also keeps outsiders from changing anything.
  own_events = history.all_changes(before.history, ((id, _), _, now) => {
    contents(now) is some(event)
      and event.by.id == tx.user_id
      and after.role_of(id, tx.user_id) == event.role
  })

  kept_authors = tx.keeps_rule("an event names its author, who is on the audit", own_events)
  proved require kept_authors
}

fn has_new_event(before: State, after: State, audit_id: Str) -> Bool {
  after.history.count_under(audit_id) > before.history.count_under(audit_id)
}
