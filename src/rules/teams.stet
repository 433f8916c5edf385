// The rules about who is on an audit.
part of state

fn keep_team_rules(before: State, after: State, edit tx: Tx) {
  State { seats, .. } = after

  partner_picks_team = seats.all_changes(before.seats, ((id, _), _, _) => {
    not before.audits.has(id) or before.role_of(id, tx.user_id) == :partner
  })

  kept_team = tx.keeps_rule("only a partner changes an audit's team", partner_picks_team)
  proved require kept_team

  roles_stay = seats.all_changes(before.seats, (_, was, now) => {
    was is none or contents(was)?.role == contents(now)?.role
  })

  kept_roles = tx.keeps_rule("nobody ever has two roles on one audit", roles_stay)
  proved require kept_roles
}
