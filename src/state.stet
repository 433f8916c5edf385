// The stored data, and the rules that every change to it has to pass.
part rules/quota, stored_drafts, stored_figures

import bytes
import error
import server/http { Request, Response, SignedIn }
import server/private_rows { Private }
import server/saved_state { Tx }
import server/store
import ./assessment { Assessment, Conclusion }
import ./audit { Audit }
import ./books
import ./difference { Difference }
import ./draft { Balances, Draft, ties }
import ./entry { Entry }
import ./history { Deed, Event }
import ./kept_replies { KeptReplies }
import ./referral
import ./sign_off { SignOff }
import ./statements { Statements }
import ./team { Person, Role, Seat }

pub data SeatIndexes { member: store.Index<Text> }

pub SeatIndexes is store.Indexes<(Text, Text), Private<Seat>> {
  fn add_keys(edit self, key: (Text, Text), _seat: Private<Seat>) { @member.add(key.1) }
}

pub type DifferenceTable =
  store.Table<(Text, Int), Private<Difference>, store.InMemory, DifferenceIndexes>

// A private row's key begins with the id of an audit, which is also the row's owner.
pub type State {
  pub audits: store.Table<Text, Private<Audit>> = store.Table(),
  // By audit and member.
  pub seats: store.Table<(Text, Text), Private<Seat>, store.InMemory, SeatIndexes> = store.Table(),
  // By audit and number. An audit's are numbered from 1.
  pub differences: DifferenceTable = store.Table(),
  // Keyed and numbered as the differences are.
  pub drafts: store.Table<(Text, Int), Private<Draft>, store.InMemory, DraftIndexes> =
    store.Table(),
  pub sign_offs: store.Table<Text, Private<SignOff>> = store.Table(),
  // By audit, and then in the order that things were done.
  pub history: store.Table<(Text, Int), Private<Event>, store.InMemory, HistoryIndexes> =
    store.Table(),
  // By member.
  pub replies: store.Table<Text, KeptReplies> = store.Table(),
}

pub State is store.Tables

pub const database = saved_state.Database<State>.new()

pub State is saved_state.Stored {
  keeps_members = true

  fn rules(before: State, after: State, edit tx: Tx) {
    // A new table won't compile until it's listed here.
    State { audits, seats, differences, drafts, sign_offs, history, replies: _ } = after

    audits_stay = audits.all_changes(before.audits, (_, _, audit) => audit is not none)
    kept_audits = tx.keeps_rule("an audit is never removed", audits_stay)
    proved require kept_audits

    partner_picks_team = seats.all_changes(before.seats, ((id, _), _, _) => {
      not before.audits.has(id) or before.role_of(id, tx.user_id) == :partner
    })

    kept_team = tx.keeps_rule("only a partner changes an audit's team", partner_picks_team)
    proved require kept_team

    roles_stay = seats.all_changes(before.seats, (_, was, now) => {
      was is none or contents(was)?.role == contents(now)?.role
    })

    kept_roles = tx.keeps_rule("nobody ever has two roles on one audit", roles_stay)
    proved require kept_roles

    right_role = differences.all_changes(before.differences, ((id, _), was, now) => {
      role = before.role_of(id, tx.user_id)
      match contents(now)?.status {
        some(:accepted | :disputed | :waived) => role == :client and was is not none
        some(:open | :withdrawn) | none => role is some(:auditor | :manager | :partner)
      }
    })

    kept_sides = tx.keeps_rule("the audit team proposes, and only the client answers", right_role)
    proved require kept_sides

    entries_stay = differences.all_changes(before.differences, (_, was, now) => {
      earlier = contents(was) else return true
      contents(now) is some(later)
        and later == Difference { ..earlier, status: later.status, reason: later.reason }
    })

    kept_entries = tx.keeps_rule("a correction is never changed or removed", entries_stay)
    proved require kept_entries

    errors_reopen =
      differences.all_changes(before.differences, ((id, _), _, _) => is_reopened(before, after, id))
    kept_reopening = tx.keeps_rule("a new or changed error reopens the conclusion", errors_reopen)
    proved require kept_reopening

    statuses_move_on = differences.all_changes(before.differences, (_, was, now) => {
      earlier = contents(was) else return true
      earlier.status is not :withdrawn and contents(now)?.status != :open
    })

    kept_statuses =
      tx.keeps_rule("a withdrawal is final, and an answer is never wiped", statuses_move_on)
    proved require kept_statuses

    last_year_reverses = differences.all_changes(before.differences, ((id, _), was, now) => {
      if was is not none { return true }
      difference = contents(now) else return true
      if difference.last_years_entry is none { return true }
      contents(audits.get(id)) is some(audit)
        and difference.is_reversed_as_in(audit.terms.statements)
    })

    kept_reversals =
      tx.keeps_rule("last year's error is corrected by its reversal", last_year_reverses)
    proved require kept_reversals

    // Only new errors are held to this, since an earlier release stored some without it.
    last_year_carries_over = differences.all_changes(before.differences, ((id, _), was, now) => {
      if was is not none { return true }
      last_year = contents(now)?.last_years_entry else return true
      contents(audits.get(id)) is some(audit) and last_year.postings.any(posting => {
        audit.terms.statements.lines.get(posting.line)?.kind is some(:asset | :liability)
      })
    })

    kept_carrying =
      tx.keeps_rule("last year's error names an asset or a liability", last_year_carries_over)
    proved require kept_carrying

    terms_fit_errors = audits.all_changes(before.audits, (id, was, now) => {
      earlier = contents(was) else return true
      later = contents(now) else return true
      before.keeps_corrections(id, earlier.terms.statements, later.terms.statements)
    })

    kept_meanings =
      tx.keeps_rule("revised terms give each error the correction that it has", terms_fit_errors)
    proved require kept_meanings

    terms_reopen = audits.all_changes(before.audits, (id, was, _) => {
      was is none or (before.role_of(id, tx.user_id) == :partner and is_reopened(before, after, id))
    })

    kept_terms = tx.keeps_rule(
      "only a partner revises the terms, and that reopens the conclusion",
      terms_reopen,
    )
    proved require kept_terms

    balances_stay_unadjusted = audits.all_changes(before.audits, (id, was, now) => {
      earlier = contents(was) else return true
      later = contents(now) else return true
      later.terms.statements.has_same_balances_as(earlier.terms.statements)
        or says_before_corrections(before, after, id)
        or has_new_draft(before, after, id)
        or not before.has_accepted_correction(id)
    })

    kept_unadjusted = tx.keeps_rule(
      "while a correction is accepted, new balances need the partner's word",
      balances_stay_unadjusted,
    )
    proved require kept_unadjusted

    drafts_follow_on = drafts.all_changes(before.drafts, ((id, number), was, now) => {
      was is none
        and number == before.drafts.count_under(id) + 1
        and contents(now)?.by.id == tx.user_id
        and before.role_of(id, tx.user_id) == :partner
        and is_reopened(before, after, id)
    })

    kept_drafts = tx.keeps_rule(
      "only a partner adds a draft, which reopens the conclusion and never changes",
      drafts_follow_on,
    )
    proved require kept_drafts

    balances_follow_drafts = audits.all_changes(before.audits, (id, was, now) => {
      earlier = contents(was) else return true
      later = contents(now) else return true
      before.drafts.count_under(id) == 0
        or has_new_draft(before, after, id)
        or later.terms.statements.has_same_balances_as(earlier.terms.statements)
    })

    kept_balances =
      tx.keeps_rule("once there's a draft, only another changes a balance", balances_follow_drafts)
    proved require kept_balances

    booked_stay_accepted = differences.all_changes(before.differences, ((id, number), was, now) => {
      if contents(was)?.status != :accepted or contents(now)?.status == :accepted { return true }
      draft = after.latest_draft(id) else return true
      not draft.booked.has(number)
    })

    kept_booked = tx.keeps_rule("a booked correction stays accepted", booked_stay_accepted)
    proved require kept_booked

    own_signatures = sign_offs.all_changes(before.sign_offs, (id, was, now) => {
      sign_off = contents(now) else return false
      newest = sign_off.signatures.last() else return true
      earlier = contents(was) else return false
      is_own = newest.by.id == tx.user_id and before.role_of(id, tx.user_id) == newest.role
      sign_off.signatures == earlier.signatures
        or (is_own and sign_off.signatures == earlier.signatures + [newest])
    })

    kept_signatures = tx.keeps_rule("people sign only as themselves", own_signatures)
    proved require kept_signatures

    signers_agree = sign_offs.all_changes(before.sign_offs, (_, was, now) => {
      sign_off = contents(now) else return false
      newest = sign_off.signatures.last() else return true
      sign_off.signatures == contents(was)?.signatures
        or sign_off.signatures.all(each => each.conclusion == newest.conclusion)
    })

    kept_agreement = tx.keeps_rule("everyone signs for the same conclusion", signers_agree)
    proved require kept_agreement

    own_reviews = sign_offs.all_changes(before.sign_offs, (id, was, now) => {
      sign_off = contents(now) else return false
      earlier = contents(was) else return sign_off.reviews.is_empty()
      may_review = before.role_of(id, tx.user_id) == :partner
        and earlier.signatures.all(each => each.role is not :partner)
      sign_off.reviews.all(review => {
        earlier.reviews.has(review) or (may_review and review.0 == tx.user_id)
      })
    })

    kept_reviews =
      tx.keeps_rule("a partner reviews as themselves, before one has signed", own_reviews)
    proved require kept_reviews

    // So a revision's number never comes round again, and nothing outlasts its revision.
    revisions_rise = sign_offs.all_changes(before.sign_offs, (id, was, now) => {
      earlier = contents(was) else return true
      sign_off = contents(now) else return false
      if sign_off.revision != earlier.revision { return is_reopened(before, after, id) }
      sign_off.signatures.size >= earlier.signatures.size
        and sign_off.reviews.has_all(earlier.reviews)
    })

    kept_revisions =
      tx.keeps_rule("reviews and signatures last until the revision goes up", revisions_rise)
    proved require kept_revisions

    is_recorded = history.all_old_rows(before.history, _ => false)
      and audits.all_changes(before.audits, (id, _, _) => has_new_event(before, after, id))
      and seats.all_changes(before.seats, ((id, _), _, _) => has_new_event(before, after, id))
      and sign_offs.all_changes(before.sign_offs, (id, _, _) => has_new_event(before, after, id))
    kept_history =
      tx.keeps_rule("every change is added to the history, and stays there", is_recorded)
    proved require kept_history

    // Every change has an event, so this also keeps outsiders from changing anything.
    own_events = history.all_changes(before.history, ((id, _), _, now) => {
      contents(now) is some(event)
        and event.by.id == tx.user_id
        and after.role_of(id, tx.user_id) == event.role
    })

    kept_authors = tx.keeps_rule("an event names its author, who is on the audit", own_events)
    proved require kept_authors

    // These are only proved, and don't run. Only the tests of the rules skip a proof.
    if not tx.skips_proof {
      proved require signatures_fit_the_figures(before, after)
      proved require others_only_withdraw_minor_errors(before, after, tx.user_id)
      proved require only_a_partner_withdraws_into_limits(before, after, tx.user_id)
      proved require new_drafts_tie(before, after)
      proved require old_drafts_stand(before, after)
      proved require booked_corrections_stand(before, after)
    }

    guard_quota(before, after, edit tx)
  }
}

// The rules read every audit's rows. This is private, so that no route can.
fn contents<T: Copy>(stored: Private<T>?) -> T? {
  row = try stored
  row.read(private_rows.read_as(row.owner))
}

fn State.role_of(self, audit_id: Str, member_id: Str) -> Role? {
  seat = try contents(@seats.get((audit_id, member_id)))
  if seat.is_active { seat.role } else { none }
}

fn State.latest_draft(self, audit_id: Str) -> Draft? {
  contents(@drafts.get((audit_id, @drafts.count_under(audit_id))))
}

fn State.keeps_corrections(self, audit_id: Str, current: Statements, revised: Statements) -> Bool {
  claim if @corrections_carry_over(audit_id, current, revised) { result }

  for (_, number) in @differences.all().under(audit_id).keys() {
    difference = contents(@differences.get((audit_id, number))) else continue
    if not difference.means_the_same_in(current, revised) { return false }
    if difference.status is not :withdrawn and not difference.is_reversed_as_in(revised) {
      return false
    }
  }

  true
}

fn State.has_accepted_correction(self, audit_id: Str) -> Bool {
  claim result == not @has_none_accepted(audit_id)

  for (_, number) in @differences.all().under(audit_id).keys() {
    if contents(@differences.get((audit_id, number)))?.status == :accepted { return true }
  }

  false
}

pub fn is_reopened(before: State, after: State, audit_id: Str) -> Bool {
  contents(before.sign_offs.get(audit_id)) is some(was)
    and contents(after.sign_offs.get(audit_id)) is some(now)
    and now.revision > was.revision
    and now.signatures.is_empty()
    and now.reviews.is_empty()
}

fn has_new_event(before: State, after: State, audit_id: Str) -> Bool {
  after.history.count_under(audit_id) > before.history.count_under(audit_id)
}

fn has_new_draft(before: State, after: State, audit_id: Str) -> Bool {
  after.drafts.count_under(audit_id) > before.drafts.count_under(audit_id)
}

// Whether this change's own event says so. An earlier one's word doesn't count.
fn says_before_corrections(before: State, after: State, audit_id: Str) -> Bool {
  event = contents(after.history.get((audit_id, before.history.count_under(audit_id) + 1)))
  event?.deed is some(:set_terms(set)) and set.before_corrections
}
