// The stored data, and the rules that every change to it has to pass. rules/ has a file for each
// subject.
//
// Most rules both run on every change and are proved for every route. One under
// `not tx.skips_proof` is only proved, and only the tests of the rules skip a proof. The quota only
// runs.
part rules/teams, rules/differences, rules/terms, rules/drafts, rules/sign_offs, rules/history
part rules/quota, stored_drafts, stored_figures, stored_terms

import bytes
import error
import server/http { Request, Response, SignedIn }
import server/private_rows { Private }
import server/saved_state { Tx }
import server/store
import ./assessment { Assessment, Conclusion }
import ./audit { Audit }
import ./books
import ./difference { Difference }
import ./draft { Balances, Draft, ties }
import ./entry { Entry }
import ./history { Deed, Event }
import ./kept_replies { KeptReplies }
import ./referral
import ./sign_off { SignOff }
import ./statements { Statements }
import ./team { Person, Role, Seat }

pub data SeatIndexes { member: store.Index<Text> }

pub SeatIndexes is store.Indexes<(Text, Text), Private<Seat>> {
  fn add_keys(edit self, key: (Text, Text), _seat: Private<Seat>) { @member.add(key.1) }
}

pub type DifferenceTable =
  store.Table<(Text, Int), Private<Difference>, store.InMemory, DifferenceIndexes>

// A private row's key begins with the id of an audit, which is also the row's owner.
pub type State {
  pub audits: store.Table<Text, Private<Audit>> = store.Table(),
  // By audit and member.
  pub seats: store.Table<(Text, Text), Private<Seat>, store.InMemory, SeatIndexes> = store.Table(),
  // By audit and number. An audit's are numbered from 1.
  pub differences: DifferenceTable = store.Table(),
  // Keyed and numbered as the differences are.
  pub drafts: store.Table<(Text, Int), Private<Draft>, store.InMemory, DraftIndexes> =
    store.Table(),
  pub sign_offs: store.Table<Text, Private<SignOff>> = store.Table(),
  // By audit, and then in the order that things were done.
  pub history: store.Table<(Text, Int), Private<Event>, store.InMemory, HistoryIndexes> =
    store.Table(),
  // By member.
  pub replies: store.Table<Text, KeptReplies> = store.Table(),
}

pub State is store.Tables

pub const database = saved_state.Database<State>.new()

pub State is saved_state.Stored {
  keeps_members = true

  fn rules(before: State, after: State, edit tx: Tx) {
    // A new table won't compile until it's listed here, so give it rules too.
    State { audits, seats: _, differences: _, drafts: _, sign_offs: _, history: _, replies: _ } =
      after

    // This rule has to stay here. The `proved require` lines of the functions below are only left
    // to each route's proof if this function has one of its own.
    audits_stay = audits.all_changes(before.audits, (_, _, audit) => audit is not none)
    kept_audits = tx.keeps_rule("an audit is never removed", audits_stay)
    proved require kept_audits

    keep_team_rules(before, after, edit tx)
    keep_difference_rules(before, after, edit tx)
    keep_terms_rules(before, after, edit tx)
    keep_draft_rules(before, after, edit tx)
    keep_sign_off_rules(before, after, edit tx)
    keep_history_rules(before, after, edit tx)
    guard_quota(before, after, edit tx)
  }
}

// The rules read every audit's rows. This is private, so that no route can.
fn contents<T: Copy>(stored: Private<T>?) -> T? {
  row = try stored
  row.read(private_rows.read_as(row.owner))
}

fn State.role_of(self, audit_id: Str, member_id: Str) -> Role? {
  seat = try contents(@seats.get((audit_id, member_id)))
  if seat.is_active { seat.role } else { none }
}

pub fn State.latest_draft(self, audit_id: Str) -> Private<Draft>? {
  @drafts.get((audit_id, @drafts.count_under(audit_id)))
}

pub fn is_reopened(before: State, after: State, audit_id: Str) -> Bool {
  contents(before.sign_offs.get(audit_id)) is some(was)
    and contents(after.sign_offs.get(audit_id)) is some(now)
    and now.revision > was.revision
    and now.signatures.is_empty()
    and now.reviews.is_empty()
}
