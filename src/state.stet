// The stored data, and the rules that every change to it has to pass.
import server/private_rows { Private }
import server/saved_state { Tx }
import server/store
import ./audit { Audit }

// Each row's owner is the id of its audit.
pub type State { pub audits: store.Table<Text, Private<Audit>> = store.Table() }
pub State is store.Tables

pub const database = saved_state.Database<State>.new()

pub State is saved_state.Stored {
  keeps_members = true

  fn rules(before: State, after: State, edit tx: Tx) {
    State { audits } = after  // A new table won't compile until it's listed here.

    audits_stay = audits.all_changes(before.audits, (_, _, audit) => audit is not none)
    kept_audits = tx.keeps_rule("an audit is never removed", audits_stay)
    proved require kept_audits
  }
}
