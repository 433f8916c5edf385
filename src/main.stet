// A service that takes the errors found in an audit through the client's answer and the partner's
// review, to a signed conclusion. routes/ has the HTTP API, state.stet has the stored data, and
// access.stet says who may do what.
//
// What must never happen, and what stops it:
// - A correction doesn't balance. `Entry`'s claim rules that out.
// - An uncorrected error is left out of the totals, or hidden by another. See `Assessment.tally`.
// - A figure isn't what the books would show. See the claims of `assess` and `Statements.reversal`.
// - Last year's error counts with no asset or liability to reverse. `State.rules` refuses new ones.
// - Revised terms make a stored correction wrong. `State.rules` refuses that.
// - New balances count an accepted correction twice. `State.rules` needs a partner's word on that.
// - A draft is taken that doesn't tie, or a booked correction gets into the terms and counts twice.
//   stored_drafts.stet proves that the terms gain just a draft's entries, and stay tied to it.
// - An audit is signed for a correction that its latest draft lacks. See `SignOff.sign`,
//   stored_figures.stet and `state.signed_statements_are_the_draft`.
// - An error that decides a loan condition misses the partner. outcomes.stet proves that it's
//   referred, and stored_figures.stet that a partner reviews it or withdraws it.
// - A large or answered error vanishes. stored_figures.stet proves that only a partner withdraws
//   it, and `summaries.summary_of` that it's still listed.
// - An auditor's withdrawal brings the totals within limits. stored_figures.stet rules that out.
// - A suggestion leaves the totals outside their limits. `suggest` checks each one.
// - A suggestion asks for an error that's left out, or stops counting it. See `suggest`'s claims.
// - Asking for a suggestion changes an audit. Its route is a `read`, so it can't save.
// - An audit is signed by the wrong people, or for the wrong conclusion. See `SignOff`'s claims,
//   `State.rules` and stored_figures.stet.
// - Signatures outlast a new error. `State.rules` refuses that, whichever route tries.
// - A stranger signs up without the join code. See a claim below, and `accounts.join`'s.
// - A stolen token outlasts a new password. `accounts.set_password` ends every session.
// - Someone joins who can't be added to an audit. `accounts.join` refuses an email address.
// - One account fills the server. `State.rules` has quotas on its changes and on their size, which
//   includes the replies that are kept for its retries. A claim below has every route count those.
// - An outsider reads an audit. A claim below, and `access.find_viewer`'s, refuse that.
// - The client learns the limits. See `access.limits_are_hidden`, and the test in main.tests.

import cores
import settings
import system
import server/auth
import server/config
import server/http
import server/members
import server/private_rows
import server/saved_state
import ./access
import ./kept_replies { key_lifetime }
import ./outcomes
import ./routes/accounts
import ./routes/audits
import ./routes/differences
import ./routes/drafts
import ./routes/histories
import ./routes/sign_offs
import ./routes/summaries
import ./routes/teams
import ./state { database }

// An audit's rows can only be read for someone who has a seat on it, or by the store's rules.
claim never uses private_rows.read_as except [access.find_viewer, state.State.rules]

// Only `join` asks for the join code. package.stet rules out the other ways to sign up.
claim never uses members.sign_up_by_name except [accounts.join]

// Only `state.write` counts the reply that the store keeps for an idempotency key.
claim never uses saved_state.Database.write except [state.write]

fn add_routes(edit router: http.Router<Text>) {
  accounts.add_routes(edit router)
  audits.add_routes(edit router)
  teams.add_routes(edit router)
  differences.add_routes(edit router)
  drafts.add_routes(edit router)
  summaries.add_routes(edit router)
  sign_offs.add_routes(edit router)
  histories.add_routes(edit router)
  router.health("/healthz", () => true)
}

fn sign_in(request: http.SignInRequest) -> auth.SignIn<Text> {
  members.identify_caller(request, database.members())
}

// HOSTS lists the names that the server answers to, and DATA is the folder for its data. JOIN_CODE
// is what people need to sign up.
pub fn main() {
  system.private_file_modes()  // so that this machine's other users can't read what it saves
  host = settings.host("HOST") else "127.0.0.1"
  port = settings.port("PORT") else 8080

  http_config = http.Config {
    max_body: 65_536,
    logged_params: ["id"],  // The log shows each write's :id, so it mustn't be a secret.
  }

  // Check the settings first, since opening the data may upgrade it, and that can't be undone.
  http_config.validate(host)
  join_code = accounts.JoinCode.from_settings()
  options = saved_state.Options { idempotency_key_ttl: key_lifetime }
  with saved_state.Store = database.open(options), settings.Given = settings.give(join_code) {
    cores.each(config.core_count(port), _ => {
      http.serve(
        host,
        port,
        http_config,
        sign_in,
        http.coded_errors,
        add_routes,
        store: database.upkeep(),
      )
    })
  }
}
