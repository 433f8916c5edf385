// A service that takes the errors found in an audit through the client's answer and the partner's
// review, to a signed conclusion. routes/ has the HTTP API, state.stet has the stored data, rules/
// has the rules that every change has to pass, and access.stet says who may do what.
//
// This is what must never happen, and what stops it.
//
// The figures:
// - A correction doesn't balance. `Entry`'s claim rules that out.
// - An uncorrected error is left out of the totals, or hidden by another. See `Assessment.tally`.
// - A figure isn't what the books would show. See the claims of `assess` and `Statements.reversal`.
// - A new error of last year's has no asset or liability to reverse. See rules/differences.stet.
// - A suggestion leaves the totals outside their limits, or asks for an error that's left out, or
//   stops counting it. See `suggest`'s claims. Its route is a `read`, so it can't change an audit.
//
// Terms and drafts:
// - Revised terms make a stored correction wrong, or count an accepted one twice. rules/terms.stet
//   refuses the first, and needs a partner's word on the second.
// - A draft is taken that doesn't tie, or a booked correction gets into the terms and counts twice.
//   stored_drafts.stet proves that the terms gain just a draft's entries, and stay tied to it.
//
// What reaches the partner:
// - An error that decides a loan condition misses the partner. outcomes.stet proves that it's
//   referred, and stored_figures.stet that a partner reviews it or withdraws it.
// - Someone else withdraws a large or answered error, or one that brings the totals within limits.
//   stored_figures.stet rules that out, and `summaries.summary_of` lists every withdrawn error.
//
// Signatures:
// - An audit is signed by the wrong people, or for the wrong conclusion. See `SignOff`'s claims,
//   rules/sign_offs.stet and stored_figures.stet.
// - An audit is signed for a correction that its latest draft lacks. See `SignOff.sign`,
//   stored_figures.stet and `state.signed_statements_are_the_draft`.
// - Signatures outlast a new error. rules/differences.stet refuses that, whichever route tries.
//
// Who sees what:
// - An outsider reads an audit. A claim below, and `access.find_viewer`'s, refuse that.
// - The client learns the limits. See `access.limits_are_hidden`, and the test in main.tests.
//
// Accounts:
// - A stranger signs up without the join code. See a claim below, and `accounts.join`'s.
// - Someone joins who can't be added to an audit. `accounts.join` refuses an email address.
// - A stolen token outlasts a new password. `accounts.set_password` ends every session.
// - One account fills the server. rules/quota.stet limits its changes and their size, with the
//   replies that are kept for its retries. A claim below has every route count those.

import cores
import settings
import system
import server/auth
import server/config
import server/http
import server/members
import server/private_rows
import server/saved_state
import ./access
import ./kept_replies { key_lifetime }
import ./outcomes
import ./routes/accounts
import ./routes/audits
import ./routes/differences
import ./routes/drafts
import ./routes/histories
import ./routes/sign_offs
import ./routes/summaries
import ./routes/teams
import ./state { database }

// An audit's rows can only be read for someone who has a seat on it, or by the store's rules.
claim never uses private_rows.read_as except [access.find_viewer, state.State.rules]

// Only `join` asks for the join code. package.stet rules out the other ways to sign up.
claim never uses members.sign_up_by_name except [accounts.join]

// Only `state.write` counts the reply that the store keeps for an idempotency key.
claim never uses saved_state.Database.write except [state.write]

fn add_routes(edit router: http.Router<Text>) {
  accounts.add_routes(edit router)
  audits.add_routes(edit router)
  teams.add_routes(edit router)
  differences.add_routes(edit router)
  drafts.add_routes(edit router)
  summaries.add_routes(edit router)
  sign_offs.add_routes(edit router)
  histories.add_routes(edit router)
  router.health("/healthz", () => true)
}

fn sign_in(request: http.SignInRequest) -> auth.SignIn<Text> {
  members.identify_caller(request, database.members())
}

// HOSTS lists the names that the server answers to, and DATA is the folder for its data. JOIN_CODE
// is what people need to sign up.
pub fn main() {
  system.private_file_modes()  // so that this machine's other users can't read what it saves
  host = settings.host("HOST") else "127.0.0.1"
  port = settings.port("PORT") else 8080

  http_config = http.Config {
    max_body: 65_536,
    logged_params: ["id"],  // The log shows each write's :id, so it mustn't be a secret.
  }

  // Check the settings first, since opening the data may upgrade it, and that can't be undone.
  http_config.validate(host)
  join_code = accounts.JoinCode.from_settings()
  options = saved_state.Options { idempotency_key_ttl: key_lifetime }
  with saved_state.Store = database.open(options), settings.Given = settings.give(join_code) {
    cores.each(config.core_count(port), _ => {
      http.serve(
        host,
        port,
        http_config,
        sign_in,
        http.coded_errors,
        add_routes,
        store: database.upkeep(),
      )
    })
  }
}
