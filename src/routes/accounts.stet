// Signing up, logging in and changing a password. An account can't be deleted or renamed, since an
// audit's record has to keep saying who did what.
import error
import json { Json }
import settings
import sha256
import unicode
import server/account
import server/http { Anyone, NoLimit, Request, Response, SignedIn }
import server/members
import server/verbs { Verbs }
import /src/state { database }
import /src/team { Person }

pub fn add_routes(edit router: http.Router<Text>) {
  router.write("POST /logout", log_out)

  // These hash a password, so they get a longer time limit.
  router.with(members.slow, group => {
    group.write("POST /join", join)
    group.write("POST /login", log_in)
    group.write("POST /password", set_password)
  })
}

// The setting JOIN_CODE, if it's there and isn't empty. Only its hash is kept, so that nothing can
// log it or send it back.
pub type JoinCode { hash: [u8; 32]? }

pub fn JoinCode.from_settings() -> JoinCode {
  JoinCode { hash: settings.secret("JOIN_CODE").map(code => sha256.sha256(code.expose())) }
}

fn JoinCode.admits(self, request: Request) -> Bool {
  expected = @hash else return true

  // A header that's sent twice isn't exactly the code.
  sent = request.header_bytes("join-code") catch error.Error { status: 400, .. } { none }
  sent is some(code) and sha256.constant_time_eq(sha256.sha256(code), expected)
}

// server/members limits these two itself. Give any other route that lets anyone write a rate limit
// (`stet doc http.Limit`).
fn join(_: Anyone<NoLimit>, request: Request) -> Response {
  claim before members.sign_up_by_name(_, _) { JoinCode.admits returned true }

  // This comes first, so that a stranger can't learn which names are taken.
  if not settings.Given<JoinCode>.get().admits(request) {
    fail error.forbidden("joining needs the right Join-Code header", code: "not_invited")
  }

  // Sign-up has its own refusal for a body with no name.
  name = account.text_in(request, "name") catch error.Error(_) { "" }

  // server/members takes such a name for an address, and nobody can add it until that's confirmed.
  if name.has('@') {
    fail error.bad_request("choose a name without @, since nothing checks that an address is yours")
  }

  members.sign_up_by_name(request, database)
}

fn log_in(_: Anyone<NoLimit>, request: Request) -> Response {
  members.log_in_by_name(request, database)
}

fn log_out(caller: SignedIn<Text>, request: Request) -> Response {
  members.log_out(request, caller, database)
}

// The new one is a Text, since a Password can't be compared with a name.
data NewPassword is Json { old_password: account.Password, new_password: Text }

// This ends all of the account's sessions, and the reply has the token of a new one.
fn set_password(caller: SignedIn<Text>, request: Request, sent: NewPassword) -> Response {
  password = account.Password(sent.new_password)
  members.new_password(request, caller, sent.old_password, password, database, (change, member) => {
    // server/members has sign-up's other rules here too, but not this one.
    if unicode.name_key(sent.new_password) == unicode.name_key(member.name) {
      fail error.bad_request(
        "the password can't be the name that you sign in with",
        code: "bad_password",
      )
    }

    change.tx.allow_when_full()
    http.json_of(200, Person { id: member.id, name: member.name })
  })
}
