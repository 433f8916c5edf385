// Signing up and logging in. An account can't be deleted or renamed, since an audit's record has to
// keep saying who did what.
import error
import settings
import sha256
import server/account
import server/http { Anyone, NoLimit, Request, Response, SignedIn }
import server/members
import server/verbs { Verbs }
import /src/state { database }

pub fn add_routes(edit router: http.Router<Text>) {
  router.write("POST /logout", log_out)

  // These hash a password, so they get a longer time limit.
  router.with(members.slow, group => {
    group.write("POST /join", join)
    group.write("POST /login", log_in)
  })
}

// The setting JOIN_CODE, if it's there and isn't empty. Only its hash is kept, so that nothing can
// log it or send it back.
pub type JoinCode { hash: [u8; 32]? }

pub fn JoinCode.from_settings() -> JoinCode {
  JoinCode { hash: settings.secret("JOIN_CODE").map(code => sha256.sha256(code.expose())) }
}

fn JoinCode.admits(self, request: Request) -> Bool {
  expected = @hash else return true

  // A header that's sent twice isn't exactly the code.
  sent = request.header_bytes("join-code") catch error.Error { status: 400, .. } { none }
  sent is some(code) and sha256.constant_time_eq(sha256.sha256(code), expected)
}

// server/members limits these two itself. Give any other route that lets anyone write a rate limit
// (`stet doc http.Limit`).
fn join(_: Anyone<NoLimit>, request: Request) -> Response {
  claim before members.sign_up_by_name(_, _) { JoinCode.admits returned true }

  // This comes first, so that a stranger can't learn which names are taken.
  if not settings.Given<JoinCode>.get().admits(request) {
    fail error.forbidden("joining needs the right Join-Code header", code: "not_invited")
  }

  // server/members takes such a name for an address, and nobody can add it until that's confirmed.
  if account.text_in(request, "name").has('@') {
    fail error.bad_request("choose a name without @, since nothing checks that an address is yours")
  }

  members.sign_up_by_name(request, database)
}

fn log_in(_: Anyone<NoLimit>, request: Request) -> Response {
  members.log_in_by_name(request, database)
}

fn log_out(caller: SignedIn<Text>, request: Request) -> Response {
  members.log_out(request, caller, database)
}
