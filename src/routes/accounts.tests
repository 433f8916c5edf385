import json
import tasks
import server/members
import server/rules
import server/saved_state
import server/scenarios {
  Reply, TestClient, anonymous, as_user, checkpoint, count_files_containing, kill, start,
}
import /src/main
import /src/samples
import /src/scenes { Scene, new_audit, refusal, sign_up, with_server }

with scenarios

const code = "north-gate-41"

fn with_code(sent: Str) -> TestClient { anonymous().with_header("Join-Code", sent) }

fn send_login(by: TestClient, path: Str, name: Str) -> Reply {
  by.post(path, json.object().put("name", name).put("password", "a long password").finish())
}

test "once a join code is set, joining needs it and logging in doesn't" {
  with_server(() => {
    expect send_login(anonymous(), "/join", "pat").status() == 200
    start(["JOIN_CODE={code}"])

    expect refusal(send_login(anonymous(), "/join", "eve")) == "403 not_invited"
    expect refusal(send_login(with_code("north-gate-4"), "/join", "eve")) == "403 not_invited"
    expect refusal(send_login(anonymous(), "/join", "pat")) == "403 not_invited"
    expect send_login(with_code(code), "/join", "eve").status() == 200
    expect refusal(send_login(with_code(code), "/join", "pat")) == "409 taken"
    expect send_login(anonymous(), "/login", "pat").status() == 200
  })
}

test "anything but exactly the code makes no account, and tells a stranger nothing" {
  with_server(() => {
    start(["JOIN_CODE={code}"])
    expect send_login(with_code(code), "/join", "pat").status() == 200

    stranger = each(anonymous(), with_code(each("{code}1", code.upper_ascii(), "{code}, {code}")))
    refused = send_login(stranger, "/join", "eve")
    expect refusal(refused) == "403 not_invited"
    expect send_login(stranger, "/join", "pat").body == refused.body
    expect stranger.post("/join", `{}`).body == refused.body
    expect send_login(anonymous(), "/login", "eve").status() == 401
  })
}

// A client of the scene sends each header once, so this writes the request itself.
test "a second header doesn't let a stranger send a guess with the code" {
  with_server(() => {
    start(["JOIN_CODE={code}"])
    (first, second) = each<(Text, Text)>(("a guess", code), (code, "a guess"))
    head = "POST /join HTTP/1.1\r\nhost: localhost\r\ncontent-length: 0\r\n"
    request = "{head}join-code: {first}\r\njoin-code: {second}\r\n\r\n"
    scenarios.connect_to("stranger", scenarios.port)
    expect scenarios.write_bytes("stranger", request, 1s).contains("not_invited")
  })
}

test "with no join code or an empty one, anyone joins, whatever header they send" {
  with_server(() => {
    if each(true, false) { start(["JOIN_CODE="]) }
    expect send_login(each(anonymous(), with_code("a guess")), "/join", "eve").status() == 200
  })
}

test "the join code is never logged, saved or sent back" {
  with_server(() => {
    since = checkpoint()
    start(["JOIN_CODE={code}"])
    for by in [anonymous(), with_code("{code}1"), with_code(code), with_code(code)] {
      expect not send_login(by, "/join", "eve").contains(code)
    }

    expect since.places_reached(code).is_empty() and count_files_containing(code) == 0
  })
}

test "a name with @ in it can't join, and a stranger is told about the join code first" {
  with_server(() => {
    name = each("cleo@acme.com", "a@b", "@x")
    refused = send_login(anonymous(), "/join", name)
    expect refusal(refused) == "400 bad_request"
    expect refused.text_at("message").contains("choose a name without")
    expect send_login(anonymous(), "/login", name).status() == 401

    start(["JOIN_CODE={code}"])
    expect refusal(send_login(anonymous(), "/join", name)) == "403 not_invited"
    expect refusal(send_login(with_code(code), "/join", name)) == "400 bad_request"
  })
}

test "a name with @ is refused in a form too, and a body with no name is still a bad_name" {
  with_server(() => {
    form = "name=cleo%40acme.com&password=a+long+password"
    expect refusal(anonymous().post("/join", form, :form)) == "400 bad_request"
    for body in [`{}`, `{"name":5,"password":"a long password"}`, "["] {
      expect refusal(anonymous().post("/join", body)) == "400 bad_name"
    }
  })
}

test "names with punctuation, spaces or another script can join, and be added to an audit" {
  with_server(() => {
    audit = Scene()
    for name in ["O'Brien", "J. Smith", "李明"] {
      expect send_login(anonymous(), "/join", name).status() == 200
      expect audit.add(name, "client").status() == 201
    }
  })
}

type NamePart = word | ascii(u8) | other(Char)

fn NamePart.text(self) -> Text {
  match self {
    :word => "Cleo"
    :ascii(byte) => "{Char(byte % 128)}"
    :other(char) => "{char}"
  }
}

fn Scene.expect_added_if_joined(self, name: Str) {
  joined = send_login(anonymous(), "/join", name)
  if joined.status() != 200 {
    expect joined.status() == 400 and send_login(anonymous(), "/login", name).status() != 200
    return
  }

  added = @add(name, "client")
  expect added.status() == 201 and added.text_at("id") == joined.text_at("id")
  expect as_user("newcomer").with_login(joined).get(@path).text_at("your_role") == "client"
}

test "whoever can join can be added to an audit by that name" (parts: [NamePart; 4]) {
  with_server(() => Scene().expect_added_if_joined(parts.map(part => part.text()).join("")))
}

test "so can a name with any ASCII character at its start, inside it or at its end" {
  with_server(() => {
    (audit, shape) = (Scene(), each("?cleo", "cleo?acme", "cleo?"))
    for byte in 1..128 {
      // The number keeps apart names that differ only in case.
      name = shape.replace("cleo", "cleo{byte}").replace("?", "{Char(u8(byte))}")
      audit.expect_added_if_joined(name)
    }
  })
}

// Saves an account that an earlier release would have let join.
fn save_account(name: Str) {
  with saved_state.Store = database.open() {
    password = members.hash_password("a long password", database)
    database.change(rules.no_caller(), (_, tx) => {
      _ = members.add_account(edit tx, name, password, database)
    })

    database.close()
  }
}

fn main_with_cleo() -> u8 {
  save_account("cleo@acme.com") catch e { panic("{e}") }
  main.main()
}

test "an account that's already named by an address still works, and a partner is told the cure" {
  scenarios.run(main_with_cleo, () => {
    cleo = as_user("cleo").with_login(send_login(anonymous(), "/login", "cleo@acme.com"))
    id = cleo.post("/audits", new_audit("her own")).text_at("id")
    expect cleo.get("/audits/{id}").text_at("your_role") == "partner"

    audit = Scene()
    refused = audit.add("cleo@acme.com", "client")
    expect refusal(refused) == "400 bad_request"
    expect refused.text_at("message").contains("join under a name without @")
    expect cleo.get(audit.path).status() == 404
    expect audit.add("nobody@acme.com", "client").text_at("message")
      == "name: isn't the name of an account"
  })
}

const first_password = "acmepartner password"
const next_password = "another long password"

fn log_in_partner(password: Str) -> Reply {
  anonymous()
    .post("/login", json.object().put("name", "acmepartner").put("password", password).finish())
}

fn change_password(by: TestClient, old_password: Str, new_password: Str) -> Reply {
  body = json.object().put("old_password", old_password).put("new_password", new_password)
  by.post("/password", body.finish())
}

test "logging out ends just the token that it's sent with" {
  with_server(() => {
    audit = Scene(terms: samples.example_json)
    (path, other) =
      ("{audit.path}/team", as_user("other").with_login(log_in_partner(first_password)))
    expect audit.partner.post("/logout", "").status() == 204
    expect audit.partner.get(path).status() == 401
    expect audit.partner.post("/logout", "").status() == 401
    expect other.get(path).int_at("members.size") == 5
  })
}

test "a new password ends every earlier token, changes no audit and outlasts a restart" {
  with_server(() => {
    audit = Scene()
    audit.sign_off()
    start(["JOIN_CODE={code}"])
    (pat, thief) = (audit.partner, as_user("thief").with_login(log_in_partner(first_password)))
    (signed, history) = (audit.progress(), pat.get("{audit.path}/history"))

    expect change_password(anonymous(), first_password, next_password).status() == 401
    for wrong in ["a wrong password", ""] {
      expect refusal(change_password(pat, wrong, next_password)) == "403 bad_password"
    }

    expect change_password(pat, first_password, "short").status() == 400
    for by in [pat, thief] { expect by.get(audit.path).status() == 200 }

    changed = change_password(pat, first_password, next_password)
    expect changed.status() == 200 and changed.text_at("name") == "acmepartner"
    renewed = as_user("renewed").with_login(changed, "token")
    for by in [pat, thief] { expect by.get(audit.path).status() == 401 }
    expect renewed.get("{audit.path}/sign-off").body == signed.body
    expect renewed.get("{audit.path}/history").body == history.body
    expect audit.progress().text_at("conclusion") == "within_limits"

    kill()
    start([])
    expect [pat, thief, renewed].map(by => by.get(audit.path).status()) == [401, 401, 200]
    expect log_in_partner(first_password).status() == 401
    expect log_in_partner(next_password).status() == 200
  })
}

test "a password that sign-up would refuse can't be the new one, and the old one stays" {
  with_server(() => {
    password =
      each<Text>("", "7 chars", "password", "acmepartner", " AcmePartner ", "a".repeat(4_097))
    joining = json.object().put("name", "acmepartner").put("password", password).finish()
    expect anonymous().post("/join", joining).status() == 400

    pat = sign_up("acmepartner")
    expect change_password(pat, first_password, password).status() == 400
    expect pat.get("/audits").status() == 200 and log_in_partner(first_password).status() == 200
  })
}

test "a login that races with a new password never leaves a token that works" {
  with_server(() => {
    pat = sign_up("acmepartner")
    replies = simulate(only: [], () => tasks.map_index(2, i => if i == 0 {
      change_password(pat, first_password, next_password)
    } else {
      log_in_partner(first_password)
    }))

    expect replies[0].status() == 200
    expect replies[1].status() == 401
      or as_user("thief").with_login(replies[1]).get("/audits").status() == 401
  })
}

test "if two new passwords are sent at once, just one is taken" {
  with_server(() => {
    people = [sign_up("acmepartner"), as_user("thief").with_login(log_in_partner(first_password))]
    taken = simulate(only: [], () => tasks.map_index(2, i => {
      change_password(people[i], first_password, "{next_password} {i}").status() == 200
    }))

    expect taken[0] != taken[1]
    expect [0, 1].map(i => log_in_partner("{next_password} {i}").status() == 200) == taken
  })
}

test "a password can be changed once a quota is used up, even under a key" {
  set_time_limit(5m)
  with_server(() => {
    audit = Scene()
    audit.use_up_quota()
    pat = audit.partner.with_header("idempotency-key", "k")
    since = checkpoint()
    expect change_password(pat, first_password, next_password).status() == 200
    expect change_password(pat, first_password, next_password).status() == 401
    expect log_in_partner(next_password).status() == 200
    expect since.places_reached(next_password).is_empty()
    expect count_files_containing(next_password) == 0
  })
}
