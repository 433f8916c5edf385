// Tests of the whole server. Those of one group of routes are beside it, in routes/.
import json
import server/access_test { Customer }
import server/request_search
import server/scenarios { anonymous, as_user, kill, served_routes, start, stored_rows }
import server/two_worlds
import ./samples
import ./scenes { Scene, new_audit, sign_up, with_server }

with scenarios

test "an audit is opened once for each idempotency key, even across a crash" {
  with_server(() => {
    pat = sign_up("pat").with_header("idempotency-key", "k")
    id = pat.post("/audits", new_audit("acme")).text_at("id")

    kill()
    start([])
    expect pat.post("/audits", new_audit("acme")).text_at("id") == id
    expect anonymous().post("/audits", new_audit("acme")).status() == 401
  })
}

// This runs many times, each with a different crash, power loss or disk fault inside `simulate`.
test "whatever fails, a new error is saved together with the reopening, and only once" {
  with_server(() => {
    audit = Scene()
    audit.sign_off()
    path = "{audit.path}/differences"
    auditor = audit.auditor.with_header("idempotency-key", "k")
    body = audit.proposal("costs", "cash", 5)
    reply = simulate(() => auditor.post(path, body))

    saved = auditor.get(path).int_at("items.size")
    if reply.end is :status(201) { expect saved == 1 }
    expect audit.progress().int_at("signatures.size") == if saved == 0 { 3 } else { 0 }

    expect auditor.post(path, body).int_at("number") == 1
    expect auditor.get(path).int_at("items.size") == 1
  })
}

// A draft with the set-up's accepted correction. Its entry moves no balance, so that it can be sent
// again.
fn later_draft(name: Str) -> Text {
  `{"balances":{"cash":1000,"receivables":3000,"plant":6000,"payables":2100,"loan":3900,`
    + `"reserves":3005,"sales":8995,"costs":8000},"booked":[2,2],"entries":[`
    + samples.entry_json("plant", "plant", 1, "an entry at {name}")
    + "]}"
}

fn set_up_customer(name: Str) -> Customer {
  (audit, spare) = (Scene(name), sign_up("{name}spare"))
  spare_id = audit.add("{name}spare", "partner").text_at("id")
  expect audit.partner.delete("{audit.path}/team/{spare_id}").status() == 204
  expect audit.add("{name}spare", "partner").status() == 201
  revised = samples.terms_json.replace("250}", `300}, "before_corrections": true`)
  expect audit.revise(revised).status() == 204
  audit.add_error("costs", "payables", 60)
  expect audit.propose_last_year("receivables", "sales", 5).status() == 201
  expect audit.answer(1, "waive").status() == 200
  expect audit.answer(2, "accept").status() == 200
  expect audit.suggest("1").status() == 200
  expect audit.check_draft(later_draft(name)).json_at("ties") == "true"
  expect audit.take_draft(later_draft(name)).status() == 201
  expect audit.review([1]).status() == 204
  audit.sign_off()

  // This ends the account's sessions, so it's sent by someone who isn't needed afterward.
  passwords =
    json.object().put("old_password", "{name}other password").put("new_password", "a new password")
  expect sign_up("{name}other").post("/password", passwords.finish()).status() == 200

  // Checking a draft is a POST, but it changes nothing.
  writes_except = "POST PUT DELETE /audits/:id/* except /audits/:id/drafts/check"
  Customer {
    people: [audit.partner, audit.manager, audit.auditor, audit.reviewer, audit.client],
    refused: [
      (audit.partner, "PUT /audits/:id/* except /audits/:id/terms"),
      (audit.manager, "{writes_except} /audits/:id/differences/* /audits/:id/signatures"),
      (audit.auditor, "{writes_except} /audits/:id/differences/*"),
      (audit.reviewer, "{writes_except} /audits/:id/signatures"),
      (audit.client, "POST DELETE /audits/:id/*"),
      (audit.client, "PUT /audits/:id/terms"),
      (audit.client, "GET /audits/:id/summary /audits/:id/suggestion /audits/:id/sign-off"),
      (audit.client, "GET /audits/:id/history /audits/:id/drafts"),
    ],
    leavers: [(spare, audit.partner.new_request("DELETE", "{audit.path}/team/{spare_id}", ""))],
  }
}

// This finds every route by itself, and fails if one audit's people can see or change another's.
test "each route keeps audits apart" {
  set_time_limit(5m)

  // One person may work on many audits, so a partner can add any account by its name.
  access_test.run(with_server, set_up_customer, [:shared_input("POST /audits/:id/team", "name")])
}

// The error is within one world's limits and outside the other's, so they're also signed off with
// different conclusions. Each refusal that the client can be given is compared too.
test "nothing that the client is sent depends on the limits" {
  set_time_limit(5m)
  two_worlds.run(with_server, worlds => {
    audit = Scene()
    audit.add_error("costs", "cash", 60)
    audit.add_error("plant", "cash", 1)
    expect audit.withdraw(audit.auditor, 2).status() == 200

    // The first of these changes nothing, so the revision and the history differ too.
    client = audit.client
    stricter =
      samples.terms_json.replace(`"profit": 100, "assets": 250`, `"profit": 7, "assets": 8`)
    revised = worlds.secretly_either(
      owner: audit.partner,
      outsiders: [client, anonymous()],
      () => audit.revise(samples.terms_json),
      () => audit.revise(stricter),
    )
    expect revised.status() == 204

    // The client guesses the limits, and tries everything that could confirm the guess.
    expect audit.revise_as(client, samples.terms_json).status() == 403
    expect audit.answer(1, "dispute").status() == 200
    expect audit.answer(1, "waive").status() == 200
    expect audit.answer(2, "waive").status() == 409
    expect audit.answer(3, "waive").status() == 404
    expect audit.withdraw(client, 1).status() == 403
    expect client.post("{audit.path}/drafts", later_draft("acme")).status() == 403
    for revision in 5..=8 {
      signature = json.object().put("revision", revision).put("conclusion", "within_limits")
      expect client.post("{audit.path}/signatures", signature.finish()).status() == 403
    }

    audit.sign_off(audit.manager.get("{audit.path}/summary").text_at("conclusion"))
    worlds.also_get(["{audit.path}/differences?limit=1", "{audit.path}/history?limit=1"])
  })
}

// The auditor's withdrawal works in one world. In the other the error is over a limit, so it's left
// to the partner.
test "the client can't tell from a withdrawal whether the error was over a limit" {
  set_time_limit(5m)
  two_worlds.run(with_server, worlds => {
    audit = Scene()
    audit.add_error("costs", "cash", 60)
    withdrawn = worlds.secretly_either(
      owner: audit.partner,
      outsiders: [audit.client],
      () => audit.withdraw(audit.auditor, 1),
      () => {
        stricter = samples.terms_json.replace(`"profit": 100`, `"profit": 7`)
        expect audit.revise(stricter).status() == 204
        expect audit.withdraw(audit.auditor, 1).status() == 403
        audit.withdraw(audit.partner, 1)
      },
    )

    expect withdrawn.status() == 200
    expect audit.revise_as(audit.client, samples.terms_json).status() == 403
    expect audit.client.post("{audit.path}/drafts", later_draft("acme")).status() == 403
    signature = `{"revision":3,"conclusion":"within_limits"}`
    expect audit.client.post("{audit.path}/signatures", signature).status() == 403
    expect audit.client.get("{audit.path}/differences/1").text_at("status") == "withdrawn"
  })
}

// The library's tables count too, apart from sessions, of which an account can only have 20.
fn stored_bytes() -> Int {
  rows = stored_rows().filter(row => not row.table.starts_with("kit_member_sessions"))
  rows.sum(row => row.key.size + row.value.size)
}

// A new route that writes has to be added to this test's list.
test "once an account is full, nothing that it sends makes the store grow, with keys or without" {
  set_time_limit(5m)
  with_server(() => {
    (audit, other) = (Scene(), Scene("other"))
    (path, full) = (audit.path, audit.partner)
    gone = audit.add("acmeauditor", "auditor").text_at("id")
    expect other.add("acmepartner", "client").status() == 201
    expect other.propose("costs", "cash", 1).status() == 201
    (answer, waive) = ("{other.path}/differences/1/answer", `{"answer":"waive"}`)
    expect full.put(answer, waive).status() == 200
    audit.add_error("costs", "cash", 1)
    expect full.delete("{path}/team/{gone}").status() == 204
    draft = samples.unchanged_draft()
    expect audit.take_draft(draft).status() == 201

    audit.use_up_quota()
    revision = audit.progress().int_at("revision")
    login = `{"name":"acmepartner","password":"acmepartner password"}`
    same_password = `{"old_password":"acmepartner password","new_password":"acmepartner password"}`
    requests: List<(Text, Text, Text)> = [
      ("POST", "/join", login),
      ("POST", "/login", login),
      ("POST", "/audits", new_audit("acme")),
      ("PUT", "{path}/terms", samples.terms_json),
      ("PUT", "{path}/terms", samples.terms_json.replace("250", "300")),
      ("POST", "{path}/team", `{"name":"acmemanager","role":"manager"}`),
      ("DELETE", "{path}/team/{gone}", ""),
      ("POST", "{path}/differences", audit.proposal("costs", "cash", 1)),
      ("PUT", answer, waive),
      ("PUT", answer, `{"answer":"accept"}`),
      ("POST", "{path}/differences/1/withdrawal", `{"reason":"none"}`),
      ("POST", "{path}/drafts", draft),
      ("POST", "{path}/drafts/check", draft),
      ("POST", "{path}/reviews", "\{\"revision\":{revision},\"differences\":[1]}"),
      ("POST", "{path}/signatures", "\{\"revision\":{revision},\"conclusion\":\"within_limits\"}"),
      ("POST", "/password", same_password),
      ("POST", "/logout", ""),
    ]

    for (method, route) in served_routes() {
      expect method == "GET" or requests.any(each => each.0 == method and fits(route, each.1))
    }

    before = stored_bytes()
    for round in 0..40 {
      for at, (method, target, body) in requests {
        by = as_user("full").with_login(anonymous().post("/login", login))
        sender = if round % 2 == 0 { by } else { by.with_header("idempotency-key", "{round} {at}") }
        expect sender.call(method, target, body).status() is 200 | 201 | 204 | 409
      }
    }

    expect stored_bytes() - before < 2_000
  })
}

fn fits(route: Str, path: Str) -> Bool {
  (parts, given) = (route.split('/').list(), path.split('/').list())
  parts.size == given.size
    and every at, part in parts { part.starts_with(":") or part == given[at] }
}

// This sends thousands of generated requests, and fails if one breaks a rule in state.stet, causes
// a panic or gets a 500. It looks for changes, and checking a draft makes none.
test "no sequence of requests breaks a rule" (seed: request_search.Seed) {
  request_search.run(with_server, seed, set_up_customer, except: ["POST /audits/:id/drafts/check"])
}
