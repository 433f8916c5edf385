// These tests run the real server on a simulated network, disk and clock.
import server/access_test { Customer }
import server/request_search
import server/scenarios { TestClient, anonymous, as_user, kill, start }

with scenarios

fn with_server(scene: fn()) { scenarios.run(main, scene) }

fn sign_up(name: Str) -> TestClient {
  as_user(name).with_login(anonymous().post("/join", "name={name}&password={name}+password", :form))
}

const new_audit = `{"company":"Acme","year_end":"2026-12-31"}`

test "an audit is opened once for each idempotency key, even across a crash" {
  with_server(() => {
    pat = sign_up("pat").with_header("idempotency-key", "k")
    id = pat.post("/audits", new_audit).text_at("id")

    kill()
    start([])
    expect pat.post("/audits", new_audit).text_at("id") == id
    expect anonymous().post("/audits", new_audit).status() == 401
  })
}

fn set_up_customer(name: Str) -> Customer { Customer { people: [sign_up(name)] } }

// This sends thousands of generated requests, and fails if one breaks a rule in state.stet, causes
// a panic or gets a 500.
test "no sequence of requests breaks a rule" (seed: request_search.Seed) {
  request_search.run(with_server, seed, set_up_customer)
}
