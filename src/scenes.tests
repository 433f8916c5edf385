// Helpers for the tests that run the real server on a simulated network, disk and clock.
import json
import server/scenarios { Reply, TestClient, anonymous, as_user }
import ./any_audit { AnyAudit, error_count }
import ./entry { Amount }
import ./main
import ./samples

pub fn with_server(scene: fn()) { scenarios.run(main.main, scene) }

pub fn sign_up(name: Str) -> TestClient {
  as_user(name).with_login(anonymous().post("/join", "name={name}&password={name}+password", :form))
}

// A refusal's status and code, such as "409 too_many".
pub fn refusal(reply: Reply) -> Text { "{reply.status()} {reply.text_at("error")}" }

pub fn new_audit(company: Str, terms: Str = samples.terms_json) -> Text {
  `{"company":"` + company + `","year_end":"2026-12-31","terms":` + terms + "}"
}

// An audit with one person in each role.
pub data Scene {
  company: Text,
  path: Text,
  partner: TestClient,
  manager: TestClient,
  auditor: TestClient,
  reviewer: TestClient,
  client: TestClient,
}

pub fn Scene.new(company: Str = "acme", terms: Str = samples.terms_json) -> Scene {
  partner = sign_up("{company}partner")
  scene = Scene {
    company,
    path: "/audits/{partner.post("/audits", new_audit(company, terms)).text_at("id")}",
    partner,
    manager: sign_up("{company}manager"),
    auditor: sign_up("{company}auditor"),
    reviewer: sign_up("{company}reviewer"),
    client: sign_up("{company}client"),
  }

  for role in ["manager", "auditor", "reviewer", "client"] {
    expect scene.add("{company}{role}", role).status() == 201
  }

  scene
}

// A generated audit, with its errors proposed, answered and withdrawn.
pub fn Scene.of(drawn: AnyAudit) -> Scene {
  scene = Scene()
  expect scene.revise(json.encode(drawn.terms())).status() == 204
  for at in 0..error_count {
    proposal = samples.postings_json(drawn.postings(at), "error {at + 1}", drawn.year(at))
    expect scene.auditor.post("{scene.path}/differences", proposal).status() == 201

    reply = match drawn.status(at) {
      :open => continue
      :accepted => scene.answer(at + 1, "accept")
      :disputed => scene.answer(at + 1, "dispute")
      :waived => scene.answer(at + 1, "waive")
      :withdrawn => scene.withdraw(scene.partner, at + 1)
    }

    expect reply.status() == 200
  }

  scene
}

pub fn Scene.add(self, name: Str, role: Str) -> Reply {
  @partner.post("{@path}/team", json.object().put("name", name).put("role", role).finish())
}

pub fn Scene.proposal(self, debited: Str, credited: Str, amount: Amount) -> Text {
  samples.entry_json(debited, credited, amount, "an error at {@company}")
}

pub fn Scene.propose(self, debited: Str, credited: Str, amount: Amount) -> Reply {
  @auditor.post("{@path}/differences", @proposal(debited, credited, amount))
}

pub fn Scene.propose_last_year(self, debited: Str, credited: Str, amount: Amount) -> Reply {
  body = samples.entry_json(debited, credited, amount, "an error at {@company}", year: :last)
  @auditor.post("{@path}/differences", body)
}

pub fn Scene.answer(self, number: Int, answer: Str) -> Reply {
  @client.put("{@path}/differences/{number}/answer", json.object().put("answer", answer).finish())
}

// Proposes an error, which the client answers if there's an `answer`. Both have to succeed.
pub fn Scene.add_error(self, debited: Str, credited: Str, amount: Amount, answer: Str? = none) {
  proposed = @propose(debited, credited, amount)
  expect proposed.status() == 201
  if answer is some(given) {
    expect @answer(proposed.int_at("number"), given).status() == 200
  }
}

pub fn Scene.withdraw(self, by: TestClient, number: Int) -> Reply {
  by.post("{@path}/differences/{number}/withdrawal", `{"reason":"we misread the invoice"}`)
}

pub fn Scene.revise(self, terms: Str) -> Reply { @revise_as(@partner, terms) }

pub fn Scene.revise_as(self, by: TestClient, terms: Str) -> Reply { by.put("{@path}/terms", terms) }

pub fn Scene.check_draft(self, draft: Str) -> Reply { @auditor.post("{@path}/drafts/check", draft) }

pub fn Scene.take_draft(self, draft: Str) -> Reply { @partner.post("{@path}/drafts", draft) }

pub fn Scene.summary(self) -> Reply { @manager.get("{@path}/summary") }

pub fn Scene.suggest(self, leave_out: Str) -> Reply {
  @manager.get("{@path}/suggestion?leave_out={leave_out}")
}

pub fn Scene.progress(self) -> Reply { @manager.get("{@path}/sign-off") }

// A body that names the current revision.
fn Scene.current(self) -> json.Writer {
  json.object().put("revision", @progress().int_at("revision"))
}

pub fn Scene.review(self, numbers: List<Int>) -> Reply {
  @partner.post(
    "{@path}/reviews",
    @current().put("differences", numbers).put("note", "seen").finish(),
  )
}

pub fn Scene.sign(self, by: TestClient, conclusion: Str = "within_limits") -> Reply {
  by.post("{@path}/signatures", @current().put("conclusion", conclusion).finish())
}

pub fn Scene.sign_off(self, conclusion: Str = "within_limits") {
  for signer in [@manager, @partner, @reviewer] { expect @sign(signer, conclusion).status() == 201 }
}

// Leaves the partner too little room for even a small error.
pub fn Scene.use_up_quota(self) {
  // Short names take far more memory than JSON, which keeps this quick.
  names = List.filled_by(200, at => "{at}")
  lines = names.map(name => "\"{name}\":\{\"kind\":\"asset\",\"balance\":0},").join("")
  formula = json.object().put("add", names[..100]).put("subtract", names[100..]).finish()
  conditions = names[..20].map(name => {
    "\{\"name\":\"{name}\",\"must_be\":\"at_most\",\"limit\":1,"
      + "\"numerator\":{formula},\"denominator\":{formula}}"
  })

  large = samples.example_without_loan()
    .replace(`"payables":`, lines + `"payables":`)
    .replace("[]", "[{conditions.join(",")}]")
  for (path, body) in [
    ("/audits", new_audit("large", large)),
    ("/audits", new_audit("small")),
    ("{@path}/differences", @proposal("costs", "cash", 1)),
  ] {
    while @partner.post(path, body).status() == 201 {}
    expect @partner.post(path, body).text_at("message") == "you've stored too much"
  }
}
