// Takes the largest audit that the limits allow through every route of the built server, with a
// crash before the end. Every name, list and amount is as large as it can be. Then strangers
// try to fill the server's memory with more of them.
import exec
import json { Json }
import random
import unix
import web
import ./helpers { Money, Numbered, Opened, Posting, Progress, entry_json, sign_up, start }

const memory: Setting = "512M"
const line_count = 500
const condition_count = 20
const difference_count = 1_000
const longest_note = 4_000

fn line_name(at: Int) -> Text { "{at}".pad_start(100, '0') }

// The lines are in pairs that balance, so every other one is an asset or an expense.
fn largest_terms(profit_limit: Int) -> Text {
  kinds = ["asset", "equity", "expense", "income", "asset", "liability"]
  lines = List.filled_by(line_count, at => {
    "\"{line_name(at)}\":\{\"kind\":\"{kinds[at % 6]}\",\"balance\":1000000000000}"
  })

  conditions = List.filled_by(condition_count, at => {
    "\{\"name\":\"{line_name(at)}\",\"numerator\":{formula(at * 7, "total_equity")},"
      + "\"denominator\":{formula(at * 11 + 50, "profit")},"
      + "\"must_be\":\"{if at % 2 == 0 { "at_most" } else { "at_least" }}\",\"limit\":{at + 1}}"
  })

  statements = "\{\"lines\":\{{lines.join(",")}},\"retained_earnings\":\"{line_name(1)}\"}"
  limits = "\{\"profit\":{profit_limit},\"assets\":1}"
  "\{\"statements\":{statements},\"limits\":{limits},\"conditions\":[{conditions.join(",")}]}"
}

fn formula(first: Int, total: Str) -> Text {
  add = List.filled_by(99, at => line_name(first + at)) + [total]
  subtract = List.filled_by(100, at => line_name(first + 100 + at))
  json.object().put("add", add).put("subtract", subtract).finish()
}

fn largest_proposal(edit rng: random.Rng) -> Text {
  var postings = List<Posting>()
  for side in ["debit", "credit"] {
    for _ in 0..25 {
      postings.push(Posting {
        line: line_name(rng.below(line_count)),
        side,
        amount: 40_000_000_000,
      })
    }
  }

  entry_json("a".repeat(longest_note), postings)
}

// Every balance is at its limit, so this lowers them. Its description takes six times the room in
// JSON.
fn largest_entry(edit rng: random.Rng) -> Text {
  postings = List.filled_by(50, at => Posting {
    line: line_name(2 * rng.below(line_count / 2) + at % 2),
    side: if at % 2 == 0 { "credit" } else { "debit" },
    amount: 40_000_000_000,
  })

  entry_json("{Char(1)}".repeat(longest_note), postings)
}

data Gap is Json { line: Text, expected: Money }
data Checked is Json { gaps: List<Gap> }

// A draft that ties, by way of the gaps in one with no balances. `rest` is its other fields.
fn tied_draft(client: web.Client, id: Str, rest: Str) -> Text {
  checked = send(client, "POST", "/audits/{id}/drafts/check", `{"balances":{},` + rest + "}")
  balances = Map.of(json.decode<Checked>(checked).gaps, gap => (gap.line, gap.expected))
  `{"balances":` + json.encode(balances) + "," + rest + "}"
}

// Sends a request that has to succeed, and prints how long it took if that's noticeable.
fn send(client: web.Client, method: Str, path: Url, body: Str = "") -> List<u8> {
  started = Clock.monotonic()
  response =
    client.request(path, web.Request { method, body: :bytes("application/json", body.bytes) })
  took = Clock.monotonic() - started
  if took > 50ms {
    Console.print("{method} {Str(path)}: {took}, {response.body.size} bytes")
  }

  response.body
}

// Sends a request that has to be refused with this status.
fn send_refused(client: web.Client, method: Str, path: Url, body: Str, status: Int) {
  request = web.Request { method, body: :bytes("application/json", body.bytes) }
  :response(response) = client.send(path, request) else panic("there was no response")
  if Int(response.status) != status { panic("{method} {Str(path)} got {response.status}") }
}

// Repeats a request until it fails, and returns the status of that one.
fn post_until_refused(client: web.Client, path: Url, body: Str) -> Int? {
  request = web.Request { method: "POST", body: :bytes("application/json", body.bytes) }
  loop {
    :response(response) = client.send(path, request) else return none
    if response.status >= 300 { return Int(response.status) }
  }
}

data Member is Json { id: Text, name: Text }
data Team is Json { members: List<Member> }
data Summary is Json { conclusion: Text, uncorrected: List<Numbered>, withdrawn: List<Numbered> }
data Suggestion is Json { accept: List<Numbered>, afterward: Summary }

// The path of a suggestion that leaves out the numbers up to `last`.
fn leaving_out(id: Str, last: Int) -> Url {
  "/audits/{id}/suggestion?leave_out={List.filled_by(last, at => "{at + 1}").join(",")}"
}

fn sign_off(id: Str, manager: web.Client, partner: web.Client, reviewer: web.Client) {
  progress = json.decode<Progress>(send(partner, "GET", "/audits/{id}/sign-off"))
  referred = progress.referrals.map(referral => referral.number)
  review = json.object().put("revision", progress.revision).put("differences", referred).finish()
  _ = send(partner, "POST", "/audits/{id}/reviews", review)

  signature =
    json.object().put("revision", progress.revision).put("conclusion", "within_limits").finish()
  _ = send(manager, "POST", "/audits/{id}/signatures", signature)
  _ = send(partner, "POST", "/audits/{id}/signatures", signature)
  _ = send(reviewer, "POST", "/audits/{id}/signatures", signature)
}

fn main() {
  var server = start(memory), rng = random.new(1)
  (partner, manager) = (sign_up("partner"), sign_up("manager"))
  (reviewer, client) = (sign_up("reviewer"), sign_up("client"))

  opening = `{"company":"Acme","year_end":"2026-12-31","terms":` + largest_terms(2) + "}"
  id = json.decode<Opened>(send(partner, "POST", "/audits", opening)).id
  for role in ["manager", "reviewer", "client"] {
    member = json.object().put("name", role).put("role", role).finish()
    _ = send(partner, "POST", "/audits/{id}/team", member)
  }

  for number in 1..=difference_count {
    _ = send(manager, "POST", "/audits/{id}/differences", largest_proposal(edit rng))
    _ = send(client, "PUT", "/audits/{id}/differences/{number}/answer", `{"answer":"waive"}`)
  }

  send_refused(manager, "POST", "/audits/{id}/differences", largest_proposal(edit rng), 409)

  _ = send(partner, "PUT", "/audits/{id}/terms", largest_terms(1))
  withdrawal = json.object().put("reason", "a".repeat(longest_note)).finish()
  send_refused(manager, "POST", "/audits/{id}/differences/1/withdrawal", withdrawal, 403)
  _ = send(partner, "POST", "/audits/{id}/differences/1/withdrawal", withdrawal)
  summary = json.decode<Summary>(send(manager, "GET", "/audits/{id}/summary"))
  if summary.conclusion != "outside_limits" or summary.uncorrected.size != difference_count - 1 {
    panic("the summary is wrong")
  }

  send_refused(manager, "GET", leaving_out(id, difference_count), "", 409)
  other = json.decode<Suggestion>(send(manager, "GET", leaving_out(id, 500)))
  if other.accept.any(each => each.number <= 500)
      or other.afterward.uncorrected.count(each => each.number <= 500) != 499
      or other.afterward.conclusion != "within_limits" {
    panic("the suggestion doesn't leave out the first 500")
  }

  for suggested in json.decode<Suggestion>(send(manager, "GET", "/audits/{id}/suggestion")).accept {
    _ = send(
      client,
      "PUT",
      "/audits/{id}/differences/{suggested.number}/answer",
      `{"answer":"accept"}`,
    )
  }

  // Every balance changes by a cent, with corrections accepted. Then they all change back.
  lower = largest_terms(1).replace("1000000000000", "999999999999.99")
  send_refused(partner, "PUT", "/audits/{id}/terms", lower, 409)
  for terms in [lower, largest_terms(1)] {
    with_word = `{"before_corrections":true,` + terms.trim_prefix("\{")
    _ = send(partner, "PUT", "/audits/{id}/terms", with_word)
  }

  sign_off(id, manager, partner, reviewer)

  // The client accepts the rest, and books them all in a draft with 50 entries of their own.
  for number in 2..=difference_count {
    _ = send(client, "PUT", "/audits/{id}/differences/{number}/answer", `{"answer":"accept"}`)
  }

  entries = List.filled_by(50, _ => largest_entry(edit rng))
  draft = tied_draft(manager, id, "\"entries\":[{entries.join(",")}]")
  _ = send(partner, "POST", "/audits/{id}/drafts", draft)
  send_refused(partner, "POST", "/audits/{id}/drafts", draft, 409)
  send_refused(partner, "PUT", "/audits/{id}/terms", largest_terms(1), 409)
  send_refused(partner, "POST", "/audits/{id}/differences/2/withdrawal", withdrawal, 409)
  sign_off(id, manager, partner, reviewer)

  // It's all really on the disk.
  _ = exec.stop(server, :kill, 0s)
  server = start(memory)
  signed = json.decode<Progress>(send(reviewer, "GET", "/audits/{id}/sign-off"))
  if signed.conclusion != "within_limits" { panic("the signatures are lost") }

  _ = send(client, "GET", "/audits")
  _ = send(client, "GET", "/audits/{id}")
  _ = send(client, "GET", "/audits/{id}/differences?limit=200")
  _ = send(reviewer, "GET", "/audits/{id}/history?limit=200")
  _ = send(reviewer, "GET", "/audits/{id}/drafts?limit=200")

  // A draft that books nothing frees the corrections to be withdrawn.
  _ = send(partner, "POST", "/audits/{id}/drafts", tied_draft(manager, id, `"booked":[]`))
  for number in 2..=difference_count {
    _ = send(partner, "POST", "/audits/{id}/differences/{number}/withdrawal", withdrawal)
  }

  emptied = json.decode<Summary>(send(manager, "GET", "/audits/{id}/summary"))
  if emptied.withdrawn.map(each => each.number) != List.filled_by(difference_count, at => at + 1) {
    panic("the summary doesn't list the withdrawn errors in order")
  }

  _ = send(manager, "GET", "/audits/{id}/suggestion")
  _ = send(manager, "GET", leaving_out(id, difference_count))

  // The stranger's quota runs out while there's still room for everyone else.
  status = post_until_refused(sign_up("stranger"), "/audits", opening)
  _ = send(partner, "POST", "/audits", opening)
  if status != 409 { panic("the stranger wasn't stopped by their quota") }

  // Enough accounts can fill it between them. The partner can still take someone's access away.
  small = `{"company":"A","year_end":"2026-12-31","terms":{"statements":{"lines":`
    + `{"r":{"kind":"equity","balance":0}},"retained_earnings":"r"},`
    + `"limits":{"profit":1,"assets":1},"conditions":[]}}`
  crowd = List.filled_by(8, at => sign_up("stranger{at}"))
  for body in [opening, small] {
    for stranger in crowd { _ = post_until_refused(stranger, "/audits", body) }
  }

  if post_until_refused(partner, "/audits", small) != 507 { panic("the memory isn't full") }

  team = json.decode<Team>(send(partner, "GET", "/audits/{id}/team"))
  leaver = team.members.first_where(member => member.name == "client") else panic("they're on it")
  _ = send(partner, "DELETE", "/audits/{id}/team/{leaver.id}")

  // They can also shut out someone who knows their password.
  passwords =
    json.object().put("old_password", "a long password").put("new_password", "a".repeat(4_096))
  _ = send(partner, "POST", "/password", passwords.finish())
  send_refused(partner, "GET", "/audits", "", 401)

  // On Windows, :term is a kill.
  stopped = exec.stop(server, :term, 10s)
  if stopped is not :exited(0) and Process.system() is not :windows {
    panic("the server didn't stop cleanly")
  }
}
