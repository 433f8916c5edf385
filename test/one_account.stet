// One account tries to fill a small server, first with replies that are kept for its idempotency
// keys and then with large audits. Someone else's new error still has to reopen their audit.
import exec
import json { Json }
import web
import ./helpers { Money, Numbered, Opened, Posting, Progress, entry_json, sign_up, start }

data Reply { status: Int, body: Text }

fn post(client: web.Client, path: Url, body: Str, key: Str? = none) -> Reply {
  var headers = List<(Str, Str)>()
  if key is some(text) { headers.push(("idempotency-key", text)) }
  request = web.Request { method: "POST", headers, body: :bytes("application/json", body.bytes) }
  :response(response) = client.send(path, request) else panic("there was no response")
  Reply { status: Int(response.status), body: response.body.utf8_lossy() }
}

fn created(reply: Reply) -> Text {
  if reply.status != 201 { panic("a request got {reply.status}: {reply.body}") }
  reply.body
}

// Each name has 100 bytes.
fn new_audit(extra_lines: Size = 0) -> Text {
  extra = List.filled_by(extra_lines, at => {
    "\"{"{at}".pad_start(100, '0')}\":\{\"kind\":\"asset\",\"balance\":0},"
  })

  `{"company":"Acme","year_end":"2026-12-31","terms":{"statements":{"lines":{`
    + extra.join("")
    + `"receivables":{"kind":"asset","balance":10000},`
    + `"payables":{"kind":"liability","balance":6000},"reserves":{"kind":"equity","balance":3000},`
    + `"sales":{"kind":"income","balance":9000},"costs":{"kind":"expense","balance":8000}},`
    + `"retained_earnings":"reserves"},"limits":{"profit":100,"assets":250},"conditions":[]}}`
}

fn entry(description: Str, debited: Str, credited: Str, amount: Money) -> Text {
  entry_json(description, [
    Posting { line: debited, side: "debit", amount },
    Posting { line: credited, side: "credit", amount },
  ])
}

data Page is Json { items: List<Numbered> }

fn open_audit(partner: web.Client) -> Text {
  json.decode<Opened>(created(post(partner, "/audits", new_audit()))).id
}

// Returns the last reply.
fn fill_the_server(eve: web.Client) -> Reply {
  id = open_audit(eve)
  balances =
    `{"balances":{"receivables":10000,"payables":6000,"reserves":3000,"sales":9000,"costs":8000}`

  // Its description takes six times the room in a reply.
  long = entry("{Char(1)}".repeat(4_000), "sales", "sales", 1)
  _ = created(post(eve, "/audits/{id}/drafts", balances + ",\"entries\":[{long},{long}]}"))
  for key in 0..5_000 {
    _ = post(eve, "/audits/{id}/drafts", balances + "}", "{key}")
  }

  large = new_audit(extra_lines: 490)
  for _ in 1..700 { _ = post(eve, "/audits", large) }
  post(eve, "/audits", large)
}

fn main() {
  server = start(memory: "256M")
  (pat, max, rae) = (sign_up("pat"), sign_up("max"), sign_up("rae"))
  id = open_audit(pat)
  _ = created(post(pat, "/audits/{id}/team", `{"name":"max","role":"manager"}`))
  _ = created(post(pat, "/audits/{id}/team", `{"name":"rae","role":"reviewer"}`))
  signature = `{"revision":1,"conclusion":"within_limits"}`
  _ = created(post(max, "/audits/{id}/signatures", signature))
  _ = created(post(pat, "/audits/{id}/signatures", signature))
  _ = created(post(rae, "/audits/{id}/signatures", signature))

  last = fill_the_server(sign_up("eve"))
  if last.status != 409 or not last.body.contains("you've stored too much") {
    panic("eve wasn't stopped by her quota, and got {last.status}")
  }

  false_sale = entry("A false sale", "sales", "receivables", 5_000)
  first = created(post(max, "/audits/{id}/differences", false_sale, "k"))
  if pat.get_json<Progress>("/audits/{id}/sign-off").conclusion is not none {
    panic("the audit is still signed")
  }

  again = created(post(max, "/audits/{id}/differences", false_sale, "k"))
  if again != first or pat.get_json<Page>("/audits/{id}/differences").items.size != 1 {
    panic("the retry wasn't given the first reply")
  }

  _ = exec.stop(server, :term, 10s)
}
