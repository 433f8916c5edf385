import json
import tasks
import server/scenarios { checkpoint }
import /src/samples { postings_json, with_word }
import /src/scenes { Scene, new_audit, refusal, sign_up, with_server }
import /src/words { Name }

with scenarios

test "the client sees the statements, but not the limits" {
  with_server(() => {
    audit = Scene()
    expect audit.auditor.get(audit.path).json_at("terms.limits")
      == `{"profit":100.00,"assets":250.00}`

    seen = audit.client.get(audit.path)
    expect seen.json_at("terms.statements.lines.cash") == `{"kind":"asset","balance":1000.00}`
    expect seen.text_at("terms.conditions.0.name") == "gearing"
    expect not seen.contains("limits")
  })
}

test "an account's audits come in pages of 1 to 200" {
  with_server(() => {
    una = sign_up("una")
    opening = new_audit("acme", samples.example_json)
    opened = List.filled_by(3, _ => una.post("/audits", opening).text_at("id"))

    first = una.get("/audits?limit=2")
    second = una.get("/audits?limit=2&from={first.text_at("next")}")
    expect first.int_at("items.size") == 2 and second.int_at("items.size") == 1
    expect second.json_at("next") == "null"
    listed = [
      first.text_at("items.0.id"),
      first.text_at("items.1.id"),
      second.text_at("items.0.id"),
    ]
    expect listed.sorted() == opened.sorted()

    expect una.get("/audits?limit=200").int_at("items.size") == 3
    for limit in [0, 201] {
      expect refusal(una.get("/audits?limit={limit}")) == "400 bad_request"
    }
  })
}

test "an audit isn't opened on statements that don't balance" {
  with_server(() => {
    pat = sign_up("pat")
    refused = pat.post("/audits", new_audit("acme").replace("2100", "2100.01"))
    expect refused.status() == 400 and refused.contains("must have assets")
    expect pat.get("/audits").int_at("items.size") == 0
  })
}

test "an audit isn't opened with a condition that could be misread" {
  with_server(() => {
    (original, changed, problem) = each(
      (`["payables"]`, `["payable"]`, "neither a line nor a total"),
      (`["cash", "receivables"]`, `["cash", "receivable"]`, "neither a line nor a total"),
      (`["payables"]`, `["payables"], "subtract": ["loans"]`, "neither a line nor a total"),
      (`"current ratio"`, `"gearing"`, "a name twice"),
      (`"plant"`, `"profit"`, "the name of a total"),
    )

    refused = sign_up("pat").post("/audits", new_audit("acme").replace(original, changed))
    expect refused.status() == 400 and refused.contains(problem)
  })
}

test "an unknown name in a condition is refused with both names, before the caller's role is" {
  with_server(() => {
    audit = Scene()
    terms = samples.terms_json
      .replace(`"current ratio"`, `"cover"`)
      .replace(`["cash", "receivables"]`, `["proffit"]`)
    since = checkpoint()
    for by in [audit.partner, audit.client] {
      refused = audit.revise_as(by, terms)
      expect refusal(refused) == "400 bad_request"
      expect refused.contains("cover") and refused.contains("proffit")
      expect not refused.contains("gearing")
    }

    expect since.places_reached("proffit").is_empty()
  })
}

test "a body with an unknown name in a condition is still refused for whatever comes first" {
  with_server(() => {
    (pat, terms) = (sign_up("pat"), samples.terms_json.replace(`["payables"]`, `["payable"]`))
    expect pat.post("/audits", new_audit(" ", terms)).text_at("field") == "company"

    refused = pat.post("/audits", `{"terms":` + terms + `,"company":" ","extra":1}`)
    expect refusal(refused) == "400 bad_request" and refused.text_at("field") == "terms"
    expect refused.text_at("message")
      == `terms: has a condition that names neither a line nor a total: `
        + `"current ratio" names "payable"`
  })
}

test "wherever a condition has an unknown name, the refusal names them both, and no other" (
  drawn: Name,
  place: u8,
) {
  with_server(() => {
    // No line and no total ends with a mark.
    (audit, unknown, at) = (Scene(), "{drawn.first_bytes(99)}?", Int(place) % 20)
    for slot in 0..4 {
      conditions = List.filled_by(20, each => {
        names = List.filled_by(4, part => {
          known: List<Text> = if part % 2 == 0 { ["cash", "profit"] } else { ["loan"] }
          if each == at and part == slot { known + [unknown] } else { known }
        })

        json.object()
          .put("name", "loan {each}.")
          .object("numerator", json.object().put("add", names[0]).put("subtract", names[1]))
          .object("denominator", json.object().put("add", names[2]).put("subtract", names[3]))
          .put("must_be", "at_most")
          .put("limit", 1)
          .finish()
      })

      terms =
        samples.terms_json.cut_text(`"conditions"`).0 + "\"conditions\":[{conditions.join(",")}]}"
      for refused in [
        audit.revise(terms),
        audit.partner.post("/audits", new_audit("acme", terms)),
      ] {
        expect refusal(refused) == "400 bad_request"
        message = refused.text_at("message")
        expect message.contains(unknown)
        for each in 0..20 { expect message.contains("loan {each}.") == (each == at) }
      }
    }
  })
}

test "revising the terms reopens a signed audit, and the errors are judged by the new ones" {
  with_server(() => {
    audit = Scene()
    audit.add_error("costs", "cash", 60, "waive")
    audit.sign_off()

    terms = audit.partner.get(audit.path).json_at("terms")
    expect audit.revise(terms).status() == 204
    expect audit.progress().int_at("signatures.size") == 3

    (without_conditions, _) = terms.cut_text(`,"conditions"`)
    expect audit.revise(without_conditions + "}").status() == 400

    stricter = terms.replace(`"profit":100.00`, `"profit":50`)
    expect refusal(audit.revise_as(audit.manager, stricter)) == "403 wrong_role"
    expect audit.revise(stricter).status() == 204
    expect audit.progress().int_at("signatures.size") == 0
    expect audit.partner.get("{audit.path}/summary").text_at("conclusion") == "outside_limits"
  })
}

test "a line that a difference names can't be removed or change its kind" {
  with_server(() => {
    audit = Scene()
    terms = audit.partner.get(audit.path).json_at("terms")
    if each(true, false) {
      audit.add_error("costs", "plant", 5)
    } else {
      expect audit.propose_last_year("costs", "plant", 5).status() == 201
    }

    changed = each(`"land":{"kind":"asset"`, `"plant":{"kind":"expense"`)
    expect refusal(audit.revise(terms.replace(`"plant":{"kind":"asset"`, changed)))
      == "409 line_in_use"
    expect audit.revise(terms.replace(`"loan"`, `"bond"`)).status() == 204
  })
}

test "the retained earnings that a reversal posts to can't be removed" {
  with_server(() => {
    audit = Scene()
    expect audit.propose_last_year("costs", "plant", 5).status() == 201
    renamed = audit.partner.get(audit.path).json_at("terms").replace("reserves", "earnings")
    expect refusal(audit.revise(renamed)) == "409 line_in_use"
  })
}

test "retained earnings can't move to another line, and leave last year's error behind" {
  with_server(() => {
    audit = Scene()

    // The second condition is now on reserves, and anything over 50 out of them breaks it.
    right = samples.terms_json
      .replace(`"loan":`, `"capital": {"kind": "equity", "balance": 0}, "loan":`)
      .replace(`["cash", "receivables"]`, `["reserves"]`)
      .replace(`["payables"]`, `["cash"]`)
      .replace("1.5\n", "2.95\n")
    wrong = right.replace(`"retained_earnings": "reserves"`, `"retained_earnings": "capital"`)
    expect audit.revise(wrong).status() == 204
    expect audit.propose_last_year("costs", "payables", 80).text_at("postings.1.line") == "capital"

    revised = audit.revise(right)
    expect revised.status() == 409 and revised.text_at("error") == "line_in_use"

    // The way to mend it is to withdraw the error, and propose it again under the right terms.
    expect audit.withdraw(audit.auditor, 1).status() == 200
    expect audit.revise(right).status() == 204
    expect audit.propose_last_year("costs", "payables", 80).text_at("postings.1.line") == "reserves"
    expect audit.manager.get("{audit.path}/summary").text_at("conclusion") == "outside_limits"
    expect audit.progress().int_at("referrals.0.number") == 2
  })
}

test "retained earnings can move while no reversal posts to them" {
  with_server(() => {
    audit = Scene()
    audit.add_error("reserves", "cash", 5)

    // This left last year's profit as it was, so its reversal takes nothing to retained earnings.
    postings =
      samples.entry("costs", "sales", 5).postings + samples.entry("plant", "cash", 5).postings
    proposal = postings_json(postings, year: :last)
    expect audit.auditor.post("{audit.path}/differences", proposal).status() == 201

    moved = samples.terms_json
      .replace(`"loan":`, `"earnings": {"kind": "equity", "balance": 0}, "loan":`)
      .replace(`"retained_earnings": "reserves"`, `"retained_earnings": "earnings"`)
    expect audit.revise(moved).status() == 204
  })
}

// The waived errors hide a breach of the gearing. Counting the accepted one twice would cover it.
fn hidden_breach() -> Scene {
  audit = Scene(terms: samples.example_json)
  audit.add_error("payables", "costs", 60, "accept")
  audit.add_error("costs", "payables", 95, "waive")
  audit.add_error("reserves", "payables", 50, "waive")
  audit
}

test "statements that may already include an accepted correction are refused" {
  with_server(() => {
    audit = hidden_breach()
    summary = audit.summary()
    expect summary.int_at("revision") == 7 and summary.text_at("conclusion") == "outside_limits"
    expect summary.json_at("conditions.0.corrected.ratio") == "1.5543"

    updated = samples.example_json.replace("6000", "5940").replace("8000", "7940")
    refused = audit.revise(each(updated, with_word(updated, false)))
    expect audit.summary().body == summary.body and audit.progress().int_at("revision") == 7
    expect refusal(refused) == "409 corrections_accepted"
    expect refused.text_at("message").contains("leave the accepted corrections out of the balances")
  })
}

test "new balances are taken on the partner's word, which is for that request alone" {
  with_server(() => {
    audit = hidden_breach()
    looser = samples.example_json.replace(`"profit": 100`, `"profit": 120`)
    expect audit.revise(looser).status() == 204

    larger = looser.replace("10000", "10200").replace("9000", "9200")
    expect audit.revise(with_word(larger)).status() == 204
    summary = audit.summary()
    expect summary.text_at("conclusion") == "within_limits"
    expect summary.json_at("conditions.0.corrected.ratio") == "1.4787"
    for path in ["summary", "suggestion", "sign-off"] {
      expect audit.partner.get("{audit.path}/{path}").int_at("revision") == 9
    }

    history = audit.partner.get("{audit.path}/history")
    for again in [larger, with_word(larger)] { expect audit.revise(again).status() == 204 }
    expect audit.progress().int_at("revision") == 9 and audit.summary().body == summary.body
    expect audit.partner.get("{audit.path}/history").body == history.body

    expect refusal(audit.revise(looser)) == "409 corrections_accepted"
    expect not history.contains("before_corrections")
    expect not audit.partner.get(audit.path).contains("before_corrections")
    expect audit.partner.post("/audits", new_audit("acme", with_word(larger))).status() == 400
  })
}

test "only an accepted correction holds the balances, and a missing line counts as 0" {
  with_server(() => {
    audit = Scene()
    audit.add_error("costs", "cash", 5)
    answer = each("accept", "dispute", "waive")
    expect audit.answer(1, answer).status() == 200

    empty_line =
      samples.terms_json.replace(`"loan":`, `"tax": {"kind": "asset", "balance": 0}, "loan":`)
    for terms in [empty_line, samples.terms_json] { expect audit.revise(terms).status() == 204 }

    renamed = samples.terms_json.replace(`"loan"`, `"bond"`)
    if answer == "accept" {
      expect refusal(audit.revise(renamed)) == "409 corrections_accepted"
      expect audit.withdraw(audit.partner, 1).status() == 200
    }

    expect audit.revise(renamed).status() == 204
  })
}

test "the other refusals of revised terms come first, and the partner's word lifts none" {
  with_server(() => {
    audit = Scene()
    audit.add_error("costs", "plant", 5, "accept")

    terms = with_word(samples.terms_json.replace(`"loan"`, `"bond"`), each(true, false))
    expect refusal(audit.revise_as(audit.manager, terms)) == "403 wrong_role"
    expect refusal(audit.revise(terms.replace(`"plant"`, `"land"`))) == "409 line_in_use"
    expect audit.revise(terms.replace("2100", "2101")).status() == 400
    expect audit.revise(terms.replace(`"gearing"`, `"current ratio"`)).status() == 400
    expect audit.revise(terms.replace(`["payables"]`, `["payable"]`)).status() == 400
    expect audit.revise(terms.replace("before_corrections", "before_correction")).status() == 400
  })
}

test "new balances that race with an acceptance are only taken if they come first" {
  with_server(() => {
    audit = Scene()
    audit.add_error("costs", "cash", 5)
    renamed = samples.terms_json.replace(`"loan"`, `"bond"`)
    replies = simulate(only: [], () => tasks.map_index(2, i => {
      if i == 0 { audit.revise(renamed) } else { audit.answer(1, "accept") }
    }))

    // The audit was opened, four people were added and the error was proposed before these.
    first = audit.partner.get("{audit.path}/history").text_at("items.6.deed.type")
    expect replies[0].status() == if first == "set_terms" { 204 } else { 409 }
  })
}
