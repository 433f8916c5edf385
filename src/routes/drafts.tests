import json
import tasks
import server/scenarios { kill, start }
import /src/any_audit { AnyAudit, error_count, mix_of }
import /src/draft { Gap }
import /src/entry { Amount, Money, max_amount }
import /src/samples { entry_json, postings_json }
import /src/scenes { Scene, refusal, with_server }
import /src/statements { Statements }
import /src/words { Name }

with scenarios

// A draft of README.md's example company. `rest` is any other fields, each after a comma.
fn draft(balances: [Money; 5], rest: Str = "") -> Text {
  names = ["receivables", "payables", "reserves", "sales", "costs"]
  fields = List.filled_by(5, at => "\"{names[at]}\":{balances[at]}")
  "\{\"balances\":\{{fields.join(",")}}{rest}}"
}

fn entries(list: [Text]) -> Text { ",\"entries\":[{list.join(",")}]" }

fn late_sale() -> Text { entry_json("receivables", "sales", 400, "A late sale") }

// Numbers 1 and 2 are accepted, and number 3 is waived.
fn answered_audit() -> Scene {
  audit = Scene(terms: samples.example_json)
  audit.add_error("costs", "payables", 80, "accept")
  audit.add_error("sales", "receivables", 300, "accept")
  audit.add_error("costs", "payables", 20, "waive")
  audit
}

test "a check shows where a correction was mistyped, and changes nothing" {
  with_server(() => {
    audit = answered_audit()
    mistyped = draft([9_970, 6_080, 3_000, 8_970, 8_080])
    for person in [audit.auditor, audit.manager, audit.partner, audit.reviewer] {
      checked = person.post("{audit.path}/drafts/check", mistyped)
      expect checked.status() == 200 and checked.json_at("ties") == "false"
      expect checked.json_at("gaps")
        == `[{"line":"receivables","expected":9700.00,"found":9970.00},`
          + `{"line":"sales","expected":8700.00,"found":8970.00}]`
    }

    expect refusal(audit.client.post("{audit.path}/drafts/check", mistyped)) == "403 wrong_role"

    with_sale = entries([late_sale()])
    expect audit.check_draft(draft([10_100, 6_080, 3_000, 9_100, 8_080], with_sale)).body
      == `{"ties":true,"gaps":[],"conditions_turned":["gearing"]}`
    expect audit.progress().int_at("revision") == 7
  })
}

test "last year's error is booked as its reversal" {
  with_server(() => {
    audit = Scene(terms: samples.example_json)
    expect audit.propose_last_year("costs", "payables", 50).status() == 201
    expect audit.answer(1, "accept").status() == 200
    expect audit.check_draft(draft([10_000, 6_050, 3_000, 9_000, 8_050])).json_at("gaps")
      == `[{"line":"costs","expected":7950.00,"found":8050.00},`
        + `{"line":"payables","expected":6000.00,"found":6050.00},`
        + `{"line":"reserves","expected":2950.00,"found":3000.00}]`

    reversed = draft([10_000, 6_000, 2_950, 9_000, 7_950])
    expect audit.check_draft(reversed).json_at("ties") == "true"
    expect audit.check_draft(reversed.replace(`"receivables":10000.00,`, "")).json_at("gaps")
      == `[{"line":"receivables","expected":10000.00,"found":0.00}]`
    expect refusal(audit.check_draft(reversed.replace(`"sales"`, `"cash":0,"sales"`)))
      == "400 unknown_line"

    a_cent_out = entry_json("costs", "payables", 10).replace("10.00}]", "9.99}]")
    refused = audit.check_draft(draft([10_000, 6_000, 2_950, 9_000, 7_950], entries([a_cent_out])))
    expect refusal(refused) == "400 unbalanced"
  })
}

test "a draft books just the corrections that it lists, and each of them once" {
  with_server(() => {
    audit = answered_audit()
    for tied in [
      draft([10_000, 6_000, 3_000, 9_000, 8_000], `,"booked":[]`),
      draft([10_000, 6_080, 3_000, 9_000, 8_080], `,"booked":[1,1]`),
      draft([9_700, 6_080, 3_000, 8_700, 8_080], `,"booked":[2,1,2]`),
    ] {
      expect audit.check_draft(tied).json_at("ties") == "true"
    }

    twice = draft([10_000, 6_160, 3_000, 9_000, 8_160], `,"booked":[1,1]`)
    expect audit.check_draft(twice).json_at("ties") == "false"
  })
}

test "a draft's refusals come in order, and before its gaps" {
  with_server(() => {
    audit = answered_audit()
    audit.add_error("costs", "payables", 1)
    audit.add_error("costs", "payables", 1)
    expect audit.withdraw(audit.partner, 5).status() == 200

    (huge, small) =
      (entry_json("receivables", "sales", max_amount), entry_json("costs", "payables", 1))
    for (rest, expected) in [
      (`,"booked":[3,9]` + entries([huge, entry_json("cash", "sales", 1)]), "400 unknown_line"),
      (`,"booked":[3,9]` + entries([huge]), "400 unknown_difference"),
      (`,"booked":[0]`, "400 unknown_difference"),
      (`,"booked":[1,3]` + entries([huge]), "409 not_accepted"),
      (`,"booked":[4]`, "409 not_accepted"),
      (`,"booked":[5]`, "409 not_accepted"),
      (entries([huge]), "400 too_large"),
      (entries(List.filled(51, small)), "400 bad_request"),
      (entries([entry_json("costs", "payables", 1, description: " ")]), "400 bad_request"),
    ] {
      expect refusal(audit.check_draft(draft([0; 5], rest))) == expected
      expect refusal(audit.take_draft(draft([0; 5], rest))) == expected
    }

    expect audit.check_draft(draft([0; 5], entries(List.filled(50, small)))).status() == 200
  })
}

// Checking a draft and taking it in have to give the same refusal. Returns its code and message.
fn Scene.draft_refusal(self, body: Str) -> Text {
  refused = @partner.post("{@path}/drafts/check", body)
  expect @take_draft(body).body == refused.body
  "{refusal(refused)} {refused.text_at("message")}"
}

test "a draft's refusal names the line or the entry that's at fault" {
  with_server(() => {
    audit = Scene(terms: samples.example_without_loan())
    (balances, sale) =
      ([Money(10_000), 6_000, 3_000, 9_000, 8_000], entry_json("receivables", "sales", 1))
    expect audit.draft_refusal(draft(balances).replace(`"sales"`, `"stock":0,"cash":0,"sales"`))
      == "400 unknown_line cash: isn't a line in the statements"

    misspelled = entry_json("costs", "payabels", 1)
    expect audit.draft_refusal(draft(balances, entries([sale, sale, misspelled])))
      == "400 unknown_line entries[2].postings[1].line isn't in the statements"

    uneven = sale.replace("1.00}]", "2.00}]")
    expect audit.draft_refusal(draft(balances, entries([sale, uneven, misspelled])))
      == "400 unbalanced entries[1]: the debits are 1.00 and the credits 2.00"

    expect audit.propose("costs", "payabels", 1).body
      == `{"error":"unknown_line","message":"postings[1].line isn't in the statements"}`
  })
}

// Every way in which one entry can be wrong.
type EntryFault =
  | debited_line
  | credited_line
  | unbalanced
  | too_large
  | amount
  | side
  | postings
  | description

fn EntryFault.spoil(self, sale: Str) -> Text {
  match self {
    :debited_line => sale.replace(`"receivables"`, `"debtors"`)
    :credited_line => sale.replace(`"sales"`, `"turnover"`)
    :unbalanced => sale.replace("1.00}]", "2.00}]")
    :too_large => {
      postings = samples.entry("receivables", "sales", max_amount).postings
      postings_json(postings + postings)
    }
    :amount => sale.replace("1.00", "0")
    :side => sale.replace(`"debit"`, `"left"`)
    :postings => `{"description":"empty","postings":[]}`
    :description => entry_json("receivables", "sales", 1, description: " ")
  }
}

test "whatever is wrong with an entry, the refusal says which one, and no other" (place: u8) {
  with_server(() => {
    audit = Scene(terms: samples.example_json)
    (at, sale) = (Int(place) % 50, entry_json("receivables", "sales", 1))
    for fault in EntryFault.all {
      list = List.filled_by(50, each => if each == at { fault.spoil(sale) } else { sale })
      refused = audit.draft_refusal(draft([0; 5], entries(list)))
      expect refused.starts_with("400 ") and refused.contains("entries[{at}]")
      expect refused.count("entries[") == 1
    }
  })
}

test "of any new lines in a draft's balances, the refusal names the first in name order" (
  first: Name,
  others: List<Name>,
) {
  with_server(() => {
    // No line in the terms ends with a mark.
    lines = ([first] + others).map(name => "{name.first_bytes(99)}?")
    balances = Map.of(lines + ["sales"], line => (line, 0))
    refused = Scene().draft_refusal(json.object().put("balances", balances).finish())
    expect refused.starts_with("400 unknown_line {lines.sorted()[0]}: ")
  })
}

test "a draft ties even if a correction takes a line past the limit on the terms' balances" {
  with_server(() => {
    audit = Scene(terms: samples.example_json)
    audit.add_error("receivables", "sales", max_amount, "accept")
    huge = draft([max_amount + 10_000, 6_000, 3_000, max_amount + 9_000, 8_000])
    expect audit.check_draft(huge).json_at("ties") == "true"
    expect audit.take_draft(huge).status() == 201
  })
}

test "only a partner takes a draft in, and only if it ties" {
  with_server(() => {
    audit = answered_audit()
    mistyped = draft([9_970, 6_080, 3_000, 8_970, 8_080])
    expect refusal(audit.auditor.post("{audit.path}/drafts", mistyped)) == "403 wrong_role"

    refused = audit.take_draft(mistyped)
    expect refusal(refused) == "409 does_not_tie"
    expect refused.text_at("message").starts_with("receivables: ")
    expect audit.progress().int_at("revision") == 7
  })
}

test "gaps come in the order of their names' bytes, and a refusal names the first" {
  with_server(() => {
    audit = Scene(terms: samples.example_json)
    lines = `"accruals": {"kind": "asset", "balance": 0}, "Zinc": {"kind": "asset", "balance": 0}, `
    expect audit.revise(samples.example_json.replace(`"sales":`, lines + `"sales":`)).status()
      == 204

    sent = draft([10_000, 6_000, 3_000, 9_000, 8_000])
      .replace(`"sales":`, `"accruals":5,"Zinc":-5,"sales":`)
    expect audit.check_draft(sent).json_at("gaps")
      == `[{"line":"Zinc","expected":0.00,"found":-5.00},`
        + `{"line":"accruals","expected":0.00,"found":5.00}]`

    refused = audit.take_draft(sent)
    expect refusal(refused) == "409 does_not_tie"
    expect refused.text_at("message").starts_with("Zinc: ")
  })
}

// In each of these, the client has booked the corrections that its name gives.
fn first_booked() -> Text { draft([10_000, 6_080, 3_000, 9_000, 8_080], `,"booked":[1]`) }

fn both_booked(rest: Str = entries([late_sale()])) -> Text {
  draft([10_100, 6_080, 3_000, 9_100, 8_080], rest)
}

fn Scene.gearing(self) -> List<Text> {
  summary = @summary()
  ["draft", "reported", "corrected"].map(which => summary.json_at("conditions.0.{which}.ratio"))
}

test "booking a correction changes no figure, and it still reaches the partner" {
  with_server(() => {
    audit = answered_audit()
    (summary, referrals) = (audit.summary(), audit.progress().json_at("referrals"))
    expect refusal(audit.take_draft(first_booked().replace("[1]", "[1,3]"))) == "409 not_accepted"
    expect refusal(audit.take_draft(first_booked().replace("[1]", "[1,9]")))
      == "400 unknown_difference"

    taken = audit.take_draft(first_booked())
    expect taken.status() == 201 and taken.int_at("number") == 1
    expect taken.json_at("conditions_turned") == "[]"
    expect audit.summary().body == summary.body.replace(`"revision":7`, `"revision":8`)
    expect summary.text_at("conclusion") == "within_limits"
    expect audit.gearing() == ["1.5000", "1.6796", "1.6944"]
    expect audit.progress().json_at("referrals") == referrals
    expect audit.progress().int_at("referrals.size") == 3
    expect audit.progress().json_at("not_booked") == "[2]"
    expect refusal(audit.sign(audit.manager)) == "409 not_booked"
  })
}

// This is signed off on its second draft, which has a late sale and both accepted corrections.
fn signed_audit() -> Scene {
  audit = answered_audit()
  expect audit.take_draft(first_booked()).status() == 201
  expect audit.revise(samples.example_json.replace(`"profit": 100`, `"profit": 120`)).status()
    == 204
  expect audit.take_draft(both_booked()).status() == 201
  audit.sign_off()
  audit
}

test "a draft's entries are added to the terms, and its corrections aren't" {
  with_server(() => {
    audit = signed_audit()
    event = audit.reviewer.get("{audit.path}/history").json_at("items.13")
    expect event.ends_with(`"role":"partner","revision":10,"deed":{"type":"took_draft","draft":2}}`)

    at = json.parse(event).at("at").text()
    expect audit.reviewer.get("{audit.path}/drafts").json_at("items.1")
      == `{"number":2,"by":"acmepartner","at":"`
        + at
        + `","balances":{"receivables":10100.00,`
        + `"payables":6080.00,"reserves":3000.00,"sales":9100.00,"costs":8080.00},"booked":[1,2],`
        + `"entries":[{"description":"A late sale","postings":[`
        + `{"line":"receivables","side":"debit","amount":400.00},`
        + `{"line":"sales","side":"credit","amount":400.00}],"profit":400.00,"assets":400.00}],`
        + `"conditions_turned":["gearing"]}`

    terms = samples.example_json.replace("10000", "10400").replace("9000", "9400")
    expect audit.client.get(audit.path).json_at("terms.statements")
      == json.encode(json.parse(terms).at("statements").decode<Statements>())
    expect audit.gearing() == ["1.3636", "1.5124", "1.5250"]
    expect audit.progress().json_at("referrals") == "[]"
    expect audit.progress().json_at("not_booked") == "[]"
    expect audit.progress().text_at("conclusion") == "within_limits"
  })
}

test "an entry isn't taken twice, and repeating the latest draft changes nothing" {
  with_server(() => {
    audit = signed_audit()
    (signed, history) = (audit.progress(), audit.partner.get("{audit.path}/history"))
    expect refusal(audit.take_draft(both_booked())) == "409 does_not_tie"

    for rest in ["", `,"booked":[2,1,1],"entries":[]`] {
      again = audit.take_draft(both_booked(rest))
      expect again.status() == 200
      expect again.body == audit.partner.get("{audit.path}/drafts").json_at("items.1")
    }

    expect refusal(audit.take_draft(draft([0; 5]))) == "409 does_not_tie"
    expect audit.progress().body == signed.body and signed.int_at("revision") == 10
    expect audit.partner.get("{audit.path}/history").body == history.body
  })
}

test "a later draft can take a correction out again, and every draft outlasts a restart" {
  with_server(() => {
    audit = signed_audit()
    undone = draft([10_400, 6_080, 3_000, 9_400, 8_080], `,"booked":[1]`)
    expect audit.take_draft(undone).int_at("number") == 3
    expect audit.progress().int_at("revision") == 11
    expect audit.progress().json_at("signatures") == "[]"
    expect audit.progress().json_at("not_booked") == "[2]"

    expect audit.answer(2, "waive").json_at("is_booked") == "false"
    expect audit.summary().text_at("conclusion") == "outside_limits"
    expect audit.summary().json_at("profit.net") == "-320.00"

    kill()
    start([])
    first = audit.reviewer.get("{audit.path}/drafts?limit=2")
    second = audit.reviewer.get("{audit.path}/drafts?from={first.text_at("next")}")
    expect first.json_at("items.0.booked") == "[1]" and first.json_at("items.1.booked") == "[1,2]"
    expect second.int_at("items.0.number") == 3 and second.json_at("next") == "null"
    expect refusal(audit.client.get("{audit.path}/drafts")) == "403 wrong_role"
  })
}

test "the client sees which corrections are booked, and those stay accepted" {
  with_server(() => {
    audit = answered_audit()
    path = "{audit.path}/differences"
    expect audit.client.get("{path}/1").json_at("is_booked") == "false"
    expect audit.take_draft(first_booked()).status() == 201
    for at, is_booked in ["true", "false", "false"] {
      expect audit.client.get(path).json_at("items.{at}.is_booked") == is_booked
      expect audit.client.get("{path}/{at + 1}").json_at("is_booked") == is_booked
    }

    for answer in ["waive", "dispute"] { expect refusal(audit.answer(1, answer)) == "409 booked" }
    expect refusal(audit.withdraw(audit.partner, 1)) == "409 booked"
    expect refusal(audit.withdraw(audit.auditor, 1)) == "403 wrong_role"

    again = audit.answer(1, "accept")
    expect again.status() == 200 and again.json_at("is_booked") == "true"
    expect audit.progress().int_at("revision") == 8

    explained = audit.client.put("{path}/1/answer", `{"answer":"accept","reason":"it's in"}`)
    expect explained.json_at("is_booked") == "true" and audit.progress().int_at("revision") == 9
    expect audit.withdraw(audit.partner, 2).json_at("is_booked") == "false"
  })
}

test "if a draft books a correction as it's waived or withdrawn, just one of them succeeds" {
  with_server(() => {
    audit = answered_audit()
    is_waived = each(true, false)
    replies = simulate(only: [], () => tasks.map_index(2, i => {
      if i == 0 { return audit.take_draft(first_booked()) }
      if is_waived { audit.answer(1, "waive") } else { audit.withdraw(audit.partner, 1) }
    }))

    if replies[0].status() == 201 {
      expect refusal(replies[1]) == "409 booked"
    } else {
      expect refusal(replies[0]) == "409 not_accepted" and replies[1].status() == 200
    }
  })
}

test "once there's a draft, revised terms can change anything but a balance" {
  with_server(() => {
    audit = answered_audit()
    if each(true, false) {
      expect audit.take_draft(first_booked()).status() == 201
    } else {
      for number in [1, 2] { expect audit.answer(number, "waive").status() == 200 }
      expect audit.take_draft(draft([10_000, 6_000, 3_000, 9_000, 8_000])).status() == 201
    }

    (terms, revision) = (samples.example_json, audit.progress().int_at("revision"))
    larger = terms.replace("10000", "10200").replace("9000", "9200")
    for revised in [larger, samples.with_word(larger)] {
      expect refusal(audit.revise(revised)) == "409 use_a_draft"
    }

    expect refusal(audit.revise(larger.replace(`"costs"`, `"wages"`))) == "409 line_in_use"
    expect audit.revise(terms.replace(`"profit": 100`, `"profit": 120`)).status() == 204
    expect audit.progress().int_at("revision") == revision + 1
  })
}

test "after a draft, a line that no difference names can be reclassified, which reopens the audit" {
  with_server(() => {
    audit = Scene(terms: samples.example_json)
    expect audit.take_draft(draft([10_000, 6_000, 3_000, 9_000, 8_000])).status() == 201
    audit.sign_off()

    expect audit.revise(samples.example_json.replace(`"liability"`, `"equity"`)).status() == 204
    expect audit.summary().json_at("conditions.0.reported.ratio") == "0.0000"
    expect audit.progress().int_at("signatures.size") == 0
    expect audit.progress().json_at("conclusion") == "null"
  })
}

test "a new line comes in at 0, and a draft that used it is still listed once it has gone" {
  with_server(() => {
    terms = samples.example_json
    audit = Scene(terms: terms)
    opening = draft([10_000, 6_000, 3_000, 9_000, 8_000])
    expect audit.take_draft(opening).status() == 201

    with_cash = terms.replace(`"sales":`, `"cash": {"kind": "asset", "balance": 0}, "sales":`)
    expect audit.revise(with_cash).status() == 204
    sold = draft([10_000, 6_000, 3_000, 9_005, 8_000], entries([entry_json("cash", "sales", 5)]))
    expect audit.take_draft(sold.replace(`"sales":`, `"cash":5,"sales":`)).status() == 201
    expect refusal(audit.revise(terms)) == "409 use_a_draft"

    refunded =
      draft([10_000, 6_000, 3_000, 9_000, 8_000], entries([entry_json("sales", "cash", 5)]))
    expect audit.take_draft(refunded).json_at("entries.0.assets") == "-5.00"
    listed = audit.partner.get("{audit.path}/drafts")
    expect audit.revise(terms).status() == 204
    expect audit.partner.get("{audit.path}/drafts").body == listed.body
    expect audit.take_draft(opening).body == listed.json_at("items.2")
  })
}

test "a correction is signed for without being booked, but only until there's a draft" {
  with_server(() => {
    audit = Scene(terms: samples.example_json)
    audit.add_error("costs", "payables", 80)
    for answer in ["waive", "accept"] { expect audit.answer(1, answer).status() == 200 }
    expect audit.review([1]).status() == 204
    audit.sign_off()
    expect audit.progress().json_at("not_booked") == "[1]"

    forgotten = draft([10_000, 6_000, 3_000, 9_000, 8_000], `,"booked":[]`)
    expect audit.take_draft(forgotten).status() == 201
    expect refusal(audit.sign(audit.manager)) == "409 not_booked"

    // Booking it breaks the gearing, so the partner still has to review it.
    expect audit.take_draft(first_booked()).status() == 201
    expect audit.sign(audit.manager).status() == 201
    expect refusal(audit.sign(audit.partner)) == "409 unreviewed"
  })
}

test "a draft that's sent twice at once has its entry added once" {
  with_server(() => {
    audit = answered_audit()
    statuses =
      simulate(only: [], () => tasks.map_index(2, _ => audit.take_draft(both_booked()).status()))
    expect statuses.sorted() == [201, 409]
    expect audit.gearing() == ["1.3636", "1.5124", "1.5250"]
  })
}

test "a draft that takes a correction out as the reviewer signs leaves the audit open" {
  with_server(() => {
    audit = answered_audit()
    expect audit.take_draft(both_booked()).status() == 201
    for signer in [audit.manager, audit.partner] { expect audit.sign(signer).status() == 201 }

    undone = draft([10_400, 6_080, 3_000, 9_400, 8_080], `,"booked":[1]`)
    _ = simulate(only: [], () => tasks.map_index(2, i => {
      if i == 0 { audit.sign(audit.reviewer) } else { audit.take_draft(undone) }
    }))

    expect audit.progress().json_at("signatures") == "[]"
  })
}

test "whatever fails, a draft is saved together with its entries and the reopening, and only once" {
  with_server(() => {
    audit = answered_audit()
    (path, partner) = ("{audit.path}/drafts", audit.partner.with_header("idempotency-key", "k"))
    reply = simulate(() => partner.post(path, both_booked()))

    saved = partner.get(path).int_at("items.size")
    if reply.end is :status(201) { expect saved == 1 }
    expect audit.progress().int_at("revision") == 7 + saved
    expect audit.gearing()[0] == if saved == 0 { "1.5000" } else { "1.3636" }

    expect partner.post(path, both_booked()).int_at("number") == 1
    expect audit.gearing()[0] == "1.3636"
  })
}

test "any company's drafts tie out as they do by hand, and its corrections count once" (
  drawn: AnyAudit,
  is_in_first: [Bool; 4],
) {
  with_server(() => {
    // To the model, the client's own entry is the last error. The audit has that one withdrawn.
    (model, last) = (drawn.with_own_entry(), error_count - 1)
    audit = Scene.of(model.with_status(last, :withdrawn))
    (own, accepted) = (1 << last, model.accepted())
    numbers = [1, 2, 3, 4].filter(number => model.status(number - 1) is :accepted)
    booked = numbers.filter(number => is_in_first[number - 1])
    turned = [0, 1]
      .filter(loan => [accepted, own - 1].any(mix => {
        model.is_met(loan, mix) != model.is_met(loan, mix | own)
      }))
      .map(loan => "loan {loan}")

    late = postings_json(model.postings(last))
    listed = ",\"booked\":{json.encode(booked)}{entries([late])}}"
    (expected, found) = (model.balances(mix_of(booked) | own), model.balances(accepted))
    gaps = expected.keys()
      .filter(line => expected[line] != found[line])
      .map(line => { Gap { line, expected: expected[line], found: found[line] } })

    checked = audit.check_draft(`{"balances":` + json.encode(found) + listed)
    expect checked.json_at("gaps") == json.encode(gaps)
    expect checked.json_at("conditions_turned") == json.encode(turned)

    taken = audit.take_draft(`{"balances":` + json.encode(expected) + listed)
    (profit, assets) = model.added_by_one(last)
    expect taken.json_at("conditions_turned") == json.encode(turned)
    expect taken.json_at("entries.0.profit") == json.encode(Money.units(profit))
    expect taken.json_at("entries.0.assets") == json.encode(Money.units(assets))
    expect audit.progress().json_at("not_booked")
      == json.encode(numbers.filter(number => not booked.has(number)))

    complete = json.object().put("balances", model.balances(accepted | own)).finish()
    expect audit.take_draft(complete).status() == if booked == numbers { 200 } else { 201 }
    expect audit.progress().json_at("not_booked") == "[]"

    (shown, summary) = (audit.client.get(audit.path), audit.summary())
    for line, balance in model.balances(own) {
      expect shown.json_at("terms.statements.lines.{line}.balance") == json.encode(balance)
    }

    for loan in 0..2 {
      (numerator, _) = model.ratio(loan, accepted | own)
      expect summary.json_at("conditions.{loan}.reported.numerator")
        == json.encode(Money.units(numerator))
    }
  })
}
