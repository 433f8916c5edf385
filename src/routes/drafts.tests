import json
import server/scenarios
import /src/entry { Amount, Money, max_amount }
import /src/samples
import /src/scenes { Scene, refusal, with_server }

with scenarios

// A draft of README.md's example company. `rest` is any other fields, each after a comma.
fn draft(balances: [Money; 5], rest: Str = "") -> Text {
  names = ["receivables", "payables", "reserves", "sales", "costs"]
  fields = List.filled_by(5, at => "\"{names[at]}\":{balances[at]}")
  "\{\"balances\":\{{fields.join(",")}}{rest}}"
}

fn entry(debited: Str, credited: Str, amount: Amount, description: Str = "A late sale") -> Text {
  postings = samples.entry(debited, credited, amount).postings
  json.object().put("description", description).put("postings", postings).finish()
}

fn entries(list: [Text]) -> Text { ",\"entries\":[{list.join(",")}]" }

// Numbers 1 and 2 are accepted, and number 3 is waived.
fn answered_audit() -> Scene {
  audit = Scene(terms: samples.example_json)
  _ = audit.propose("costs", "payables", 80)
  _ = audit.propose("sales", "receivables", 300)
  _ = audit.propose("costs", "payables", 20)
  for at, answer in ["accept", "accept", "waive"] {
    expect audit.answer(at + 1, answer).status() == 200
  }

  audit
}

test "a check shows where a correction was mistyped, and changes nothing" {
  with_server(() => {
    audit = answered_audit()
    mistyped = draft([9_970, 6_080, 3_000, 8_970, 8_080])
    for person in [audit.auditor, audit.manager, audit.partner, audit.reviewer] {
      checked = person.post("{audit.path}/drafts/check", mistyped)
      expect checked.status() == 200 and checked.json_at("ties") == "false"
      expect checked.json_at("gaps")
        == `[{"line":"receivables","expected":9700.00,"found":9970.00},`
          + `{"line":"sales","expected":8700.00,"found":8970.00}]`
    }

    expect refusal(audit.client.post("{audit.path}/drafts/check", mistyped)) == "403 wrong_role"

    with_sale = entries([entry("receivables", "sales", 400)])
    expect audit.check_draft(draft([10_100, 6_080, 3_000, 9_100, 8_080], with_sale)).body
      == `{"ties":true,"gaps":[],"conditions_turned":["gearing"]}`
    expect audit.progress().int_at("revision") == 7
  })
}

test "last year's error is booked as its reversal" {
  with_server(() => {
    audit = Scene(terms: samples.example_json)
    _ = audit.propose_last_year("costs", "payables", 50)
    _ = audit.answer(1, "accept")
    expect audit.check_draft(draft([10_000, 6_050, 3_000, 9_000, 8_050])).json_at("gaps")
      == `[{"line":"costs","expected":7950.00,"found":8050.00},`
        + `{"line":"payables","expected":6000.00,"found":6050.00},`
        + `{"line":"reserves","expected":2950.00,"found":3000.00}]`

    reversed = draft([10_000, 6_000, 2_950, 9_000, 7_950])
    expect audit.check_draft(reversed).json_at("ties") == "true"
    expect audit.check_draft(reversed.replace(`"receivables":10000.00,`, "")).json_at("gaps")
      == `[{"line":"receivables","expected":10000.00,"found":0.00}]`
    expect refusal(audit.check_draft(reversed.replace(`"sales"`, `"cash":0,"sales"`)))
      == "400 unknown_line"

    a_cent_out = entry("costs", "payables", 10).replace("10.00}]", "9.99}]")
    refused = audit.check_draft(draft([10_000, 6_000, 2_950, 9_000, 7_950], entries([a_cent_out])))
    expect refusal(refused) == "400 unbalanced"
  })
}

test "a draft books just the corrections that it lists, and each of them once" {
  with_server(() => {
    audit = answered_audit()
    for tied in [
      draft([10_000, 6_000, 3_000, 9_000, 8_000], `,"booked":[]`),
      draft([10_000, 6_080, 3_000, 9_000, 8_080], `,"booked":[1,1]`),
      draft([9_700, 6_080, 3_000, 8_700, 8_080], `,"booked":[2,1,2]`),
    ] {
      expect audit.check_draft(tied).json_at("ties") == "true"
    }

    twice = draft([10_000, 6_160, 3_000, 9_000, 8_160], `,"booked":[1,1]`)
    expect audit.check_draft(twice).json_at("ties") == "false"
  })
}

test "a draft's refusals come in order, and before its gaps" {
  with_server(() => {
    audit = answered_audit()
    _ = audit.propose("costs", "payables", 1)
    _ = audit.propose("costs", "payables", 1)
    _ = audit.withdraw(audit.partner, 5)

    (huge, small) = (entry("receivables", "sales", max_amount), entry("costs", "payables", 1))
    for (rest, expected) in [
      (`,"booked":[3,9]` + entries([huge, entry("cash", "sales", 1)]), "400 unknown_line"),
      (`,"booked":[3,9]` + entries([huge]), "400 unknown_difference"),
      (`,"booked":[0]`, "400 unknown_difference"),
      (`,"booked":[1,3]` + entries([huge]), "409 not_accepted"),
      (`,"booked":[4]`, "409 not_accepted"),
      (`,"booked":[5]`, "409 not_accepted"),
      (entries([huge]), "400 too_large"),
      (entries(List.filled(51, small)), "400 bad_request"),
      (entries([entry("costs", "payables", 1, description: " ")]), "400 bad_request"),
    ] {
      expect refusal(audit.check_draft(draft([0; 5], rest))) == expected
    }

    expect audit.check_draft(draft([0; 5], entries(List.filled(50, small)))).status() == 200
  })
}

test "a draft ties even if a correction takes a line past the limit on the terms' balances" {
  with_server(() => {
    audit = Scene(terms: samples.example_json)
    _ = audit.propose("receivables", "sales", max_amount)
    _ = audit.answer(1, "accept")
    huge = draft([max_amount + 10_000, 6_000, 3_000, max_amount + 9_000, 8_000])
    expect audit.check_draft(huge).json_at("ties") == "true"
  })
}
