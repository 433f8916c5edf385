import json
import tasks
import server/scenarios { Reply, anonymous }
import /src/any_audit { AnyAudit, error_count, mix_of, mixes, numbers_of }
import /src/entry { Amount, Money }
import /src/samples
import /src/scenes { Scene, refusal, sign_up, with_server }

with scenarios

test "the summary follows the client's answers, and is kept from the client" {
  with_server(() => {
    audit = Scene()
    audit.add_error("costs", "payables", 300)
    audit.add_error("receivables", "sales", 40)

    summary = audit.reviewer.get("{audit.path}/summary")
    expect summary.text_at("conclusion") == "outside_limits"
    expect summary.json_at("profit.increases") == "40.00"
    expect summary.json_at("profit.decreases") == "-300.00"
    expect summary.json_at("profit.net") == "-260.00" and summary.json_at("assets.net") == "40.00"
    expect summary.json_at("uncorrected.0.profit") == "-300.00"
    expect summary.json_at("uncorrected.0.is_over_a_limit_alone") == "true"
    expect summary.json_at("uncorrected.1.is_over_a_limit_alone") == "false"

    expect audit.answer(1, "accept").status() == 200
    later = audit.reviewer.get("{audit.path}/summary")
    expect later.text_at("conclusion") == "within_limits" and later.int_at("uncorrected.size") == 1
    expect refusal(audit.client.get("{audit.path}/summary")) == "403 wrong_role"
  })
}

test "last year's error reverses into this year's profit, but not its assets" {
  with_server(() => {
    audit = Scene()
    last_year = audit.propose_last_year("receivables", "sales", 70)
    expect last_year.json_at("postings.0") == `{"line":"sales","side":"debit","amount":70.00}`
    expect last_year.json_at("postings.1") == `{"line":"reserves","side":"credit","amount":70.00}`
    expect last_year.text_at("last_years_postings.0.line") == "receivables"
    expect refusal(audit.propose_last_year("plant", "cash", 70)) == "400 no_reversal"

    // Each is within the limit of 100, but together they aren't.
    audit.add_error("costs", "payables", 40)
    summary = audit.manager.get("{audit.path}/summary")
    expect summary.json_at("profit.this_year") == "-40.00"
    expect summary.json_at("profit.last_year") == "-70.00"
    expect summary.json_at("profit.net") == "-110.00" and summary.json_at("assets.net") == "0.00"
    expect summary.text_at("conclusion") == "outside_limits"
  })
}

test "a loan ratio is shown with each error alone, and with them all" {
  with_server(() => {
    audit = Scene()
    audit.add_error("costs", "payables", 90)
    audit.add_error("plant", "costs", 50)
    audit.add_error("cash", "loan", 10, "accept")

    summary = audit.partner.get("{audit.path}/summary")
    expect summary.json_at("conditions.0.draft.ratio") == "1.5000"
    expect summary.json_at("conditions.0.reported.ratio") == "1.5025"
    expect summary.json_at("conditions.0.corrected")
      == `{"numerator":6100.00,"denominator":3960.00,"ratio":1.5404,"is_met":true}`
    expect summary.json_at("uncorrected.0.if_corrected_alone.gearing")
      == `{"numerator":6100.00,"denominator":3910.00,"ratio":1.5601,"is_met":false}`
    expect summary.json_at("uncorrected.1.if_corrected_alone")
      == `{"gearing":{"numerator":6010.00,"denominator":4050.00,"ratio":1.4840,"is_met":true}}`
    expect summary.text_at("conclusion") == "within_limits"
  })
}

test "a loss on negative equity meets a floor on the return, and a second condition catches it" {
  with_server(() => {
    audit = Scene(terms: `
      {
        "statements": {
          "lines": {
            "cash": {"kind": "asset", "balance": 800},
            "loan": {"kind": "liability", "balance": 1000},
            "reserves": {"kind": "equity", "balance": -190},
            "costs": {"kind": "expense", "balance": 10}
          },
          "retained_earnings": "reserves"
        },
        "limits": {"profit": 100, "assets": 250},
        "conditions": [
          {"name": "return", "must_be": "at_least", "limit": 0.1,
           "numerator": {"add": ["profit"]}, "denominator": {"add": ["total_equity"]}},
          {"name": "equity isn't negative", "must_be": "at_least", "limit": 0,
           "numerator": {"add": ["total_equity"]}, "denominator": {"add": ["total_assets"]}}
        ]
      }
      `)

    expect audit.summary().json_at("conditions.0.draft")
      == `{"numerator":-10.00,"denominator":-200.00,"ratio":null,"is_met":true}`

    audit.add_error("loan", "reserves", 199.99)
    expect audit.summary().json_at("conditions.1.corrected.is_met") == "false"
    audit.add_error("loan", "reserves", 0.01)
    expect audit.summary().json_at("conditions.1.corrected.is_met") == "true"
  })
}

test "an error between equity and liabilities meets no limit, until a loan condition catches it" {
  with_server(() => {
    audit = Scene(terms: samples.example_without_loan())
    audit.add_error("reserves", "payables", 2_500, "dispute")
    summary = audit.summary()
    expect summary.text_at("conclusion") == "within_limits"
    expect summary.json_at("profit.net") == "0.00" and summary.json_at("assets.net") == "0.00"
    expect summary.json_at("uncorrected.0.is_over_a_limit_alone") == "false"

    expect audit.revise(samples.example_json).status() == 204
    later = audit.summary()
    expect later.text_at("conclusion") == "outside_limits"
    expect later.json_at("conditions.0.reported.ratio") == "1.5000"
    expect later.json_at("conditions.0.corrected.ratio") == "5.6667"
  })
}

test "once the client accepts what's suggested, the totals are as it foretold" {
  with_server(() => {
    audit = Scene()
    audit.add_error("costs", "cash", 30)
    audit.add_error("sales", "receivables", 400)

    suggestion = audit.manager.get("{audit.path}/suggestion")
    expect suggestion.int_at("accept.size") == 1 and suggestion.int_at("accept.0.number") == 2
    expect suggestion.text_at("afterward.conclusion") == "within_limits"

    expect audit.answer(2, "accept").status() == 200
    expect suggestion.int_at("revision") == 3
    expect audit.summary().body
      == `{"revision":4,` + suggestion.json_at("afterward").trim_prefix("\{")
  })
}

test "the revision is the one that the figures belong to, even while errors are being proposed" {
  with_server(() => {
    audit = Scene()
    (path, net) = each(("summary", "profit.net"), ("suggestion", "afterward.profit.net"))
    _ = simulate(only: [], () => tasks.map_index(4, i => {
      if i % 2 == 0 {
        audit.add_error("costs", "cash", 1)
      } else {
        // Each error raises the revision by 1, and takes 1.00 off the profit.
        reply = audit.reviewer.get("{audit.path}/{path}")
        expect cents(reply, net) == -100 * (reply.int_at("revision") - 1)
      }
    }))

    expect audit.reviewer.get("{audit.path}/{path}").int_at("revision") == 3
  })
}

fn cents(reply: Reply, path: Str) -> Int { json.decode<Money>(reply.json_at(path)).units }

fn numbers_in(reply: Reply, path: Str) -> List<Int> {
  List.filled_by(reply.int_at("{path}.size"), at => reply.int_at("{path}.{at}.number"))
}

test "any company's summary and suggestion agree with booking its errors by hand" (
  drawn: AnyAudit,
) {
  with_server(() => {
    audit = Scene.of(drawn)
    summary = audit.reviewer.get("{audit.path}/summary")
    expect (summary.text_at("conclusion") == "within_limits") == drawn.is_within_limits()
    expect (cents(summary, "profit.net"), cents(summary, "assets.net")) == drawn.added_by()

    left = List
      .filled_by(error_count, at => at)
      .filter(at => drawn.status(at) is :open | :disputed | :waived)
    expect summary.int_at("uncorrected.size") == left.size
    for row, at in left {
      path = "uncorrected.{row}"
      expect summary.int_at("{path}.number") == at + 1
      expect summary.text_at("{path}.year") == drawn.year(at).name
      expect summary.text_at("{path}.status") == drawn.status(at).name
      expect (cents(summary, "{path}.profit"), cents(summary, "{path}.assets"))
        == drawn.added_by(1 << at)
    }

    withdrawn = List.filled_by(error_count, at => at).filter(at => drawn.status(at) is :withdrawn)
    expect summary.int_at("withdrawn.size") == withdrawn.size
    for row, at in withdrawn {
      path = "withdrawn.{row}"
      expect summary.int_at("{path}.number") == at + 1
      expect summary.text_at("{path}.description") == "error {at + 1}"
      expect summary.text_at("{path}.year") == drawn.year(at).name
      expect summary.text_at("{path}.reason") == "we misread the invoice"
      expect (cents(summary, "{path}.profit"), cents(summary, "{path}.assets"))
        == drawn.added_by_one(at)
    }

    all = mix_of(left.map(at => at + 1)) | drawn.accepted()
    for loan, condition in drawn.terms().conditions {
      path = "conditions.{loan}"
      expect summary.text_at("{path}.name") == condition.name
      expect summary.text_at("{path}.must_be") == condition.must_be.name
      expect summary.json_at("{path}.limit") == json.encode(condition.limit)
      expect summary.json_at("{path}.is_misreported")
        == "{drawn.is_met(loan, drawn.accepted()) != drawn.is_met(loan)}"
      for (name, mix) in [("draft", 0), ("reported", drawn.accepted()), ("corrected", all)] {
        expect (
          cents(summary, "{path}.{name}.numerator"),
          cents(summary, "{path}.{name}.denominator"),
        ) == drawn.ratio(loan, mix)
        expect summary.json_at("{path}.{name}.is_met") == "{drawn.is_met(loan, mix)}"
      }
    }

    suggestion = audit.reviewer.get("{audit.path}/suggestion")
    numbers = numbers_in(suggestion, "accept")
    expect drawn.is_within_limits(mix_of(numbers)) and numbers.size == drawn.fewest_to_accept()
    expect suggestion.json_at("is_fewest") == "true"
  })
}

test "a suggestion that may not be the shortest says so, and still works" {
  set_time_limit(120s)
  with_server(() => {
    // Each is over one limit and doesn't move the other total, so all 24 have to be accepted.
    audit = Scene()
    for _ in 0..12 {
      audit.add_error("costs", "reserves", 101)
      audit.add_error("plant", "reserves", 251)
    }

    suggestion = audit.manager.get("{audit.path}/suggestion")
    expect suggestion.json_at("is_fewest") == "false" and suggestion.int_at("accept.size") == 24
    expect suggestion.text_at("afterward.conclusion") == "within_limits"
  })
}

fn Scene.add_false_sale(self, amount: Amount, answer: Str? = none) {
  @add_error("sales", "receivables", amount, answer)
}

// Number 3 is unanswered, and number 6 is withdrawn.
fn six_false_sales() -> Scene {
  audit = Scene(terms: samples.example_without_loan())
  audit.add_false_sale(95, "dispute")
  audit.add_false_sale(50, "waive")
  audit.add_false_sale(40)
  audit.add_false_sale(4, "waive")
  audit.add_false_sale(10, "accept")
  audit.add_false_sale(10)
  expect audit.withdraw(audit.partner, 6).status() == 200
  audit
}

test "an error that's left out isn't asked for, still counts, and isn't remembered" {
  with_server(() => {
    audit = six_false_sales()
    usual = audit.manager.get("{audit.path}/suggestion")
    expect numbers_in(usual, "accept") == [1] and usual.json_at("afterward.profit.net") == "-94.00"
    expect usual.int_at("revision") == 12 and audit.suggest("").body == usual.body
    (summary, history) = (audit.summary(), audit.manager.get("{audit.path}/history"))

    other = audit.suggest("1")
    expect numbers_in(other, "accept") == [2, 3] and other.json_at("is_fewest") == "true"
    expect numbers_in(other, "afterward.uncorrected") == [1, 4]
    expect other.text_at("afterward.uncorrected.0.status") == "disputed"
    expect other.json_at("afterward.profit.net") == "-99.00"
    expect other.json_at("afterward.assets.net") == "-99.00"
    for same in ["4,1,1", "1,5,6", "1%2C4", "0".repeat(30) + "1"] {
      expect audit.suggest(same).body == other.body
    }

    expect audit.reviewer.get("{audit.path}/suggestion?leave_out=1").body == other.body

    for leave_out in ["2,3", "5,6"] { expect audit.suggest(leave_out).body == usual.body }
    expect audit.summary().body == summary.body
    expect audit.manager.get("{audit.path}/history").body == history.body
  })
}

test "leave_out is refused unless it lists the audit's numbers, but only after the caller is" {
  with_server(() => {
    audit = six_false_sales()
    for unknown in ["1,7", "0", "9".repeat(30)] {
      expect refusal(audit.suggest(unknown)) == "400 unknown_difference"
    }

    for bad in ["one", "1.5", "1,,2", ",", "1,", ",1", "-1", "%2B1", "1,%202", "7,x", "%FF"] {
      expect refusal(audit.suggest(bad)) == "400 bad_request"
    }

    expect refusal(audit.suggest("1&leave_out=2")) == "400 bad_request"

    outsider = sign_up("outsider")
    for leave_out in ["1", "7", "one", "1,2,3", "1&leave_out=2"] {
      path = "{audit.path}/suggestion?leave_out={leave_out}"
      expect refusal(audit.client.get(path)) == "403 wrong_role"
      expect outsider.get(path).status() == 404 and anonymous().get(path).status() == 401
    }
  })
}

test "the other errors have to show a breach that the one left out would have shown" {
  with_server(() => {
    audit = Scene(terms: samples.example_json)
    audit.add_error("costs", "payables", 80, "dispute")
    audit.add_error("costs", "payables", 70, "waive")
    audit.add_error("costs", "payables", 10, "waive")
    expect numbers_in(audit.manager.get("{audit.path}/suggestion"), "accept") == [1]

    other = audit.suggest("1")
    expect numbers_in(other, "accept") == [2, 3]
    expect other.json_at("afterward.profit.net") == "-80.00"
    expect other.json_at("afterward.conditions.0.reported.ratio") == "1.5510"
    expect other.json_at("afterward.conditions.0.corrected.ratio") == "1.6042"

    // The net profit could be brought to -90, but the breach would stay hidden.
    expect refusal(audit.suggest("1,3")) == "409 no_suggestion"
  })
}

test "an error is kept to offset one that's left out, and a signed audit stays signed" {
  with_server(() => {
    audit = Scene(terms: samples.example_without_loan())
    audit.add_false_sale(300, "dispute")
    audit.add_error("receivables", "sales", 250, "waive")
    audit.add_false_sale(90, "waive")
    other = audit.suggest("1")
    expect numbers_in(other, "accept") == [3] and other.json_at("afterward.profit.net") == "-50.00"

    expect audit.answer(3, "accept").status() == 200
    audit.sign_off()
    signed = audit.progress()
    expect signed.int_at("revision") == 8 and signed.text_at("conclusion") == "within_limits"
    expect audit.suggest("1,2").json_at("accept") == "[]"
    expect audit.progress().body == signed.body
  })
}

test "many small errors can stand in for one that's left out" {
  set_time_limit(120s)
  with_server(() => {
    audit = Scene(terms: samples.example_without_loan())
    audit.add_false_sale(90, "dispute")
    for _ in 0..20 { audit.add_false_sale(4, "waive") }
    expect numbers_in(audit.manager.get("{audit.path}/suggestion"), "accept") == [1]

    other = audit.suggest("1")
    numbers = Set.of(numbers_in(other, "accept"))
    expect numbers.size == 18 and not numbers.has(1) and other.json_at("is_fewest") == "true"
    expect other.json_at("afterward.profit.net") == "-98.00"
  })
}

test "a suggestion is refused if the other errors can't bring the totals within limits" {
  with_server(() => {
    audit = Scene(terms: samples.example_without_loan())
    audit.add_false_sale(100, "dispute")
    audit.add_false_sale(0.01, "dispute")
    audit.add_false_sale(50, "waive")
    expect numbers_in(audit.suggest("1"), "accept") == [2, 3]
    for leave_out in ["1,2", "1,2,3"] {
      expect refusal(audit.suggest(leave_out)) == "409 no_suggestion"
    }
  })
}

test "a search that stops early doesn't say that there's no suggestion" {
  set_time_limit(120s)
  with_server(() => {
    // Every mix leaves the net at least 150 from zero, but there are too many to try.
    audit = Scene(terms: samples.example_without_loan())
    audit.add_false_sale(150)
    for _ in 0..12 {
      audit.add_false_sale(300)
      audit.add_error("receivables", "sales", 300)
    }

    expect refusal(audit.suggest("1")) == "409 search_stopped"
  })
}

test "any company's errors that are left out count as they do by hand" (drawn: AnyAudit) {
  with_server(() => {
    audit = Scene.of(drawn)
    for left_out in mixes() {
      reply = audit.suggest(numbers_of(left_out).map(number => "{number}").join(","))
      fewest = drawn.fewest_to_accept(left_out) else {
        expect refusal(reply) == "409 no_suggestion"
        continue
      }

      numbers = numbers_in(reply, "accept")
      expect numbers.size == fewest and (mix_of(numbers) & left_out) == 0

      var after = drawn
      for number in numbers { after = after.with_status(number - 1, :accepted) }
      expect after.is_within_limits()
      expect (cents(reply, "afterward.profit.net"), cents(reply, "afterward.assets.net"))
        == after.added_by()
      expect numbers_in(reply, "afterward.uncorrected")
        == [1, 2, 3, 4, 5].filter(number => after.status(number - 1) is :open | :disputed | :waived)
    }
  })
}
