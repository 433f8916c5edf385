import json
import tasks
import server/scenarios
import /src/any_audit { AnyAudit, error_count }
import /src/samples
import /src/scenes { Scene, refusal, sign_up, with_server }

with scenarios

test "errors that offset on a loan condition reach the partner before anyone signs off" {
  with_server(() => {
    audit = Scene()
    audit.add_error("costs", "payables", 80, "waive")
    audit.add_error("payables", "costs", 80)
    expect audit.progress().json_at("unanswered") == "[2]"
    expect refusal(audit.sign(audit.manager)) == "409 unanswered"

    expect audit.answer(2, "dispute").status() == 200
    expect refusal(audit.sign(audit.auditor)) == "403 wrong_role"
    expect refusal(audit.sign(audit.partner)) == "409 out_of_turn"
    expect audit.sign(audit.manager).status() == 201
    expect refusal(audit.sign(audit.partner)) == "409 unreviewed"
    expect audit.progress().json_at("referrals.1.conditions") == `["gearing"]`

    expect audit.review([1, 2]).status() == 204
    expect audit.progress().json_at("referrals.0.reviewed_by") == `["acmepartner"]`
    expect audit.sign(audit.partner).status() == 201
    expect audit.progress().json_at("conclusion") == "null"
    expect audit.sign(audit.reviewer).text_at("by.name") == "acmereviewer"
    expect [0, 1, 2].map(at => audit.progress().text_at("signatures.{at}.role"))
      == ["manager", "partner", "reviewer"]
    expect audit.progress().text_at("conclusion") == "within_limits"
  })
}

test "totals outside the limits can only be signed as that" {
  with_server(() => {
    audit = Scene()
    audit.add_error("cash", "sales", 101, "waive")
    expect refusal(audit.sign(audit.manager)) == "409 wrong_conclusion"

    audit.sign_off("outside_limits")
    expect audit.progress().text_at("conclusion") == "outside_limits"
  })
}

test "a new error, a new answer or a withdrawal reopens a signed audit" {
  with_server(() => {
    audit = Scene()
    audit.add_error("costs", "payables", 80, "accept")
    expect audit.review([1]).status() == 204
    audit.sign_off()
    signed = audit.progress().body
    expect audit.answer(1, "accept").status() == 200 and audit.progress().body == signed

    changed = match each(0..4) {
      0 => audit.propose("plant", "cash", 0.01)
      1 => audit.answer(1, "waive")
      2 => audit.client.put(
        "{audit.path}/differences/1/answer",
        `{"answer":"accept","reason":"ok"}`,
      )
      else => audit.withdraw(audit.partner, 1)
    }

    expect changed.status() is 200 | 201
    reopened = audit.progress()
    expect reopened.json_at("conclusion") == "null" and reopened.int_at("signatures.size") == 0
    expect reopened.text_at("next_signer") == "manager" and not reopened.contains("acmepartner")
  })
}

test "a refused error reopens nothing" {
  with_server(() => {
    audit = Scene()
    audit.sign_off()
    signed = audit.progress().body
    expect refusal(audit.propose_last_year("costs", "reserves", 500)) == "400 no_reversal"
    expect audit.progress().body == signed
  })
}

test "an error that's proposed as the reviewer signs leaves the audit open" {
  with_server(() => {
    audit = Scene()
    expect audit.sign(audit.manager).status() == 201
    expect audit.sign(audit.partner).status() == 201
    _ = simulate(only: [], () => tasks.map_index(2, i => {
      if i == 0 { audit.sign(audit.reviewer) } else { audit.propose("costs", "cash", 1) }
    }))

    expect audit.progress().int_at("signatures.size") == 0
  })
}

test "nobody reviews or signs a revision other than the one that they name" {
  with_server(() => {
    audit = Scene()
    audit.add_error("costs", "payables", 80, "accept")
    expect audit.progress().int_at("revision") == 3

    revision = each(2, 4)
    review = json.object().put("revision", revision).put("differences", [1]).finish()
    expect refusal(audit.partner.post("{audit.path}/reviews", review)) == "409 stale_revision"

    signature = json.object().put("revision", revision).put("conclusion", "within_limits").finish()
    expect refusal(audit.manager.post("{audit.path}/signatures", signature)) == "409 stale_revision"
  })
}

// Number 1 is accepted and referred, and number 2 is withdrawn.
fn audit_with_one_referral() -> Scene {
  audit = Scene(terms: samples.example_json)
  audit.add_error("costs", "payables", 80, "accept")
  audit.add_error("sales", "receivables", 5)
  expect audit.withdraw(audit.partner, 2).status() == 200
  audit
}

test "a review that has a withdrawn or an unknown number, or none, records nothing" {
  with_server(() => {
    audit = audit_with_one_referral()
    expect audit.progress().int_at("revision") == 5
    expect refusal(audit.review([1, 2])) == "400 unknown_difference"
    expect refusal(audit.review([1, 3])) == "400 unknown_difference"
    expect refusal(audit.review([])) == "400 bad_request"
    expect audit.progress().json_at("referrals.0.reviewed_by") == "[]"
  })
}

test "a second partner signs on their own review, and both stand once they're removed" {
  with_server(() => {
    (audit, sam) = (audit_with_one_referral(), sign_up("sam"))
    sam_id = audit.add("sam", "partner").text_at("id")
    expect audit.review([1]).status() == 204
    expect audit.sign(audit.manager).status() == 201
    expect refusal(audit.sign(sam)) == "409 unreviewed"

    expect sam.post("{audit.path}/reviews", `{"revision":5,"differences":[1]}`).status() == 204
    expect audit.sign(sam).status() == 201
    expect refusal(audit.review([1])) == "409 out_of_turn"
    expect audit.partner.delete("{audit.path}/team/{sam_id}").status() == 204
    expect audit.sign(audit.reviewer).status() == 201

    progress = audit.progress()
    expect progress.text_at("conclusion") == "within_limits"
    expect progress.json_at("next_signer") == "null"
    expect [0, 1, 2].map(at => progress.text_at("signatures.{at}.by.name"))
      == ["acmemanager", "sam", "acmereviewer"]
    expect json.decode<List<Text>>(progress.json_at("referrals.0.reviewed_by")).sorted()
      == ["acmepartner", "sam"]
  })
}

test "any company's audit can be signed off, once the partner has seen just its referrals" (
  drawn: AnyAudit,
) {
  with_server(() => {
    audit = Scene.of(drawn)
    (progress, referrals) = (audit.progress(), drawn.referrals())
    expect progress.int_at("referrals.size") == referrals.size
    for row, (number, conditions) in referrals {
      expect progress.int_at("referrals.{row}.number") == number
      expect progress.text_at("referrals.{row}.description") == "error {number}"
      expect progress.text_at("referrals.{row}.status") == drawn.status(number - 1).name
      expect progress.json_at("referrals.{row}.conditions") == json.encode(conditions)
      expect refusal(audit.withdraw(audit.manager, number)) == "403 wrong_role"
    }

    for at in 0..error_count {
      if drawn.status(at) is :open { expect audit.answer(at + 1, "waive").status() == 200 }
    }

    (right, wrong) = if drawn.is_within_limits() {
      ("within_limits", "outside_limits")
    } else {
      ("outside_limits", "within_limits")
    }

    expect refusal(audit.sign(audit.manager, wrong)) == "409 wrong_conclusion"
    expect audit.sign(audit.manager, right).status() == 201
    for row, (number, _) in referrals {
      expect refusal(audit.sign(audit.partner, right)) == "409 unreviewed"
      expect audit.progress().json_at("referrals.{row}.reviewed_by") == "[]"
      expect audit.review([number]).status() == 204
    }

    for signer in [audit.partner, audit.reviewer] {
      expect audit.sign(signer, right).status() == 201
    }

    expect audit.progress().text_at("conclusion") == right
  })
}
