import server/scenarios
import /src/samples
import /src/scenes { Scene, refusal, with_server }

with scenarios

test "the history keeps the answers, reviews and signatures that were replaced" {
  with_server(() => {
    audit = Scene()
    audit.add_error("costs", "payables", 60, "waive")
    expect audit.review([1]).status() == 204
    audit.sign_off()
    expect audit.answer(1, "accept").status() == 200

    // The audit was opened and four people were added before these.
    history = audit.reviewer.get("{audit.path}/history")
    expect history.int_at("items.size") == 12
    expect history.json_at("items.0.deed.terms.limits.profit") == "100.00"
    expect history.json_at("items.6.deed")
      == `{"type":"set_status","difference":1,"status":"waived"}`
    expect history.json_at("items.7.deed") == `{"type":"reviewed","differences":[1],"note":"seen"}`
    expect history.json_at("items.10.deed")
      == `{"type":"signed","conclusion":"within_limits","profit":-60.00,"assets":0.00}`
    expect history.text_at("items.10.by") == "acmereviewer"
    expect history.int_at("items.10.revision") == 3 and history.int_at("items.11.revision") == 4
    expect refusal(audit.client.get("{audit.path}/history")) == "403 wrong_role"
  })
}

test "the history keeps each reason, each set of terms and who was removed" {
  with_server(() => {
    audit = Scene()
    audit.add_error("costs", "payables", 60)
    expect audit.client.put(
      "{audit.path}/differences/1/answer",
      `{"answer":"waive","reason":"small"}`,
    ).status() == 200
    expect audit.withdraw(audit.partner, 1).text_at("reason") == "we misread the invoice"
    expect audit.revise(samples.terms_json.replace("250", "300")).status() == 204
    member_id = audit.add("acmeauditor", "auditor").text_at("id")
    expect audit.partner.delete("{audit.path}/team/{member_id}").status() == 204

    history = audit.reviewer.get("{audit.path}/history")
    expect history.text_at("items.6.deed.reason") == "small"
    expect history.text_at("items.7.deed.reason") == "we misread the invoice"
    expect history.json_at("items.8.deed.terms.limits.assets") == "300.00"
    expect history.json_at("items.9.deed")
      == `{"type":"added_person","name":"acmeauditor","role":"auditor"}`
    expect history.json_at("items.10.deed")
      == `{"type":"removed_person","name":"acmeauditor","role":"auditor"}`
  })
}
