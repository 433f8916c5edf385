import server/scenarios
import /src/scenes { Scene, refusal, with_server }

with scenarios

test "the summary follows the client's answers, and is kept from the client" {
  with_server(() => {
    audit = Scene()
    _ = audit.propose("costs", "payables", 300)
    _ = audit.propose("receivables", "sales", 40)

    summary = audit.reviewer.get("{audit.path}/summary")
    expect summary.text_at("conclusion") == "outside_limits"
    expect summary.json_at("profit.increases") == "40.00"
    expect summary.json_at("profit.decreases") == "-300.00"
    expect summary.json_at("profit.net") == "-260.00" and summary.json_at("assets.net") == "40.00"
    expect summary.json_at("uncorrected.0.profit") == "-300.00"
    expect summary.json_at("uncorrected.0.is_over_a_limit_alone") == "true"
    expect summary.json_at("uncorrected.1.is_over_a_limit_alone") == "false"

    _ = audit.answer(1, "accept")
    later = audit.reviewer.get("{audit.path}/summary")
    expect later.text_at("conclusion") == "within_limits" and later.int_at("uncorrected.size") == 1
    expect refusal(audit.client.get("{audit.path}/summary")) == "403 wrong_role"
  })
}
