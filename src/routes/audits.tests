import server/scenarios
import /src/scenes { Scene, new_audit, sign_up, with_server }

with scenarios

test "the client sees the statements, but not the limits" {
  with_server(() => {
    audit = Scene()
    expect audit.auditor.get(audit.path).json_at("limits") == `{"profit":100.00,"assets":250.00}`

    seen = audit.client.get(audit.path)
    expect seen.json_at("statements.lines.cash") == `{"kind":"asset","balance":1000.00}`
    expect seen.text_at("conditions.0.name") == "gearing"
    expect not seen.contains("limits")
  })
}

test "an audit isn't opened on statements that don't balance" {
  with_server(() => {
    pat = sign_up("pat")
    refused = pat.post("/audits", new_audit("acme").replace("2100", "2100.01"))
    expect refused.status() == 400 and refused.contains("must have assets")
    expect pat.get("/audits").int_at("items.size") == 0
  })
}

test "an audit isn't opened with a condition that could be misread" {
  with_server(() => {
    (original, changed, problem) = each(
      (`["payables"]`, `["payable"]`, "neither a line nor a total"),
      (`"current ratio"`, `"gearing"`, "a name twice"),
      (`"plant"`, `"profit"`, "the name of a total"),
    )

    refused = sign_up("pat").post("/audits", new_audit("acme").replace(original, changed))
    expect refused.status() == 400 and refused.contains(problem)
  })
}
