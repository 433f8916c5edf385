import tasks
import server/scenarios
import /src/scenes { Scene, proposal, refusal, with_server }

with scenarios

test "the client sees the lines that a correction changes" {
  with_server(() => {
    audit = Scene()
    expect audit.propose("costs", "payables", 60.25).status() == 201

    seen = audit.client.get("{audit.path}/differences/1")
    expect seen.json_at("postings.0") == `{"line":"costs","side":"debit","amount":60.25}`
    expect seen.json_at("postings.1") == `{"line":"payables","side":"credit","amount":60.25}`
    expect seen.text_at("proposed_by") == "acmeauditor"
    expect audit.client.get("{audit.path}/differences/2").status() == 404
  })
}

test "a correction is refused if it's a cent out, or names a line that isn't there" {
  with_server(() => {
    audit = Scene()
    path = "{audit.path}/differences"
    a_cent_out = proposal("costs", "payables", 60).replace("60.00}]", "60.01}]")
    refused = audit.auditor.post(path, a_cent_out)
    expect refusal(refused) == "400 unbalanced"
    expect refused.text_at("message") == "the debits are 60.00 and the credits 60.01"
    expect refusal(audit.propose("costs", "payable", 60)) == "400 unknown_line"
    expect audit.auditor.get(path).int_at("items.size") == 0
  })
}

test "corrections proposed at once get their own numbers, and are listed in pages" {
  with_server(() => {
    audit = Scene()
    numbers = simulate(only: [], () => {
      tasks.map_index(3, _ => audit.propose("costs", "cash", 1).int_at("number"))
    })

    expect numbers.sorted() == [1, 2, 3]
    first = audit.client.get("{audit.path}/differences?limit=2")
    second = audit.client.get("{audit.path}/differences?from={first.text_at("next")}")
    expect first.int_at("items.size") == 2 and second.int_at("items.0.number") == 3
  })
}
