import tasks
import server/scenarios { wait }
import /src/scenes { Scene, refusal, sign_up, with_server }

with scenarios

test "people see an audit only while they're on it" {
  with_server(() => {
    (audit, sam) = (Scene(), sign_up("sam"))
    expect sam.get(audit.path).status() == 404

    sam_id = audit.add("sam", "auditor").text_at("id")
    expect sam.get(audit.path).text_at("your_role") == "auditor"
    expect sam.get("/audits").text_at("items.0.company") == "acme"
    expect sam.get("{audit.path}/team").int_at("members.size") == 6

    expect audit.partner.delete("{audit.path}/team/{sam_id}").status() == 204
    expect sam.get(audit.path).status() == 404
    expect sam.get("/audits").int_at("items.size") == 0
    expect audit.client.get("{audit.path}/team").int_at("members.size") == 5
  })
}

test "someone who worked on an audit can never be its independent reviewer" {
  with_server(() => {
    audit = Scene()
    expect refusal(audit.add("acmepartner", "reviewer")) == "409 role_is_fixed"

    _ = sign_up("sam")
    sam_id = audit.add("sam", "auditor").text_at("id")
    expect audit.partner.delete("{audit.path}/team/{sam_id}").status() == 204
    expect refusal(audit.add("SAM", "reviewer")) == "409 role_is_fixed"
    expect audit.add("sam", "auditor").status() == 201
    expect audit.add("nobody", "auditor").status() == 400
  })
}

test "an audit keeps a partner, even when two remove each other at once" {
  with_server(() => {
    (audit, sam) = (Scene(), sign_up("sam"))
    first_id = audit.add("acmepartner", "partner").text_at("id")
    sam_id = audit.add("sam", "partner").text_at("id")
    expect refusal(sam.delete("{audit.path}/team/{sam_id}")) == "409 own_seat"

    removals = [(sam, first_id), (audit.partner, sam_id)]
    statuses = simulate(only: [], () => tasks.map_index(2, i => {
      removals[i].0.delete("{audit.path}/team/{removals[i].1}").status()
    }))

    expect statuses.sorted() == [204, 404]
  })
}

test "an audit can have 200 people, counting those who were removed" {
  set_time_limit(120s)
  with_server(() => {
    audit = Scene()
    for i in 5..200 {
      wait(1h)  // Signing up has a rate limit.
      _ = sign_up("person{i}")
      member_id = audit.add("person{i}", "auditor").text_at("id")
      if i % 2 == 0 {
        expect audit.partner.delete("{audit.path}/team/{member_id}").status() == 204
      }
    }

    _ = sign_up("sam")
    expect refusal(audit.add("sam", "auditor")) == "409 too_many"
    expect audit.add("person6", "auditor").status() == 201
  })
}

test "someone who was removed can't read a reply again by repeating its request" {
  with_server(() => {
    audit = Scene()
    auditor = audit.auditor.with_header("idempotency-key", "k")
    (path, body) = ("{audit.path}/differences", audit.proposal("costs", "cash", 5))
    expect auditor.post(path, body).contains("an error at acme")

    member_id = audit.add("acmeauditor", "auditor").text_at("id")
    expect audit.partner.delete("{audit.path}/team/{member_id}").status() == 204
    expect not auditor.post(path, body).contains("an error at acme")
  })
}
