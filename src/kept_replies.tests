import tasks
import server/scenarios { kill, start, stored_rows, wait }
import ./samples
import ./scenes { Scene, with_server }

// The clock may also go back, so each step is a number of hours in either direction.
test "a reply counts in full while it's kept" (steps: List<(i8, u16)>) {
  var kept = KeptReplies { by: Person { id: "eve", name: "eve" } }
  var now = Moment.from_ms(1 << 40), stored = List<(Moment, Int)>()
  for (hours, size) in steps {
    now = now + 1h * (Int(hours) / 4)
    stored.retain(((expiry, _)) => expiry >= now)
    expect kept.bytes_at(now) >= stored.sum(each => each.1)

    kept = kept.with_reply(size, now)
    stored.push((now + 24h, Int(size) + 500))
    expect kept.bytes_at(now) >= stored.sum(each => each.1)
  }
}

test "a reply stops counting within two days, even if more keep coming" (ms: u32) {
  var kept = KeptReplies { by: Person { id: "eve", name: "eve" } }
  first = Moment.from_ms(Int(ms))
  kept = kept.with_reply(1_000_000, first)
  expect kept.bytes_at(first + 48h) == 0

  for hours in 1..=48 { kept = kept.with_reply(0, first + 1h * hours) }
  expect kept.bytes_at(first + 48h) <= 48 * 500
}

test "a retry of a write that changed nothing doesn't undo a later change" with scenarios {
  with_server(() => {
    audit = Scene()
    audit.add_error("costs", "cash", 5, "accept")

    (path, client) =
      ("{audit.path}/differences/1/answer", audit.client.with_header("idempotency-key", "k"))
    first = client.put(path, `{"answer":"accept"}`)
    expect audit.answer(1, "dispute").status() == 200
    expect client.put(path, `{"answer":"accept"}`).body == first.body
    expect client.get("{audit.path}/differences/1").text_at("status") == "disputed"
  })
}

test "replies use up a quota until they're gone, and retries and removals still work"
    with scenarios {
  set_time_limit(5m)
  with_server(() => {
    audit = Scene()
    auditor_id = audit.add("acmeauditor", "auditor").text_at("id")
    keyed = audit.partner.with_header("idempotency-key", "first")
    (path, proposal) = ("{audit.path}/differences", audit.proposal("costs", "cash", 5))
    first = keyed.post(path, proposal)
    expect stored_rows("kit_keys_used").size == 1

    // Each repeat of this draft has a reply of about 1 MB.
    entry = samples.entry_json("sales", "sales", 1, "{Char(1)}".repeat(3_300))
    draft = samples.unchanged_draft()
    entries = List.filled(50, entry).join(",")
    expect audit.take_draft(draft.trim_suffix("}") + ",\"entries\":[{entries}]}").status() == 201

    replies = tasks.map_index(4, task => List.filled_by(26, at => {
      by = audit.partner.with_header("idempotency-key", "{task} {at}")
      reply = by.post("{audit.path}/drafts", draft)
      expect reply.status() == 200 or reply.text_at("message") == "you've stored too much"
      if reply.status() == 200 { reply.body.size } else { 0 }
    }))

    expect 75_000_000 < replies.sum(sizes => sizes.sum()) < 100_000_000
    audit.use_up_quota()
    kill()
    start([])

    expect audit.partner.post(path, proposal).status() == 409
    expect keyed.post(path, proposal).body == first.body
    expect audit.take_draft(draft).status() == 200
    expect audit.manager.with_header("idempotency-key", "k").post(path, proposal).status() == 201
    remover = audit.partner.with_header("idempotency-key", "removal")
    expect remover.delete("{audit.path}/team/{auditor_id}").status() == 204

    wait(48h)
    expect stored_rows("kit_keys_used").is_empty()
    expect audit.partner.post(path, proposal).status() == 201
  })
}
