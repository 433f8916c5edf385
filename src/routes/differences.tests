import tasks
import server/scenarios
import /src/any_audit { AnyAudit, error_count }
import /src/entry { Amount, Money }
import /src/samples { SampleLine, postings_json }
import /src/scenes { Scene, refusal, with_server }

with scenarios

test "the client sees the lines that a correction changes" {
  with_server(() => {
    audit = Scene()
    expect audit.propose("costs", "payables", 60.25).status() == 201

    seen = audit.client.get("{audit.path}/differences/1")
    expect seen.json_at("postings.0") == `{"line":"costs","side":"debit","amount":60.25}`
    expect seen.json_at("postings.1") == `{"line":"payables","side":"credit","amount":60.25}`
    expect seen.text_at("proposed_by") == "acmeauditor"
    expect audit.client.get("{audit.path}/differences/2").status() == 404
  })
}

test "a correction is refused if it's a cent out, or names a line that isn't there" {
  with_server(() => {
    audit = Scene()
    path = "{audit.path}/differences"
    a_cent_out = audit.proposal("costs", "payables", 60).replace("60.00}]", "60.01}]")
    refused = audit.auditor.post(path, a_cent_out)
    expect refusal(refused) == "400 unbalanced"
    expect refused.text_at("message") == "the debits are 60.00 and the credits 60.01"
    expect refusal(audit.propose("costs", "payable", 60)) == "400 unknown_line"
    expect audit.auditor.get(path).int_at("items.size") == 0
  })
}

test "a correction's debits are limited in total, and its description in bytes" {
  with_server(() => {
    audit = Scene(terms: samples.example_json)
    path = "{audit.path}/differences"
    half = samples.entry("sales", "receivables", 600_000_000_000).postings
    refused = audit.manager.post(path, postings_json(half + half))
    expect refusal(refused) == "400 too_large"
    expect refused.text_at("message") == "the debits are over 1,000,000,000,000"

    for (letters, status) in [(2_001, 400), (2_000, 201)] {
      long = samples.entry_json("sales", "receivables", 1, "é".repeat(letters))
      expect audit.manager.post(path, long).status() == status
    }
  })
}

test "an idempotency key is for one request, and each account has its own" {
  with_server(() => {
    audit = Scene(terms: samples.example_json)
    (path, manager) =
      ("{audit.path}/differences", audit.manager.with_header("idempotency-key", "k"))
    expect manager.post(path, audit.proposal("sales", "receivables", 5)).int_at("number") == 1

    other = audit.proposal("sales", "receivables", 6)
    expect refusal(manager.post(path, other)) == "409 key_reused"
    taken = audit.auditor.with_header("idempotency-key", "k").post(path, other)
    expect taken.status() == 201 and taken.int_at("number") == 2
  })
}

test "corrections proposed at once get their own numbers, and are listed in pages" {
  with_server(() => {
    audit = Scene()
    numbers = simulate(only: [], () => {
      tasks.map_index(3, _ => audit.propose("costs", "cash", 1).int_at("number"))
    })

    expect numbers.sorted() == [1, 2, 3]
    first = audit.client.get("{audit.path}/differences?limit=2")
    second = audit.client.get("{audit.path}/differences?from={first.text_at("next")}")
    expect first.int_at("items.size") == 2 and second.int_at("items.0.number") == 3
  })
}

test "the client accepts, disputes or waives a correction, and can change their mind" {
  with_server(() => {
    audit = Scene()
    expect audit.propose("costs", "payables", 60).text_at("status") == "open"

    path = "{audit.path}/differences/1"
    dispute = `{"answer":"dispute","reason":"it's next year's"}`
    expect refusal(audit.partner.put("{path}/answer", dispute)) == "403 wrong_role"
    expect audit.client.put("{path}/answer", dispute).text_at("status") == "disputed"
    expect audit.auditor.get(path).text_at("reason") == "it's next year's"
    expect audit.answer(1, "waive").text_at("status") == "waived"
    expect audit.answer(1, "accept").text_at("status") == "accepted"
    expect not audit.auditor.get(path).contains("reason")
    expect audit.answer(1, "withdrawn").status() == 400
  })
}

test "a withdrawal is final, even if the client answers at the same time" {
  with_server(() => {
    audit = Scene()
    audit.add_error("costs", "payables", 60)
    expect refusal(audit.withdraw(audit.client, 1)) == "403 wrong_role"

    _ = simulate(only: [], () => tasks.map_index(2, i => {
      if i == 0 { audit.answer(1, "waive") } else { audit.withdraw(audit.partner, 1) }
    }))

    expect audit.client.get("{audit.path}/differences/1").text_at("status") == "withdrawn"
    expect refusal(audit.answer(1, "accept")) == "409 withdrawn"
    expect refusal(audit.withdraw(audit.auditor, 1)) == "409 withdrawn"
  })
}

test "if an auditor withdraws an error as the client answers it, just one of them succeeds" {
  with_server(() => {
    audit = Scene()
    audit.add_error("costs", "payables", 60)
    statuses = simulate(only: [], () => tasks.map_index(2, i => {
      (if i == 0 { audit.answer(1, "waive") } else { audit.withdraw(audit.auditor, 1) }).status()
    }))

    is_waived = audit.client.get("{audit.path}/differences/1").text_at("status") == "waived"
    expect statuses == if is_waived { [200, 403] } else { [409, 200] }
  })
}

test "a refused withdrawal gives each of its grounds, and no others" {
  with_server(() => {
    audit = Scene()
    (is_referred, is_answered, is_large) = (each(true, false), each(true, false), each(true, false))
    audit.add_error(
      "costs",
      if is_referred { "payables" } else { "reserves" },
      if is_large { 101 } else { 99 },
    )
    if is_answered { expect audit.answer(1, "accept").status() == 200 }

    reply = audit.withdraw(audit.auditor, 1)
    expect reply.status() == if is_referred or is_answered or is_large { 403 } else { 200 }
    expect reply.contains("it's referred") == is_referred
    expect reply.contains("the client has answered it") == is_answered
    expect reply.contains("it's over a limit alone") == is_large
  })
}

test "only a partner can withdraw an error that bears on whether a loan condition is met" {
  with_server(() => {
    audit = Scene()
    for _ in 0..2 { audit.add_error("costs", "payables", 40) }
    expect refusal(audit.withdraw(each(audit.auditor, audit.manager), 1)) == "403 wrong_role"
    expect audit.withdraw(audit.partner, 1).status() == 200

    // The other can't break the condition alone.
    expect audit.withdraw(audit.auditor, 2).status() == 200
  })
}

test "a large error that the client disputes only goes if a partner says so, and is still shown" {
  with_server(() => {
    audit = Scene(terms: samples.example_without_loan())
    audit.add_error("sales", "receivables", 5_000, "dispute")
    for by in [audit.auditor, audit.manager] {
      refused = audit.withdraw(by, 1)
      expect audit.summary().text_at("conclusion") == "outside_limits"
      expect refusal(refused) == "403 wrong_role"
    }

    path = "{audit.path}/differences/1/withdrawal"
    expect audit.partner.post(path, `{"reason":"The invoice was found"}`).status() == 200
    summary = audit.summary()
    expect summary.json_at("profit.net") == "0.00" and summary.json_at("assets.net") == "0.00"
    expect summary.json_at("withdrawn")
      == `[{"number":1,"description":"an error at acme","year":"this",`
        + `"reason":"The invoice was found","profit":-5000.00,"assets":-5000.00}]`
  })
}

test "an auditor can withdraw an error that's at the limit, but not one that's over or answered" {
  with_server(() => {
    audit = Scene(terms: samples.example_without_loan())
    audit.add_error("costs", "payables", 100)
    audit.add_error("costs", "payables", 100.01)
    audit.add_error("costs", "payables", 10, "waive")

    expect [1, 2, 3].map(number => audit.withdraw(audit.auditor, number).status())
      == [200, 403, 403]
    summary = audit.summary()
    expect summary.int_at("withdrawn.size") == 1 and summary.int_at("withdrawn.0.number") == 1
    expect summary.json_at("withdrawn.0.profit") == "-100.00"
    expect summary.json_at("withdrawn.0.assets") == "0.00"
  })
}

test "only a partner makes the withdrawal that brings the totals within limits" {
  with_server(() => {
    audit = Scene(terms: samples.example_without_loan())
    for _ in 0..10 { audit.add_error("sales", "receivables", 90) }
    for number in 1..=8 { expect audit.withdraw(audit.auditor, number).status() == 200 }
    before = audit.summary()
    expect before.json_at("profit.net") == "-180.00" and before.int_at("revision") == 19

    for by in [audit.auditor, audit.manager] {
      refused = audit.withdraw(by, 9)
      expect refusal(refused) == "403 wrong_role"
      expect refused.text_at("message").contains("from outside_limits to within_limits")
      expect audit.summary().body == before.body
    }

    expect audit.withdraw(audit.partner, 9).status() == 200
    expect audit.summary().json_at("profit.net") == "-90.00"
    expect audit.summary().text_at("conclusion") == "within_limits"
    expect audit.withdraw(audit.auditor, 10).status() == 200
  })
}

test "it takes a partner even if the totals are just a cent outside, or only the assets are" {
  with_server(() => {
    audit = Scene(terms: samples.example_without_loan())
    if each(true, false) {
      audit.add_error("sales", "receivables", 100)
      audit.add_error("sales", "receivables", 0.01)
    } else {
      for _ in 0..3 { audit.add_error("receivables", "payables", 100) }
    }

    for number in 1..=2 {
      expect refusal(audit.withdraw(audit.auditor, number)) == "403 wrong_role"
    }
  })
}

test "an auditor can make a withdrawal that takes the totals outside their limits" {
  with_server(() => {
    audit = Scene(terms: samples.example_without_loan())
    for _ in 0..2 { audit.add_error("sales", "receivables", 90) }
    audit.add_error("receivables", "sales", 90)
    expect audit.summary().text_at("conclusion") == "within_limits"
    expect audit.withdraw(audit.auditor, 3).status() == 200
    expect audit.summary().text_at("conclusion") == "outside_limits"
  })
}

test "two withdrawals that are made at once can't bring the totals within limits between them" {
  with_server(() => {
    audit = Scene(terms: samples.example_without_loan())
    for _ in 0..3 { audit.add_error("sales", "receivables", 90) }
    statuses = simulate(only: [], () => tasks.map_index(2, i => {
      audit.withdraw(if i == 0 { audit.auditor } else { audit.manager }, i + 1).status()
    }))

    expect statuses.sorted() == [200, 403]
    expect audit.summary().text_at("conclusion") == "outside_limits"
  })
}

test "in any audit, the rest of the team withdraw just the minor errors, and are told why not" (
  drawn: AnyAudit,
) {
  with_server(() => {
    audit = Scene.of(drawn)
    var model = drawn
    for at in 0..error_count {
      if model.status(at) is :withdrawn { continue }
      grounds = [
        ("referred", model.referrals().any(((number, _)) => number == at + 1)),
        ("answered", model.status(at) is not :open),
        ("over a limit", model.is_over_a_limit(at)),
      ]

      later = model.with_status(at, :withdrawn)
      turns = not model.is_within_limits() and later.is_within_limits()
      reply = audit.withdraw(if at % 2 == 0 { audit.auditor } else { audit.manager }, at + 1)
      if turns or grounds.any(((_, applies)) => applies) {
        expect refusal(reply) == "403 wrong_role"
        message = reply.text_at("message")
        expect message.contains("a partner can withdraw")
        for (words, applies) in grounds { expect message.contains(words) == applies }
        expect audit.withdraw(audit.partner, at + 1).status() == 200
      } else {
        expect reply.status() == 200
      }

      model = later
    }
  })
}

// Each is a false or a missed sale, or a missed or a false purchase. None is over a limit alone.
data SmallError { is_sale: Bool, is_missed: Bool, size: u8 }

test "an auditor withdraws any small error, unless that brings the totals within limits" (
  errors: [SmallError; 8],
) {
  with_server(() => {
    audit = Scene(terms: samples.example_without_loan())
    var left = List<(Int, Int)>()  // What each error adds to profit and to assets.
    for error in errors {
      (other, size) =
        (if error.is_sale { "sales" } else { "payables" }, 100 - Int(error.size) % 100)
      amount = Amount(Money(size))
      if error.is_missed {
        audit.add_error("receivables", other, amount)
      } else {
        audit.add_error(other, "receivables", amount)
      }

      added = if error.is_missed { size } else { -size }
      left.push((if error.is_sale { added } else { 0 }, added))
    }

    for at in 0..errors.size {
      turns = not is_within_limits(left[at..]) and is_within_limits(left[at + 1..])
      expect audit.withdraw(audit.auditor, at + 1).status() == if turns { 403 } else { 200 }
      if turns { expect audit.withdraw(audit.partner, at + 1).status() == 200 }
    }
  })
}

fn is_within_limits(errors: [(Int, Int)]) -> Bool {
  errors.sum(each => each.0).abs() <= 100 and errors.sum(each => each.1).abs() <= 250
}

test "last year's error can't offset a real one unless it touched an asset or a liability" {
  with_server(() => {
    audit = Scene(terms: samples.example_without_loan())
    audit.add_error("costs", "payables", 500)
    refused = audit.propose_last_year("costs", "reserves", 500)
    expect audit.summary().text_at("conclusion") == "outside_limits"
    expect refusal(refused) == "400 no_reversal"
  })
}

test "last year's error is refused without a liability or an asset, and reversed with one" {
  with_server(() => {
    audit = Scene(terms: samples.example_without_loan())
    for credited in ["reserves", "sales"] {
      refused = audit.propose_last_year("costs", credited, 500)
      expect refused.status() == 400 and refused.text_at("error") == "no_reversal"
    }

    taken = audit.propose_last_year("costs", "payables", 500)
    expect taken.int_at("number") == 1
    expect taken.json_at("postings")
      == `[{"line":"costs","side":"credit","amount":500.00},`
        + `{"line":"reserves","side":"debit","amount":500.00}]`
  })
}

test "last year's error is taken just when it's in both profit and the assets or liabilities" (
  moves: [(SampleLine, SampleLine); 2],
) {
  with_server(() => {
    postings = moves.flat_map(((debited, credited)) => {
      samples.entry(debited.name, credited.name, 5).postings
    })

    lines = moves.flat_map(((debited, credited)) => [debited, credited])
    reverses =
      lines.any(line => line is :sales | :costs) and lines.any(line => line is :cash | :payables)

    audit = Scene()
    proposal = postings_json(postings, year: :last)
    reply = audit.auditor.post("{audit.path}/differences", proposal)
    if reverses { expect reply.status() == 201 } else { expect refusal(reply) == "400 no_reversal" }
  })
}
