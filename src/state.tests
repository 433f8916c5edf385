// These tests break the rules in rules/ on purpose. The routes never do, so nothing else would
// notice if a rule were weakened or removed. Two kinds of rule have no test here:
// - The six that are only proved never run, so no test can see one broken.
// - The rule that signers agree can't be broken, since `SignOff.sign` is the only way to add a
//   signature, and it won't add such a one.
import json
import time
import ./audit { Limits, Terms }
import ./difference { Status }
import ./draft { Booked, ClientEntry }
import ./entry { Amount, Entry, Posting }
import ./history { Deed, DraftTaken, Reviewed, StatusSet, TeamChange, TermsSet }
import ./samples
import ./sign_off { Signature }
import ./team { Person }
import ./words { Name }

// Returns the rule that `user_id` breaks by this edit. The audit "a" has a member in each role,
// whose id is that role's name. The edit is added to the history, unless `is_recorded` is false.
fn broken_rule(user_id: Str, make_edit: fn(edit State), is_recorded: Bool = true) -> Text? {
  rule_broken_after(_ => {}, user_id, make_edit, is_recorded)
}

// The same, for an edit that comes after `set_up`.
fn rule_broken_after(
  set_up: fn(edit State),
  user_id: Str,
  make_edit: fn(edit State),
  is_recorded: Bool = true,
) -> Text? {
  var before = State {}
  year_end = time.Date.of(2026, 12, 31) else panic("that's a date")
  before.audits.put("a", Private("a", Audit { company: "acme", year_end, terms: samples.terms() }))
  for role in Role.all { before.seat(role.name, role) }
  before.sign_offs.put("a", Private("a", SignOff()))
  before.save(1, missed_cost())
  before.sign("manager")
  before.record(1, "partner")
  set_up(edit before)

  var after = copy before, tx = saved_state.fake_tx(user_id, Moment.epoch())
  make_edit(edit after)
  if is_recorded { after.record(2, user_id) }
  saved_state.run_rules(before, after, edit tx)
  tx.broken_rule.map(rule => "{rule.text()}")
}

fn State.seat(edit self, member_id: Str, role: Role) {
  @seats.put(("a", member_id), Private("a", Seat { name: member_id, role }))
}

fn State.record(edit self, number: Int, member_id: Str) {
  @record_deed(number, member_id, :added_person(TeamChange { name: "sam", role: :auditor }))
}

fn State.record_deed(edit self, number: Int, member_id: Str, deed: Deed) {
  by = Person { id: member_id, name: member_id }
  role = @role_of("a", member_id) else :partner
  event = Event { at: Moment.epoch(), by, role, revision: 1, deed }
  @history.put(("a", number), Private("a", event))
}

fn State.sign_off(self) -> SignOff { contents(@sign_offs.get("a")) else panic("it has one") }

fn missed_cost(status: Status = :open, amount: Amount = 10) -> Difference {
  samples.difference("costs", "cash", amount, status)
}

// One of last year's errors that debits costs.
fn from_last_year(credited: Name, status: Status = :open) -> Difference {
  missed = samples.difference("costs", credited, 10, status)
  entry = samples.terms().statements.reversal(missed.entry) else panic("it has a cost")
  Difference { ..missed, entry, last_years_entry: missed.entry }
}

fn State.put_difference(edit self, number: Int, difference: Difference) {
  @differences.put(("a", number), Private("a", difference))
}

// Adds or replaces a difference as a route would, which also reopens the conclusion.
fn State.save(edit self, number: Int, difference: Difference) {
  @put_difference(number, difference)
  @reopen()
}

fn State.reopen(edit self) { @sign_offs.put("a", Private("a", @sign_off().reopened())) }

// Adds the next signature, in this member's name.
fn State.sign(edit self, member_id: Str) {
  var sign_off = @sign_off()
  signature = Signature {
    by: Person { id: member_id, name: member_id },
    role: sign_off.next_signer() else panic("it isn't signed off"),
    conclusion: :within_limits,
    at: Moment.epoch(),
  }

  sign_off.sign(signature, sign_off.revision, samples.assessed([])) catch e { panic("{e}") }
  @sign_offs.put("a", Private("a", sign_off))
}

test "an audit is never removed" {
  expect broken_rule("partner", state => state.audits.remove("a")) == "an audit is never removed"
}

test "only a partner changes an audit's team" {
  expect broken_rule("partner", state => state.seat("sam", :auditor)) is none
  expect broken_rule(each("manager", "client", "sam", ""), state => state.seat("sam", :auditor))
    == "only a partner changes an audit's team"
}

test "someone who was removed has no role" {
  removed = Private("a", Seat { name: "partner", role: :partner, is_active: false })
  expect rule_broken_after(
    state => state.seats.put(("a", "partner"), removed),
    "partner",
    state => state.seat("partner", :partner),
  ) == "only a partner changes an audit's team"
}

test "nobody ever has two roles on one audit" {
  rule = "nobody ever has two roles on one audit"
  expect broken_rule("partner", state => state.seat("auditor", :reviewer)) == rule
  expect broken_rule("partner", state => state.seats.remove(("a", "auditor"))) == rule
}

test "the audit team proposes, and only the client answers" {
  rule = "the audit team proposes, and only the client answers"
  expect broken_rule(each("auditor", "manager", "partner"), state => state.save(2, missed_cost()))
    is none
  expect broken_rule(each("reviewer", "client", "sam"), state => state.save(2, missed_cost()))
    == rule
  expect broken_rule("client", state => state.save(1, missed_cost(:accepted))) is none
  expect broken_rule("client", state => state.save(2, missed_cost(:accepted))) == rule
  expect broken_rule("partner", state => state.save(1, missed_cost(:accepted))) == rule
  expect broken_rule("client", state => state.save(1, missed_cost(:withdrawn))) == rule
}

test "a correction is never changed or removed" {
  rule = "a correction is never changed or removed"
  expect broken_rule("partner", state => state.save(1, missed_cost(amount: 11))) == rule
  expect broken_rule("partner", state => state.differences.remove(("a", 1))) == rule
}

test "an answer changes nothing else about a difference" {
  waived = missed_cost(:waived)
  explained = Difference { ..waived, reason: "small" }
  expect broken_rule("client", state => state.save(1, explained)) is none

  changed = each(
    Difference { ..waived, last_years_entry: waived.entry },
    Difference { ..waived, description: "no error" },
    Difference { ..waived, proposed_by: "sam" },
  )

  expect broken_rule("client", state => state.save(1, changed))
    == "a correction is never changed or removed"
}

test "a withdrawal is final, and an answer is never wiped" {
  rule = "a withdrawal is final, and an answer is never wiped"
  (user_id, status) = each(("partner", Status.open), ("client", Status.accepted))
  expect rule_broken_after(
    state => state.save(1, missed_cost(:withdrawn)),
    user_id,
    state => state.save(1, missed_cost(status)),
  ) == rule
  expect rule_broken_after(
    state => state.save(1, missed_cost(:waived)),
    "partner",
    state => state.save(1, missed_cost(:open)),
  ) == rule
}

test "last year's error is corrected by its reversal" {
  reversed = from_last_year("payables")
  not_reversed = Difference { ..reversed, entry: samples.entry("costs", "payables", 10) }
  expect broken_rule("auditor", state => state.save(2, not_reversed))
    == "last year's error is corrected by its reversal"
  expect broken_rule("auditor", state => state.save(2, reversed)) is none
}

test "last year's error names an asset or a liability" {
  expect broken_rule("auditor", state => state.save(2, from_last_year(each("cash", "loan"))))
    is none
  expect broken_rule("auditor", state => {
    state.save(2, from_last_year(each("reserves", "sales", "costs")))
  }) == "last year's error names an asset or a liability"
}

test "one that was stored without either can be answered, withdrawn and carried into new terms" {
  credited = each<Name>("reserves", "sales")
  (user_id, status) = each(("client", Status.accepted), ("auditor", Status.withdrawn))
  expect rule_broken_after(
    state => state.save(2, from_last_year(credited)),
    user_id,
    state => state.save(2, from_last_year(credited, status)),
  ) is none
  expect rule_broken_after(
    state => state.save(2, from_last_year(credited)),
    "partner",
    state => state.revise(samples.terms_json.replace(`"plant"`, `"land"`)),
  ) is none
}

test "a new or changed error reopens the conclusion" {
  expect broken_rule("auditor", state => state.put_difference(each(1, 2), missed_cost(:withdrawn)))
    == "a new or changed error reopens the conclusion"

  // Here the revision goes up, but a review or a signature is there in the new one.
  expect broken_rule("partner", state => {
    state.save(2, missed_cost())
    if each(true, false) { state.review("partner") } else { state.sign("partner") }
  }) == "a new or changed error reopens the conclusion"
}

test "people sign only as themselves" {
  expect broken_rule("partner", state => state.sign("partner")) is none
  expect broken_rule("manager", state => state.sign("partner")) == "people sign only as themselves"
  expect broken_rule("auditor", state => state.sign("auditor")) == "people sign only as themselves"
}

fn State.review(edit self, member_id: Str) {
  var sign_off = @sign_off()
  assessment = samples.assessed([missed_cost(:waived)])
  sign_off.review(member_id, sign_off.revision, [1], assessment) catch e { panic("{e}") }
  @sign_offs.put("a", Private("a", sign_off))
}

test "a partner reviews as themselves, before one has signed" {
  rule = "a partner reviews as themselves, before one has signed"
  expect broken_rule("partner", state => state.review("partner")) is none
  expect broken_rule("manager", state => state.review(each("partner", "manager"))) == rule
  expect broken_rule("partner", state => state.review("another partner")) == rule

  // This slips a review in under the partner's signature.
  expect rule_broken_after(state => state.sign("partner"), "partner", state => {
    state.wipe(revision: 2)
    state.review("partner")
    for signer in ["manager", "partner"] { state.sign(signer) }
  }) == rule
}

// Replaces the sign-off with one that has no reviews or signatures.
fn State.wipe(edit self, revision: Int) {
  var sign_off = SignOff()
  for _ in 1..revision { sign_off = sign_off.reopened() }
  @sign_offs.put("a", Private("a", sign_off))
}

test "reviews and signatures last until the revision goes up" {
  rule = "reviews and signatures last until the revision goes up"
  expect broken_rule("partner", state => state.wipe(revision: each(1, 2))) == rule
  expect broken_rule("partner", state => state.wipe(revision: 3)) is none

  // Here a review goes, and the manager's signature stays.
  expect rule_broken_after(state => state.review("partner"), "partner", state => {
    state.wipe(revision: 2)
    state.sign("manager")
  }) == rule

  // Here the signature is carried into the next revision.
  expect broken_rule("partner", state => {
    state.wipe(revision: 3)
    state.sign("manager")
  }) == rule
}

fn State.raise_limit(edit self) {
  var audit = contents(@audits.get("a")) else panic("it's there")
  audit.terms = Terms { ..audit.terms, limits: Limits { profit: 999, assets: 999 } }
  @audits.put("a", Private("a", audit))
}

test "only a partner revises the terms, and that reopens the conclusion" {
  rule = "only a partner revises the terms, and that reopens the conclusion"
  expect broken_rule("partner", state => state.raise_limit()) == rule
  expect broken_rule("partner", state => {
    state.raise_limit()
    state.reopen()
  }) is none

  expect broken_rule("manager", state => {
    state.raise_limit()
    state.reopen()
  }) == rule
}

fn State.revise(edit self, terms_json: Str) {
  var audit = contents(@audits.get("a")) else panic("it's there")
  audit.terms = json.decode<Terms>(terms_json) catch e { panic("{e}") }
  @audits.put("a", Private("a", audit))
  @reopen()
}

test "revised terms give each error the correction that it has" {
  rule = "revised terms give each error the correction that it has"
  (original, changed, expected) = each(
    (`"plant"`, `"land"`, none),
    (`"cash"`, `"bank"`, some(rule)),
    (`"costs": {"kind": "expense"`, `"costs": {"kind": "asset"`, some(rule)),
  )

  revised = samples.terms_json.replace(original, changed)
  expect broken_rule("partner", state => state.revise(revised)) == expected
}

test "retained earnings only move once the reversals that post to them are withdrawn" {
  rule = "revised terms give each error the correction that it has"
  (status, expected) = each<(Status, Text?)>((:waived, rule), (:withdrawn, none))
  moved = samples.terms_json
    .replace(`"loan":`, `"earnings": {"kind": "equity", "balance": 0}, "loan":`)
    .replace(`"retained_earnings": "reserves"`, `"retained_earnings": "earnings"`)
  expect rule_broken_after(
    state => state.save(2, from_last_year("payables", status)),
    "partner",
    state => state.revise(moved),
  ) == expected
}

fn State.record_word(edit self, number: Int, before_corrections: Bool) {
  deed: Deed = :set_terms(TermsSet { terms: samples.terms(), before_corrections })
  @record_deed(number, "partner", deed)
}

test "while a correction is accepted, new balances need the partner's word" {
  rule = "while a correction is accepted, new balances need the partner's word"
  (status, has_word) = (each(Status.all), each(true, false))
  (revised, has_new_balances) = each(
    (samples.terms_json.replace("2100", "2100.01").replace("3900", "3899.99"), true),
    (samples.terms_json.replace(`"plant"`, `"land"`), true),
    (samples.terms_json.replace("250", "300"), false),
  )

  expect rule_broken_after(
    state => {
      state.save(2, missed_cost(status))
      state.record_word(2, before_corrections: true)  // This was for an earlier revision.
    },
    "partner",
    state => {
      state.revise(revised)
      state.record_word(3, before_corrections: has_word)
    },
    is_recorded: false,
  ) == if status is :accepted and has_new_balances and not has_word { rule } else { none }
}

// Adds a draft in this member's name. The rules that run don't look at its balances.
fn State.put_draft(
  edit self,
  number: Int,
  booked: Booked = [],
  member_id: Str = "partner",
  entries: List<ClientEntry> = [],
) {
  by = Person { id: member_id, name: member_id }
  draft = Draft { by, at: Moment.epoch(), balances: Map(), booked, entries, conditions_turned: [] }
  @drafts.put(("a", number), Private("a", draft))
}

test "only a partner adds a draft, which reopens the conclusion and never changes" {
  rule = "only a partner adds a draft, which reopens the conclusion and never changes"
  (user_id, author, number, expected) = each<(Text, Text, Int, Text?)>(
    ("partner", "partner", 2, none),
    ("manager", "manager", 2, rule),
    ("partner", "manager", 2, rule),
    ("partner", "partner", 1, rule),
    ("partner", "partner", 3, rule),
  )

  expect rule_broken_after(state => state.put_draft(1, [1]), user_id, state => {
    state.put_draft(number, member_id: author)
    state.reopen()
  }) == expected

  expect broken_rule("partner", state => state.put_draft(1)) == rule
  expect rule_broken_after(state => state.put_draft(1), "partner", state => {
    state.drafts.remove(("a", 1))
    state.reopen()
  }) == rule
}

test "once there's a draft, only another changes a balance" {
  rule = "once there's a draft, only another changes a balance"
  (status, has_new_draft) = (each(Status.open, Status.accepted), each(true, false))
  (revised, has_new_balances) = each(
    (samples.terms_json.replace("2100", "2100.01").replace("3900", "3899.99"), true),
    (samples.terms_json.replace("250", "300"), false),
  )

  expect rule_broken_after(
    state => {
      state.save(1, missed_cost(status))
      state.put_draft(1)
    },
    "partner",
    state => {
      state.revise(revised)
      if has_new_draft { state.put_draft(2) }
      state.record_word(2, before_corrections: not has_new_draft)
    },
    is_recorded: false,
  ) == if has_new_balances and not has_new_draft { rule } else { none }
}

test "a booked correction stays accepted" {
  (user_id, status) =
    each(("client", Status.waived), ("client", Status.disputed), ("partner", Status.withdrawn))
  (latest, expected) =
    each<(Booked, Text?)>(([1], "a booked correction stays accepted"), ([], none))
  expect rule_broken_after(
    state => {
      state.save(1, missed_cost(:accepted))
      state.put_draft(1, [1])
      state.put_draft(2, latest)
    },
    user_id,
    state => state.save(1, missed_cost(status)),
  ) == expected
}

test "every change is added to the history, and stays there" {
  rule = "every change is added to the history, and stays there"
  expect broken_rule("partner", state => state.seat("sam", :auditor), is_recorded: false) == rule
  expect broken_rule("partner", state => state.save(2, missed_cost()), is_recorded: false) == rule
  expect broken_rule("partner", state => state.record(1, "manager")) == rule
}

test "an event names its author, who is on the audit" {
  rule = "an event names its author, who is on the audit"
  expect broken_rule("manager", state => state.record(3, "partner")) == rule
  expect broken_rule(each("sam", ""), state => state.reopen()) == rule
}

test "an account has a quota" {
  expect broken_rule("client", state => for i in 1..50_000 { state.record(2 + i, "client") })
    is none
  expect broken_rule("client", state => for i in 0..50_000 { state.record(3 + i, "client") })
    == "you've made too many changes"
}

test "setting the terms or taking a draft counts as 20 changes" {
  deed = each<Deed>(
    :set_terms(TermsSet { terms: samples.terms() }),
    :took_draft(DraftTaken { draft: 1 }),
  )

  (count, rule) = each((2_499, none), (2_500, some("you've made too many changes")))
  expect broken_rule(
    "partner",
    state => for i in 0..count { state.record_deed(3 + i, "partner", deed) },
  ) == rule
}

// Each part of a request that can be large, and is stored.
type Bulk = terms | description | postings | last_years_postings | reason | note | numbers | drafts

fn long_name(at: Int) -> Name { "{at}".pad_start(100, '0') }

// Stores about this many bytes in the partner's name, nearly all of them in one kind of place.
fn State.store_bulk(edit self, bulk: Bulk, total: Int) {
  (text, small) = ("a".repeat(4_000), samples.difference("costs", "cash", 1))
  proposed = Difference { ..small, proposed_by: "partner" }
  entry = Entry.of(List.filled_by(40, at => Posting {
    line: long_name(at),
    side: if at % 2 == 0 { :debit } else { :credit },
    amount: 1,
  })) catch e {
    panic("{e}")
  }

  lines = List.filled_by(490, at => "\"{long_name(at)}\":\{\"kind\":\"asset\",\"balance\":0},")
  long_terms = samples.terms_json.replace(`"loan":`, lines.join("") + `"loan":`)
  terms = json.decode<Terms>(long_terms) catch e { panic("{e}") }

  for number in 3..3 + total / (if bulk is :terms { 49_000 } else { 4_000 }) {
    match bulk {
      :terms => @record_deed(number, "partner", :set_terms(TermsSet { terms }))
      :description => @put_difference(number, Difference { ..proposed, description: text })
      :postings => @put_difference(number, Difference { ..proposed, entry })
      :last_years_postings =>
        @put_difference(number, Difference { ..proposed, last_years_entry: entry })
      :reason => @record_deed(number, "partner", :set_status(StatusSet {
        difference: 1,
        status: :withdrawn,
        reason: text,
      }))
      :note => @record_deed(number, "partner", :reviewed(Reviewed { differences: [1], note: text }))
      :numbers => @record_deed(number, "partner", :reviewed(Reviewed {
        differences: List.filled(500, 1),
        note: none,
      }))
      :drafts => @put_draft(number, entries: [
        ClientEntry { description: text, entry: small.entry, profit: 0, assets: 0 },
      ])
    }
  }
}

test "an account can't go on past 100 MB, whatever it's made of, and nobody else is held up" {
  set_time_limit(120s)
  bulk = each(Bulk.all)
  (total, user_id, rule) = each<(Int, Text, Text?)>(
    (20_000_000, "partner", none),
    (101_000_000, "partner", "you've stored too much"),
    (101_000_000, "manager", none),
  )

  expect rule_broken_after(
    state => state.store_bulk(bulk, total),
    user_id,
    state => state.save(2, missed_cost()),
  ) == rule
}

test "a partner who has used up a quota can still remove someone, but not add them" {
  set_time_limit(120s)
  (is_by_size, rule) =
    each((false, "you've made too many changes"), (true, "you've stored too much"))
  is_active = each(true, false)
  change = TeamChange { name: "auditor", role: :auditor }
  expect rule_broken_after(
    state => if is_by_size {
      state.store_bulk(:description, 101_000_000)
    } else {
      for i in 0..50_000 { state.record(3 + i, "partner") }
    },
    "partner",
    state => {
      state.seats.put(("a", "auditor"), Private("a", Seat {
        name: "auditor",
        role: :auditor,
        is_active,
      }))

      state.record_deed(
        2,
        "partner",
        if is_active { :added_person(change) } else { :removed_person(change) },
      )
    },
    is_recorded: false,
  ) == if is_active { rule } else { none }
}

// Nothing refuses a removal, and one takes nearly 1,000 bytes with its key.
test "an account is stopped while it still has room to remove everyone that it has added" {
  set_time_limit(120s)
  (added, rule) = each((10_000, none), (45_000, some("you've stored too much")))
  expect rule_broken_after(
    state => {
      state.store_bulk(:description, 50_000_000)
      for i in 0..added { state.record(3 + i, "partner") }
    },
    "partner",
    state => state.save(2, missed_cost()),
  ) == rule
}
