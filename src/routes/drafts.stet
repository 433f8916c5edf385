// Checking the client's later drafts, taking them in and listing them.
import error
import json { Json }
import server/http { Request, Response, SignedIn }
import server/private_rows { Private }
import server/saved_state
import server/verbs { Verbs }
import /src/access { Viewer }
import /src/assessment { assess }
import /src/audit { Terms }
import /src/difference { Difference }
import /src/draft { Balances, Booked, ClientEntry, Draft, Gap, conditions_turned, gaps }
import /src/entry { Entry, Money, Posting, Postings }
import /src/history { DraftTaken }
import /src/state { State, database, write }
import /src/statements { Statements }
import /src/words { Note }
import ./checks { check_corrections, checked_entry }
import ./paging { Page, PageQuery }

pub fn add_routes(edit router: http.Router<Text>) {
  router.read("GET /audits/:id/drafts", list)

  // A draft carries every balance, and 50 entries that can each be as large as a correction.
  router.with(http.Options { max_body: 4 << 20 }, group => {
    group.write("POST /audits/:id/drafts", take_draft)

    // This saves nothing. As a `read`, the tests in main.tests that the limits are hidden would try
    // every word in each of its fields, and never finish.
    group.write("POST /audits/:id/drafts/check", check_draft)
  })
}

data NewEntry is Json { description: Note, postings: Postings }
type NewEntries = List<NewEntry> where it.size <= 50, "must have at most 50 items"

// If `booked` is left out, it's every accepted correction.
data NewDraft is Json { balances: Balances, booked: List<Int>?, entries: NewEntries = [] }

// `terms` has the entries added to its statements, and none of the corrections.
data TieOut {
  terms: Terms,
  booked: Booked,
  entries: List<ClientEntry>,
  gaps: List<Gap>,
  conditions_turned: List<Text>,
}

fn NewDraft.tie_out(self, state: State, viewer: Viewer) -> TieOut {
  claim if succeeds {
    state.statements_of(viewer.audit_id()) is some(earlier)
      and result.terms.statements.is_after(earlier, result.entries.map(each => each.entry))
      and result.gaps.is_empty()
        == state.adds_up(viewer.audit_id(), result.terms.statements, result.booked, @balances)
  }

  (current, differences) = (viewer.terms(state), viewer.differences(state))
  check_lines(@balances, current.statements)

  entries = List.filled_by(@entries.size, at => @entries[at].checked(current.statements, at))
  booked = booked_among(differences, @booked)
  statements = current.statements.with_entries(entries.map(each => each.entry))
    else fail error.bad_request(
      "the entries take a balance over 1,000,000,000,000 from zero",
      code: "too_large",
    )

  terms = Terms { ..current, statements }
  corrections = corrections_of(state, viewer, booked)
  prove state.has_accepted(viewer.audit_id(), booked, corrections)
  prove every other: List<Entry> {
    if state.has_accepted(viewer.audit_id(), booked, other) { other == corrections }
  }

  TieOut {
    terms,
    booked,
    entries,
    gaps: gaps(statements, corrections, @balances),
    conditions_turned: conditions_turned(assess(current, differences), assess(terms, differences)),
  }
}

// Refuses balances that have a new line, and names the first in name order.
fn check_lines(balances: Balances, statements: Statements) {
  claim succeeds == every name, _ in balances { statements.lines.has(name) }

  line = balances.keys().filter(name => not statements.lines.has(name)).min() else return
  why = error.bad_request("isn't a line in the statements", code: "unknown_line")
  fail error.with_field(why, line)
}

fn NewEntry.checked(self, statements: Statements, position: Size) -> ClientEntry {
  entry = checked_entry(statements, @postings, place: "entries[{position}]")
  ClientEntry {
    description: @description,
    entry,
    profit: statements.change_in(:profit, entry),
    assets: statements.change_in(:total_assets, entry),
  }
}

// The corrections that a draft says it includes, each once however often it's listed.
fn booked_among(differences: [(Int, Difference)], listed: List<Int>?) -> Booked {
  claim if succeeds {
    every number in result {
      differences.any(each => each.0 == number and each.1.status is :accepted)
    }
  }

  accepted = differences.filter_map(((number, difference)) => {
    if difference.status is :accepted { number } else { none }
  })

  numbers = listed else return accepted
  known = Set.of(differences.map(each => each.0))
  if numbers.first_where(number => not known.has(number)) is some(number) {
    fail error.bad_request("difference {number} doesn't exist", code: "unknown_difference")
  }

  bookable = Set.of(accepted)
  if numbers.first_where(number => not bookable.has(number)) is some(number) {
    fail error.conflict("difference {number} isn't accepted", code: "not_accepted")
  }

  wanted = Set.of(numbers)
  accepted.filter(number => wanted.has(number))
}

// This is a function for the sake of its claim. Without that, it takes a long search to prove that
// `tie_out` has the stored corrections, and a nearby edit can lose the proof.
fn corrections_of(state: State, viewer: Viewer, numbers: [Int]) -> List<Entry> {
  claim if succeeds {
    result.size == numbers.size
      and every at, number in numbers { state.correction(viewer.audit_id(), number) == result[at] }
  }

  numbers.map(number => viewer.difference(state, number).entry)
}

data Checked is Json { ties: Bool, gaps: List<Gap>, conditions_turned: List<Text> }

fn check_draft(caller: SignedIn<Text>, request: Request, id: Str, new: NewDraft) -> Checked {
  claim never uses saved_state.Store except [saved_state.Database.read]

  database.read(request, state => {
    viewer = access.viewer(state, caller.id, id, :see_workpapers)
    tie_out = new.tie_out(state, viewer)
    Checked {
      ties: tie_out.gaps.is_empty(),
      gaps: tie_out.gaps,
      conditions_turned: tie_out.conditions_turned,
    }
  })
}

data DraftReply is Json {
  number: Int,
  by: Text,
  at: Moment,
  balances: Balances,
  booked: List<Int>,
  entries: List<EntryReply>,
  conditions_turned: List<Text>,
}

data EntryReply is Json { description: Text, postings: List<Posting>, profit: Money, assets: Money }

fn reply_for(number: Int, draft: Draft) -> DraftReply {
  Draft { by, at, balances, booked, entries, conditions_turned } = draft
  shown = entries.map(each => EntryReply {
    description: each.description,
    postings: each.entry.postings,
    profit: each.profit,
    assets: each.assets,
  })

  DraftReply { number, by: by.name, at, balances, booked, entries: shown, conditions_turned }
}

// Repeating the latest draft without its entries changes nothing.
fn take_draft(caller: SignedIn<Text>, request: Request, id: Str, new: NewDraft) -> Response {
  write(request, caller, (state, tx) => {
    viewer = access.viewer(state, tx.user_id, id, :take_draft)
    tie_out = new.tie_out(state, viewer)
    if tie_out.gaps.first() is some(gap) { fail error_for(gap) }

    count = state.drafts.count_under(id)
    if tie_out.entries.is_empty() and state.latest_draft(id) is some(stored) {
      latest = viewer.read_draft(stored)
      if latest.booked == tie_out.booked { return http.json_of(200, reply_for(count, latest)) }
    }

    draft = Draft {
      by: viewer.person,
      at: tx.now,
      balances: new.balances,
      booked: tie_out.booked,
      entries: tie_out.entries,
      conditions_turned: tie_out.conditions_turned,
    }

    add_draft(edit state, viewer, id, tie_out.terms, draft)
    viewer.reopen(edit state)
    viewer.record(edit state, tx.now, :took_draft(DraftTaken { draft: count + 1 }))
    http.json_of(201, reply_for(count + 1, draft))
  })
}

// Saves a draft, and the terms that have its entries.
fn add_draft(edit state: State, viewer: Viewer, id: Str, terms: Terms, draft: Draft) {
  proved require viewer.audit_id() == id, state.may_take(id, draft, terms.statements)
  spec number = (old state).draft_count(id) + 1
  claim identical(state, State { ..old state, audits: state.audits, drafts: state.drafts })
  claim if succeeds {
    state.audits.differs_only_at((old state).audits, id)
      and identical(state.statements_of(id), some(terms.statements))
      and (old state).statements_of(id) is some(earlier)
      and (old state).corrections_carry_over(id, earlier, terms.statements)
  }

  claim if succeeds {
    Size.of(number) is some(next)
      and (old state).drafts.row((id, next)) is none
      and state.drafts.differs_only_at((old state).drafts, (id, next))
      and state.draft_count(id) == next
      and identical(state.last_draft(id), some(draft))
  }

  claim every other: Text {
    other == id or state.draft_count(other) == (old state).draft_count(other)
  }

  // Entries change only balances, but the store asks this of any new terms.
  check_corrections(state, viewer, viewer.terms(state).statements, terms.statements)
  viewer.put_terms(edit state, terms)
  state.drafts.insert((id, state.drafts.count_under(id) + 1), Private(id, draft))
}

// The message is logged, so it has no amounts. The line goes in as a field, which isn't.
fn error_for(gap: Gap) -> error.Error {
  why = error.conflict("doesn't tie to the terms, entries and corrections", code: "does_not_tie")
  error.with_field(why, gap.line)
}

fn list(caller: SignedIn<Text>, request: Request, id: Str, query: PageQuery) -> Page<DraftReply> {
  database.read(request, state => {
    viewer = access.viewer(state, caller.id, id, :see_workpapers)
    rows = state.drafts.all().under(id)
    Page.of(rows.page(query.from, query.limit, ((_, number), stored) => {
      reply_for(number, viewer.read_draft(stored))
    }))
  })
}
