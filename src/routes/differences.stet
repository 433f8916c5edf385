// Proposing corrections, answering them and withdrawing them.
import error
import json { Json }
import server/http { Request, Response, SignedIn }
import server/private_rows { Private }
import server/verbs { Verbs }
import /src/access { Viewer }
import /src/difference { Answer, Difference, Status, Year, max_differences }
import /src/entry { Entry, Posting, Postings }
import /src/history { StatusSet }
import /src/state { State, database, withdrawal_is_as_foreseen, write }
import /src/statements { Statements }
import /src/words { Note }
import ./checks { checked_entry }
import ./paging { Page, PageQuery }

pub fn add_routes(edit router: http.Router<Text>) {
  router.write("POST /audits/:id/differences", propose)
  router.read("GET /audits/:id/differences", list)
  router.read("GET /audits/:id/differences/:number", show)
  router.write("PUT /audits/:id/differences/:number/answer", answer)
  router.write("POST /audits/:id/differences/:number/withdrawal", withdraw)
}

data DifferenceReply is Json {
  number: Int,
  description: Text,
  year: Year,
  postings: List<Posting>,
  last_years_postings: List<Posting>?,
  proposed_by: Text,
  status: Status,
  reason: Text?,
  is_booked: Bool,
}

fn reply_for(number: Int, difference: Difference, is_booked: Bool) -> DifferenceReply {
  DifferenceReply {
    number,
    description: difference.description,
    year: difference.year(),
    postings: difference.entry.postings,
    last_years_postings: difference.last_years_entry?.postings,
    proposed_by: difference.proposed_by,
    status: difference.status,
    reason: difference.reason,
    is_booked,
  }
}

// For one of last year's errors, `postings` is the correction as it was proposed last year.
data Proposal is Json { description: Note, year: Year = :this, postings: Postings }

fn propose(caller: SignedIn<Text>, request: Request, id: Str, proposal: Proposal) -> Response {
  write(request, caller, (state, tx) => {
    viewer = access.viewer(state, tx.user_id, id, :propose)
    difference = proposal.difference(viewer.terms(state).statements, viewer.person.name)
    number = state.differences.count_under(id) + 1
    if number > max_differences {
      fail error.conflict("an audit can have {max_differences} differences", code: "too_many")
    }

    state.differences.insert((id, number), Private(id, difference))
    reopen_for(edit state, viewer, tx.now, number, difference)
    http.json_of(201, reply_for(number, difference, is_booked: false))
  })
}

fn Proposal.difference(self, statements: Statements, proposed_by: Str) -> Difference {
  entry = checked_entry(statements, @postings)
  if @year is :this {
    return Difference { description: @description, entry, proposed_by }
  }

  reversal = statements.reversal(entry)
    else fail error.bad_request("it has no income or expense to reverse", code: "no_reversal")
  if not statements.has_asset_or_liability_in(entry) {
    fail error.bad_request("it has no asset or liability to reverse through", code: "no_reversal")
  }

  Difference { description: @description, entry: reversal, last_years_entry: entry, proposed_by }
}

fn list(
  caller: SignedIn<Text>,
  request: Request,
  id: Str,
  query: PageQuery,
) -> Page<DifferenceReply> {
  database.read(request, state => {
    viewer = access.viewer(state, caller.id, id, :see_audit)
    (rows, booked) = (state.differences.all().under(id), viewer.booked(state) else [])
    Page.of(rows.page(query.from, query.limit, ((_, number), stored) => {
      reply_for(number, viewer.read_difference(stored), booked.has(number))
    }))
  })
}

fn show(caller: SignedIn<Text>, request: Request, id: Str, number: Int) -> DifferenceReply {
  database.read(request, state => {
    viewer = access.viewer(state, caller.id, id, :see_audit)
    reply_for(number, viewer.difference(state, number), viewer.is_booked(state, number))
  })
}

data NewAnswer is Json { answer: Answer, reason: Note? }

// The client can change their answer at any time, unless it's booked. Repeating it changes nothing.
fn answer(
  caller: SignedIn<Text>,
  request: Request,
  id: Str,
  number: Int,
  new: NewAnswer,
) -> Response {
  write(request, caller, (state, tx) => {
    viewer = access.viewer(state, tx.user_id, id, :answer)
    current = standing_difference(state, viewer, number)
    is_booked = viewer.is_booked(state, number)
    if is_booked and new.answer is not :accept { fail booked_error() }

    answered = Difference { ..current, status: new.answer.status, reason: new.reason }
    if answered != current {
      state.differences.put((id, number), Private(id, answered))
      reopen_for(edit state, viewer, tx.now, number, answered)
    }

    http.json_of(200, reply_for(number, answered, is_booked))
  })
}

data Withdrawal is Json { reason: Note }

fn withdraw(
  caller: SignedIn<Text>,
  request: Request,
  id: Str,
  number: Int,
  withdrawal: Withdrawal,
) -> Response {
  write(request, caller, (state, tx) => {
    viewer = access.viewer(state, tx.user_id, id, :withdraw)
    withdrawn = put_withdrawal(edit state, viewer, id, number, withdrawal.reason, tx.now)
    http.json_of(200, reply_for(number, withdrawn, is_booked: false))
  })
}

// This is apart from its route for the sake of its claim. Without that, the rule that only a
// partner withdraws into limits isn't proved.
fn put_withdrawal(
  edit state: State,
  viewer: Viewer,
  id: Str,
  number: Int,
  reason: Note,
  now: Moment,
) -> Difference {
  proved require viewer.audit_id() == id
  claim if succeeds and viewer.role is not :partner {
    (old state).concludes(id, :within_limits) or state.concludes(id, :outside_limits)
  }

  current = standing_difference(state, viewer, number)
  viewer.permit_withdrawal(state, number)
  if viewer.is_booked(state, number) { fail booked_error() }

  withdrawn = Difference { ..current, status: :withdrawn, reason }
  state.differences.put((id, number), Private(id, withdrawn))
  reopen_for(edit state, viewer, now, number, withdrawn)
  proof withdrawal_is_as_foreseen(old state, state, id, number)
  withdrawn
}

fn booked_error() -> error.Error {
  error.conflict("it stays accepted until a later draft leaves it out", code: "booked")
}

fn standing_difference(state: State, viewer: Viewer, number: Int) -> Difference {
  difference = viewer.difference(state, number)
  if difference.status is :withdrawn {
    fail error.conflict("this difference was withdrawn", code: "withdrawn")
  }

  difference
}

// Reopens the conclusion because of a new or changed difference, and records why.
fn reopen_for(edit state: State, viewer: Viewer, now: Moment, number: Int, difference: Difference) {
  viewer.reopen(edit state)
  change = StatusSet { difference: number, status: difference.status, reason: difference.reason }
  viewer.record(edit state, now, :set_status(change))
}
