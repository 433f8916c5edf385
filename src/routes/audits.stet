// Opening, listing and showing audits, and revising their terms.
import error
import format
import json { Json }
import time
import server/http { Body, Created, Later, Reply, Request, Response, SignedIn }
import server/private_rows { Private }
import server/verbs { Verbs }
import /src/access { AuditView, TermsView, Viewer }
import /src/audit { Audit, Terms }
import /src/statements { Statements }
import /src/loan { Condition }
import /src/history { TermsSet }
import /src/sign_off { SignOff }
import /src/state { State, database, write }
import /src/team { Role, Seat }
import /src/words { Name }
import ./checks { check_corrections }
import ./misnamed { name_the_condition }
import ./paging { Page, PageQuery }

pub fn add_routes(edit router: http.Router<Text>) {
  router.read("GET /audits", list)
  router.read("GET /audits/:id", show)

  // These carry a whole set of statements.
  router.with(http.Options { max_body: 1 << 20 }, group => {
    group.write("POST /audits", open)
    group.write("PUT /audits/:id/terms", revise_terms)
  })
}

data NewAudit is Json { company: Name, year_end: time.Date, terms: Terms }
data Opened is Json { id: Text }

// Whoever opens an audit is its first partner.
fn open(caller: SignedIn<Text>, request: Request, body: Body, sent: Later<NewAudit>) -> Response {
  new = sent.read() catch refusal { return name_the_condition(refusal, body, "terms") }
  write(request, caller, (state, tx) => {
    id = tx.new_id()
    member = tx.members.get(tx.user_id) else panic("accounts are never removed")
    audit = Audit { company: new.company, year_end: new.year_end, terms: new.terms }
    state.audits.insert(id, Private(id, audit))
    state.seats.insert((id, tx.user_id), Private(id, Seat { name: member.name, role: :partner }))
    state.sign_offs.insert(id, Private(id, SignOff()))

    viewer = access.viewer(state, tx.user_id, id, :revise_terms)
    viewer.record(edit state, tx.now, :set_terms(TermsSet { terms: new.terms }))
    Created(Opened { id }).respond()
  })
}

data Heading is Json { id: Text, company: Text, year_end: time.Date, your_role: Role }

fn list(caller: SignedIn<Text>, request: Request, query: PageQuery) -> Page<Heading> {
  database.read(request, state => {
    seats = state.seats.all_with_key(it => it.member, caller.id)
    Page.of(seats.page(query.from, query.limit, ((id, _), _) => {
      viewer = try access.find_viewer(state, caller.id, id)
      audit = viewer.audit_view(state)
      Heading { id, company: audit.company, year_end: audit.year_end, your_role: viewer.role }
    }))
  })
}

data Details is Json {
  id: Text,
  company: Text,
  year_end: time.Date,
  your_role: Role,
  terms: TermsView,
}

fn show(caller: SignedIn<Text>, request: Request, id: Str) -> Details {
  database.read(request, state => {
    viewer = access.viewer(state, caller.id, id, :see_audit)
    AuditView { company, year_end, terms } = viewer.audit_view(state)
    Details { id, company, year_end, your_role: viewer.role, terms }
  })
}

// Balances can't show whether they include the accepted corrections, so the partner has to say.
data NewTerms is Json { terms: format.Flat<Terms>, before_corrections: Bool = false }

fn revise_terms(
  caller: SignedIn<Text>,
  request: Request,
  id: Str,
  body: Body,
  sent: Later<NewTerms>,
) -> Response {
  new = sent.read() catch refusal { return name_the_condition(refusal, body, none) }
  (terms, before_corrections) = (new.terms.value, new.before_corrections)
  write(request, caller, (state, tx) => {
    viewer = access.viewer(state, tx.user_id, id, :revise_terms)
    current = viewer.terms(state)
    if terms == current { return http.empty(204) }

    check_corrections(state, viewer, current.statements, terms.statements)
    check_drafts(state, id, current.statements, terms.statements)
    if not before_corrections {
      check_balances(state, viewer, current.statements, terms.statements)
    }

    prove identical(state.statements_of(id), some(current.statements))
    prove state.draft_count(id) == 0 or state.are_alike(id, current.statements, terms.statements)
    viewer.put_terms(edit state, terms)
    viewer.reopen(edit state)
    viewer.record(edit state, tx.now, :set_terms(TermsSet { terms, before_corrections }))
    http.empty(204)
  })
}

// Refuses new balances once a draft has been tied to the current ones.
fn check_drafts(state: State, id: Str, current: Statements, revised: Statements) {
  claim succeeds == (state.draft_count(id) == 0 or revised.has_same_balances_as(current))

  if state.drafts.count_under(id) > 0 and not revised.has_same_balances_as(current) {
    fail error.conflict("only a draft's entries can change a balance now", code: "use_a_draft")
  }
}

// Refuses new balances that may have an accepted correction in them, which would then count twice.
fn check_balances(state: State, viewer: Viewer, current: Statements, revised: Statements) {
  claim succeeds
    == (revised.has_same_balances_as(current) or state.has_none_accepted(viewer.audit_id()))

  if revised.has_same_balances_as(current) { return }
  if viewer.differences(state).any(((_, difference)) => difference.status is :accepted) {
    fail error.conflict(
      "leave the accepted corrections out of the balances, and set before_corrections to true",
      code: "corrections_accepted",
    )
  }
}
