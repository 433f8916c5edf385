// Who may do what. Handlers look inside rows only through these functions, and don't test the
// caller themselves.
import error
import json { Json }
import time
import server/private_rows { Private, Reader }
import ./assessment { Assessment, assess }
import ./audit { Audit, Limits, Terms }
import ./difference { Difference }
import ./draft { Booked, Draft }
import ./history { Deed, Event }
import ./loan { Condition }
import ./referral { referrals }
import ./sign_off { SignOff }
import ./state { State, is_minor, is_reopened }
import ./statements { Statements }
import ./team { Person, Role, Seat }
import ./words { Name }

pub type Action =
  | see_audit
  | see_workpapers
  | manage_team
  | revise_terms
  | take_draft
  | propose
  | answer
  | withdraw
  | review
  | sign

// The reviewer only looks and signs, so that they never review their own work.
table may(role: Role, action: Action) -> Bool {
  _                                 | :see_audit                               => true
  :auditor or :manager or :partner or :reviewer | :see_workpapers              => true
  :auditor or :manager or :partner  | :propose or :withdraw                    => true
  :manager or :partner or :reviewer | :sign                                    => true
  :client                           | :answer                                  => true
  :partner                          | :manage_team or :revise_terms or :review => true
  :partner                          | :take_draft                              => true
  _                                 | _                                        => false
}

// Someone who is on an audit now.
pub check Viewer { reader: Reader, pub readonly person: Person, pub readonly role: Role }

// Someone who isn't on the audit gets 404, as if it didn't exist. Inside a change, pass
// `tx.user_id`, so that the proofs of the rules know who it is.
pub fn viewer(state: State, member_id: Str, audit_id: Str, action: Action) -> Viewer {
  found = error.found(find_viewer(state, member_id, audit_id))
  found.permit(action)
  found
}

pub fn find_viewer(state: State, member_id: Str, audit_id: Str) -> Viewer? {
  claim if result is some(found) {
    found.reader.owner == audit_id
      and found.person.id == member_id
      and state.seats.row((audit_id, member_id)) is some(stored)
      and stored.read(found.reader) is some(seat)
      and seat.is_active
      and seat.role == found.role
  }

  reader = private_rows.read_as(audit_id)
  stored = try state.seats.get((audit_id, member_id))
  seat = try stored.read(reader)
  if not seat.is_active { return none }
  Viewer { reader, person: Person { id: member_id, name: seat.name }, role: seat.role }
}

pub fn Viewer.permit(self, action: Action) {
  if not may(@role, action) {
    fail error.forbidden("the {@role} of an audit can't do that", code: "wrong_role")
  }
}

// All but minor errors need a partner, or withdrawing one would be a way to keep it from them. So
// does a minor one that decides the conclusion.
pub fn Viewer.permit_withdrawal(self, state: State, number: Int) {
  claim if succeeds and @role is not :partner {
    any assessment: Assessment {
      state.is_assessed_by(@reader.owner, assessment) and is_minor(assessment, number)
    }
  }

  claim if succeeds and @role is not :partner {
    state.concludes(@reader.owner, :within_limits)
      or state.is_outside_without(@reader.owner, number)
  }

  if @role is :partner { return }
  assessment = @assessment(state)
  if why_not_minor(assessment, number) is some(why) { fail left_to_a_partner(why) }
  if assessment.conclusion() is :outside_limits {
    remaining = assessment.after_withdrawing(number)
    if remaining.conclusion() is :within_limits {
      fail left_to_a_partner("it would turn the conclusion from outside_limits to within_limits")
    }
  }
}

fn left_to_a_partner(why: error.Sentence) -> error.Error {
  error.forbidden("only a partner can withdraw this, since {why}", code: "wrong_role")
}

fn why_not_minor(assessment: Assessment, number: Int) -> error.Sentence? {
  claim (result is none) == is_minor(assessment, number)

  items = assessment.items.filter(item => item.number == number)
  describe_grounds(
    is_referred: referrals(assessment).any(referral => referral.number == number),
    is_answered: items.any(item => item.status is not :open),
    is_large: items.any(item => assessment.is_over_a_limit_alone(item)),
  )
}

table describe_grounds(is_referred: Bool, is_answered: Bool, is_large: Bool) -> error.Sentence? {
  false | false | false => none
  true  | false | false => "it's referred"
  false | true  | false => "the client has answered it"
  false | false | true  => "it's over a limit alone"
  true  | true  | false => "it's referred, and the client has answered it"
  true  | false | true  => "it's referred, and it's over a limit alone"
  false | true  | true  => "the client has answered it, and it's over a limit alone"
  true  | true  | true  => "it's referred, the client has answered it, and it's over a limit alone"
}

pub fn Viewer.audit_id(self) -> Str { @reader.owner }

fn Viewer.open<T: Copy>(self, stored: Private<T>) -> T {
  stored.read(@reader) else panic("a row is owned by the audit in its key")
}

fn Viewer.audit(self, state: State) -> Audit {
  @open(state.audits.get(@audit_id()) else panic("a seat's audit exists"))
}

pub fn Viewer.terms(self, state: State) -> Terms {
  claim succeeds == (@role is not :client)

  @permit(:see_workpapers)
  @audit(state).terms
}

pub fn Viewer.put_terms(self, edit state: State, terms: Terms) {
  claim identical(state, State { ..old state, audits: state.audits })
  claim state.audits.differs_only_at((old state).audits, @reader.owner)
  claim identical(state.statements_of(@reader.owner), some(terms.statements))

  state.audits.put(@audit_id(), Private(@audit_id(), Audit { ..@audit(state), terms }))
}

// An audit as the viewer may see it. The client doesn't get its limits.
pub data AuditView { company: Name, year_end: time.Date, terms: TermsView }
pub data TermsView is Json { statements: Statements, limits: Limits?, conditions: List<Condition> }

pub fn Viewer.audit_view(self, state: State) -> AuditView {
  claim if @role is :client { result.terms.limits is none }

  Audit { company, year_end, terms } = @audit(state)
  limits: Limits? = if may(@role, :see_workpapers) { terms.limits } else { none }
  view = TermsView { statements: terms.statements, limits, conditions: terms.conditions }
  AuditView { company, year_end, terms: view }
}

// Other limits make no difference to the client's view of an audit, or to their being refused its
// terms or its totals. Nothing calls this, and `stet prove` proves it.
pub fn limits_are_hidden(edit state: State, client: Viewer, other: Limits) -> ProofOnly<Bool>
    fails nothing {
  claim result

  if client.role is not :client { return proof_only(true) }
  before = client.asks_for_limits(state)
  audit = client.audit(state)
  revised = Audit { ..audit, terms: Terms { ..audit.terms, limits: other } }
  state.audits.put(client.audit_id(), Private(client.audit_id(), revised))
  after = client.asks_for_limits(state)
  proof_only(identical(before, after))
}

type Attempt<T> = replied(T) | refused(error.Error)

fn attempt<T>(ask: fn() -> T fails error.Error) -> Attempt<T> {
  :replied(ask() catch refusal { return :refused(refusal) })
}

fn Viewer.asks_for_limits(self, state: State) -> (AuditView, Attempt<Terms>, Attempt<Assessment>) {
  (@audit_view(state), attempt(() => @terms(state)), attempt(() => @assessment(state)))
}

pub fn Viewer.seat(self, state: State, member_id: Str) -> Seat? {
  @open(try state.seats.get((@audit_id(), member_id)))
}

// Every seat, including those of people who were removed, with each member's id.
pub fn Viewer.seats(self, state: State) -> List<(Text, Seat)> {
  state.seats.all().under(@audit_id()).to_list().map((((_, id), stored)) => (id, @open(stored)))
}

pub fn Viewer.read_difference(self, stored: Private<Difference>) -> Difference { @open(stored) }

pub fn Viewer.difference(self, state: State, number: Int) -> Difference {
  @open(error.found(state.differences.get((@audit_id(), number))))
}

// All of the audit's differences, each with its number.
pub fn Viewer.differences(self, state: State) -> List<(Int, Difference)> {
  claim state.has_just(@reader.owner, result)

  rows = state.differences.all().under(@audit_id()).to_list()
  rows.map((((_, number), stored)) => (number, @open(stored)))
}

pub fn Viewer.assessment(self, state: State) -> Assessment {
  claim succeeds == (@role is not :client)
  claim if succeeds { state.is_assessed_by(@reader.owner, result) }

  assess(@terms(state), @differences(state))
}

pub fn Viewer.read_draft(self, stored: Private<Draft>) -> Draft {
  claim succeeds == (@role is not :client)

  @permit(:see_workpapers)
  @open(stored)
}

// The corrections in the audit's latest draft, or none if it has no draft. The client may know
// them.
pub fn Viewer.booked(self, state: State) -> Booked? {
  @open(try state.latest_draft(@audit_id())).booked
}

pub fn Viewer.is_booked(self, state: State, number: Int) -> Bool {
  @booked(state) is some(booked) and booked.has(number)
}

pub fn Viewer.sign_off(self, state: State) -> SignOff {
  claim succeeds == (@role is not :client)

  @permit(:see_workpapers)
  @stored_sign_off(state)
}

fn Viewer.stored_sign_off(self, state: State) -> SignOff {
  @open(state.sign_offs.get(@audit_id()) else panic("every audit has a sign-off"))
}

// Clears the audit's reviews and signatures. The client can set this off without seeing them.
pub fn Viewer.reopen(self, edit state: State) {
  claim identical(state, State { ..old state, sign_offs: state.sign_offs })
  claim state.sign_offs.differs_only_at((old state).sign_offs, @reader.owner)
  claim is_reopened(old state, state, @reader.owner)

  state.sign_offs.put(@audit_id(), Private(@audit_id(), @stored_sign_off(state).reopened()))
}

pub fn Viewer.read_event(self, stored: Private<Event>) -> Event {
  claim succeeds == (@role is not :client)

  @permit(:see_workpapers)
  @open(stored)
}

// Adds to the audit's history. Call it last in a change, so that it has the new revision.
pub fn Viewer.record(self, edit state: State, at: Moment, take deed: Deed) {
  revision = @stored_sign_off(state).revision
  event = Event { at, by: @person, role: @role, revision, deed }
  number = state.history.count_under(@audit_id()) + 1
  state.history.insert((@audit_id(), number), Private(@audit_id(), event))
}
