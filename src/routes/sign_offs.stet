// The partner's review, and the three signatures.
import error
import json { Json }
import server/http { Request, Response, SignedIn }
import server/private_rows { Private }
import server/verbs { Verbs }
import /src/access { Viewer }
import /src/assessment { Conclusion }
import /src/difference { Status, max_differences }
import /src/draft { not_booked }
import /src/history { Reviewed, Signed }
import /src/referral { referrals }
import /src/sign_off { Refusal, SignOff, Signature }
import /src/state { State, database, write }
import /src/team { Role }
import /src/words { Note }

pub fn add_routes(edit router: http.Router<Text>) {
  router.read("GET /audits/:id/sign-off", show)
  router.write("POST /audits/:id/reviews", review)
  router.write("POST /audits/:id/signatures", sign)
}

data Progress {
  revision: Int,
  conclusion: Conclusion?,
  next_signer: Role?,
  signatures: List<Signature>,
  unanswered: List<Int>,
  not_booked: List<Int>,
  referrals: List<ReferralReply>,
}

Progress is Json { writes_null = true }

data ReferralReply is Json {
  number: Int,
  description: Text,
  status: Status,
  conditions: List<Text>,
  reviewed_by: List<Text>,
}

fn show(caller: SignedIn<Text>, request: Request, id: Str) -> Progress {
  database.read(request, state => {
    viewer = access.viewer(state, caller.id, id, :see_workpapers)
    (sign_off, assessment) = (viewer.sign_off(state), viewer.assessment(state))
    partners = viewer.seats(state).filter(((_, seat)) => seat.role is :partner)
    Progress {
      revision: sign_off.revision,
      conclusion: sign_off.conclusion(),
      next_signer: sign_off.next_signer(),
      signatures: sign_off.signatures,
      unanswered: assessment.items.filter(item => item.status is :open).map(item => item.number),
      not_booked: not_booked(assessment, viewer.booked(state) else []),
      referrals: referrals(assessment).map(referral => {
        difference = viewer.difference(state, referral.number)
        ReferralReply {
          number: referral.number,
          description: difference.description,
          status: difference.status,
          conditions: referral.conditions,
          reviewed_by: partners
            .filter(((member_id, _)) => sign_off.reviews.has((member_id, referral.number)))
            .map(((_, seat)) => seat.name),
        }
      }),
    }
  })
}

type Numbers = List<Int> where 1 <= it.size <= max_differences, "must have 1 to 1,000 numbers"
data NewReview is Json { revision: Int, differences: Numbers, note: Note? }

fn review(caller: SignedIn<Text>, request: Request, id: Str, new: NewReview) -> Response {
  write(request, caller, (state, tx) => {
    viewer = access.viewer(state, tx.user_id, id, :review)
    var sign_off = viewer.sign_off(state)
    add_review(edit sign_off, state, viewer, new)
    state.sign_offs.put(id, Private(id, sign_off))
    reviewed = Reviewed { differences: new.differences, note: new.note }
    viewer.record(edit state, tx.now, :reviewed(reviewed))
    http.empty(204)
  })
}

// This is apart from its route for the sake of its claim, which puts `SignOff.review`'s in the
// words of the store's rules. Without that, the two rules about reviews aren't proved.
fn add_review(edit sign_off: SignOff, state: State, viewer: Viewer, new: NewReview) {
  claim if succeeds {
    sign_off.revision == (old sign_off).revision
      and sign_off.signatures == (old sign_off).signatures
      and sign_off.signatures.all(each => each.role is not :partner)
      and sign_off.reviews.has_all((old sign_off).reviews)
      and sign_off.reviews.all(
        each => (old sign_off).reviews.has(each) or each.0 == viewer.person.id
      )
  }

  assessment = viewer.assessment(state)
  sign_off.review(viewer.person.id, new.revision, new.differences, assessment) catch refusal {
    fail error_for(refusal)
  }
}

// A signer says which revision they looked at and what they conclude, so that nobody signs
// something that they haven't seen.
data NewSignature is Json { revision: Int, conclusion: Conclusion }

fn sign(caller: SignedIn<Text>, request: Request, id: Str, new: NewSignature) -> Response {
  write(request, caller, (state, tx) => {
    viewer = access.viewer(state, tx.user_id, id, :sign)
    signature = Signature {
      by: viewer.person,
      role: viewer.role,
      conclusion: new.conclusion,
      at: tx.now,
    }

    var sign_off = viewer.sign_off(state)
    signed = add_signature(edit sign_off, state, viewer, signature, new.revision)
    state.sign_offs.put(id, Private(id, sign_off))
    viewer.record(edit state, tx.now, :signed(signed))
    http.json_of(201, signature)
  })
}

// Signs for the audit as it's stored, and returns what was signed for.
fn add_signature(
  edit sign_off: SignOff,
  state: State,
  viewer: Viewer,
  signature: Signature,
  revision: Int,
) -> Signed {
  claim if succeeds {
    sign_off.revision == (old sign_off).revision
      and identical(sign_off.reviews, (old sign_off).reviews)
      and sign_off.signatures == (old sign_off).signatures + [signature]
      and sign_off.signatures.all(each => each.conclusion == signature.conclusion)
      and state.bears_out(viewer.audit_id(), sign_off)
      and state.has_booked_all_accepted(viewer.audit_id())
  }

  assessment = viewer.assessment(state)
  sign_off.sign(signature, revision, assessment, viewer.booked(state)) catch refusal {
    fail error_for(refusal)
  }

  Signed.of(signature.conclusion, assessment)
}

fn error_for(refusal: Refusal) -> error.Error {
  match refusal {
    :stale_revision => error.conflict("that isn't the current revision", code: "stale_revision")
    :out_of_turn => error.conflict("it isn't your turn", code: "out_of_turn")
    :signed_twice => error.conflict("you have already signed", code: "signed_twice")
    :unanswered(number) =>
      error.conflict("the client hasn't answered difference {number}", code: "unanswered")
    :not_booked(number) =>
      error.conflict("the latest draft doesn't include difference {number}", code: "not_booked")
    :unreviewed(number) =>
      error.conflict("you haven't reviewed difference {number}", code: "unreviewed")
    :not_a_difference(number) => error.bad_request(
      "difference {number} doesn't exist, or was withdrawn",
      code: "unknown_difference",
    )
    :wrong_conclusion(actual) =>
      error.conflict("the totals say that the conclusion is {actual}", code: "wrong_conclusion")
    :signers_disagree =>
      error.conflict("an earlier signature has another conclusion", code: "signers_disagree")
  }
}
