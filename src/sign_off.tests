import ./samples { assessed, difference }

fn signature(role: Role, conclusion: Conclusion = :within_limits, id: Str = "") -> Signature {
  by = Person { id: if id == "" { role.name } else { id }, name: "a name" }
  Signature { by, role, conclusion, at: Moment.epoch() }
}

test "the manager, the partner and the reviewer sign in that order, as three people" {
  var sign_off = SignOff()
  clean = assessed([])
  for role in [Role.manager, :partner, :reviewer] {
    expect sign_off.conclusion() is none
    for other in Role.all.filter(other => other != role) {
      expect sign_off.sign(signature(other), 1, clean) fails :out_of_turn
    }

    if role is not :manager {
      expect sign_off.sign(signature(role, id: "manager"), 1, clean) fails :signed_twice
    }

    sign_off.sign(signature(role), 1, clean)
  }

  expect sign_off.conclusion() == :within_limits
  expect sign_off.sign(signature(each(Role.all), id: "sam"), 1, clean) fails :out_of_turn
}

test "nobody signs before the client has answered, or for a conclusion that the totals deny" {
  var sign_off = SignOff()
  unanswered = assessed([difference("costs", "cash", 1, :open)])
  expect sign_off.sign(signature(:manager), 1, unanswered) fails :unanswered(1)

  over = assessed([difference("costs", "cash", 101)])
  expect sign_off.sign(signature(:manager), 1, over) fails :wrong_conclusion(:outside_limits)
  sign_off.sign(signature(:manager, :outside_limits), 1, over)
}

test "once there's a draft, nobody signs until it has every accepted correction" {
  var sign_off = SignOff()
  (accepted, waived) =
    (difference("costs", "payables", 80, :accepted), difference("plant", "cash", 1))
  unanswered = assessed([accepted, difference("costs", "cash", 1, :open)])
  expect sign_off.sign(signature(:manager), 1, unanswered, booked: []) fails :unanswered(2)

  answered = assessed([accepted, waived, accepted])
  expect sign_off.sign(signature(:manager, :outside_limits), 1, answered, booked: [
    1,
  ]) fails :not_booked(3)
  sign_off.sign(signature(:manager), 1, answered, booked: [1, 3])
  expect sign_off.sign(signature(:partner), 1, answered, booked: []) fails :not_booked(1)
  expect sign_off.sign(signature(:partner), 1, answered, booked: [1, 3]) fails :unreviewed(1)
}

test "everyone signs for the same conclusion" {
  var sign_off = SignOff()
  sign_off.sign(signature(:manager), 1, assessed([]))

  over = assessed([difference("plant", "sales", 101)])
  expect sign_off.sign(signature(:partner, :outside_limits), 1, over) fails :signers_disagree
}

test "the partner who signs has reviewed each referred error themselves" {
  var sign_off = SignOff()
  offsetting = assessed([difference("costs", "payables", 80), difference("payables", "costs", 80)])
  sign_off.sign(signature(:manager), 1, offsetting)
  sign_off.review("partner", 1, [1], offsetting)
  sign_off.review("another partner", 1, [2], offsetting)
  expect sign_off.review("partner", 1, [2, 3], offsetting) fails :not_a_difference(3)
  expect sign_off.sign(signature(:partner), 1, offsetting) fails :unreviewed(2)

  sign_off.review("partner", 1, [2], offsetting)
  sign_off.sign(signature(:partner), 1, offsetting)
  expect sign_off.review("partner", 1, [2], offsetting) fails :out_of_turn
}

test "nobody reviews or signs figures that have since changed" {
  var sign_off = SignOff().reopened()
  expect sign_off.sign(signature(:manager), 1, assessed([])) fails :stale_revision
  expect sign_off.review("partner", 1, [], assessed([])) fails :stale_revision
  sign_off.sign(signature(:manager), 2, assessed([]))
}
