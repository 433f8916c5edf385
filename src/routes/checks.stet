// The refusals that more than one group of routes gives.
import error
import /src/access { Viewer }
import /src/entry { Entry, Postings }
import /src/state { State }
import /src/statements { Statements }

// If the postings aren't at the top of the request's body, `place` is the path of what has them.
pub fn checked_entry(
  statements: Statements,
  postings: Postings,
  place: error.Sentence? = none,
) -> Entry {
  (path, heading): (error.Sentence, error.Sentence) = match place {
    some(at) => ("{at}.", "{at}: ")
    none => ("", "")
  }

  if postings.find_where(posting => not statements.lines.has(posting.line)) is some(at) {
    fail error.bad_request(
      "{path}postings[{at}].line isn't in the statements",
      code: "unknown_line",
    )
  }

  Entry.of(postings) catch e {
    fail match e {
      :unbalanced(debits, credits) => error.bad_request(
        "{heading}the debits are {debits} and the credits {credits}",
        code: "unbalanced",
      )
      :too_large =>
        error.bad_request("{heading}the debits are over 1,000,000,000,000", code: "too_large")
    }
  }
}

// Refuses new statements under which one of the audit's corrections would be wrong.
pub fn check_corrections(state: State, viewer: Viewer, current: Statements, revised: Statements) {
  claim if succeeds {
    state.corrections_carry_over(viewer.audit_id(), current, revised)
  }

  claim if succeeds { state.kinds_carry_over(viewer.audit_id(), current, revised) }

  for (number, difference) in viewer.differences(state) {
    if not difference.means_the_same_in(current, revised) {
      fail error.conflict(
        "difference {number} uses a line that would go, or change its kind",
        code: "line_in_use",
      )
    }

    if difference.status is not :withdrawn and not difference.is_reversed_as_in(revised) {
      fail error.conflict(
        "difference {number} reverses into other retained earnings, so withdraw it first",
        code: "line_in_use",
      )
    }
  }
}
