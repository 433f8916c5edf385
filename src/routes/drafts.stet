// Checking the client's later drafts.
import error
import json { Json }
import server/http { Request, SignedIn }
import server/saved_state
import server/verbs { Verbs }
import /src/access
import /src/assessment { assess }
import /src/audit { Terms }
import /src/difference { Difference }
import /src/draft { Balances, Gap, conditions_turned, gaps }
import /src/entry { Postings }
import /src/state { database }
import /src/words { Note }
import ./differences { checked_entry }

pub fn add_routes(edit router: http.Router<Text>) {
  // A draft carries every balance, and 50 entries that can each be as large as a correction.
  router.with(http.Options { max_body: 4 << 20 }, group => {
    // This saves nothing. As a `read`, the tests in main.tests that the limits are hidden would try
    // every word in each of its fields, and never finish.
    group.write("POST /audits/:id/drafts/check", check_draft)
  })
}

data NewEntry is Json { description: Note, postings: Postings }
type NewEntries = List<NewEntry> where it.size <= 50, "must have at most 50 items"

// If `booked` is left out, it's every accepted correction.
data NewDraft is Json { balances: Balances, booked: List<Int>?, entries: NewEntries = [] }

data TieOut { gaps: List<Gap>, conditions_turned: List<Text> }

// `differences` is all of the audit's.
fn NewDraft.tie_out(self, current: Terms, differences: [(Int, Difference)]) -> TieOut {
  if @balances.any((line, _) => not current.statements.lines.has(line)) {
    fail error.bad_request("a balance's line isn't in the statements", code: "unknown_line")
  }

  entries = @entries.map(each => checked_entry(current.statements, each.postings))
  booked = booked_among(differences, @booked)
  statements = current.statements.with_entries(entries) else fail error.bad_request(
    "the entries take a balance over 1,000,000,000,000 from zero",
    code: "too_large",
  )

  terms = Terms { ..current, statements }
  TieOut {
    gaps: gaps(statements, booked.map(((_, difference)) => difference.entry), @balances),
    conditions_turned: conditions_turned(assess(current, differences), assess(terms, differences)),
  }
}

// The differences that a draft says it includes, each once however often it's listed.
fn booked_among(differences: [(Int, Difference)], listed: List<Int>?) -> List<(Int, Difference)> {
  accepted = differences.filter(((_, difference)) => difference.status is :accepted)
  numbers = listed else return accepted

  known = Set.of(differences.map(each => each.0))
  if numbers.first_where(number => not known.has(number)) is some(number) {
    fail error.bad_request("difference {number} doesn't exist", code: "unknown_difference")
  }

  bookable = Set.of(accepted.map(each => each.0))
  if numbers.first_where(number => not bookable.has(number)) is some(number) {
    fail error.conflict("difference {number} isn't accepted", code: "not_accepted")
  }

  wanted = Set.of(numbers)
  accepted.filter(((number, _)) => wanted.has(number))
}

data Checked is Json { ties: Bool, gaps: List<Gap>, conditions_turned: List<Text> }

fn check_draft(caller: SignedIn<Text>, request: Request, id: Str, new: NewDraft) -> Checked {
  claim never uses saved_state.Store except [saved_state.Database.read]

  database.read(request, state => {
    viewer = access.viewer(state, caller.id, id, :see_workpapers)
    tied = new.tie_out(viewer.terms(state), viewer.differences(state))
    Checked {
      ties: tied.gaps.is_empty(),
      gaps: tied.gaps,
      conditions_turned: tied.conditions_turned,
    }
  })
}
