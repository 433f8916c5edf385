// Ties an audit's latest draft to the terms and the differences that are stored. Only claims use
// this. Every change has to prove the first three functions, and the lemmas say what follows.
part of state

spec fn new_drafts_tie(before: State, after: State) -> Bool {
  every id: Text {
    if before.draft_count(id) != after.draft_count(id) and after.last_draft(id) is some(draft) {
      after.statements_of(id) is some(revised) and before.may_take(id, draft, revised)
    }
  }
}

// With no new draft, an audit keeps the one that it has, and the balances that it was tied to.
spec fn old_drafts_stand(before: State, after: State) -> Bool {
  every id: Text {
    if before.draft_count(id) == after.draft_count(id) and after.last_draft(id) is some(draft) {
      identical(before.last_draft(id), some(draft)) and balances_stay(before, after, id)
    }
  }
}

spec fn booked_corrections_stand(before: State, after: State) -> Bool {
  every id: Text {
    if after.last_draft(id) is some(draft) { booked_stay(before, after, id, draft) }
  }
}

// Whether a draft ties to these statements, and they're the stored ones with just its entries. So
// its corrections never get into the terms, where they'd count a second time.
pub spec fn State.may_take(self, id: Str, draft: Draft, revised: Statements) -> Bool {
  opaque
  current = @statements_of(id) else return false
  revised.is_after(current, draft.entries.map(each => each.entry))
    and @adds_up(id, revised, draft.booked, draft.balances)
}

// Whether these corrections are all accepted, and take the statements to these balances.
pub spec fn State.adds_up(
  self,
  id: Str,
  statements: Statements,
  booked: [Int],
  balances: Balances,
) -> Bool {
  opaque
  any corrections: List<Entry> {
    @has_accepted(id, booked, corrections) and ties(statements, corrections, balances)
  }
}

// Whether the differences with these numbers are accepted, and have these corrections.
pub spec fn State.has_accepted(self, id: Str, numbers: [Int], corrections: [Entry]) -> Bool {
  opaque
  corrections.size == numbers.size and every at, number in numbers {
    inside(@differences.row((id, number))) is some(difference)
      and difference.status is :accepted
      and difference.entry == corrections[at]
  }
}

spec fn booked_stay(before: State, after: State, id: Str, draft: Draft) -> Bool {
  every number in draft.booked {
    if inside(before.differences.row((id, number))) is some(was) and was.status is :accepted {
      inside(after.differences.row((id, number))) is some(now)
        and now.status is :accepted
        and now.entry == was.entry
    }
  }
}

spec fn balances_stay(before: State, after: State, id: Str) -> Bool {
  current = before.statements_of(id) else return true
  revised = after.statements_of(id) else return false
  identical(current, revised) or before.are_alike(id, current, revised)
}

// Whether any of the audit's corrections would take both statements to the same balances.
pub spec fn State.are_alike(self, id: Str, current: Statements, revised: Statements) -> Bool {
  opaque
  @kinds_carry_over(id, current, revised) and every name: Text {
    books.balance(current, name, []) == books.balance(revised, name, [])
  }
}

// Whoever adds a signature has to show this. It's true of an audit with no draft.
pub spec fn State.has_booked_all_accepted(self, id: Str) -> Bool {
  opaque
  draft = @last_draft(id) else return true
  every number: Int {
    if inside(@differences.row((id, number)))?.status == :accepted { draft.booked.has(number) }
  }
}

spec fn State.is_tied(self, id: Str) -> Bool {
  draft = @last_draft(id) else return true
  @statements_of(id) is some(statements) and @adds_up(id, statements, draft.booked, draft.balances)
}

// An audit with no draft is tied, so by this lemma every audit always is.
pub proof fn audit_stays_tied(before: State, after: State, id: Text) {
  require new_drafts_tie(before, after), old_drafts_stand(before, after)
  require booked_corrections_stand(before, after), before.is_tied(id)
  claim after.is_tied(id)

  if after.last_draft(id) is some(draft) and after.statements_of(id) is some(revised) {
    if before.may_take(id, draft, revised) {
      tie_carries_over(before, after, id, draft, revised, revised)
    } else if before.statements_of(id) is some(current) {
      tie_carries_over(before, after, id, draft, current, revised)
    }
  }
}

// When someone signs, the statements with each accepted correction once are the latest draft.
pub proof fn signed_statements_are_the_draft(state: State, id: Text, draft: Draft) {
  require state.is_tied(id), state.has_booked_all_accepted(id)
  require identical(state.last_draft(id), some(draft))
  claim draft.booked.all_distinct(number => number)
  claim every number: Int {
    draft.booked.has(number) == (inside(state.differences.row((id, number)))?.status == :accepted)
  }

  claim state.statements_of(id) is some(statements)
    and state.adds_up(id, statements, draft.booked, draft.balances)
}

proof fn tie_carries_over(
  before: State,
  after: State,
  id: Text,
  draft: Draft,
  current: Statements,
  revised: Statements,
) {
  require booked_stay(before, after, id, draft)
  require identical(current, revised) or before.are_alike(id, current, revised)
  require before.adds_up(id, current, draft.booked, draft.balances)
  claim after.adds_up(id, revised, draft.booked, draft.balances)

  prove every corrections: List<Entry> {
    if before.has_accepted(id, draft.booked, corrections)
        and ties(current, corrections, draft.balances) {
      after.has_accepted(id, draft.booked, corrections)
        and ties(revised, corrections, draft.balances)
    }
  } by {
    prove every name: Text {
      books.balance_with(current, name, corrections)
        == books.balance_with(revised, name, corrections)
    } by {
      prove every at, entry in corrections {
        books.change_in_line(current, name, entry.postings)
          == books.change_in_line(revised, name, entry.postings)
      } by {
        books.line_moves_alike(current, revised, name, entry.postings)
      }
    }
  }
}

pub spec fn State.draft_count(self, id: Str) -> Int { @drafts.count_in(:under(id)) }

pub spec fn State.last_draft(self, id: Str) -> Draft? {
  number = Size.of(@draft_count(id)) else return none
  if number == 0 { none } else { inside(@drafts.row((id, number))) }
}

pub spec fn State.correction(self, id: Str, number: Int) -> Entry? {
  inside(@differences.row((id, number)))?.entry
}
