// Keeps one account from filling the server. The indexes below add up what each account has changed
// and stored, `write` adds the replies that are kept for its retries, and `guard_quota` refuses a
// change that takes it past a limit.
part of state

// How many changes one account can make.
const max_changes = 50_000

// How much memory one account's changes and kept replies can take. The largest audit takes under a
// quarter of this, without its drafts.
const max_bytes = 100_000_000

// A request may break these rules, so they aren't ones to prove. A message makes that a 409.
fn guard_quota(before: State, after: State, edit tx: Tx) {
  // Taking someone's access away has to work whatever the quota. `cost_of` has it paid for already.
  if is_removal(before, after) { return }

  changes = after.changes_by(tx.user_id)
  within_quota = changes <= max_changes or changes == before.changes_by(tx.user_id)
  tx.guard_rule("an account has a quota", within_quota, message: "you've made too many changes")

  events_fit = after.history.all_changes(before.history, (_, _, now) => {
    contents(now) is some(event) and after.bytes_stored_by(event.by, tx.now) <= max_bytes
  })

  // A write that changes nothing has no event, but its reply may still be kept.
  replies_fit = after.replies.all_changes(before.replies, (_, _, now) => {
    now is some(kept) and after.bytes_stored_by(kept.by, tx.now) <= max_bytes
  })

  has_room = events_fit and replies_fit
  tx.guard_rule("an account's data has a limit", has_room, message: "you've stored too much")
}

fn is_removal(before: State, after: State) -> Bool {
  after.history.size() > before.history.size()
    and after.history.all_changes(before.history, (_, _, now) => {
      contents(now)?.deed is some(:removed_person(_))
    })
}

fn State.changes_by(self, member_id: Str) -> Int { @history.sum_by(it => it.author, member_id) }

fn State.bytes_stored_by(self, person: Person, now: Moment) -> Int {
  @history.sum_by(it => it.size, person.id)
    + @differences.sum_by(it => it.size, person.name)
    + @drafts.sum_by(it => it.size, person.id)
    + (@replies.get(person.id).map(kept => kept.bytes_at(now)) else 0)
}

data Cost { changes: Size, bytes: Size }

// The room for a removal's event and its idempotency key.
const removal_bytes = 1_000

fn cost_of(event: Event) -> Cost {
  // The audit's other rows may hold a second copy of an event's data, as of terms and reasons.
  size = 2 * size_of(event)
  match event.deed {
    // These store far more than the others.
    :set_terms(_) | :took_draft(_) => Cost { changes: 20, bytes: size }
    :set_status(_) | :reviewed(_) | :signed(_) => Cost { changes: 1, bytes: size }

    // Someone can only be removed once for each time that they're added, so that pays for both.
    :added_person(_) => Cost { changes: 1, bytes: size + removal_bytes }
    :removed_person(_) => Cost { changes: 0, bytes: 0 }
  }
}

fn size_of<T: Owned>(row: T) -> Size {
  Size(bytes.memory_size(row) else panic("a row holds only plain data"))
}

// Both are by the id of the event's author.
pub data HistoryIndexes { author: store.Index<Text>, size: store.Index<Text> }

pub HistoryIndexes is store.Indexes<(Text, Int), Private<Event>> {
  fn add_keys(edit self, _key: (Text, Int), stored: Private<Event>) {
    event = stored.read_for_index(@author)
    cost = cost_of(event)
    @author.add_amount(event.by.id, cost.changes)
    @size.add_amount(event.by.id, cost.bytes)
  }
}

// By the name of whoever proposed it, since a difference is saved without their id. That comes to
// the same, as no two accounts have one name and none is ever renamed or removed.
pub data DifferenceIndexes { size: store.Index<Text> }

pub DifferenceIndexes is store.Indexes<(Text, Int), Private<Difference>> {
  fn add_keys(edit self, _key: (Text, Int), stored: Private<Difference>) {
    difference = stored.read_for_index(@size)

    // Someone else may have given the reason, so it counts with their event.
    @size.add_amount(difference.proposed_by, size_of(Difference { ..difference, reason: none }))
  }
}

// By the id of the partner who took it in.
pub data DraftIndexes { size: store.Index<Text> }

pub DraftIndexes is store.Indexes<(Text, Int), Private<Draft>> {
  fn add_keys(edit self, _key: (Text, Int), stored: Private<Draft>) {
    draft = stored.read_for_index(@size)
    @size.add_amount(draft.by.id, size_of(draft))
  }
}

// Routes call this in place of `database.write`, so that a kept reply counts toward the quota.
pub inline fn write(
  request: Request,
  caller: SignedIn<Text>,
  change: saved_state.Edit<State, Response>,
) -> Response {
  // The store has its own refusal for a header that can't be read.
  has_key = (request.header_bytes("idempotency-key") is not none) catch error.Error(_) { true }
  database.write(request, caller, (state, tx) => {
    response = change(edit state, edit tx)
    if has_key { state.count_reply(tx, response.bytes()?.size else 0) }
    response
  })
}

fn State.count_reply(edit self, tx: Tx, body_size: Size) {
  claim identical(self, State { ..old self, replies: @replies })

  // This runs after a withdrawal, whose proof needs the conclusion to stay as the route left it.
  claim every id: Text {
    if (old self).concludes(id, :outside_limits) { @concludes(id, :outside_limits) }
  }

  member = tx.members.get(tx.user_id) else panic("accounts are never removed")
  kept = @replies.get(member.id)
    else KeptReplies { by: Person { id: member.id, name: member.name } }
  @replies.put(member.id, kept.with_reply(body_size, tx.now))
}
