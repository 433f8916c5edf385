// The store keeps the reply to each write that has an idempotency key, even one that changes
// nothing, so that a retry isn't done again. This counts the room that those take for one account.
import ./team { Person }

// How long the store keeps a key and its reply.
pub const key_lifetime = 24h

// Time is cut into periods as long as a key lasts. A reply counts in its own period and the next,
// so it never stops counting while it's kept.
pub data KeptReplies { by: Person, period: Int = 0, bytes: Size = 0, earlier_bytes: Size = 0 }

fn period_of(at: Moment) -> Int { at.ms().floor_div(key_lifetime.ms()) }

// If the clock has been set back, the keys last longer too.
fn KeptReplies.as_of(self, now: Moment) -> KeptReplies {
  period = period_of(now)
  if period <= @period { return self }
  KeptReplies { by: @by, period, earlier_bytes: if period - 1 == @period { @bytes } else { 0 } }
}

pub fn KeptReplies.bytes_at(self, now: Moment) -> Int {
  current = @as_of(now)
  current.bytes + current.earlier_bytes
}

pub fn KeptReplies.with_reply(self, body_size: Size, now: Moment) -> KeptReplies {
  // A key takes up to 500 bytes, and the memory for a body is rounded up by as much as a quarter.
  current = @as_of(now)
  KeptReplies { ..current, bytes: current.bytes + 500 + body_size + body_size / 4 }
}
