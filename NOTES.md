# Notes

## Open questions

None.

## Rules that must always hold

1. Every proposed correction balances to the cent.
2. No error is left out of the totals unless it's accepted or withdrawn, and errors that offset each
   other are shown both separately and combined.
3. An error that changes whether a loan condition is met always reaches the partner, even after it's
   booked.
4. Only a partner withdraws an error that is referred, answered or over a limit alone, or whose
   withdrawal brings the totals within limits. Every withdrawn error shows in the summary.
5. Making the suggested corrections brings the totals within limits, and asking for them changes
   nothing. An error that's left out is never asked for, and still counts in every figure.
6. No correction is counted twice. While one is accepted, a balance only changes on a partner's word
   that the new ones are before corrections. Once an audit has a draft, that word is a later draft's
   entries, and nothing else changes a balance. A draft is only taken if it ties to the cent, and a
   correction stays accepted while it's booked.
7. An audit is signed off only by a manager, a partner and an independent reviewer, who are three
   different people and all signed the same figures and conclusion. It's never signed as within
   limits when it isn't. Once it has a draft, it's only signed when the statements with the accepted
   corrections equal the latest draft on every line.
8. A new error after signing reopens the conclusion.
9. Nobody outside an audit sees or changes it, and only the client answers for the client.
10. Nothing that the service sends the client depends on the limits, unless the team writes them in
    a description or a reason.
11. With a join code set, nobody gets an account without it. Any name that can join can be added to
    an audit.
12. No request takes an account past its share of the server, and no retry is done twice.

## Other rules that a user would notice

### Accounts and teams

- Joining is refused as `not_invited` first, then for a name with `@`, and only then for the
  password or as `taken`.
- After five wrong old passwords, an account's next tries at `POST /password` are slowed down. The
  new password may be the same as the old, which just ends the earlier tokens.
- A partner can add an account by name without asking it. The service knows accounts and not
  people, so the firm has to see that the reviewer is really someone else.
- Someone who is removed can only come back in the same role, and a signature of theirs stands. A
  partner can't remove themselves. Accounts and audits can't be deleted or renamed.

### Terms

- A line that any difference names can't be removed, or change its kind. A partner can change the
  kind of any other, even after a draft, since auditors do reclassify a line.
- Retained earnings can't be moved to another line while a reversal posts to them. Withdraw that
  error, revise the terms and propose it again.
- Revised terms get `line_in_use` before `corrections_accepted` or `use_a_draft`. Repeating the same
  terms changes nothing. The history doesn't show `before_corrections`.

### Errors and answers

- A correction can't be edited. Withdraw it and propose another. A withdrawal is final, and the
  correction then counts as not made, even if the client had accepted it.
- The client can change an answer at any time, even after signing, though only its reason while it's
  booked. Any change reopens the conclusion, even one to the reason alone. Repeating an answer
  changes nothing.
- Who may withdraw an error goes by the terms and the other errors at that moment. A refusal only
  says that it would turn the conclusion if there's no other ground.
- The client sees each difference's description and the reason for a withdrawal. They don't see who
  withdrew it, which would hint at the limits.
- Saved data may have one of last year's errors with no asset or liability line. It counts like any
  other.

### Totals and suggestions

- The limits apply to the net, with last year's reversals in it. An error that's over a limit alone
  is flagged, but doesn't decide the conclusion, so large errors that cancel are within limits.
- A ratio is shown to four places, and as null if its denominator isn't positive or it's too large
  to hold. Whether a condition is met never depends on that rounding.
- A refused suggestion has no closest list.
- The suggestion's `afterward` has no `revision` of its own, since none has those figures yet.
- `leave_out` is only read once the caller may see the suggestion, and `bad_request` comes before
  `unknown_difference`. A whole number is just digits, however many, so `-1` and `+1` get
  `bad_request`, and `01` is number 1.

### Drafts

- A draft's refusals come in this order: a line in `balances`, each entry in turn, any unknown
  number, any that isn't accepted, a balance past its limit, and the first gap. That limit applies
  once all of the entries are added, so one may take a line over it if another brings it back.
- A draft's balances have no limit of their own, since a correction can take a line past the limit
  on the terms' balances.
- A draft keeps its `balances` as they were sent, and each entry's `profit` and `assets` as they
  were when it was taken. Its `by` is a name, and its event in the history has just its number.
- Gaps are in the order of their names' bytes, so "Z" comes before "a".
- An audit's first draft is always taken as a new one, even if it books nothing and has no entries.

### Signatures

- If a new release judges a part-signed audit differently, the next signature is refused, as
  `signers_disagree`, until the conclusion is reopened.

### Sizes and quotas

- Amounts are in one currency, to two places. A balance in the terms, a limit or an entry's debits
  can be up to 1,000,000,000,000. A condition's limit has four places, and can be up to 1,000,000.
- An audit can have 500 lines, 20 conditions, 1,000 differences and 200 people, counting those that
  were withdrawn or removed. A correction has 2 to 50 postings, and a formula can add 100 names and
  subtract 100. A name can have 100 bytes, and a description, a reason or a note 4,000.
- An account can make 50,000 changes, and then gets 409. Opening an audit, revising its terms or
  taking a draft counts as 20. Its 100 MB is room for four of the largest audits without their
  drafts. A quota is tested after every other refusal.
- Only kept replies ever give their room back. So an audit whose only partner has used up a quota
  can't be signed or handed over.
- A kept reply counts as its size, a quarter more, and 500 bytes for its key. It stops counting at
  the end of the next day, in UTC.
- A write that changes nothing still uses up its key, so that its retry can't undo a later change.
  So with no room left it gets 409 under a new key, and works without one.
- Removing someone counts as no change, and on a full disk it can use the store's reserve. Adding
  someone counts 1,000 more bytes, which is the room for their removal.
