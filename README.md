# Audit Differences Sign-Off

This is an HTTP service for the errors that auditors find in a company's financial statements. The
audit team proposes a correction for each, and the client accepts, disputes or waives it. The
service totals what's left by profit, assets and loan ratios, suggests which corrections would bring
that within limits, and gathers the signatures of a manager, a partner and an independent reviewer.

## The words that it uses

- An **error** is a mistake in the statements, and its **correction** is the entry of debits and
  credits that would put it right. A **difference** is the service's numbered record of one error,
  with its correction and the client's answer. An error is **uncorrected** until the client accepts
  the correction or the team withdraws it.
- An audit's **terms** are what its errors are judged against: the **statements** before any
  correction, the **limits** on profit and assets, and the **conditions** of the company's loans.
  The client is never shown the limits.
- An error is **referred** to the partner if some mix of the corrections would change whether a loan
  condition is met, and this error moves that condition. That's so even if the client has accepted
  it. A partner has to review each referred error before they sign.
- A **draft** is a later version of the statements that the client sends, and a correction is
  **booked** while the latest draft includes it.
- The **conclusion** is `within_limits` or `outside_limits`, and it's what the signers state.

## Running it

    stet build
    tmp/main

It listens on `HOST` and `PORT` (127.0.0.1 and 8080), and keeps its data in the folder `DATA`
(data/). Set `HOSTS` to its public names, and put it behind a proxy that has TLS.

Set `JOIN_CODE` on any server that strangers can reach, or they can sign up and fill it. If it isn't
empty, `POST /join` needs exactly that text in a `Join-Code` header, and otherwise gets 403
`not_invited`. Nothing limits guesses, so make it long and random. Logging in doesn't need it.

## An example

This takes one error from its proposal to a signed conclusion. Start a server with no data and no
join code, and run this in another terminal. It needs curl 7.82 or later, and python3.

```sh
field() { python3 -c "import json, sys; print(json.load(sys.stdin)['$1'])"; }
join() { curl -s 127.0.0.1:8080/join --json "{\"name\": \"$1\", \"password\": \"a long password\"}" | field token; }
send() { token=$1 path=$2; shift 2; curl -s -w '\n' -H "Authorization: Bearer $token" "127.0.0.1:8080$path" "$@"; }
pat=$(join pat) max=$(join max) rae=$(join rae) cleo=$(join cleo)

audit=/audits/$(send $pat /audits --json '{
  "company": "Acme", "year_end": "2026-12-31",
  "terms": {
    "statements": {
      "lines": {
        "receivables": {"kind": "asset", "balance": 10000},
        "payables": {"kind": "liability", "balance": 6000},
        "reserves": {"kind": "equity", "balance": 3000},
        "sales": {"kind": "income", "balance": 9000},
        "costs": {"kind": "expense", "balance": 8000}
      },
      "retained_earnings": "reserves"
    },
    "limits": {"profit": 100, "assets": 250},
    "conditions": [{
      "name": "gearing", "must_be": "at_most", "limit": 1.55,
      "numerator": {"add": ["total_liabilities"]}, "denominator": {"add": ["total_equity"]}
    }]
  }
}' | field id)
send $pat $audit/team --json '{"name": "max", "role": "manager"}'
send $pat $audit/team --json '{"name": "rae", "role": "reviewer"}'
send $pat $audit/team --json '{"name": "cleo", "role": "client"}'

# This bill is under the limit on profit, but leaving it out hides a breach of the loan's condition.
send $max $audit/differences --json '{"description": "The December power bill is missing", "postings": [
  {"line": "costs", "side": "debit", "amount": 80}, {"line": "payables", "side": "credit", "amount": 80}]}'
send $cleo $audit/differences/1/answer -X PUT --json '{"answer": "waive", "reason": "It is small"}'
send $max $audit/summary      # outside_limits
send $max $audit/suggestion   # accept number 1
send $cleo $audit/differences/1/answer -X PUT --json '{"answer": "accept"}'

send $pat $audit/sign-off     # revision 4, with number 1 referred to the partner
send $pat $audit/reviews --json '{"revision": 4, "differences": [1], "note": "The bank has been told"}'
for signer in $max $pat $rae; do
  send $signer $audit/signatures --json '{"revision": 4, "conclusion": "within_limits"}'
done
send $rae $audit/sign-off     # the conclusion is within_limits
```

## The API

The roles on an audit are `auditor`, `manager`, `partner`, `reviewer` (the independent one) and
`client`. Below, "the team" is the first three, and `…` is `/audits/:id`.

A refusal is `{"error": code, "message": text}`. A write can be retried safely under an
`Idempotency-Key` header. An unknown query parameter is ignored.

Audits, differences, drafts and history come in pages, each with its `items` and a `next`. Pass
`next` as `?from=` to get the page after, until it's null. A page has up to 50 items, or as many as
`?limit=` says, which can be from 1 to 200.

### 1. Opening an audit

| Route | Who | Body |
|-|-|-|
| `POST /join`, `POST /login` | anyone | `name`, `password`. The reply has a bearer `token` |
| `POST /audits` | any account | `company`, `year_end`, `terms` |
| `POST …/team`, `DELETE …/team/:member_id` | partner | To add someone, their `name` and `role` |
| `GET /audits`, `GET …`, `GET …/team` | everyone on it | |
| `PUT …/terms` | partner | `statements`, `limits`, `conditions`, and optionally `before_corrections` |

Whoever opens an audit is its first partner, and adds the others by name.

- **Statements** are before any correction, and have to balance as a trial balance does. A line's
  kind is `asset`, `liability`, `equity`, `income` or `expense`.
- **A loan condition** is `at_least` or `at_most` a limit. Its numerator and denominator each `add`
  and `subtract` lines, or the totals `profit`, `total_assets`, `total_liabilities` and
  `total_equity`, which includes this year's profit. Terms that have an unknown name in a condition
  get `bad_request` with the first such condition and that name.
- **A condition is tested without dividing,** as numerator against limit × denominator, even if the
  denominator is zero. That differs from the ratio when the denominator is negative, so a loss of 10
  on equity of -200 meets "a return of at least 0.1". To require that a denominator isn't negative,
  add a second condition with it as the numerator and a limit of 0:

  ```json
  {"name": "equity isn't negative", "must_be": "at_least", "limit": 0,
   "numerator": {"add": ["total_equity"]}, "denominator": {"add": ["total_assets"]}}
  ```
- **Revised statements** have to leave out the accepted corrections, or the ratios count them twice.
  So while any is accepted, terms that change a balance get 409 `corrections_accepted`, unless the
  body has `"before_corrections": true`. A missing line counts as 0. That's the partner's word for
  one request, and nothing checks it. Nor can anything tell that balances already include a
  correction which is accepted later. Once an audit has a draft, terms that change a balance get 409
  `use_a_draft` instead, whatever is accepted and whatever the body says.

### 2. Proposing, answering and withdrawing corrections

| Route | Who | Body |
|-|-|-|
| `POST …/differences` | the team | `description`, `postings`, and optionally `year` (`this` or `last`) |
| `GET …/differences`, `GET …/differences/:number` | everyone on it | |
| `PUT …/differences/:number/answer` | client | `answer` (`accept`, `dispute` or `waive`), and optionally `reason` |
| `POST …/differences/:number/withdrawal` | the team | `reason` |

A correction's debits have to equal its credits to the cent. A client who disputes a difference
denies that it's an error, and one who waives it agrees but won't correct it. The team withdraws one
that turns out not to be an error.

- **For last year's error,** send the correction that wasn't made then, with `"year": "last"`. The
  service works out this year's, which moves the income or expense back to retained earnings. An
  old error that's still on the balance sheet hasn't reversed, so propose that as this year's,
  against retained earnings. Last year's error needs both an income or expense line and an asset or
  liability line, or it gets 400 `no_reversal`. Beyond that test, the team's word is taken that it
  has reversed.
- **Only a partner withdraws** an error that's referred, that the client has answered, or that's
  over a limit alone. The rest of the team get 403 `wrong_role`, which says why.
- **Only a partner makes a withdrawal that turns the conclusion** from `outside_limits` to
  `within_limits`, and the rest of the team get the same refusal. Each withdrawal is judged alone,
  at that moment. So an auditor can still withdraw all but the deciding one of many small errors, or
  every one while another error offsets them. Read the summary's `withdrawn` before you sign.

### 3. Totaling what's left

| Route | Who | Reply |
|-|-|-|
| `GET …/summary` | all but the client | The totals of the uncorrected errors, and the `conclusion` |
| `GET …/suggestion` | all but the client | The corrections to `accept`, and the summary `afterward` |

- **The totals are within limits** if the net profit and the net assets are each no further from
  zero than their limit, and every condition is met, or broken, both as reported and as corrected.
- **An error between equity and liabilities meets no limit,** however large it is, unless a loan
  condition catches it. It adds nothing to profit or to assets.
- **The summary's amounts** are what correcting would add, so an overstated profit is negative. It
  has each error, the increases, the decreases, each year's part and the net. Each ratio is shown as
  it will be `reported` with the accepted corrections, and fully `corrected`. The field `draft` has
  it as in the terms, with no corrections, and isn't about the client's drafts.
- **The summary's `withdrawn`** lists every withdrawn error in number order, with its `number`,
  `description`, `year`, `reason`, and the `profit` and `assets` that correcting it would have
  added. They're in no total.
- **A suggestion** lists corrections that would bring the totals within limits. `is_fewest` is false
  if there were too many errors to rule out a shorter list.
- **A suggestion can leave out errors** that the client won't correct, as in
  `…/suggestion?leave_out=1,4`, in any order. `accept` and `is_fewest` then go by the other
  uncorrected errors, and those left out still count in `afterward`. Naming one that's accepted or
  withdrawn has no effect, and nothing is remembered. A number that the audit doesn't have gets 400
  `unknown_difference`, and anything but whole numbers with commas between them gets `bad_request`.
  A misspelled `leave_out` leaves nothing out.
- **If the other errors can't bring the totals within limits,** the suggestion gets 409
  `no_suggestion`. With over 16 of them, the search may stop before it has found a list or ruled
  them all out. That's 409 `search_stopped`, and a list may still exist. Either way, leave fewer
  out, though a search that stopped can also succeed with more left out.

### 4. Tying out the client's drafts

| Route | Who | Body |
|-|-|-|
| `POST …/drafts/check` | all but the client | `balances`, and optionally `booked` and `entries` |
| `POST …/drafts` | partner | The same |
| `GET …/drafts` | all but the client | |

An audit needn't have a draft, and an accepted correction counts as made whether or not it's booked.
With no draft, nothing checks the client's books, so the auditors have to before they sign.

- **A draft** has `balances`, such as `{"sales": 9100, …}`. A missing line counts as 0, and a new
  one has to be added to the terms first, at 0. `booked` has the numbers of all the corrections in
  it, also those in earlier drafts, and by default is every accepted one. `entries` has up to 50 of
  the client's own since the last draft, each with a `description` and `postings` as a correction
  has. It **ties** if every line equals the terms' balance plus those entries and corrections, with
  last year's errors as their reversals.
- **Checking a draft** changes nothing. The reply has `ties`, the `gaps` in name order, each with
  its `line`, `expected` and `found`, and `conditions_turned`, the loan conditions that the entries
  change between met and broken, as reported or as corrected. It's refused as `unknown_line`,
  `unknown_difference`, `not_accepted`, or `too_large` if the entries take a balance past its limit.
  A refusal names the first new line in `balances`, in name order, or the entry, such as
  `entries[2]`, counting from 0.
- **Taking a draft in** has the same refusals, and then 409 `does_not_tie`, which names the first
  gap's line. Its entries are added to the terms' statements, which stay before corrections. The
  reply has its `number`, `by`, `at`, `balances`, `booked`, `conditions_turned` and `entries`, each
  with what it adds to `profit` and `assets`. One that ties, with no entries and the latest draft's
  `booked`, changes nothing and gets 200 with that draft.
- **Nothing can tell whether a client's own entry repeats or undoes a correction.** Listing it is
  the partner's word that it does neither, so read the entries before you take a draft in.
- **A difference's `is_booked`** is true while the latest draft includes it. It's still `accepted`,
  in the totals and the referrals too, and a withdrawal or any other answer gets 409 `booked`.

### 5. Reviewing and signing

| Route | Who | Body |
|-|-|-|
| `GET …/sign-off`, `GET …/history` | all but the client | |
| `POST …/reviews` | partner | `revision`, `differences`, and optionally `note` |
| `POST …/signatures` | manager, then partner, then reviewer | `revision`, `conclusion` |

The sign-off shows the `revision`, the `unanswered` errors, the `referrals`, the `signatures` and
the `next_signer`. Its `conclusion` is null until all three have signed. The history says who did
what, and when.

- **Nobody signs until every error is answered or withdrawn.** Each signer states the conclusion
  that the totals give, so an audit that's outside its limits is signed as `outside_limits`.
- **The sign-off's `not_booked`** lists the accepted corrections that aren't booked. Once an audit
  has a draft, a signature gets 409 `not_booked` while there are any.
- **The revision** goes up with each new error, changed answer, withdrawal, draft or change of
  terms. That clears the reviews and signatures, which stay in the history. The summary and the
  suggestion each have the `revision` that their figures belong to, so sign for the one that you
  read.

### Accounts and quotas

| Route | Who | Body |
|-|-|-|
| `POST /logout` | any account | None. It ends the token that it's sent with |
| `POST /password` | any account | `old_password`, `new_password`. The reply has a new `token` |

- **Changing a password** ends all of the account's earlier tokens, and changes no audit. A wrong
  old password gets 403 `bad_password`, and a new one that sign-up would refuse gets 400. It needs
  no join code, and works when a quota is used up. If the reply is lost, log in with the new
  password. There's no reset for a forgotten one.
- **An account's name** can't have `@` in it, since nothing checks that an address is really
  someone's. Joining with one gets 400 `bad_request`. An account that's already named by an address
  still works, but a partner who adds it gets 400, so its owner has to join under another name.
- **Two accounts' names can look alike,** as when one has a Cyrillic letter. A partner adds people
  by name, and the history shows only names.
- **An account can store 100 MB,** and then gets 409 "you've stored too much". That includes the
  reply to each write that has an `Idempotency-Key`, which is kept for a day and counts for up to
  two. A retry of a write that was done is never refused for the quota. Sizes are estimates, so
  allow a margin of a quarter: the fullest accounts that we could make took about 120 MB of memory.
  The store's files also hold old versions of rows until it rewrites them, so they can be larger.
- **A change that would pass a limit on size is refused,** and NOTES.md lists those limits. A
  refused error reopens nothing, so a signed audit that already has 1,000 differences stays signed
  when another is found.

## What's proved, and what's tested

`stet prove --thorough` checks the proofs, and `stet test --thorough --scripts` runs the tests.

What's proved about the figures holds for any company, and what's proved about saved data holds for
every route. The proofs don't cover reading a request or writing its reply, which are only tested.
They don't rule out a panic, which fails the request and saves nothing. They take the store's word
for what it saves, and sign-in's for who is calling. They judge each change, and don't look again at
rows that an earlier release saved. Where a rule is checked on every call, the call fails if the
check does.

### Figures and referrals

These proofs compare the code with src/books.stet, which books each posting to its line and adds the
lines up. They test a loan condition as the service does, without dividing, so with a negative
denominator "met" may not be what the loan means by it.

Proved:
- Every correction's debits equal its credits to the cent.
- What each correction does to profit, assets and each loan ratio is what booking it would do.
- Last year's reversal takes that error out of this year's income and expenses in full, moves it to
  retained earnings, and changes no other line.
- The net totals count every error that hasn't been accepted or withdrawn. The increases, the
  decreases and each year's part have all of their own errors in full, and no others.
- The totals are within limits just when the statements with the accepted corrections, and the fully
  corrected ones, are no further apart than the limits and agree on every loan condition.
- If any two mixes of corrections differ on whether a loan condition is met, every error that moves
  that condition is referred to the partner, unless it's withdrawn. No other error is, and each
  referral names just those conditions.

Only tested:
- The routes pass on what was sent, such as the postings, an answer, a revision or
  `before_corrections`, and put the right figures in their replies. Generated companies go through
  the server to sign-off, and are compared with a plain model that books every mix.
- The summary and the suggestion give the revision of their own figures.

### Terms

Proved:
- Only a partner changes the terms.
- Revised terms keep each line that a difference uses, and its kind. They can't change how one of
  last year's errors reverses, unless it was withdrawn.
- While a correction is accepted, a balance only changes if that same change records the partner's
  word that the new ones are before corrections, or takes in a draft.

Only tested:
- Unbalanced statements and unknown names are refused, and a refusal names the right condition.
- The lines' kinds in old and revised terms are compared rightly. The route shares that comparison
  with its rule.

### Differences and withdrawals

Proved:
- Only the team proposes or withdraws, and only the client answers.
- Only a difference's status and reason ever change, and not once it's withdrawn. An answer is never
  set back to open.
- One of last year's errors is only added if it has both an income or expense line and an asset or
  liability line. It's stored with its reversal as the correction.
- Only a partner withdraws an error that's referred, answered or over a limit alone.
- A withdrawal by anyone but a partner never takes the stored totals from outside their limits to
  within them.
- The function that builds the summary lists each withdrawn error that it's given, by its number and
  with its own amounts, and no other.

Only tested:
- The rest of the team can make every other minor withdrawal.
- The rest of each entry in the summary's `withdrawn` is right.

### Suggestions

Proved:
- The function that makes a suggestion never asks for an error that it's told to leave out. That
  error keeps its status and its amounts once the list is accepted.

Checked on every call:
- Accepting the suggested corrections brings the totals within limits.
- A suggestion only gets `no_suggestion` or `search_stopped` if an uncorrected error is left out.

Only tested:
- A suggestion is always found if nothing is left out, `no_suggestion` means that there's none, and
  a list is the shortest possible. With over 16 errors to choose from the search may stop early, and
  then `is_fewest` is false or the request gets `search_stopped`.
- `leave_out` is read rightly, and the reply's `afterward` has the errors that were left out.

### Drafts

Proved:
- Only a partner adds a draft, in their own name. That reopens the conclusion, and no draft is ever
  changed or removed.
- A draft is only added if its booked corrections are accepted, and it ties: each line is the terms'
  balance, plus the client's entries, plus each of those corrections once.
- Taking a draft in adds just the client's entries to the terms' balances, so booking a correction
  doesn't count it twice. Nothing checks that those entries don't repeat or undo a correction.
- Once an audit has a draft, only a later one changes a balance, and a booked correction stays
  accepted. So the latest draft's balances always tie, though a line's kind may have changed since.
- The function that finds a draft's gaps lists just the lines that differ from the statements and
  corrections that it's given, each with the right amounts. Checking a draft saves nothing.

Only tested:
- A draft that ties is taken, books the corrections that were listed, and leaves the limits and the
  conditions alone. Generated companies' drafts are compared with the plain model.
- Its refusals and gaps come in the right order, and a refusal names the right line or entry.
- Its `conditions_turned` is right, and so is when it counts as a repeat.

### Reviews and signatures

Proved:
- Nobody signs until every error is answered or withdrawn, and then only for the conclusion that the
  stored errors and terms give. A partner also has to have reviewed each referral themselves.
- Once an audit has a draft, nobody signs until the latest one books every accepted correction.
- An audit has a conclusion only once three different accounts have signed for that same one, as
  manager, partner and reviewer. Each signs as themselves.
- A new or changed error, or a change of terms, raises the revision and clears the reviews and
  signatures. They're never cleared within a revision, and the revision never goes down.
- Only a partner reviews, in their own name, and only until a partner has signed.
- The functions that review and sign refuse only for the reasons that their claims list, such as a
  stale revision. Otherwise they record what they're given.

### Access and history

Proved:
- Only a partner changes the people on an audit, and nobody ever has two roles on one.
- Every change to an audit adds an event to its history, in the name of whoever made it, who has to
  be on the audit. No event is changed or removed.
- The client's view of an audit is the same whatever its limits are, and so is the refusal that they
  get for its full terms or its totals. They're refused its sign-off, its drafts and its events too.
  This stops at the functions in src/access.stet that the routes read through.

Only tested:
- Outsiders see nothing, and an event says rightly what was done.
- No whole reply to the client, refusals included, depends on the limits. The test plays one audit
  under two sets of limits, and doesn't compare how long a reply takes.

### Accounts, quotas and faults

Proved:
- `POST /join` only makes an account once the request has passed the test of the join code, and no
  other route calls the library's sign-up.

Checked on every call:
- An account's changes, and the estimated size of its rows and kept replies, stay within its quotas.
  A removal is let through, since its room was counted when that person was added.

Only tested:
- The test of the join code takes just the right one. The code is never logged, saved or sent back.
- Any name that can join can be added to an audit.
- A new password ends the account's earlier tokens, even if a login races with it.
- A full account can't make the store grow by any route, with keys or without, and a reply counts
  for as long as it's kept. The margin on 100 MB was measured by hand.
- Someone can still be removed, and a password changed, once a quota or the server's memory is used
  up.
- The service copes with crashes, disk faults, requests that race, and the largest audit and
  amounts.
