# Audit Differences Sign-Off

An HTTP service for the errors that auditors find in a company's financial statements. The audit
team proposes a correction for each, and the client accepts, disputes or waives it. The service
totals what's left by profit, assets and loan ratios, suggests which corrections would bring that
within limits, and gathers the signatures of a manager, a partner and an independent reviewer.

## Running it

    stet build
    tmp/main

It listens on `HOST` and `PORT` (127.0.0.1 and 8080), and keeps its data in the folder `DATA`
(data/). Set `HOSTS` to its public names, and put it behind a proxy that has TLS.

## An example

This needs curl and python3. Whoever opens an audit is its first partner.

```sh
field() { python3 -c "import json, sys; print(json.load(sys.stdin)['$1'])"; }
join() { curl -s 127.0.0.1:8080/join --json "{\"name\": \"$1\", \"password\": \"a long password\"}" | field token; }
send() { token=$1 path=$2; shift 2; curl -s -w '\n' -H "Authorization: Bearer $token" "127.0.0.1:8080$path" "$@"; }
pat=$(join pat) max=$(join max) rae=$(join rae) cleo=$(join cleo)

audit=/audits/$(send $pat /audits --json '{
  "company": "Acme", "year_end": "2026-12-31",
  "terms": {
    "statements": {
      "lines": {
        "receivables": {"kind": "asset", "balance": 10000},
        "payables": {"kind": "liability", "balance": 6000},
        "reserves": {"kind": "equity", "balance": 3000},
        "sales": {"kind": "income", "balance": 9000},
        "costs": {"kind": "expense", "balance": 8000}
      },
      "retained_earnings": "reserves"
    },
    "limits": {"profit": 100, "assets": 250},
    "conditions": [{
      "name": "gearing", "must_be": "at_most", "limit": 1.55,
      "numerator": {"add": ["total_liabilities"]}, "denominator": {"add": ["total_equity"]}
    }]
  }
}' | field id)
send $pat $audit/team --json '{"name": "max", "role": "manager"}'
send $pat $audit/team --json '{"name": "rae", "role": "reviewer"}'
send $pat $audit/team --json '{"name": "cleo", "role": "client"}'

# This bill is under the limit on profit, but leaving it out hides a breach of the loan's condition.
send $max $audit/differences --json '{"description": "The December power bill is missing", "postings": [
  {"line": "costs", "side": "debit", "amount": 80}, {"line": "payables", "side": "credit", "amount": 80}]}'
send $cleo $audit/differences/1/answer -X PUT --json '{"answer": "waive", "reason": "It is small"}'
send $max $audit/summary      # outside_limits
send $max $audit/suggestion   # accept number 1
send $cleo $audit/differences/1/answer -X PUT --json '{"answer": "accept"}'

send $pat $audit/sign-off     # revision 4, with number 1 referred to the partner
send $pat $audit/reviews --json '{"revision": 4, "differences": [1], "note": "The bank has been told"}'
for signer in $max $pat $rae; do
  send $signer $audit/signatures --json '{"revision": 4, "conclusion": "within_limits"}'
done
send $rae $audit/sign-off     # the conclusion is within_limits
```

## The API

The roles on an audit are `auditor`, `manager`, `partner`, `reviewer` (the independent one) and
`client`. Below, "the team" is the first three, and `…` is `/audits/:id`.

| Route | Who | Body |
|-|-|-|
| `POST /join`, `POST /login` | anyone | `name`, `password`. The reply has a bearer `token`, which `POST /logout` ends |
| `POST /audits` | any account | `company`, `year_end`, `terms` |
| `GET /audits`, `GET …`, `GET …/team` | everyone on it | |
| `PUT …/terms` | partner | `statements`, `limits`, `conditions` |
| `POST …/team`, `DELETE …/team/:member_id` | partner | To add someone, their `name` and `role` |
| `POST …/differences` | the team | `description`, `postings`, and optionally `year` (`this` or `last`) |
| `GET …/differences`, `GET …/differences/:number` | everyone on it | |
| `PUT …/differences/:number/answer` | client | `answer` (`accept`, `dispute` or `waive`), and optionally `reason` |
| `POST …/differences/:number/withdrawal` | the team | `reason` |
| `GET …/summary`, `…/suggestion`, `…/sign-off`, `…/history` | all but the client | |
| `POST …/reviews` | partner | `revision`, `differences`, and optionally `note` |
| `POST …/signatures` | manager, then partner, then reviewer | `revision`, `conclusion` (`within_limits` or `outside_limits`) |

A refusal is `{"error": code, "message": text}`. A write can be retried safely under an
`Idempotency-Key` header. Audits, differences and history come in pages, so pass a page's `next` as
`?from=`.

- **Statements** are the draft, before any correction, and have to balance as a trial balance does.
  A line's kind is `asset`, `liability`, `equity`, `income` or `expense`.
- **A loan condition** is `at_least` or `at_most` a limit. Its numerator and denominator each `add`
  and `subtract` lines, or the totals `profit`, `total_assets`, `total_liabilities` and
  `total_equity`, which includes this year's profit.
- **For last year's error,** send the correction that wasn't made then, with `"year": "last"`. The
  service works out this year's, which moves the income or expense back to retained earnings. An
  old error that's still on the balance sheet hasn't reversed, so propose that as this year's,
  against retained earnings.
- **The summary's amounts** are what correcting would add, so an overstated profit is negative. It
  has each error, the increases, the decreases, each year's part and the net. Each ratio is shown as
  in the `draft`, as it will be `reported` with the accepted corrections, and fully `corrected`.
- **The totals are within limits** if the net profit and the net assets are each no further from
  zero than their limit, and every condition is met, or broken, both as reported and as corrected.
- **The revision** goes up with each new error, changed answer, withdrawal or change of terms. That
  clears the reviews and signatures, which stay in the history.

## What's proved, and what's tested

Proved:
- Every correction's debits equal its credits to the cent.
- Given what each correction does to each figure, the net totals count every error that hasn't been
  accepted or withdrawn, the increases and decreases add up to the net and hide none of them, and
  the conclusion follows the rule above.
- Given the same, if any two mixes of corrections differ on whether a loan condition is met, every
  error that moves that condition is referred to the partner.
- Given the errors and their effects, a signature is refused unless it's for the current revision,
  the client has answered everything, and its conclusion is the one that the totals give. A partner's
  is refused until they've reviewed each referral.
- An audit has a conclusion only once three different accounts have signed, as manager, partner and
  reviewer. Each signs as themselves, and nobody ever has two roles on one audit.
- No route adds or changes an error, or changes the terms, without clearing the reviews and
  signatures.
- Only the team proposes or withdraws, only the client answers, and only a partner changes the people
  or the terms. No correction's postings, and nothing in the history, are ever changed or removed.

Checked on every call: accepting the suggested corrections brings the totals within limits.

Only tested:
- Working out what a correction does to profit, assets and the ratios, and last year's reversal.
  Conclusions, referrals and suggestions are compared with a plain model that books every mix.
- That a suggestion is the shortest possible. With over 16 uncorrected errors the search may stop
  early, and `is_fewest` is then false.
- That the routes pass all of an audit's stored errors to those rules, and send the right replies.
- That outsiders see nothing, that the client doesn't see the limits or the team's pages, and that
  only a partner reviews, or withdraws a referred error.
- Crashes, disk faults, requests that race, and the largest audit.
