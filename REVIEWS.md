# Reviews

## 2027-01-09, at 1410fb6: no bug found

### What was tried, on the built server

- 300 random audits against a separate model that books every mix: last year's errors, answers,
  withdrawals, drafts, signatures, referrals, and 6,600 suggestions with `leave_out`. All agreed.
- Over 1,000 audits of 18 to 100 errors, many with ties or built from a known answer. A list that
  the plain suggestion gave was never lost by leaving out errors that weren't in it.
- Odd `leave_out` values, amounts, names, repeated and misspelled JSON fields, and page cursors.
- A stranger and the client on the audit's routes, wrong join codes, a retry under one key, and
  signatures racing a new error, an answer and a draft.
- A restart after `kill -9`, which lost nothing. A second server on the same data, and a damaged
  data file, both refuse to start. With the file cut short, the server logs a torn line and starts
  with what's left.
- The largest audit: 500 lines, 20 conditions and 1,000 errors of 50 postings. The summary took
  0.15 s, and a suggestion up to 0.32 s.

### For the owner to decide

None of these breaks a written rule, and README.md or NOTES.md names all but the last two. Each was
seen, and could hurt a user. The terms are those of README.md's example. "A false sale" debits sales
and credits receivables, and "a missed cost" debits costs and credits payables.

1. **A client's own entry can undo a correction.** A false sale of 500 is accepted. A draft has the
   original balances, and an entry that debits receivables and credits sales by 500. It ties, the
   correction shows as booked, and all three sign `within_limits` with a net of 0, though profit is
   still overstated by five times its limit. Should an entry that mirrors a correction be flagged?
2. **With no draft, nothing checks that a correction was made.** The same accepted 500 is signed
   `within_limits`, while the sign-off lists it as `not_booked`.
3. **An auditor alone can withdraw many small errors.** With no loan condition, ten unanswered false
   sales of 90 are `outside_limits`, at -900. An auditor withdraws all ten, and the audit is signed
   with no review. They do show under `withdrawn`. Should a withdrawal that turns the conclusion
   need a partner?
4. **A full audit stays signed when another error is found.** With 1,000 differences and three
   signatures, a false sale of 5,000 gets 409 `too_many`, and the conclusion is still
   `within_limits`. SPEC.md says that a new error reopens it.
5. **A loss can meet a condition on returns.** A loss of 10 on equity of -200 meets "profit over
   equity of at least 0.1". The ratio shows as null, and `is_met` as true.
6. **`search_stopped` can hide a list, in an audit of 25 errors.** With no loan condition, number 1
   is a missed sale of 1,654,300, and number 2 an overstated cost of 2,335,800. Then come:
   - 3 to 6, false sales of 135,200, 395,800, 865,400 and 257,900, which offset number 1;
   - 7 to 10, missed costs of 784,400, 889,200, 100,100 and 562,100, which offset number 2;
   - 11 to 25, missed costs (c) and false sales (s): c 68,900, c 688,900, s 8,200, c 316,600,
     c 832,200, c 582,000, c 368,700, c 364,200, s 332,000, s 952,700, c 271,500, c 68,100,
     s 122,900, c 450,900 and s 431,300.

   `leave_out=1,2` gets `search_stopped`, but leaving out 1 to 10 gets the list 11 to 25. So leaving
   out *more* can help, where README.md advises fewer. In audits built like this one, it only
   happened with errors thousands of times the limit.
7. **A list can be twice as long as it need be.** One random audit of 60 errors was asked for 25
   corrections, and for 12 once some that weren't in the list were left out. `is_fewest` was false.
8. **A misspelled `leave_out` is ignored.** With false sales of 95, 50 and 40, `?leave-out=1` and
   `?leave_out[]=1` both get 200 and ask for number 1. A misspelled field in a body is refused.
9. **Names can look alike.** `раt`, with two Cyrillic letters, can join beside `pat`. A partner adds
   people by name, and the history shows only names.

## 2027-01-09, at f0f5c13: two bugs found

This one looked where the review above didn't. The terms and the team are those of README.md's
example.

### Bugs, worst first

1. **An account that's named by an email address can never be added to an audit.**
   - **Input.** `POST /join` with `{"name": "cleo@acme.com", "password": "a long password"}`. Then
     pat sends `POST …/team` with `{"name": "cleo@acme.com", "role": "client"}`.
   - **Right answer.** 201, since NOTES.md says "A partner can add any account by name". If such
     names aren't wanted, it's the sign-up that should be refused.
   - **What it did.** The sign-up gets 200, and the account can log in and open its own audits. But
     pat gets 400 `bad_request`, "name: isn't the name of an account", which is false. Its id
     doesn't work either, and accounts can't be renamed. So a client or a reviewer who signs up that
     way can't answer or sign, and nothing tells them why. `max@firm.com`, `Dana.Lee@acme.com` and
     `a@b` did the same. `O'Brien`, `J. Smith` and `李明` were added.
2. **One account can store far more than its 100 MB, and stop everyone's changes on a small
   server.**
   - **Input.** Start it with `STET_MEMORY=256M`, and sign an audit `within_limits`. A stranger, eve,
     joins, opens an audit of her own, and takes in a draft with the terms' balances and two entries.
     Each debits and credits sales by 1, and is described by 4,000 U+0001 characters. She sends
     `POST …/drafts` with just those balances 5,000 times, each with a new `Idempotency-Key`. Then
     she sends `POST /audits` 700 times, with 490 more asset lines, at 0 and with 100-byte names,
     and pauses 0.1 s after each refusal. Max then proposes a false sale of 5,000 on the first audit.
   - **Right answer.** Eve gets 409 once she has stored 100 MB, as NOTES.md says. Max gets 201, and
     the conclusion reopens. src/main.stet lists "One account fills the server" as something that
     must never happen.
   - **What it did.** Eve never got 409. All 5,000 repeats got 200, and added about 100 MB between
     them. She then opened 367 audits, and got 507. Max got 507, and his audit stayed signed
     `within_limits`. It was the same a minute later, and after a restart. Without the keys, eve
     gets 409 after 567 audits, and max gets 201.
   - **On larger servers,** the repeats stop growing at about half of the memory. With 4G, 45,000 of
     them took 2 GB of memory and of disk in 44 s, which a restart kept. With 512M, repeating a
     client's answer under new keys took 250 MB. Others' changes were refused with 384M, but not
     with 512M or 4G. It takes an account, so a join code keeps strangers from it.

### What else was tried, on the built server

- Data saved by the releases at 1fcd1f0 and d541392, opened after `kill -9`. Every figure, event
  and signature was kept, and signing and drafts went on from there. The old releases then refuse
  the data.
- Paging through 300 audits, differences and events, with seats removed and another audit's cursor.
- Two partners removing each other, a draft racing an answer and a withdrawal, and eight requests
  at once under one key. A key used by another account, or after a removal, gave nothing away.
- Writes failing at a limit on file size, a data folder reached through a link, and one replaced
  while in use. The writes that couldn't be saved got 507 or 503, and the rest were kept.
- Repeated lines in terms and balances, misspelled fields in terms, odd dates, numbers and paths,
  the largest balances in a draft, and 4 MB drafts.
- The largest audit, with half of its errors last year's and with extreme loan limits. It was signed
  while 32 callers asked for summaries and suggestions, and again after 100 partners had reviewed
  all of it. A suggestion took up to 1.3 s alone, and 18 s in that crowd. Nothing panicked.

### For the owner to decide

These follow on from the nine above. None breaks a written rule, and README.md or NOTES.md names all
but the last two. Each was seen.

10. **Balances can include a correction before it's accepted.** A missed cost of 40 is proposed, a
    partner revises the terms to balances that have it, and the client then accepts. It counts
    twice, with no warning. Gearing is 1.5253 and met, but shows as 1.551 and broken.
11. **Large disputed errors that cancel need no review.** With no loan condition, a false sale and
    a missed sale of 5,000 each, both disputed, are signed `within_limits` with no referral.
12. **The client can undo a finished sign-off.** Changing only the reason for a waiver cleared all
    three signatures. Should a signed audit be closed to the client?
13. **One person can give all three signatures,** by joining as `pat2` and `pat3` too.
14. **A wrong role can't be put right.** A client who is added as `auditor` by mistake, and removed,
    gets 409 `role_is_fixed` as `client`. They need a new account.
15. **A partner who has used up a quota strands their audits.** After opening 2,499, the only
    partner could neither sign nor add another partner.
16. **A join code can be guessed fast.** 5,000 wrong ones took 1.5 s, and the right one then worked.
17. **An error between equity and liabilities meets no limit.** With no loan condition, a disputed
    debit to reserves and credit to payables of 2,500 is most of the company's equity of 4,000. It
    shows as 0 in profit and assets, isn't flagged, and is signed `within_limits`. SPEC.md asks only
    for those totals. Should liabilities have a limit too?
18. **A password can't be changed or reset.** No route does it, so whoever learns a partner's can
    go on signing as them until another partner removes them from each audit.
