# Reviews

## 2027-01-09, at 1410fb6: no bug found

### What was tried, on the built server

- 300 random audits against a separate model that books every mix: last year's errors, answers,
  withdrawals, drafts, signatures, referrals, and 6,600 suggestions with `leave_out`. All agreed.
- Over 1,000 audits of 18 to 100 errors, many with ties or built from a known answer. A list that
  the plain suggestion gave was never lost by leaving out errors that weren't in it.
- Odd `leave_out` values, amounts, names, repeated and misspelled JSON fields, and page cursors.
- A stranger and the client on the audit's routes, wrong join codes, a retry under one key, and
  signatures racing a new error, an answer and a draft.
- A restart after `kill -9`, which lost nothing. A second server on the same data, and a damaged
  data file, both refuse to start. With the file cut short, the server logs a torn line and starts
  with what's left.
- The largest audit: 500 lines, 20 conditions and 1,000 errors of 50 postings. The summary took
  0.15 s, and a suggestion up to 0.32 s.

### For the owner to decide

None of these breaks a written rule, and README.md or NOTES.md names all but the last two. Each was
seen, and could hurt a user. The terms are those of README.md's example. "A false sale" debits sales
and credits receivables, and "a missed cost" debits costs and credits payables.

1. **A client's own entry can undo a correction.** A false sale of 500 is accepted. A draft has the
   original balances, and an entry that debits receivables and credits sales by 500. It ties, the
   correction shows as booked, and all three sign `within_limits` with a net of 0, though profit is
   still overstated by five times its limit. Should an entry that mirrors a correction be flagged?
2. **With no draft, nothing checks that a correction was made.** The same accepted 500 is signed
   `within_limits`, while the sign-off lists it as `not_booked`.
3. **An auditor alone can withdraw many small errors.** With no loan condition, ten unanswered false
   sales of 90 are `outside_limits`, at -900. An auditor withdraws all ten, and the audit is signed
   with no review. They do show under `withdrawn`. Should a withdrawal that turns the conclusion
   need a partner?
4. **A full audit stays signed when another error is found.** With 1,000 differences and three
   signatures, a false sale of 5,000 gets 409 `too_many`, and the conclusion is still
   `within_limits`. SPEC.md says that a new error reopens it.
5. **A loss can meet a condition on returns.** A loss of 10 on equity of -200 meets "profit over
   equity of at least 0.1". The ratio shows as null, and `is_met` as true.
6. **`search_stopped` can hide a list, in an audit of 25 errors.** With no loan condition, number 1
   is a missed sale of 1,654,300, and number 2 an overstated cost of 2,335,800. Then come:
   - 3 to 6, false sales of 135,200, 395,800, 865,400 and 257,900, which offset number 1;
   - 7 to 10, missed costs of 784,400, 889,200, 100,100 and 562,100, which offset number 2;
   - 11 to 25, missed costs (c) and false sales (s): c 68,900, c 688,900, s 8,200, c 316,600,
     c 832,200, c 582,000, c 368,700, c 364,200, s 332,000, s 952,700, c 271,500, c 68,100,
     s 122,900, c 450,900 and s 431,300.

   `leave_out=1,2` gets `search_stopped`, but leaving out 1 to 10 gets the list 11 to 25. So leaving
   out *more* can help, where README.md advises fewer. In audits built like this one, it only
   happened with errors thousands of times the limit.
7. **A list can be twice as long as it need be.** One random audit of 60 errors was asked for 25
   corrections, and for 12 once some that weren't in the list were left out. `is_fewest` was false.
8. **A misspelled `leave_out` is ignored.** With false sales of 95, 50 and 40, `?leave-out=1` and
   `?leave_out[]=1` both get 200 and ask for number 1. A misspelled field in a body is refused.
9. **Names can look alike.** `раt`, with two Cyrillic letters, can join beside `pat`. A partner adds
   people by name, and the history shows only names.
