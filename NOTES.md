# Notes

## Open questions about the spec

1. **May an audit be signed while it's outside its limits?** A client can refuse every correction,
   so yes, but only under the conclusion `outside_limits`, which each signer has to state.
2. **Does "accepts" mean that the correction is booked?** It's taken to. Nothing checks the client's
   books, so the auditors have to before they sign.
3. **Do the limits apply to the net or to the gross?** To the net, with last year's reversals in it,
   since the spec judges "the combined effect". An error that's over a limit alone is flagged, but
   doesn't decide the conclusion.
4. **Which errors "change whether a loan condition is met"?** The widest reading is taken. If
   booking any mix of the errors would change it, every error that moves that condition goes to the
   partner, even one that the client accepted.
5. **What is a ratio whose denominator is zero or negative?** A condition is tested without
   dividing, as numerator against limit × denominator. So debt over negative equity breaks an
   "at most", and a profit with no interest to cover meets an "at least". A loan agreement may say
   otherwise.

## Rules that must always hold

1. Every proposed correction balances to the cent.
2. No error that the client hasn't accepted is left out of the totals, and errors that offset each
   other are shown both separately and combined.
3. An error that changes whether a loan condition is met always reaches the partner.
4. Making the suggested corrections brings the totals within limits.
5. An audit is signed off only by a manager, a partner and an independent reviewer, who are three
   different people and all signed the same figures. It's never signed as within limits when it isn't.
6. A new error after signing reopens the conclusion.
7. Nobody outside an audit sees or changes it, and only the client answers for the client.
