// The rules about reviews, signatures and the revision.
part of state

fn keep_sign_off_rules(before: State, after: State, edit tx: Tx) {
  State { sign_offs, .. } = after

  own_signatures = sign_offs.all_changes(before.sign_offs, (id, was, now) => {
    sign_off = contents(now) else return false
    newest = sign_off.signatures.last() else return true
    earlier = contents(was) else return false
    is_own = newest.by.id == tx.user_id and before.role_of(id, tx.user_id) == newest.role
    sign_off.signatures == earlier.signatures
      or (is_own and sign_off.signatures == earlier.signatures + [newest])
  })

  kept_signatures = tx.keeps_rule("people sign only as themselves", own_signatures)
  proved require kept_signatures

  signers_agree = sign_offs.all_changes(before.sign_offs, (_, was, now) => {
    sign_off = contents(now) else return false
    newest = sign_off.signatures.last() else return true
    sign_off.signatures == contents(was)?.signatures
      or sign_off.signatures.all(each => each.conclusion == newest.conclusion)
  })

  kept_agreement = tx.keeps_rule("everyone signs for the same conclusion", signers_agree)
  proved require kept_agreement

  own_reviews = sign_offs.all_changes(before.sign_offs, (id, was, now) => {
    sign_off = contents(now) else return false
    earlier = contents(was) else return sign_off.reviews.is_empty()
    may_review = before.role_of(id, tx.user_id) == :partner
      and earlier.signatures.all(each => each.role is not :partner)
    sign_off.reviews.all(review => {
      earlier.reviews.has(review) or (may_review and review.0 == tx.user_id)
    })
  })

  kept_reviews =
    tx.keeps_rule("a partner reviews as themselves, before one has signed", own_reviews)
  proved require kept_reviews

  // So a revision's number never comes round again, and nothing outlasts its revision.
  revisions_rise = sign_offs.all_changes(before.sign_offs, (id, was, now) => {
    earlier = contents(was) else return true
    sign_off = contents(now) else return false
    if sign_off.revision != earlier.revision { return is_reopened(before, after, id) }
    sign_off.signatures.size >= earlier.signatures.size
      and sign_off.reviews.has_all(earlier.reviews)
  })

  kept_revisions =
    tx.keeps_rule("reviews and signatures last until the revision goes up", revisions_rise)
  proved require kept_revisions

  // This is only proved. stored_figures.stet has it.
  if not tx.skips_proof {
    proved require signatures_fit_the_figures(before, after)
  }
}
