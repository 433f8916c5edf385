// The record of who did what on an audit. It keeps the answers, reviews and signatures that later
// changes replace.
import json { Json }
import server/store
import ./assessment { Assessment, Conclusion }
import ./audit { Terms }
import ./difference { Status }
import ./entry { Money }
import ./team { Person, Role }
import ./words { Note }

// `revision` is the audit's, once this was done.
pub data Event { at: Moment, by: Person, role: Role, revision: Int, deed: Deed }

pub type Deed =
  | set_terms(TermsSet)
  | added_person(TeamChange)
  | removed_person(TeamChange)
  | set_status(StatusSet)
  | reviewed(Reviewed)
  | signed(Signed)
  | took_draft(DraftTaken)

pub Deed is Json { tag = :member("type") }

// `before_corrections` is the partner's word that the balances leave out the accepted corrections.
// It's kept so that the store's rules can ask for it.
pub data TermsSet { terms: Terms, before_corrections: Bool = false }
pub TermsSet is Json { skip before_corrections }
pub TermsSet is store.Row

pub data TeamChange { name: Text, role: Role }

// A difference is proposed as `open`.
pub data StatusSet { difference: Int, status: Status, reason: Note? }
pub data Reviewed { differences: List<Int>, note: Note? }

// A draft never changes, so its number is enough.
pub data DraftTaken { draft: Int }

// `profit` and `assets` are the net uncorrected totals that were signed for.
pub data Signed { conclusion: Conclusion, profit: Money, assets: Money }

pub fn Signed.of(conclusion: Conclusion, assessment: Assessment) -> Signed {
  claim result.conclusion == conclusion
  claim result.profit.units == assessment.cents_left(:profit)
  claim result.assets.units == assessment.cents_left(:assets)

  Signed {
    conclusion,
    profit: assessment.tally(:profit).net,
    assets: assessment.tally(:assets).net,
  }
}
