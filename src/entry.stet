// A correction, as a journal entry that balances.
import json { Json }
import server/store
import ./words { Name }

pub type Money = Decimal(2)

// This and the sizes of lists keep every total inside a Money.
pub const max_amount: Money = 1_000_000_000_000

pub type Amount = Money where 0 < it <= max_amount, "must be from 0.01 to 1,000,000,000,000"

pub type Side = debit | credit

pub fn Side.opposite(self) -> Side {
  if self is :debit { :credit } else { :debit }
}

pub data Posting is Json { line: Name, side: Side, amount: Amount }

// Debits are positive, and credits are negative.
pub fn Posting.signed_amount(self) -> Money {
  if @side is :debit { @amount } else { -@amount }
}

pub type Postings = List<Posting> where 2 <= it.size <= 50, "must have 2 to 50 items"

pub type Entry { pub readonly postings: Postings }
  // Every correction balances to the cent.
  claim @postings.sum(posting => posting.signed_amount()) == 0

pub Entry is store.Row

pub type EntryError = unbalanced(debits: Money, credits: Money) | too_large

pub fn Entry.of(take postings: Postings) -> Entry {
  spec debited = (old postings).sum(each => if each.side is :debit { each.amount.units } else { 0 })
  spec credited =
    (old postings).sum(each => if each.side is :credit { each.amount.units } else { 0 })
  claim succeeds == (debited == credited and debited <= max_amount.units)
  claim if succeeds { result.postings == old postings }

  debits = postings.sum(posting => if posting.side is :debit { posting.amount } else { 0 })
  credits = postings.sum(posting => if posting.side is :credit { posting.amount } else { 0 })
  if debits != credits { fail EntryError.unbalanced(debits, credits) }
  if debits > max_amount { fail EntryError.too_large }
  Entry { postings }
}
