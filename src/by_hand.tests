// A plain model of the sample company's books, in whole units. It shares no arithmetic with the
// program.
import ./difference { Difference, Status }
import ./entry { Amount, Money }
import ./samples

pub type Account = cash | receivables | plant | payables | loan | reserves | sales | costs

pub data SampleError { debited: Account, credited: Account, size: u8, status: Status }

fn SampleError.amount(self) -> Int { 2 * Int(@size) + 2 }

pub fn SampleError.difference(self) -> Difference {
  samples.difference(@debited.name, @credited.name, Amount(Money(@amount())), @status)
}

// Each account's debits, less its credits.
pub type Books { balances: [Int; 8] }

pub fn Books.new() -> Books {
  Books { balances: [1000, 3000, 6000, -2100, -3900, -3000, -9000, 8000] }
}

pub fn Books.book(edit self, error: SampleError) {
  @balances[Int(error.debited)] += error.amount()
  @balances[Int(error.credited)] -= error.amount()
}

fn Books.of(self, account: Account) -> Int { @balances[Int(account)] }

pub fn Books.profit(self) -> Int { -@of(:sales) - @of(:costs) }
pub fn Books.assets(self) -> Int { @of(:cash) + @of(:receivables) + @of(:plant) }

// Gearing, and then the current ratio.
pub fn Books.conditions_met(self) -> [Bool; 2] {
  liabilities = -@of(:payables) - @of(:loan)
  [
    100 * liabilities <= 155 * (@assets() - liabilities),
    10 * (@of(:cash) + @of(:receivables)) >= 15 * -@of(:payables),
  ]
}
