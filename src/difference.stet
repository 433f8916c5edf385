// An error found in an audit, with the correction that's proposed for it.
import json { Json }
import ./entry { Entry }
import ./statements { Statements }
import ./words { Note }

pub const max_differences = 1_000

// A client who disputes a difference denies that it's an error. One who waives it agrees, but won't
// correct it. It's withdrawn if the auditors find that it wasn't an error after all.
pub type Status = open | accepted | disputed | waived | withdrawn

pub table Answer | status: Status {
  accept         | :accepted
  dispute        | :disputed
  waive          | :waived
}

pub Status is Json
pub Answer is Json

// The year in which an error was made.
pub type Year = this | last
pub Year is Json

// `entry` corrects this year's statements. If the error is last year's, `last_years_entry` is the
// correction that wasn't made then. `reason` is the one that was given for the status.
pub data Difference {
  description: Note,
  entry: Entry,
  last_years_entry: Entry? = none,
  proposed_by: Text,
  status: Status = :open,
  reason: Note? = none,
}

pub fn Difference.year(self) -> Year {
  if @last_years_entry is none { :this } else { :last }
}

// Whether each line that it names is in both sets of statements, with the same kind.
pub fn Difference.means_the_same_in(self, before: Statements, after: Statements) -> Bool {
  postings = @entry.postings + (@last_years_entry?.postings else [])
  postings.all(
    posting => before.lines.get(posting.line)?.kind == after.lines.get(posting.line)?.kind
  )
}

// Whether proposing it under these statements would give the correction that it has.
pub fn Difference.is_reversed_as_in(self, statements: Statements) -> Bool {
  last_year = @last_years_entry else return true
  statements.reversal(last_year) == @entry
}
