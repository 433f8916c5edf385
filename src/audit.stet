// One audit of one company's year.
import json { Json }
import time
import ./entry { Amount }
import ./loan { Condition }
import ./statements { Statements }
import ./words { Name }

// How far the uncorrected errors may move each total, in either direction. Auditors call these
// materiality, and keep them from the client.
pub data Limits is Json { profit: Amount, assets: Amount }

pub type Conditions = List<Condition>
  where it.size <= 20, "must have at most 20 conditions",
    Set.of(it.map(condition => condition.name)).size == it.size, "can't have a name twice"

// What the errors are judged against. `conditions` has no default, so that leaving it out of a
// revision can't drop them unnoticed.
pub data Terms { statements: Statements, limits: Limits, conditions: Conditions }
  where conditions.all(
    each => each.numerator.fits(statements) and each.denominator.fits(statements)
  ), "has a condition that names neither a line nor a total"

pub Terms is Json

pub data Audit { company: Name, year_end: time.Date, terms: Terms }
