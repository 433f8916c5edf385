// One audit of one company's year.
import json { Json }
import time
import ./entry { Amount }
import ./statements { Statements }
import ./words { Name }

// How far the uncorrected errors may move each total, in either direction. Auditors call these
// materiality, and keep them from the client.
pub data Limits is Json { profit: Amount, assets: Amount }

// What the errors are judged against.
pub data Terms is Json { statements: Statements, limits: Limits }

pub data Audit { company: Name, year_end: time.Date, terms: Terms }
