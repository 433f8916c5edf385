// One audit of one company's year.
import time
import ./words { Name }

pub data Audit { company: Name, year_end: time.Date }
