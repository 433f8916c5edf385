// An error found in an audit, with the correction that's proposed for it.
import ./entry { Entry }
import ./words { Note }

pub const max_differences = 1_000

pub data Difference { description: Note, entry: Entry, proposed_by: Text }
