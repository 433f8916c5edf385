// The people on an audit.
import json { Json }

pub const max_team_size = 200

// The `reviewer` is the independent one.
pub type Role = auditor | manager | partner | reviewer | client
pub Role is Json

pub data Person is Json { id: Text, name: Text }

// One person's place on one audit. The seat is kept when they're removed, so that they can't come
// back in another role. That's what keeps a reviewer independent of the work.
pub data Seat { name: Text, role: Role, is_active: Bool = true }
