// Opening an audit.
import json { Json }
import time
import server/http { Created, Reply, Request, Response, SignedIn }
import server/private_rows { Private }
import server/verbs { Verbs }
import /src/audit { Audit }
import /src/state { database }
import /src/words { Name }

pub fn add_routes(edit router: http.Router<Text>) { router.write("POST /audits", open) }

data NewAudit is Json { company: Name, year_end: time.Date }
data Opened is Json { id: Text }

fn open(caller: SignedIn<Text>, request: Request, new: NewAudit) -> Response {
  database.write(request, caller, (state, tx) => {
    id = tx.new_id()
    state.audits.insert(id, Private(id, Audit { company: new.company, year_end: new.year_end }))
    Created(Opened { id }).respond()
  })
}
