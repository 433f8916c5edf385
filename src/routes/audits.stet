// Opening, listing and showing audits.
import json { Json }
import time
import server/http { Created, Reply, Request, Response, SignedIn }
import server/private_rows { Private }
import server/verbs { Verbs }
import /src/access { AuditView }
import /src/audit { Audit, Limits, Terms }
import /src/statements { Statements }
import /src/loan { Condition }
import /src/sign_off { SignOff }
import /src/state { database }
import /src/team { Role, Seat }
import /src/words { Name }
import ./paging { Page, Wanted }

pub fn add_routes(edit router: http.Router<Text>) {
  router.write("POST /audits", open)
  router.read("GET /audits", list)
  router.read("GET /audits/:id", show)
}

data NewAudit is Json { company: Name, year_end: time.Date, terms: Terms }
data Opened is Json { id: Text }

// Whoever opens an audit is its first partner.
fn open(caller: SignedIn<Text>, request: Request, new: NewAudit) -> Response {
  database.write(request, caller, (state, tx) => {
    id = tx.new_id()
    member = tx.members.get(tx.user_id) else panic("accounts are never removed")
    audit = Audit { company: new.company, year_end: new.year_end, terms: new.terms }
    state.audits.insert(id, Private(id, audit))
    state.seats.insert((id, tx.user_id), Private(id, Seat { name: member.name, role: :partner }))
    state.sign_offs.insert(id, Private(id, SignOff()))
    Created(Opened { id }).respond()
  })
}

data Heading is Json { id: Text, company: Text, year_end: time.Date, your_role: Role }

fn list(caller: SignedIn<Text>, request: Request, wanted: Wanted) -> Page<Heading> {
  database.read(request, state => {
    seats = state.seats.all_with_key(it => it.member, caller.id)
    Page.of(seats.page(wanted.from, wanted.limit, ((id, _), _) => {
      viewer = try access.find_viewer(state, caller.id, id)
      audit = viewer.audit_view(state)
      Heading { id, company: audit.company, year_end: audit.year_end, your_role: viewer.role }
    }))
  })
}

data Details is Json {
  id: Text,
  company: Text,
  year_end: time.Date,
  your_role: Role,
  statements: Statements,
  conditions: List<Condition>,
  limits: Limits?,
}

fn show(caller: SignedIn<Text>, request: Request, id: Str) -> Details {
  database.read(request, state => {
    viewer = access.viewer(state, caller.id, id, :see_audit)
    AuditView { company, year_end, statements, conditions, limits } = viewer.audit_view(state)
    Details { id, company, year_end, your_role: viewer.role, statements, conditions, limits }
  })
}
