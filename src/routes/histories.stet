// Reading an audit's history.
import json { Json }
import server/http { Request, SignedIn }
import server/verbs { Verbs }
import /src/access
import /src/history { Deed, Event }
import /src/state { database }
import /src/team { Role }
import ./paging { Page, PageQuery }

pub fn add_routes(edit router: http.Router<Text>) { router.read("GET /audits/:id/history", list) }

data EventReply is Json { at: Moment, by: Text, role: Role, revision: Int, deed: Deed }

fn list(caller: SignedIn<Text>, request: Request, id: Str, query: PageQuery) -> Page<EventReply> {
  database.read(request, state => {
    viewer = access.viewer(state, caller.id, id, :see_workpapers)
    Page.of(state.history.all().under(id).page(query.from, query.limit, (_, stored) => {
      Event { at, by, role, revision, deed } = viewer.read_event(stored)
      EventReply { at, by: by.name, role, revision, deed }
    }))
  })
}
