// What the uncorrected errors add up to.
import json { Json }
import server/http { Request, SignedIn }
import server/verbs { Verbs }
import /src/access
import /src/assessment { Conclusion, Tally }
import /src/difference { Status, Year }
import /src/entry { Money }
import /src/state { database }

pub fn add_routes(edit router: http.Router<Text>) {
  router.read("GET /audits/:id/summary", summary)
}

data Summary is Json {
  conclusion: Conclusion,
  profit: Tally,
  assets: Tally,
  uncorrected: List<Uncorrected>,
}

data Uncorrected is Json {
  number: Int,
  description: Text,
  year: Year,
  status: Status,
  profit: Money,
  assets: Money,
  is_over_a_limit_alone: Bool,
}

fn summary(caller: SignedIn<Text>, request: Request, id: Str) -> Summary {
  database.read(request, state => {
    assessment = access.viewer(state, caller.id, id, :see_workpapers).assessment(state)
    Summary {
      conclusion: assessment.conclusion(),
      profit: assessment.tally(:profit),
      assets: assessment.tally(:assets),
      uncorrected: assessment.uncorrected().map(item => Uncorrected {
        number: item.number,
        description: item.description,
        year: item.year,
        status: item.status,
        profit: item.profit,
        assets: item.assets,
        is_over_a_limit_alone: assessment.is_over_a_limit_alone(item),
      }),
    }
  })
}
