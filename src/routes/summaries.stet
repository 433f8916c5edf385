// What the uncorrected errors add up to, and which of them to correct.
import error
import format
import json { Json }
import server/http { Request, SignedIn }
import server/verbs { Verbs }
import /src/access
import /src/assessment { Assessment, Conclusion, Item, Tally }
import /src/difference { Status, Year }
import /src/entry { Money }
import /src/loan { Condition, Direction, Quotient, Ratio }
import /src/search { NotFound }
import /src/state { database }
import /src/suggestion { Suggestion, suggest }

pub fn add_routes(edit router: http.Router<Text>) {
  router.read("GET /audits/:id/summary", summary)
  router.read("GET /audits/:id/suggestion", suggestion)
}

data Summary is Json {
  conclusion: Conclusion,
  profit: Tally,
  assets: Tally,
  conditions: List<ConditionSummary>,
  uncorrected: List<Uncorrected>,
  withdrawn: List<Withdrawn>,
}

data ConditionSummary {
  name: Text,
  must_be: Direction,
  limit: Quotient,
  unadjusted: RatioSummary,
  reported: RatioSummary,
  corrected: RatioSummary,
  is_misreported: Bool,
}

// Callers know this field as "draft", though it isn't one of the client's drafts.
ConditionSummary is Json { unadjusted as "draft" }

data RatioSummary { numerator: Money, denominator: Money, ratio: Quotient?, is_met: Bool }
RatioSummary is Json { writes_null = true }

data Uncorrected is Json {
  number: Int,
  description: Text,
  year: Year,
  status: Status,
  profit: Money,
  assets: Money,
  is_over_a_limit_alone: Bool,
  if_corrected_alone: Map<Text, RatioSummary>,  // For each condition that it moves.
}

// These count in no total. The amounts are what correcting the error would have added.
data Withdrawn is Json {
  number: Int,
  description: Text,
  year: Year,
  reason: Text?,
  profit: Money,
  assets: Money,
}

data SummaryReply is Json { revision: Int, summary: format.Flat<Summary> }

// One read sees one state, so the revision is the one that the figures belong to.
fn summary(caller: SignedIn<Text>, request: Request, id: Str) -> SummaryReply {
  database.read(request, state => {
    viewer = access.viewer(state, caller.id, id, :see_workpapers)
    SummaryReply {
      revision: viewer.sign_off(state).revision,
      summary: format.Flat(summary_of(viewer.assessment(state))),
    }
  })
}

fn summary_of(assessment: Assessment) -> Summary {
  // Every withdrawn error is listed with its own amounts, and no other is.
  claim result.withdrawn.map(each => (each.number, each.profit, each.assets))
    == assessment.items
      .filter(item => item.status is :withdrawn)
      .map(item => (item.number, item.profit, item.assets))

  reported = List.filled_by(assessment.loans.size, at => assessment.reported(at))
  Summary {
    conclusion: assessment.conclusion(),
    profit: assessment.tally(:profit),
    assets: assessment.tally(:assets),
    conditions: List.filled_by(assessment.loans.size, at => condition_summary(assessment, at)),
    uncorrected: assessment.uncorrected().map(item => uncorrected(assessment, item, reported)),
    withdrawn: assessment.items.filter(item => item.status is :withdrawn).map(withdrawn),
  }
}

fn condition_summary(assessment: Assessment, at: Size) -> ConditionSummary {
  condition = assessment.loans[at].condition
  ConditionSummary {
    name: condition.name,
    must_be: condition.must_be,
    limit: condition.limit,
    unadjusted: ratio_summary(condition, assessment.loans[at].unadjusted),
    reported: ratio_summary(condition, assessment.reported(at)),
    corrected: ratio_summary(condition, assessment.corrected(at)),
    is_misreported: assessment.is_misreported(at),
  }
}

fn uncorrected(assessment: Assessment, item: Item, reported: [Ratio]) -> Uncorrected {
  var if_corrected_alone = Map<Text, RatioSummary>()
  for at, change in item.ratios {
    if change.numerator == 0 and change.denominator == 0 { continue }
    condition = assessment.loans[at].condition
    if_corrected_alone[condition.name] = ratio_summary(condition, reported[at].plus([change]))
  }

  Uncorrected {
    number: item.number,
    description: item.description,
    year: item.year,
    status: item.status,
    profit: item.profit,
    assets: item.assets,
    is_over_a_limit_alone: assessment.is_over_a_limit_alone(item),
    if_corrected_alone,
  }
}

fn withdrawn(item: Item) -> Withdrawn {
  Item { number, description, year, reason, profit, assets, .. } = item
  Withdrawn { number, description, year, reason, profit, assets }
}

fn ratio_summary(condition: Condition, ratio: Ratio) -> RatioSummary {
  RatioSummary {
    numerator: ratio.numerator,
    denominator: ratio.denominator,
    ratio: ratio.quotient(),
    is_met: condition.is_met(ratio),
  }
}

data SuggestionReply is Json {
  revision: Int,
  accept: List<Suggested>,
  is_fewest: Bool,
  afterward: Summary,
}

data Suggested is Json { number: Int, description: Text }

// `leave_out` has the numbers of the errors not to ask for, with commas between them.
data SuggestionQuery is http.Query { leave_out: Text = "" }

fn SuggestionQuery.left_out(self, assessment: Assessment) -> Set<Int> {
  if @leave_out.is_empty() { return Set() }
  listed = @leave_out.split(',').list()
  if listed.any(digits => digits.is_empty() or not digits.bytes.all(byte => byte.is_digit())) {
    fail error.bad_request("leave_out must be whole numbers with commas between them")
  }

  known = Set.of(assessment.items.map(item => item.number))
  Set.of(listed.map(digits => {
    number = digits.parse_digits(10)
      else fail error.bad_request("no difference has so large a number", code: "unknown_difference")
    if not known.has(number) {
      fail error.bad_request("difference {number} doesn't exist", code: "unknown_difference")
    }

    number
  }))
}

fn suggestion(
  caller: SignedIn<Text>,
  request: Request,
  id: Str,
  query: http.Later<SuggestionQuery>,
) -> SuggestionReply {
  database.read(request, state => {
    viewer = access.viewer(state, caller.id, id, :see_workpapers)
    assessment = viewer.assessment(state)
    left_out = query.read().left_out(assessment)
    Suggestion { numbers, is_fewest } = suggest(assessment, left_out) catch why {
      fail error_for(why)
    }

    chosen = assessment.items.filter(item => numbers.has(item.number))
    SuggestionReply {
      revision: viewer.sign_off(state).revision,
      accept: chosen.map(item => Suggested { number: item.number, description: item.description }),
      is_fewest,
      afterward: summary_of(assessment.after_accepting(numbers)),
    }
  })
}

fn error_for(why: NotFound) -> error.Error {
  match why {
    :impossible => error.conflict(
      "no mix of the other errors brings the totals within limits, so leave fewer out",
      code: "no_suggestion",
    )
    :gave_up => error.conflict(
      "there are too many mixes of the other errors to try, and none that was tried is within limits",
      code: "search_stopped",
    )
  }
}
