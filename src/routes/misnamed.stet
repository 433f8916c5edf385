// `Terms` refuses a condition that has an unknown name, but a type's message can't say which. This
// reads refused terms again to find out, so that the order of a body's refusals stays the
// library's.
import error
import json { Json }
import server/http { Body, Response }
import /src/loan { Condition }
import /src/statements { Statements }

data UncheckedTerms is Json { statements: Statements, conditions: List<Condition> }

// An error's message is logged, so it can't have a company's names. This has the same fields.
data ErrorBody is Json { error: Text, message: Text, field: Text? }

// `field` is where the body has its terms, unless they're at the top. If the body was refused for
// anything else, this fails with that refusal.
pub fn name_the_condition(refusal: error.Error, body: Body, field: Str?) -> Response {
  if error.field_of(refusal) != (field else "") { fail refusal }
  terms = read_terms(body, field) catch json.Error(_) { fail refusal }
  for condition in terms.conditions {
    for formula in [condition.numerator, condition.denominator] {
      name = formula.unknown_name(terms.statements) else continue
      message = "{refusal.public_message()}: \"{condition.name}\" names \"{name}\""
      return http.json(400, json.encode(ErrorBody { error: "bad_request", message, field }))
    }
  }

  fail refusal
}

fn read_terms(body: Body, field: Str?) -> UncheckedTerms {
  sent = json.parse(body.bytes)
  (if field is some(name) { sent.at(name) } else { sent.root() }).decode<UncheckedTerms>()
}
