// A small company that the tests share. It has assets of 10,000, liabilities of 6,000, equity of
// 4,000 with its profit, and a profit of 1,000. A missed bill of over 78.43 breaks its gearing
// condition.
import json
import ./assessment { Assessment, assess }
import ./audit { Terms }
import ./difference { Difference, Status, Year }
import ./entry { Amount, Entry, Money, Posting }
import ./words { Name }

pub const terms_json = `
  {
    "statements": {
      "lines": {
        "cash": {"kind": "asset", "balance": 1000},
        "receivables": {"kind": "asset", "balance": 3000},
        "plant": {"kind": "asset", "balance": 6000},
        "payables": {"kind": "liability", "balance": 2100},
        "loan": {"kind": "liability", "balance": 3900},
        "reserves": {"kind": "equity", "balance": 3000},
        "sales": {"kind": "income", "balance": 9000},
        "costs": {"kind": "expense", "balance": 8000}
      },
      "retained_earnings": "reserves"
    },
    "limits": {"profit": 100, "assets": 250},
    "conditions": [
      {
        "name": "gearing",
        "numerator": {"add": ["total_liabilities"]},
        "denominator": {"add": ["total_equity"]},
        "must_be": "at_most",
        "limit": 1.55
      },
      {
        "name": "current ratio",
        "numerator": {"add": ["cash", "receivables"]},
        "denominator": {"add": ["payables"]},
        "must_be": "at_least",
        "limit": 1.5
      }
    ]
  }
  `

// The company in README.md's example. It has the same totals on fewer lines, and only the gearing.
pub const example_json = `
  {
    "statements": {
      "lines": {
        "receivables": {"kind": "asset", "balance": 10000},
        "payables": {"kind": "liability", "balance": 6000},
        "reserves": {"kind": "equity", "balance": 3000},
        "sales": {"kind": "income", "balance": 9000},
        "costs": {"kind": "expense", "balance": 8000}
      },
      "retained_earnings": "reserves"
    },
    "limits": {"profit": 100, "assets": 250},
    "conditions": [{
      "name": "gearing", "must_be": "at_most", "limit": 1.55,
      "numerator": {"add": ["total_liabilities"]}, "denominator": {"add": ["total_equity"]}
    }]
  }
  `

pub fn example_without_loan() -> Text {
  example_json.cut_text(`"conditions"`).0 + `"conditions": []}`
}

pub fn with_word(terms: Str, before_corrections: Bool = true) -> Text {
  terms.replace(`"limits"`, "\"before_corrections\": {before_corrections}, \"limits\"")
}

pub fn terms() -> Terms { json.decode<Terms>(terms_json) }

// One line of each kind.
pub type SampleLine = cash | payables | reserves | sales | costs

pub fn balances() -> Map<Name, Money> {
  Map.of(terms().statements.lines.entry_list(), line => (line.key, Money(line.value.balance)))
}

// A draft that has just the terms' balances.
pub fn unchanged_draft() -> Text { json.object().put("balances", balances()).finish() }

pub fn entry(debited: Name, credited: Name, amount: Amount) -> Entry {
  Entry.of([
    Posting { line: debited, side: :debit, amount },
    Posting { line: credited, side: :credit, amount },
  ]) catch e {
    panic("{e}")
  }
}

// A correction to propose, or one of a draft's entries. `year` is only sent if it's given.
pub fn postings_json(
  postings: List<Posting>,
  description: Str = "an error",
  year: Year? = none,
) -> Text {
  body = json.object().put("description", description).put("postings", postings)
  (if year is some(given) { body.put("year", given) } else { body }).finish()
}

// The same, with one debit and one credit.
pub fn entry_json(
  debited: Name,
  credited: Name,
  amount: Amount,
  description: Str = "an error",
  year: Year? = none,
) -> Text {
  postings_json(entry(debited, credited, amount).postings, description, year)
}

pub fn difference(
  debited: Name,
  credited: Name,
  amount: Amount,
  status: Status = :waived,
) -> Difference {
  Difference {
    description: "an error",
    entry: entry(debited, credited, amount),
    proposed_by: "ann",
    status,
  }
}

pub fn assessed(differences: [Difference]) -> Assessment {
  assess(terms(), List.filled_by(differences.size, at => (at + 1, differences[at])))
}
