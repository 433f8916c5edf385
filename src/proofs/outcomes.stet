// Shows that adding up the errors' effects is the same as booking all of their postings.
part of outcomes

proof fn booking_items(
  assessment: Assessment,
  terms: Terms,
  differences: [(Int, Difference)],
  loan: Size,
  is_chosen: fn(Int, Status) -> Bool,
) {
  require assessment.is_of(terms, differences), loan < terms.conditions.size
  claim assessment.is_met_with(
    loan,
    assessment.items.filter(item => is_chosen(item.number, item.status)),
  ) == meets(terms.statements, terms.conditions[loan], postings_of(differences, is_chosen))

  figures_add_up(
    terms.statements,
    terms.conditions[loan].numerator,
    differences,
    assessment.items,
    is_chosen,
    item => item.ratios.get(loan)?.numerator.units else 0,
  )
  figures_add_up(
    terms.statements,
    terms.conditions[loan].denominator,
    differences,
    assessment.items,
    is_chosen,
    item => item.ratios.get(loan)?.denominator.units else 0,
  )
}

proof fn figures_add_up(
  statements: Statements,
  formula: Formula,
  differences: [(Int, Difference)],
  items: [Item],
  is_chosen: fn(Int, Status) -> Bool,
  amount: fn(Item) -> Int,
) {
  require items.size == differences.size
  require every at, (number, difference) in differences {
    items[at].number == number
      and items[at].status == difference.status
      and amount(items[at])
        == books.change_in_figure(statements, formula, difference.entry.postings)
  }

  claim items.filter(item => is_chosen(item.number, item.status)).sum(amount)
    == books.change_in_figure(statements, formula, postings_of(differences, is_chosen))

  if differences.last() is some((_, last)) {
    earlier = differences[..differences.size - 1]
    figures_add_up(statements, formula, earlier, items[..earlier.size], is_chosen, amount)
    books.figure_changes_add(
      statements,
      formula,
      postings_of(earlier, is_chosen),
      last.entry.postings,
    )
  }
}

proof fn totals_add_up(
  assessment: Assessment,
  terms: Terms,
  differences: [(Int, Difference)],
  is_chosen: fn(Int, Status) -> Bool,
  count: Int,
) {
  require assessment.is_of(terms, differences), 0 <= count <= differences.size

  spec chosen = assessment.items[..count].filter(item => is_chosen(item.number, item.status))
  spec booked = postings_of(differences[..count], is_chosen)
  claim chosen.sum(item => item.profit.units) == books.change_in(terms.statements, :profit, booked)
  claim chosen.sum(item => item.assets.units)
    == books.change_in(terms.statements, :total_assets, booked)

  if count > 0 {
    totals_add_up(assessment, terms, differences, is_chosen, count - 1)
    earlier = postings_of(differences[..count - 1], is_chosen)
    last = differences[count - 1].1.entry.postings
    books.total_changes_add(terms.statements, :profit, earlier, last)
    books.total_changes_add(terms.statements, :total_assets, earlier, last)
  }
}
