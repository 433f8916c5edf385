// Shows that a Figure's weights give the same answers as booking the postings would.
part of formula

proof fn weight_by_signs(formula: Formula, statements: Statements, line: Str, kind: Kind) {
  require statements.lines.get(line)?.kind == kind
  claim books.weight(statements, formula, line)
    == formula.sign(line) * kind.debit_sign
      + Total.all.sum(total => formula.sign(total.name) * per_debit(total, kind))

  books.weight_of_distinct(statements, formula.add, line, kind)
  books.weight_of_distinct(statements, formula.subtract, line, kind)
}

pub proof fn change_is_booking(
  figure: Figure,
  formula: Formula,
  statements: Statements,
  movements: [Movement],
  postings: [Posting],
) {
  require figure.weighs(formula, statements), statements.are_movements_of(movements, postings)

  about figure.weighs(formula, statements), statements.are_movements_of(movements, postings)
  claim figure.exact_change(movements) == books.change_in_figure(statements, formula, postings)

  books.figure_moves(statements, formula, postings)
  prove movements.map(
    movement => movement.signed_amount.units * (figure.weights.get(movement.line) else 0)
  )
    == postings.map(
      posting => books.debited(posting) * books.weight(statements, formula, posting.line)
    )
}
