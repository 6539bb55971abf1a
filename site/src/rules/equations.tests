test "the solution is exact" {
  expect solve([[2, 1, 1], [1, -3, 2]]) == [Fraction(5, 7), Fraction(-3, 7)]
}

test "the first equation needn't mention the first unknown" {
  expect solve([[0, 3, 1], [2, 0, 1]]) == [Fraction(1, 2), Fraction(1, 3)]
}

test "equations that repeat or contradict each other aren't solved" {
  expect solve([[1, 1, 1], [2, 2, 2]]) is none
  expect solve([[1, 1, 1], [2, 2, 3]]) is none
}
