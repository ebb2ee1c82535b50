test "the elder's remembered networks still earn the scores that they were found with" {
  scores = List.filled_by(handmade.size, i => Puzzle(i + 1).target.points())
  expect scores == [314, 407, 414, 607, 609, 505, 211, 410, 607, 510, 705, 717]
}
