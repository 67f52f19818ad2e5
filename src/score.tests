test "a gap doesn't hide a handover" {
  expect Score.of_route([0, 0, 0]) == Score {}
  expect Score.of_route([0, 1, 0]) == Score { handovers: 2 }
  expect Score.of_route([0, none, none, 0]) == Score { uncovered_nights: 2, handovers: 2 }
}

test "one more covered night is worth any number of handovers" (handover_count: Size) {
  expect Score { handovers: handover_count }.is_better_than(Score { uncovered_nights: 1 })
}
