import ./helpers { results }

const no_evidence = TieSketch { went_on: none, is_round_two_legged: false }

test "a tie's result comes from its matches" {
  tie = tie_result(no_evidence, results("1 A 1-1 B, 2 B 2-0 A"))
  expect tie.entrants == ["A", "B"] and tie.totals == [1, 3] and tie.winner == "B"
}

test "a sketch can't overturn the scores without showing a gap" {
  tie = tie_result(TieSketch { ..no_evidence, went_on: 1 }, results("1 A 1-0 B"))
  expect tie.winner == "B" and tie.gaps == [Gap { between: ["A", "B"] }]
}
