import ./old_module { OldModule }

test "Python finds a change of pace, and scores each side" {
  expect divide(Scorer.of([300, 302, 500, 500, 506]), 5, 100)
    == [Part { start: 0, end: 2, score: 2 }, Part { start: 2, end: 5, score: 24 }]
}

test "a division that drops, repeats or invents seconds is refused" {
  answers: List<List<Size>> = [[], [2], [2, 2, 3], [2, 1, 3], [0, 3], [3, 4]]
  OldModule.halve.answer_next(answers[each(0..6)])
  expect divide(Scorer.of([300, 300, 300]), 3, 0) fails WrongAnswer.bad_division
}
