test "a figure goes to the nearest multiple, and a half goes up" {
  expect [936, 25, 24, 4, 5, 0, 940].map(figure => round(figure, 10))
    == [940, 30, 20, 0, 10, 0, 940]
  expect [3, 4, 10, 11].map(figure => round(figure, 7)) == [0, 7, 7, 14]
}

test "no multiple is nearer, and none that's as near is higher" {
  for step in 1..=12 {
    for figure in 0..=50 {
      multiples = List.filled_by(60, count => count * step)
      expect multiples.min_by(multiple => ((multiple - figure).abs(), -multiple))
        == Int(round(figure, step))
    }
  }
}

test "the largest step and the largest figure don't overflow" {
  step = Int.max_value()
  expect round(step / 2, step) == 0 and round(step / 2 + 1, step) == step
  expect round(max_figure, step) == max_figure - 1
  expect round(max_figure, 1) == max_figure
}

test "the totals are rounded, and the peaks and valleys stay as logged" {
  exact = ascent.measure([0, 25, 11], 5)
  expect totals(exact, 10) == Summary { climb: 30, descent: 10, turns: exact.turns }
}
