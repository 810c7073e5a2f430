import ./track { Stop }

type SmallFigure = Int where 0 <= it <= 40
type SmallStep = Int where 1 <= it <= 12

test "a figure goes to the nearest multiple, and a half goes up" {
  expect [936, 25, 24, 4, 5, 0, 940].map(figure => round(figure, 10))
    == [940, 30, 20, 0, 10, 0, 940]
  expect [3, 4, 10, 11].map(figure => round(figure, 7)) == [0, 7, 7, 14]
}

test "no multiple is nearer, and none that's as near is higher" {
  for step in 1..=12 {
    for figure in 0..=50 {
      multiples = List.filled_by(60, count => count * step)
      expect multiples.min_by(multiple => ((multiple - figure).abs(), -multiple))
        == Int(round(figure, step))
    }
  }
}

test "the largest step and the largest figure don't overflow" {
  step = Int.max_value()
  expect round(step / 2, step) == 0 and round(step / 2 + 1, step) == step
  expect round(max_figure, step) == max_figure - 1
  expect round(max_figure, 1) == max_figure
}

test "the totals are rounded, and the peaks and valleys stay as logged" {
  exact = ascent.measure([0, 25, 11], 5)
  expect totals(exact, 10) == Summary { climb: 30, descent: 10, turns: exact.turns }
}

fn stage_of(climb: i128, descent: i128) -> Stage {
  from = Stop { at: 0, name: "Hut" }
  Stage { from, to: Stop { at: 1, name: "Col" }, climb, descent, low: 13, high: 27 }
}

fn rounded_climbs(climbs: [Int], step: Step) -> List<i128> {
  shares(climbs.map(climb => stage_of(climb, 0)), step).map(stage => stage.climb)
}

fn walked_back(listed: [Stage]) -> List<Stage> {
  listed.reversed().map(stage => stage_of(stage.descent, stage.climb))
}

fn joined(listed: [Stage]) -> Stage {
  stage_of(listed.sum(stage => stage.climb), listed.sum(stage => stage.descent))
}

fn check_shares(exact: List<Stage>, step: Step) {
  rounded = shares(exact, step)
  expect rounded.size == exact.size
  for at, stage in rounded {
    expect stage == Stage { ..exact[at], climb: stage.climb, descent: stage.descent }
    for (shown, figure) in [(stage.climb, exact[at].climb), (stage.descent, exact[at].descent)] {
      expect shown >= 0 and shown % step == 0 and (shown - figure).abs() < step
    }
  }

  route = joined(exact)
  expect joined(rounded) == stage_of(round(route.climb, step), round(route.descent, step))
  expect shares(walked_back(exact), step) == walked_back(rounded)

  // Without one of its stops, the route has two stages joined, and the others as they were.
  for at in 1..exact.size {
    expect shares(without_stop(exact, at), step) == without_stop(rounded, at)
  }
}

fn without_stop(listed: [Stage], at: Size) -> List<Stage> {
  var fewer = copy listed
  fewer[at - 1] = joined(listed[at - 1..at + 1])
  _ = fewer.remove(at)
  fewer
}

test "stages add up to the rounded route, even where their nearest multiples wouldn't" {
  expect rounded_climbs([14, 14], 10) == [10, 20]
  expect rounded_climbs([5, 5], 10) == [10, 0]
  expect rounded_climbs([4, 4, 4, 4, 4], 10) == [0, 10, 0, 10, 0]
}

test "one more stop changes no other stage, even where the nearest multiples would add up" {
  expect rounded_climbs([6, 7], 10) == [10, 0]
  expect rounded_climbs([3, 3, 7], 10) == [0, 10, 0]
}

test "stages get their nearest multiples if those add up at every stop" (
  climbs: List<SmallFigure>,
  step: SmallStep,
) {
  var kept = List<Int>(), expected = List<i128>()
  for climb in climbs {
    if expected.sum() + round(climb, step) != round(kept.sum() + climb, step) { continue }
    kept.push(climb)
    expected.push(round(climb, step))
  }

  expect rounded_climbs(kept, step) == expected
}

test "small rounded stages keep the rules for stages" (
  figures: List<(SmallFigure, SmallFigure)>,
  step: SmallStep,
) {
  check_shares(figures.map(((climb, descent)) => stage_of(climb, descent)), step)
}

test "rounded stages of any size keep the rules for stages" (
  figures: List<(u64, u64)>,
  step: Step,
) {
  check_shares(figures.map(((climb, descent)) => stage_of(climb, descent)), step)
}
