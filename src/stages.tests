import ./ascent
import ./test_tracks { SmallChange }
import ./turns { Threshold }

type SmallThreshold = Int where 1 <= it <= 16

// Each sample's elevation, and its name if it has one.
type Log = List<(Int, Text?)>

fn stages_of(log: Log, threshold: Threshold) -> List<Stage> {
  samples = log.map(line => line.0)
  var named = List<Stop>()
  for at, line in log {
    if line.1 is some(name) { named.push(Stop { at, name }) }
  }

  split(samples, named, turns.find(samples, threshold))
}

fn routes(log: Log) -> List<Text> {
  stages_of(log, 5).map(stage => "{stage.from.at} {stage.from.name}, {stage.to.at} {stage.to.name}")
}

fn totals(stages: [Stage]) -> (i128, i128) {
  (stages.sum(stage => stage.climb), stages.sum(stage => stage.descent))
}

fn check_way_back(log: Log, threshold: Threshold) {
  out = stages_of(log, threshold)
  back = stages_of(log.reversed(), threshold).reversed()
  expect back.size == out.size
  for at, stage in out {
    image = back[at]
    expect image.from.at == log.size - 1 - stage.to.at
    expect image.to.at == log.size - 1 - stage.from.at
    expect image == Stage {
      ..stage,
      from: image.from,
      to: image.to,
      climb: stage.descent,
      descent: stage.climb,
    }
  }
}

fn check_one_more_stop(log: Log, threshold: Threshold, at: Size) {
  var more = copy log
  more[at].1 = "New"
  before = stages_of(log, threshold)
  after = stages_of(more, threshold)
  index = before.find_where(stage => stage.from.at < at < stage.to.at) else {
    // It was a stop already.
    expect after.map(stage => totals([stage])) == before.map(stage => totals([stage]))
    return
  }

  expect after[..index] == before[..index] and after[index + 2..] == before[index + 1..]
  expect totals(after[index..index + 2]) == totals([before[index]])
}

// The stages add up to the route, are the same on the way back, and one more stop splits only one.
fn check_rules(log: Log, threshold: Threshold) {
  samples = log.map(line => line.0)
  stages = stages_of(log, threshold)
  summary = ascent.measure(samples, threshold)
  expect totals(stages) == (summary.climb, summary.descent)

  for stage in stages {
    readings = samples[stage.from.at..stage.to.at + 1]
    expect stage.climb >= 0 and stage.descent >= 0
    expect readings.min() == stage.low and readings.max() == stage.high
  }

  check_way_back(log, threshold)
  for at in 0..log.size { check_one_more_stop(log, threshold, at) }
}

test "a log with fewer than two samples has no stages" {
  expect routes([]).is_empty()
  expect routes([(7, none)]).is_empty()
  expect routes([(7, "Hut")]).is_empty()
}

test "the first and last samples are stops, and are start and end unless they're named" {
  expect routes([(0, none), (0, none)]) == ["0 start, 1 end"]
  expect routes([(0, "Hut"), (0, none)]) == ["0 Hut, 1 end"]
  expect routes([(0, none), (0, "Hut")]) == ["0 start, 1 Hut"]
  expect routes([(0, "Hut"), (0, none), (0, "Hut")]) == ["0 Hut, 2 Hut"]
  expect routes([(0, none), (0, "end"), (0, none)]) == ["0 start, 1 end", "1 end, 2 end"]
}

test "a gentle stage under the threshold gets its share of a longer hill" {
  stages = stages_of([(0, none), (3, "Gate"), (50, "Col"), (46, none)], 10)
  expect stages.map(stage => (stage.climb, stage.descent)) == [(3, 0), (47, 0), (0, 0)]
}

test "a wobbly route's stages add up, reverse and split, wherever the stops are" (
  changes: List<(SmallChange, Bool)>,
  threshold: SmallThreshold,
) {
  var log: Log = [], elevation = 0
  for (change, is_named) in changes {
    elevation += change
    log.push((elevation, if is_named { "Stop {log.size}" } else { none }))
  }

  check_rules(log, threshold)
}

test "stages of any elevations add up, reverse and split" (log: Log, threshold: Threshold) {
  check_rules(log, threshold)
}
