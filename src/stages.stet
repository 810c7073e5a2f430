// Splits a route at its stops, and gives each stage its share of the climb and the descent.
import ./extremes { highest, lowest }
import ./heights { are_in_order }
import ./track { Stop, are_stops_on }
import ./turns { Turn }

// A stage includes both of its stops. `low` and `high` are readings, and not counted heights.
pub data Stage { from: Stop, to: Stop, climb: i128, descent: i128, low: Int, high: Int }

// `found` has the whole track's turns, so the stops have no say in what's counted.
pub fn split(samples: [Int], named: [Stop], found: [Turn]) -> List<Stage> {
  proved require are_in_order(samples, found) and are_stops_on(samples.size, named)

  claim if samples.size < 2 {
    result.is_empty()
  } else {
    are_stages_of(
      samples,
      heights.counted(samples, found),
      stops_of(named, samples.size - 1),
      result,
    )
  }

  claim never panics
  claim terminates

  if samples.size < 2 { return [] }

  counted = heights.counted(samples, found)
  stops = with_ends(named, samples.size - 1)
  var stages = List<Stage>()
  for at in 1..stops.size {
    stages.push(stage_between(samples, counted, stops[at - 1], stops[at]))
  }

  stages
}

// The first and last samples are stops, whether or not they're named.
fn with_ends(named: [Stop], last: Size) -> List<Stop> {
  proved require last > 0 and are_stops_on(last + 1, named)

  claim result == stops_of(named, last)

  var stops = List<Stop>()
  if named.first()?.at != 0 { stops.push(Stop { at: 0, name: "start" }) }
  stops.extend(named)
  if named.last()?.at != last { stops.push(Stop { at: last, name: "end" }) }
  stops
}

fn stage_between(samples: [Int], counted: [Int], from: Stop, to: Stop) -> Stage {
  proved require from.at < to.at < samples.size and counted.size == samples.size

  claim result.from == from and result.to == to and is_measured(samples, counted, result)

  var climb: i128 = 0, descent: i128 = 0, low = samples[from.at], high = samples[from.at]
  for at in from.at..to.at {
    invariant climb == rises(counted, from.at, at) and descent == falls(counted, from.at, at)

    // The lowest and highest readings include the one at `at`.
    invariant low == samples[lowest(samples, from.at, at)]
    invariant high == samples[highest(samples, from.at, at)]

    change = i128(counted[at + 1]) - counted[at]
    if change > 0 { climb += change } else { descent -= change }
    low = min(low, samples[at + 1])
    high = max(high, samples[at + 1])
  }

  Stage { from, to, climb, descent, low, high }
}

// What the stops and the stages are. These definitions share no code with `split`.
pub spec fn stops_of(named: [Stop], last: Size) -> [Stop] {
  claim if last > 0 and are_stops_on(last + 1, named) {
    result.size >= 2
      and result[0].at == 0
      and result[result.size - 1].at == last
      and are_stops_on(last + 1, result)
  }

  start: [Stop] = if is_stop(named, 0) { [] } else { [Stop { at: 0, name: "start" }] }
  end: [Stop] = if is_stop(named, last) { [] } else { [Stop { at: last, name: "end" }] }
  start + named + end
}

pub spec fn is_stop(stops: [Stop], at: Int) -> Bool {
  any stop in stops { stop.at == at }
}

pub spec fn are_stages_of(samples: [Int], counted: [Int], stops: [Stop], stages: [Stage]) -> Bool {
  stages.size == stops.size - 1 and every at, stage in stages {
    stage.from == stops[at] and stage.to == stops[at + 1] and is_measured(samples, counted, stage)
  }
}

pub spec fn is_measured(samples: [Int], counted: [Int], stage: Stage) -> Bool {
  stage.from.at < stage.to.at < samples.size
    and stage.climb == rises(counted, stage.from.at, stage.to.at)
    and stage.descent == falls(counted, stage.from.at, stage.to.at)
    and stage.low == samples[lowest(samples, stage.from.at, stage.to.at)]
    and stage.high == samples[highest(samples, stage.from.at, stage.to.at)]
}

// The sum of the rises from each height to the next, from `first` to `last`.
pub spec fn rises(counted: [Int], first: Int, last: Int) -> Int {
  claim result >= 0
  decreases last

  if not (0 <= first < last < counted.size) { return 0 }
  rises(counted, first, last - 1) + max(counted[last] - counted[last - 1], 0)
}

// The sum of the falls from each height to the next, from `first` to `last`.
pub spec fn falls(counted: [Int], first: Int, last: Int) -> Int {
  claim result >= 0
  decreases last

  if not (0 <= first < last < counted.size) { return 0 }
  falls(counted, first, last - 1) + max(counted[last - 1] - counted[last], 0)
}
