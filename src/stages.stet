// Splits a route at its stops, and gives each stage its share of the climb and the descent.
import ./heights { are_in_order }
import ./track { Stop }
import ./turns { Turn }

// A stage includes both of its stops. `low` and `high` are readings, and not counted heights.
pub data Stage { from: Stop, to: Stop, climb: i128, descent: i128, low: Int, high: Int }

// `found` has the whole track's turns, so the stops have no say in what's counted.
pub fn split(samples: [Int], named: [Stop], found: [Turn]) -> List<Stage> {
  proved require are_in_order(samples, found)

  if samples.size < 2 { return [] }

  counted = heights.counted(samples, found)
  stops = with_ends(named, samples.size - 1)
  var stages = List<Stage>()
  for at in 1..stops.size {
    stages.push(stage_between(samples, counted, stops[at - 1], stops[at]))
  }

  stages
}

// The first and last samples are stops, whether or not they're named.
fn with_ends(named: [Stop], last: Size) -> List<Stop> {
  var stops = List<Stop>()
  if named.first()?.at != 0 { stops.push(Stop { at: 0, name: "start" }) }
  stops.extend(named)
  if named.last()?.at != last { stops.push(Stop { at: last, name: "end" }) }
  stops
}

fn stage_between(samples: [Int], counted: [Int], from: Stop, to: Stop) -> Stage {
  var climb: i128 = 0, descent: i128 = 0, low = samples[from.at], high = samples[from.at]
  for at in from.at..to.at {
    change = i128(counted[at + 1]) - counted[at]
    if change > 0 { climb += change } else { descent -= change }
    low = min(low, samples[at + 1])
    high = max(high, samples[at + 1])
  }

  Stage { from, to, climb, descent, low, high }
}
