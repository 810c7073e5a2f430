// Proves that reversing a log mirrors its stages. The turns are mirrored, so the counted heights
// are the same in the opposite order, and each rise between them becomes a fall.
import ./ascent { measure }
import ./heights { are_heights_of, are_in_order, is_counted_up_to }
import ./stage_rules
import ./stages { Stage, are_stages_of, falls, is_stop, rises, split, stops_of }
import ./symmetry { are_mirrors }
import ./track { Stop, are_stops_on }
import ./turns { Threshold, Turn }

pub proof fn the_way_back_has_the_same_stages(
  samples: [Int],
  named: [Stop],
  named_back: [Stop],
  threshold: Threshold,
) {
  require are_stops_on(samples.size, named), are_names_reversed(samples.size, named, named_back)

  found = measure(samples, threshold).turns
  found_back = measure(samples.reversed(), threshold).turns
  out = split(samples, named, found)
  back = split(samples.reversed(), named_back, found_back)
  claim back.size == out.size
  claim every at, stage in back {
    is_walked_back(samples.size, named, out[out.size - 1 - at], stage)
  }

  if samples.size >= 2 {
    counted = heights.counted(samples, found)
    counted_back = heights.counted(samples.reversed(), found_back)
    ascent.the_way_back_is_a_mirror_image(samples, threshold)
    heights_are_mirrored(samples, found, found_back, counted, counted_back)
    stages_are_mirrored(
      samples,
      counted,
      named,
      stops_of(named, samples.size - 1),
      stops_of(named_back, samples.size - 1),
      out,
      back,
    )
  }
}

// `named_back` has the names that a log of `size` samples has once it's reversed.
pub spec fn are_names_reversed(size: Int, named: [Stop], named_back: [Stop]) -> Bool {
  named_back.size == named.size and every at, stop in named_back {
    stop.at == size - 1 - named[named.size - 1 - at].at
      and stop.name == named[named.size - 1 - at].name
  }
}

pub spec fn is_walked_back(size: Int, named: [Stop], stage: Stage, image: Stage) -> Bool {
  is_same_place(size, named, stage.to, image.from)
    and is_same_place(size, named, stage.from, image.to)
    and image.climb == stage.descent
    and image.descent == stage.climb
    and image.low == stage.low
    and image.high == stage.high
}

// A stop keeps a name that the log gave it, but `start` and `end` change places.
spec fn is_same_place(size: Int, named: [Stop], stop: Stop, image: Stop) -> Bool {
  image.at == size - 1 - stop.at and (image.name == stop.name or not is_stop(named, stop.at))
}

spec fn are_same_places(size: Int, named: [Stop], stops: [Stop], images: [Stop]) -> Bool {
  images.size == stops.size and every at, image in images {
    is_same_place(size, named, stops[stops.size - 1 - at], image)
  }
}

proof fn stages_are_mirrored(
  samples: [Int],
  counted: [Int],
  named: [Stop],
  stops: [Stop],
  stops_back: [Stop],
  out: [Stage],
  back: [Stage],
) {
  require counted.size == samples.size, are_same_places(samples.size, named, stops, stops_back)
  require are_stages_of(samples, counted, stops, out)
  require are_stages_of(samples.reversed(), counted.reversed(), stops_back, back)

  claim every at, stage in back {
    is_walked_back(samples.size, named, out[out.size - 1 - at], stage)
  } by {
    original = out[out.size - 1 - at]
    rises_become_falls(counted, original.from.at, original.to.at)
  }
}

proof fn rises_become_falls(counted: [Int], first: Int, last: Int) {
  require 0 <= first <= last < counted.size

  end = counted.size - 1
  claim rises(counted.reversed(), end - last, end - first) == falls(counted, first, last)
  claim falls(counted.reversed(), end - last, end - first) == rises(counted, first, last)

  decreases last - first

  if first < last {
    rises_become_falls(counted, first + 1, last)
    stage_rules.stretches_join(counted, first, first + 1, last)
  }
}

proof fn heights_are_mirrored(
  samples: [Int],
  found: [Turn],
  images: [Turn],
  counted: [Int],
  counted_back: [Int],
) {
  require are_in_order(samples, found), are_mirrors(samples.size, found, images)
  require are_heights_of(samples, found, counted)
  require are_heights_of(samples.reversed(), images, counted_back)

  claim counted_back == counted.reversed()

  if found.size > 0 {
    prove every at in 0..samples.size { counted[at] == counted_back[samples.size - 1 - at] } by {
      if at <= found[found.size - 1].last {
        height_is_mirrored(samples, found, images, counted, counted_back, found.size - 1, at)
      }
    }
  }
}

// By induction: the sample is in the turn `index`, on the way up to it, or by an earlier turn.
proof fn height_is_mirrored(
  samples: [Int],
  found: [Turn],
  images: [Turn],
  counted: [Int],
  counted_back: [Int],
  index: Int,
  at: Int,
) {
  require are_in_order(samples, found), are_mirrors(samples.size, found, images)
  require are_heights_of(samples, found, counted)
  require are_heights_of(samples.reversed(), images, counted_back)
  require 0 <= index < found.size, 0 <= at <= found[index].last

  claim counted[at] == counted_back[samples.size - 1 - at]

  decreases index

  image = found.size - 1 - index
  prove is_counted_up_to(samples, found, counted, index)
  if index > 0 and at <= found[index - 1].last {
    height_is_mirrored(samples, found, images, counted, counted_back, index - 1, at)
  } else if index > 0 and at < found[index].first {
    prove is_counted_up_to(samples.reversed(), images, counted_back, image + 1)
  }
}
