// Proves that reversing a track mirrors its turns. The definition in hysteresis.stet reads the same
// both ways, and only one list of turns can meet it.
import ./hysteresis {
  are_turns_of, depth, is_chain, is_leg, is_on_track, is_unfinished, never_moves_back,
}
import ./turns { Threshold, Turn }

// The same turn, counted from the other end of a track of `size` samples.
pub spec fn is_mirror(size: Int, turn: Turn, image: Turn) -> Bool {
  image.kind == turn.kind
    and image.elevation == turn.elevation
    and image.first == size - 1 - turn.last
    and image.last == size - 1 - turn.first
}

pub spec fn are_mirrors(size: Int, found: [Turn], images: [Turn]) -> Bool {
  images.size == found.size
    and every at in 0..found.size { is_mirror(size, found[found.size - 1 - at], images[at]) }
}

pub proof fn reversal_mirrors_turns(
  samples: [Int],
  threshold: Threshold,
  out: [Turn],
  back: [Turn],
) {
  require samples.size <= Size.largest()  // so that each mirrored position fits in a Turn
  require are_turns_of(samples, threshold, out)
  require are_turns_of(samples.reversed(), threshold, back)

  claim are_mirrors(samples.size, out, back)

  spec images = out.reversed().map(turn => mirror(samples.size, turn))
  mirrors_are_turns(samples, threshold, out, images)
  turns_are_unique(samples.reversed(), threshold, images, back)
}

// A Turn's positions are Sizes. A proof's lists can be longer than the largest Size, but a real
// track can't, so the early return only gives this a value for every input.
spec fn mirror(size: Int, turn: Turn) -> Turn {
  if not (turn.first <= turn.last < size <= Size.largest()) { return turn }
  Turn { ..turn, first: size - 1 - turn.last, last: size - 1 - turn.first }
}

proof fn mirrors_are_turns(samples: [Int], threshold: Threshold, found: [Turn], images: [Turn]) {
  require are_turns_of(samples, threshold, found), are_mirrors(samples.size, found, images)

  claim are_turns_of(samples.reversed(), threshold, images)

  spec size = found.size
  prove every at in 0..size { is_on_track(samples.reversed(), threshold, images[at]) }

  prove every at in 1..size {
    is_leg(samples.reversed(), threshold, images[at - 1], images[at])
  } by {
    mirror_is_leg(
      samples,
      threshold,
      found[size - 1 - at],
      found[size - at],
      images[at],
      images[at - 1],
    )
  }
}

proof fn mirror_is_leg(
  samples: [Int],
  threshold: Threshold,
  from: Turn,
  to: Turn,
  from_image: Turn,
  to_image: Turn,
) {
  require is_leg(samples, threshold, from, to)
  require is_mirror(samples.size, from, from_image), is_mirror(samples.size, to, to_image)

  claim is_leg(samples.reversed(), threshold, to_image, from_image)
}

proof fn turns_are_unique(samples: [Int], threshold: Threshold, a: [Turn], b: [Turn]) {
  require are_turns_of(samples, threshold, a), are_turns_of(samples, threshold, b)

  claim a == b

  if a.size > 0 and b.size > 0 {
    prove every at in 0..min(a.size, b.size) { a[at] == b[at] } by {
      same_turn(samples, threshold, a, b, at)
    }
  }
}

// By induction: the first turns agree, and each turn decides the next.
proof fn same_turn(samples: [Int], threshold: Threshold, a: [Turn], b: [Turn], at: Int) {
  require are_turns_of(samples, threshold, a), are_turns_of(samples, threshold, b)
  require 0 <= at < a.size, at < b.size

  claim a[at] == b[at]

  decreases at

  a_end = leaving_point(samples, threshold, a, at)
  b_end = leaving_point(samples, threshold, b, at)
  if at == 0 {
    prove is_leg(samples, threshold, a[0], a[1]) and is_leg(samples, threshold, b[0], b[1])
    prove is_on_track(samples, threshold, a[0]) and is_on_track(samples, threshold, a[1])
    prove is_on_track(samples, threshold, b[0]) and is_on_track(samples, threshold, b[1])
    same_first_turn(samples, threshold, a[0], a[1], b[0], b[1])
  } else {
    same_turn(samples, threshold, a, b, at - 1)
    prove is_leg(samples, threshold, a[at - 1], a[at])
      and is_leg(samples, threshold, b[at - 1], b[at])
    prove is_on_track(samples, threshold, a[at - 1])
    prove is_on_track(samples, threshold, a[at]) and is_on_track(samples, threshold, b[at])
    ends_no_earlier(samples, threshold, a[at - 1], a[at], a_end, b[at])
    ends_no_earlier(samples, threshold, a[at - 1], b[at], b_end, a[at])
    prove a[at].last == b[at].last and a[at].elevation == b[at].elevation
  }
}

// The track doesn't come back to the turn before `end`, where it ends or is a whole threshold away.
spec fn is_left_by(samples: [Int], threshold: Int, turn: Turn, end: Int) -> Bool {
  0 <= turn.last < end <= samples.size
    and (every at in turn.last + 1..end { depth(turn, samples[at]) > 0 })
    and (end == samples.size or depth(turn, samples[end]) >= threshold)
}

spec fn leaving_point(samples: [Int], threshold: Int, found: [Turn], at: Int) -> Int {
  claim if are_turns_of(samples, threshold, found) and 0 <= at < found.size {
    is_left_by(samples, threshold, found[at], result)
  }

  if 0 <= at < found.size - 1 { found[at + 1].first } else { samples.size }
}

// Two legs leave the same turn. If `b` ended later than `a`, its leg would have to pass `a`'s
// elevation again, and first move back by the threshold, which no leg does.
proof fn ends_no_earlier(
  samples: [Int],
  threshold: Threshold,
  from: Turn,
  a: Turn,
  a_end: Int,
  b: Turn,
) {
  require is_on_track(samples, threshold, a), is_on_track(samples, threshold, b)
  require is_leg(samples, threshold, from, a), is_leg(samples, threshold, from, b)
  require is_left_by(samples, threshold, a, a_end)

  claim a.last >= b.last
}

proof fn same_first_turn(
  samples: [Int],
  threshold: Threshold,
  a: Turn,
  after_a: Turn,
  b: Turn,
  after_b: Turn,
) {
  require is_on_track(samples, threshold, a), is_on_track(samples, threshold, after_a)
  require is_on_track(samples, threshold, b), is_on_track(samples, threshold, after_b)
  require is_leg(samples, threshold, a, after_a), is_leg(samples, threshold, b, after_b)
  require is_unfinished(samples, threshold, a, 0, a.first)
  require is_unfinished(samples, threshold, b, 0, b.first)

  claim a == b
}
