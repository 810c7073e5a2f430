fn peak(elevation: Int, first: Size, last: Size) -> Turn {
  Turn { kind: :peak, elevation, first, last }
}

fn valley(elevation: Int, first: Size, last: Size) -> Turn {
  Turn { kind: :valley, elevation, first, last }
}

test "a track that never moves a whole threshold has no turns" {
  expect find([], 5).is_empty()
  expect find([7], 5).is_empty()
  expect find([7, 7, 7], 1).is_empty()
  expect find([2, 4, 0, 4, 1], 5).is_empty()
}

test "moving back by exactly the threshold counts, and one less doesn't" {
  expect find([0, 10, 5, 20], 5)
    == [valley(0, 0, 0), peak(10, 1, 1), valley(5, 2, 2), peak(20, 3, 3)]
  expect find([0, 10, 6, 20], 5) == [valley(0, 0, 0), peak(20, 3, 3)]
}

test "unfinished swings at the ends are left out" {
  expect find([3, 0, 10, 6], 5) == [valley(0, 1, 1), peak(10, 2, 2)]
  expect find([7, 10, 0, 4], 5) == [peak(10, 1, 1), valley(0, 2, 2)]
}

test "a flat or tied turn runs from its first sample to its last" {
  expect find([0, 0, 9, 7, 9, 8, 1, 2, 1], 5) == [valley(0, 0, 1), peak(9, 2, 4), valley(1, 6, 8)]
}

test "tied peaks with a real valley between them are two peaks" {
  expect find([9, 4, 9], 5) == [peak(9, 0, 0), valley(4, 1, 1), peak(9, 2, 2)]
}

test "the lowest and highest elevations don't overflow" {
  low = Int.min_value()
  high = Int.max_value()
  expect find([low, high, low], high) == [valley(low, 0, 0), peak(high, 1, 1), valley(low, 2, 2)]
}
