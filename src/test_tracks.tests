// Tracks for the tests of the counting, the counted heights and the stages.

// A change of elevation that's small, so that generated tracks are full of ties and wobbles.
pub type SmallChange = Int where -9 <= it <= 9

// Every track of up to six samples, each of which is one of `elevations`.
pub fn short_tracks(elevations: [Int]) -> List<List<Int>> {
  var tracks: List<List<Int>> = [[]], longest: List<List<Int>> = [[]]
  for _ in 0..6 {
    longest = longest.flat_map(track => elevations.map(elevation => track + [elevation]))
    tracks.extend(longest)
  }

  tracks
}

test "the short tracks are all there, from the empty one to those of six samples" {
  tracks = short_tracks([0, 1, 2, 3, 4])
  expect Set.of(tracks).size == 1 + 5 + 25 + 125 + 625 + 3125 + 15_625
  expect tracks.all(track => track.size <= 6 and track.all(elevation => 0 <= elevation <= 4))
}
