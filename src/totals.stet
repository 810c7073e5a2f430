// What the totals of a list of turns are, and what follows from that.
import ./symmetry { are_mirrors }
import ./turns { Turn }

// The sum of the rises from each turn to the next.
pub spec fn climb_of(found: [Turn]) -> Int {
  claim 0 <= result <= found.size * (1 << 64)

  if found.size < 2 { return 0 }
  last = found.size - 1
  climb_of(found[..last]) + max(found[last].elevation - found[last - 1].elevation, 0)
}

// The sum of the falls from each turn to the next.
pub spec fn descent_of(found: [Turn]) -> Int {
  claim 0 <= result <= found.size * (1 << 64)

  if found.size < 2 { return 0 }
  last = found.size - 1
  descent_of(found[..last]) + max(found[last - 1].elevation - found[last].elevation, 0)
}

// The first `count` turns of the way back undo the last `count` of the way out.
pub proof fn mirrors_swap_totals(size: Int, out: [Turn], back: [Turn], count: Int) {
  require are_mirrors(size, out, back), 1 <= count <= out.size

  claim climb_of(back[..count]) == descent_of(out) - descent_of(out[..out.size - count + 1])
  claim descent_of(back[..count]) == climb_of(out) - climb_of(out[..out.size - count + 1])

  decreases count

  if count > 1 { mirrors_swap_totals(size, out, back, count - 1) }
}
