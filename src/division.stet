// Where a crowded folder is divided, and when two sparse ones rejoin.
import ./order { Depth, Order }
import ./range { Range }

// The most entries that a folder may have. From 4 up, a crowded one can always give two entries to
// each half.
pub type Limit = Int where 4 <= it <= 10_000

// A folder has a boundary between each entry and the next. These two judge a cut at the one with
// the index `at`, which leaves `at + 1` entries before it.
fn smaller_side(boundaries: Size, at: Int) -> Int { min(at + 1, boundaries - at) }

fn is_balanced(boundaries: Size, at: Int) -> Bool {
  4 * smaller_side(boundaries, at) >= boundaries + 1
}

// The preferred way comes first, even if it's lopsided. Otherwise no cut would ever fall between
// two busy days, and every label would have to spell out a piece of each.
fn is_better(depths: [Depth], at: Int, other: Int) -> Bool {
  count = depths.size
  if depths[at].field != depths[other].field { return depths[at].field < depths[other].field }
  if is_balanced(count, at)
      and is_balanced(count, other)
      and depths[at].size != depths[other].size {
    return depths[at].size < depths[other].size
  }

  smaller_side(count, at) > smaller_side(count, other)
}

spec fn leaves_quarters(entries: Int, before: Int) -> Bool { entries <= 4 * before <= 3 * entries }

// Returns the index of the boundary to cut at.
fn best_cut(depths: [Depth]) -> Size {
  require not depths.is_empty()
  claim result < depths.size

  // No way is used while a preferred one could be.
  claim every depth in depths { depths[result].field <= depth.field }

  // If that way can leave a quarter of the entries on each side, the cut does, and is the roundest
  // of those that do. If it can't, the cut is as even as it can be.
  claim every at, depth in depths {
    if depth.field == depths[result].field {
      if leaves_quarters(depths.size + 1, at + 1) {
        leaves_quarters(depths.size + 1, result + 1) and depths[result].size <= depth.size
      } else {
        (2 * (result + 1) - (depths.size + 1)).abs() <= (2 * (at + 1) - (depths.size + 1)).abs()
      }
    }
  }

  var best = 0
  for at in 1..depths.size {
    if is_better(depths, at, best) { best = at }
  }

  best
}

// Whether one of the `count` boundaries from `first` on is among the cuts.
spec fn has_cut(boundaries: [Text], first: Int, count: Int, cuts: [Text]) -> Bool {
  any at, boundary in boundaries { first <= at < first + count and cuts.has(boundary) }
}

// Given the boundaries between a folder's entries, returns those to cut at, so that no part has
// more than `limit` entries.
pub fn cuts(order: Order, boundaries: [Text], limit: Limit) -> List<Text> {
  // A part with more entries than the limit would have `limit` boundaries in a row with no cut.
  claim every first in 0..=boundaries.size - limit { has_cut(boundaries, first, limit, result) }

  // It only cuts between entries, leaves alone a folder that fits, and makes just two of one that's
  // one entry over.
  claim every cut in result { boundaries.has(cut) }
  claim if boundaries.size < limit { result.is_empty() }
  claim if boundaries.size == limit { result.size == 1 }

  depths = boundaries.map(boundary => order.depth_of(boundary.size))
  var chosen = List<Text>(), parts: List<(Int, Int)> = [(0, depths.size)]
  while parts.pop() is some((start, end)) {
    invariant every part in parts { 0 <= part.0 <= part.1 <= boundaries.size }
    invariant every cut in chosen { boundaries.has(cut) }
    invariant if boundaries.size < limit { chosen.is_empty() }
    invariant if boundaries.size == limit {
      (chosen.is_empty() and parts == [(0, limit)])
        or (chosen.size == 1 and every part in parts { part.1 - part.0 < limit })
    }

    invariant every first in 0..=boundaries.size - limit {
      has_cut(boundaries, first, limit, chosen)
        or any part in parts { part.0 <= first and first + limit <= part.1 }
    }

    if end - start < limit { continue }
    at = start + best_cut(depths[start..end])
    chosen.push(boundaries[at])
    parts.extend([(start, at), (at + 1, end)])
  }

  chosen.sorted()
}

// Whether the folders on the two sides of `cut` should become one, with this range and that many
// entries. It has to have room to spare, so that the next upload doesn't divide it again. And the
// pieces of a day or a lane rejoin each other before they join a neighbor.
pub fn should_rejoin(order: Order, cut: Str, joined: Range, entries: Int, limit: Limit) -> Bool {
  finest_end = max(joined.start.size, joined.end.size)
  entries <= limit * 3 / 4 and order.depth_of(cut.size).field >= order.depth_of(finest_end).field
}
