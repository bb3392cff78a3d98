import random
import ./samples { any_key, some_orders }

const by_date = Order.preferring([:date, :lane])
const by_container = Order.preferring([:container])

test "a folder that's just full isn't cut" {
  expect cuts(by_container, ["B", "C", "D"], 4).is_empty()
}

test "among equally round boundaries, the most even one is cut" {
  expect cuts(by_container, ["B", "C", "D", "E", "F", "G", "H"], 7) == ["E"]
}

test "a rounder boundary wins if it leaves a quarter on each side" {
  days: List<Text> = [
    "2027-02-28", "2027-03", "2027-03-02", "2027-03-03", "2027-03-04", "2027-03-05", "2027-03-06",
  ]
  expect cuts(by_date, days, 7) == ["2027-03"]
  expect cuts(by_container, ["M", "MB", "MC", "MD", "ME", "MF", "MG"], 7) == ["MD"]
}

test "the preferred way wins however lopsided it is" {
  boundaries: List<Text> = ["2027-03-02"] + [2, 3, 4, 5, 6, 7].map(lane => "2027-03-02_000{lane}")
  expect cuts(by_date, boundaries, 7) == ["2027-03-02"]
}

test "a folder that's far too large is cut into parts that fit" {
  letters = "BCDEFGHIJKLMNOP".char_list().map(letter => "{letter}")
  expect cuts(by_container, letters, 4) == ["E", "I", "M"]
}

type SmallLimit = Int where 4 <= it <= 12

// This is the plain way to divide: cut at the best place, and then do the same to each side.
fn halved(order: Order, boundaries: [Text], limit: Int) -> List<Text> {
  if boundaries.size + 1 <= limit { return [] }
  at = best_cut(boundaries.map(boundary => order.depth_of(boundary.size)))
  halved(order, boundaries[..at], limit)
    + [boundaries[at]]
    + halved(order, boundaries[at + 1..], limit)
}

test "each cut is the best one in the part that it divides" (seed: u64, limit: SmallLimit) {
  var rng = random.new(seed)
  order = some_orders[rng.below(some_orders.size)]
  keys = List.filled_by(1 + rng.below(80), _ => any_key(edit rng, order)).sorted()
  boundaries = List.filled_by(keys.size - 1, at => order.boundary_between(keys[at], keys[at + 1]))
  expect cuts(order, boundaries, limit) == halved(order, boundaries, limit)
}

fn rejoins(start: Str, cut: Str, end: Str, entries: Int) -> Bool {
  should_rejoin(by_date, cut, Range { start, end }, entries, 100)
}

test rejoins {
  "", "2027-03", "~", 75                           => true
  "", "2027-03", "~", 76                           => false
  "2027-03-01", "2027-03-01_0005", "2027-03-02", 2 => true
  "2027-03-01_0005", "2027-03-02", "2027-03-03", 2 => false
  "2027-03-01", "2027-03-02", "2027-03-02_0005", 2 => false
  "2027-02-27", "2027-03", "2027-03-02", 2         => true
}
