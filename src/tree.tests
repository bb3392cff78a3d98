import random
import ./range { everything }
import ./samples { any_key, some_orders, usual_order }

// Reads the table itself, so that it shares no slip with the code's walks and counts.
fn Tree.level(self, level: Int) -> List<Text> {
  @marks.all().keys().filter(mark => mark.1 == level).map(mark => copy mark.2)
}

fn expect_sound(tree: Tree, keys: [Text], limit: Limit) {
  expect tree.level(0) == keys.sorted()
  var below = tree.level(0), level = 1
  loop {
    cuts = tree.level(level)
    ends: List<Text> = [""] + cuts + [no_end]
    for at in 1..ends.size {
      expect below.count(entry => ends[at - 1] <= entry < ends[at]) <= limit
      expect keys.is_empty() or keys.any(key => ends[at - 1] <= key < ends[at])
    }

    if level > 1 { expect cuts.all(cut => below.has(cut)) }
    if cuts.is_empty() { break }
    below = [""] + cuts
    level += 1
  }

  expect tree.marks.all().keys().all(mark => mark.1 < level)
}

// No folder that has the key may be left beside a sibling that it should have rejoined.
fn expect_rejoined(tree: Tree, order: Order, key: Str, limit: Limit) {
  for level in 1..tree.root_level(order) {
    ends: List<Text> = [""] + tree.level(level) + [no_end]
    below = if level == 1 { tree.level(0) } else { [""] + tree.level(level - 1) }
    for at in 1..ends.size - 1 {
      joined = Range { start: ends[at - 1], end: ends[at + 1] }
      if joined.has(key) and not tree.level(level + 1).has(ends[at]) {
        entries = below.count(entry => joined.has(entry))
        expect not division.should_rejoin(order, ends[at], joined, entries, limit)
      }
    }
  }
}

type SmallLimit = Int where 4 <= it <= 7

test "as pictures come and go, folders nest, and none is crowded or empty" (
  seed: u64,
  limit: SmallLimit,
) {
  var rng = random.new(seed), tree = Tree {}, keys = List<Text>()
  order = some_orders[rng.below(some_orders.size)]
  for percent_added in [100, 50, 10] {
    for _ in 0..60 {
      if keys.is_empty() or rng.below(100) < percent_added {
        key = any_key(edit rng, order)
        tree.file(order, key, limit)
        keys.push(key)
      } else {
        key = keys.swap_remove(rng.below(keys.size))
        tree.unfile(order, key, limit)
        expect_rejoined(tree, order, key, limit)
      }

      expect_sound(tree, keys, limit)
    }
  }

  for key in keys { tree.unfile(order, key, limit) }
  expect tree.marks.size() == 0
}

test "filing every picture again fits the tree to a new limit" (
  seed: u64,
  limits: (SmallLimit, Limit),
) {
  var rng = random.new(seed), tree = Tree {}
  order = some_orders[rng.below(some_orders.size)]
  keys = List.filled_by(150, _ => any_key(edit rng, order))
  for limit in [limits.1, limits.0, 200] {
    for key in keys { tree.file(order, key, limit) }
    expect_sound(tree, keys, limit)
  }

  expect tree.root_level(order) == 1
}

test "sparse folders rejoin, but not as soon as they would fit" {
  var tree = Tree {}
  keys = List.filled_by(9, lane => samples.key("2027-03-01T09:00:00Z", lane, ""))
  for key in keys { tree.file(usual_order, key, 8) }
  for key in keys[..2] { tree.unfile(usual_order, key, 8) }
  expect tree.level(1) == ["2027-03-01_0004"]
  tree.unfile(usual_order, keys[8], 8)
  expect tree.level(1).is_empty()
}

test "a sparse folder that could join either neighbor leaves the rounder boundary" {
  (days, finer_cut) = each(
    (["2027-02-20", "2027-03-05", "2027-03-20"], "2027-03-10"),
    (["2027-02-05", "2027-02-20", "2027-03-20"], "2027-02-10"),
  )

  var tree = Tree {}
  for day in days {
    for lane in 0..2 {
      tree.marks.put(("dlc", picture_level, samples.key("{day}T09:00:00Z", lane, "")), Mark {})
    }
  }

  for cut in ["2027-03", finer_cut] { tree.marks.put(("dlc", 1, cut), Mark {}) }
  tree.unfile(usual_order, samples.key("{days[1]}T09:00:00Z", 0, ""), 4)
  expect tree.level(1) == ["2027-03"]
}

test "busy days are divided from each other, and then by lane" {
  var tree = Tree {}
  for day in 1..=2 {
    for container in ["A", "M"] {
      for lane in 1..=4 {
        tree.file(usual_order, samples.key("2027-03-0{day}T09:00:00Z", lane, container), 4)
      }
    }
  }

  expect tree.level(1).has("2027-03-02")
  expect tree.level(1).all(cut => cut.size <= "2027-03-02_0001".size)
}

test "a stream in key order keeps the tree shallow" {
  var tree = Tree {}
  for lane in 0..1024 {
    tree.file(usual_order, samples.key("2027-03-01T09:00:00Z", lane, ""), 4)
  }

  expect tree.count(usual_order, picture_level, everything) == 1024
  expect tree.root_level(usual_order) <= 10
}

fn lane_keys(count: Int) -> List<Text> {
  List.filled_by(count, lane => samples.key("2027-03-01T09:00:00Z", lane, ""))
}

test "a folder that takes in an empty one is fitted to a lower limit when it's filed again" {
  var tree = Tree {}
  keys = lane_keys(9)
  for key in keys { tree.file(usual_order, key, 8) }
  before = copy tree
  for key in keys[..4] { tree.unfile(usual_order, key, 4) }
  expect tree.level(1).is_empty() and tree.is_still_within(before, 4)
  tree.file(usual_order, keys[4], 4)
  expect_sound(tree, keys[4..], 4)
}

test "the checks notice a crowded folder that takes in a picture, though it has lost as many" {
  var tree = Tree {}
  keys = lane_keys(9)
  for key in keys { tree.file(usual_order, key, 8) }
  before = copy tree
  for key in keys[..3] + keys[8..] { tree.marks.remove(("dlc", picture_level, key)) }
  tree.marks.remove(("dlc", 1, "2027-03-01_0004"))
  expect not tree.is_still_within(before, 4) and tree.is_still_within(before, 5)
}

test "the checks notice a folder with too many subfolders" {
  var tree = Tree {}
  keys = lane_keys(5)
  for key in keys { tree.marks.put(("dlc", picture_level, key), Mark {}) }
  before = copy tree
  for key in keys[1..] { tree.marks.put(("dlc", 1, key), Mark {}) }
  for (limit, fits) in [(4, false), (5, true)] {
    expect tree.is_still_within(before, limit) == fits
    expect tree.is_within_around(usual_order, keys[0], limit) == fits
  }
}

// The proofs about listings take this for granted.
test "a walk's bounds compare as tuples do" (bound: MarkKey, other: MarkKey) {
  var tree = Tree {}
  for code in [bound.0, other.0, bound.0 + other.0] {
    for level in [bound.1, other.1] {
      for key in [bound.2, other.2, bound.2 + other.2] {
        tree.marks.put((code, level, key), Mark {})
      }
    }
  }

  marks = tree.marks.all().keys()
  for at in marks {
    expect tree.marks.all().before(at).keys() == marks.filter(mark => mark < at)
    expect tree.marks.all().from(at).keys() == marks.filter(mark => mark >= at)
    expect tree.marks.all().after(at).keys() == marks.filter(mark => mark > at)
  }
}
