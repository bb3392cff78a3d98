import random
import ./picture { Container }
import ./range { everything }
import ./samples { any_key, some_orders, usual_order }
import ./tree { Tree }

// A picture is written as its date, lane, container and time.
fn key(picture: Str) -> Text {
  [date, lane, container, time] = picture.split(' ').list() else panic("it has four parts")
  samples.key("{date}T{time}:00Z", lane.to_int() else panic("that's a lane"), container)
}

fn spine(start: Str, end: Str, first: Str, last: Str) -> Spine {
  Spine.of(usual_order, Range { start, end }, key(first), key(last))
}

fn label(start: Str, end: Str, first: Str, last: Str) -> Text {
  spine(start, end, first, last).label(usual_order, Spine {})
}

test "a label of dates is as round as the folder's ends" {
  (first, last) = ("2027-03-02 1 A 09:00", "2027-03-30 8 T 09:00")
  expect label("2027", "~", first, last) == "2027"
  expect label("2027-03", "2027-04", first, last) == "2027-03"
  expect label("", "2027-03-31", first, last) == "2027-03-02 – 2027-03-30"
  expect label("2027-03-01", "2027-03-03", first, "2027-03-02 8 T 09:00") == "2027-03-02"
}

test "a piece of a day says which lanes or containers it has" {
  (first, last) = ("2027-03-02 5 MSCU1 09:00", "2027-03-02 5 TGHU7 09:00")
  expect label("2027-03-02", "2027-03-02_0006", first, last) == "2027-03-02 lane 5"
  expect label("2027-03-02_0005", "~", first, "2027-03-02 12 A 09:00") == "2027-03-02 lanes 5–12"
  expect label("2027-03-02_0005_M", "2027-03-03", first, last) == "2027-03-02 lane 5 M–T"
  expect label("", "2027-03-02_0005_N", "2027-03-02 5  09:00", first)
    == "2027-03-02 lane 5 unread–M"
}

test "a folder that runs over midnight gives both dates" {
  (first, last) = ("2027-03-02 5 MSCU1 09:00", "2027-03-03 2 TGHU7 09:00")
  expect label("2027-03-02_0005", "~", first, last) == "2027-03-02 lane 5 – 2027-03-03"
}

test "a label leaves out what its parent's has said" {
  (first, last) = ("2027-03-02 5 MSCU1 09:10", "2027-03-02 5 MSCU1 14:50")
  hours = spine("2027-03-02_0005_MSCU1------_09", "2027-03-03", first, last)
  day = Spine { first: "2027-03-02", last: "2027-03-02" }
  lanes = Spine { first: "2027-03-02_0001", last: "2027-03-02_0007" }
  lane = Spine { first: "2027-03-02_0005_A", last: "2027-03-02_0005_T" }
  expect hours.label(usual_order, day) == "lane 5 MSCU1 09h–14h"
  expect hours.label(usual_order, lanes) == "lane 5 MSCU1 09h–14h"
  expect hours.label(usual_order, lane) == "MSCU1 09h–14h"
  expect day.label(usual_order, day) == "2027-03-02"
}

fn spine_in(tree: Tree, order: Order, folder: Range) -> Spine {
  (first, last) = tree.first_and_last(order, folder) else panic("no folder is empty")
  Spine.of(order, folder, first, last)
}

test "a label goes down to the minute, the second and the id if it has to" {
  first = key("2027-03-02 5 MSCU1 09:10")
  lane = Spine { first: "2027-03-02_0005_MSCU1------", last: "2027-03-02_0005_MSCU1------" }
  for (last, text) in [
    (samples.key("2027-03-02T09:25:00Z", 5, "MSCU1"), "09:25"),
    (samples.key("2027-03-02T09:10:37Z", 5, "MSCU1"), "09:10:37"),
    ("{first[..first.size - 19]}a{"0".repeat(18)}", "09:10:00.000 #0a"),
  ] {
    folder = Range { start: usual_order.boundary_between(first, last), end: "~" }
    expect Spine.of(usual_order, folder, last, last).label(usual_order, lane) == text
  }
}

// Anyone can write a bookmark, so its ends needn't be natural boundaries, or even parts of keys.
test "any range has a label" (seed: u64, endings: (Container, Container)) {
  var rng = random.new(seed)
  order = some_orders[rng.below(some_orders.size)]
  keys = List.filled_by(40, _ => any_key(edit rng, order)).sorted()
  [start, end] = [endings.0, endings.1].map(ending => {
    near = keys[rng.below(keys.size)]
    "{near[..rng.below(near.size + 1)]}{ending}"
  }) else panic("there are two")

  for range in [Range { start, end }, Range { start, end: "~" }, Range { start: "", end }] {
    inside = keys.filter(key => range.has(key))
    if inside.is_empty() or range == everything { continue }
    outer = Spine.of(order, range, inside[0], inside[inside.size - 1])
    expect not outer.label(order, Spine {}).is_empty()

    // A subfolder may be the part of a folder that's in the range.
    inner = Spine.of(order, range, inside[0], inside[0])
    expect not inner.label(order, outer).is_empty()
  }
}

test "a spine spans its pictures, and no two siblings have the same label" (seed: u64) {
  var rng = random.new(seed), tree = Tree()
  order = some_orders[rng.below(some_orders.size)]
  keys = List.filled_by(200, _ => any_key(edit rng, order))
  for key in keys { tree.file(order, key, 4) }
  for key in keys[..rng.below(190)] { tree.unfile(order, key, 4) }

  for level in 1..8 {
    for parent in everything.pieces(tree.cuts(order, level + 1, everything, 200)) {
      var labels = Set<Text>()
      for folder in parent.pieces(tree.cuts(order, level, parent, 200)) {
        own = spine_in(tree, order, folder)
        expect tree.keys(order, folder, 200)
          .all(key => own.first <= key and key[..own.last.size] <= own.last)
        text = own.label(order, spine_in(tree, order, parent))
        expect not text.is_empty() and not labels.has(text)
        labels.add(text)
      }
    }
  }
}
