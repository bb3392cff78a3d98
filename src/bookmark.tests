import random
import ./range { everything }
import ./samples { any_key, some_orders, usual_order }

test "a folder's name is readable" {
  expect Bookmark { order: usual_order, range: everything }.url() == "/folders/dlc~~"
  march = Range { start: "2027-03", end: "2027-04" }
  expect Bookmark { order: usual_order, range: march }.url() == "/folders/dlc~2027-03~2027-04"
}

test "a name and a cursor read back" (seed: u64, kind: Kind, is_open: Bool) {
  var rng = random.new(seed)
  order = some_orders[rng.below(some_orders.size)]
  keys = List.filled_by(3, _ => any_key(edit rng, order)).sorted()
  start = keys[0][..rng.below(keys[0].size)]
  bookmark = Bookmark { order, range: Range { start, end: if is_open { no_end } else { keys[2] } } }
  expect Bookmark.parse(bookmark.name()) == bookmark

  cursor = Cursor { kind, start: keys[1] }
  expect bookmark.page_url(cursor).cut('=').1 is some(text)
    and bookmark.parse_cursor(text) == cursor
}

test "what isn't a folder's name is refused" {
  for name in [
    "", "dlc", "dlc~", "dlc~~~", "x~~", "dlc~2028~2027", "dlc~2027~2027", "dlc~é~", "dlc~~a b",
  ] {
    expect Bookmark.parse(name) is none
  }
}

test "a cursor can't leave its folder" {
  bookmark = Bookmark { order: usual_order, range: Range { start: "2027-03", end: "2027-04" } }
  for text in ["", "pictures", "films~2027-03", "pictures~2027-02", "folders~2027-04"] {
    expect bookmark.parse_cursor(text) is none
  }
}
