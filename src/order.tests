import ./picture { Container, Lane }
import ./samples { key, usual_order }

test "a key has its fields in the preferred order" {
  id = "87be5b8d3c20f178b898"
  expect key("2027-03-01T08:30:00Z", 3, "MSCU1234565", id)
    == "2027-03-01_0003_MSCU1234565_08:30:00.000_87be5b8d3c20f178b898"
  expect key("0000-01-01T00:00:00Z", 3, "MS", id, Order.preferring([:container]))
    == "MS---------_0000-01-01_00:00:00.000_87be5b8d3c20f178b898"
  expect id_in(key("9999-12-31T23:59:59.999Z", 9999, "", id)) == id
}

test "the date is the last resort" {
  expect Order.preferring([]).code() == "d"
  expect Order.preferring([:lane, :container]).code() == "lcd"
  expect Order.preferring([:date, :lane]).code() == "dl"
}

fn boundary_before(taken: Str, lane: Lane, container: Container) -> Text {
  earlier = key("2027-03-01T08:30:00Z", 3, "MSCU")
  usual_order.boundary_between(earlier, key(taken, lane, container))
}

test boundary_before {
  "2031-05-17T08:30:00Z", 3, "MSCU"        => "2031"
  "2027-11-17T08:30:00Z", 3, "MSCU"        => "2027-11"
  "2027-03-17T08:30:00Z", 1, "APZU"        => "2027-03-17"
  "2027-03-01T08:30:00Z", 12, "APZU"       => "2027-03-01_0012"
  "2027-03-01T08:30:00Z", 3, "TGHU7654321" => "2027-03-01_0003_T"
  "2027-03-01T08:30:00Z", 3, "MSCU1234565" => "2027-03-01_0003_MSCU1"
  "2027-03-01T14:10:00Z", 3, "MSCU"        => "2027-03-01_0003_MSCU-------_14"
  "2027-03-01T08:30:00.2Z", 3, "MSCU"      => "2027-03-01_0003_MSCU-------_08:30:00.200"
}

fn end_of_date(code: Str, key_start: Str) -> Text {
  (Order.from_code(code) else panic("that's an order")).end_of_date(key_start)
}

test end_of_date {
  "dlc", ""                            => "~"
  "dlc", "2027"                        => "2028"
  "dlc", "2027-09"                     => "2027-10"
  "dlc", "2027-12"                     => "2028"
  "dlc", "2027-01-09_0010_T"           => "2027-01-10"
  "dlc", "2027-02-28"                  => "2027-03"
  "dlc", "2028-02-28"                  => "2028-02-29"
  "dlc", "0000-12-31"                  => "0001"
  "ld", "0004"                         => "~"
  "ld", "0003_2027-01-07"              => "0003_2027-01-08"
  "ld", "0003_9999-12-31"              => "0003_end"
  "lcd", "0003_MSCU-------"            => "~"
  "cdl", "MSCU-------_2027-01-07_0003" => "MSCU-------_2027-01-08"
}

test "keys sort as their fields do" (a: Sighting, b: Sighting) {
  order = Order.preferring([:lane, :container])
  id = "0".repeat(id_size)
  expect (order.key(id, a) < order.key(id, b))
    == ((a.lane, a.container, a.taken.ms()) < (b.lane, b.container, b.taken.ms()))
}

test "an order's code reads back, and nothing else does" {
  for order in [usual_order, Order.preferring([:container])] {
    expect Order.from_code(order.code()) == order
  }

  for code in ["", "l", "dd", "dx", "dé"] { expect Order.from_code(code) is none }
}
