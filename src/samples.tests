// Pictures and orders for tests.
import random
import time
import ./order { Order }
import ./picture { Container, Sighting, id_size }

pub const usual_order = Order.preferring([:date, :lane, :container])

pub const some_orders: List<Order> = [
  usual_order,
  Order.preferring([:date]),
  Order.preferring([:lane, :container]),
  Order.preferring([:container, :date, :lane]),
]

// Each field has only a few values, so that pictures often tie. Some are at the ends of its range.
const times: List<Text> = [
  "0000-01-01T00:00:00Z",
  "2026-12-31T23:59:59.999Z",
  "2027-01-01T00:00:00Z",
  "2027-01-01T00:00:00.001Z",
  "2027-01-01T09:30:00Z",
  "2027-01-02T09:30:00Z",
  "2027-02-01T09:30:00Z",
  "9999-12-31T23:59:59.999Z",
]

const containers: List<Text> = ["", "M", "MSCU", "MSCU1234565", "MSCU1234570", "TGHU7654321"]

pub fn sighting(taken: Str, lane: Int, container: Container) -> Sighting {
  Sighting { taken: time.parse(taken) else panic("that's a time"), lane, container }
}

pub fn any_sighting(edit rng: random.Rng) -> Sighting {
  sighting(
    times[rng.below(times.size)],
    [0, 9, 10, 9999][rng.below(4)],
    containers[rng.below(containers.size)],
  )
}

pub fn any_key(edit rng: random.Rng, order: Order) -> Text {
  order.key(rng.below(1 << 60).hex(id_size), any_sighting(edit rng))
}

const zeros = "0".repeat(id_size)

pub fn key(
  taken: Str,
  lane: Int,
  container: Container,
  id: Str = zeros,
  order: Order = usual_order,
) -> Text {
  order.key(id, sighting(taken, lane, container))
}
