import random
import server/attachments
import ./hold { OwnExpiry }
import ./listing
import ./picture { Sighting }
import ./range { Range }
import ./samples

fn picture(number: Int) -> Picture {
  Picture {
    sighting: samples.sighting("2027-03-01T09:00:00Z", number % 7, "C{number % 10}"),
    received: Moment.from_seconds(number),
    media_type: "image/jpeg",
    file: attachments.fake_file("{number}"),
  }
}

fn state_with(pictures: Int, limit: Limit) -> State {
  var state = State { layout: Layout { ..first_layout, limit } }
  for number in 0..pictures { _ = state.add(picture(number)) }
  state
}

// Makes a change to a copy of the state, and returns the name of the rule that it breaks.
fn broken_by(
  before: State,
  change: fn(edit State),
  now: Moment = Moment.epoch(),
  role: Int = 0,
) -> Text? {
  var after = copy before, tx = saved_state.fake_tx("", now, role)
  change(edit after)
  saved_state.run_rules(before, after, edit tx)
  (tx.broken_rule?.text()).map(line => copy Str(line))
}

// Makes a change that has to pass the rules, and to be small enough to end in time.
fn change(edit state: State, f: fn(edit State), now: Moment = Moment.epoch(), role: Int = 0) {
  before = copy state
  var tx = saved_state.fake_tx("", now, role)
  f(edit state)
  saved_state.run_rules(before, state, edit tx)
  expect tx.broken_rule is none

  // A batch may go over its share by one picture.
  most_work = batch_work * (1 + before.orders_with_trees().size)
  expect (state.tree.size() - before.tree.size()).abs() <= most_work
}

fn upload(edit state: State, new: Picture) {
  change(edit state, it => { _ = it.add(new) }, new.received)
}

fn ask_for(edit state: State, wanted: Layout) {
  change(edit state, it => it.set_layout(wanted), role: admin_role)
}

// These two run one batch each.
fn refile_once(edit state: State) { change(edit state, it => it.refile_batch()) }

fn expire_once(edit state: State, now: Moment) {
  change(edit state, it => it.expire_batch(now), now)
}

fn refile_to_the_end(edit state: State) {
  while state.refiling is not none { refile_once(edit state) }
}

// Asks for a layout, and runs its first batch.
fn begin(edit state: State, wanted: Layout) {
  ask_for(edit state, wanted)
  if state.refiling is not none { refile_once(edit state) }
}

// Does each chore that's due, as the server would, and returns whether any was.
fn do_due_chores(edit state: State, now: Moment) -> Bool {
  names = state.chores.all_by(it => it.due.index).through(now).keys()
  for name in names {
    var tx = saved_state.fake_tx("", now, 0)
    if state.chores.has(name) { do_chore(edit state, edit tx, name) }
  }

  not names.is_empty()
}

// Holds all of a container's pictures, under its number as the id.
fn State.hold(edit self, container: Str) {
  _ = @place_hold("C-1", Lookup { container, from: none, to: none }, container, Moment.epoch())
}

test "an upload that divides a folder breaks no rule" {
  new = picture(4)
  expect broken_by(state_with(4, limit: 4), state => { _ = state.add(new) }, new.received) is none
}

test "a picture's time can't start before or after its upload" {
  new = picture(4)
  expect broken_by(State {}, state => { _ = state.add(new) }, new.received + each(-1ms, 1ms))
    == "a picture stays as it was sent until it expires"
}

test "only an administrator's change may set the time, the limit or the ways" {
  role = each(0, 1, admin_role)
  broken = broken_by(State {}, role: role, change: state => match each(0..3) {
    0 => state.set_keep_days(89)
    1 => state.set_layout(Layout { ..first_layout, limit: 99 })
    else => state.set_layout(Layout { limit: 100, order: samples.some_orders[1] })
  })

  expect broken
    == if role == admin_role { none } else { "only an administrator changes the settings" }
}

test "a change can't both shorten the time and remove what that makes old" {
  now = Moment.epoch() + 24h
  broken = broken_by(state_with(1, limit: 4), now: now, role: admin_role, change: state => {
    state.set_keep_days(1)
    state.expire_batch(now)
  })

  expect broken == "a picture stays as it was sent until it expires"
}

test "a picture counts as expired from the very moment that its time is up" {
  state = state_with(3, limit: 4)
  second_expiry = picture(1).received + 24h * 9
  expect state.count_expired(9, second_expiry - 1ms) == 1
  expect state.count_expired(9, second_expiry) == 2
  expect state.count_expired(36_500, second_expiry) == 0
}

test "a picture can't be edited" {
  expect broken_by(state_with(1, limit: 4), state => {
    _ = state.pictures.update(picture(0).id(), stored => { stored.media_type = "image/png" })
  }) == "a picture stays as it was sent until it expires"
}

test "a picture's file can only be replaced by one with the same bytes, even if it's held" {
  var before = state_with(1, limit: 4)
  if each(false, true) { before.hold("C0") }
  for (contents, rule) in [
    ("0", none),
    ("1", some("a picture stays as it was sent until it expires")),
  ] {
    expect broken_by(before, state => {
      state.pictures.put(picture(0).id(), Picture {
        ..picture(0),
        file: attachments.fake_file(contents),
      })
    }) == rule
  }
}

test "a correction can't change anything but the number that a picture goes by" {
  broken = broken_by(state_with(1, limit: 4), role: clerk_role, change: state => {
    _ = state.pictures.update(picture(0).id(), stored => {
      stored.corrected = "NEW"
      match each(0..5) {
        0 => stored.sighting.container = "NEW"
        1 => stored.sighting.taken += 1ms
        2 => stored.sighting.lane += 1
        3 => stored.received += 1ms
        else => stored.file = picture(1).file
      }
    })
  })

  expect broken == "a picture stays as it was sent until it expires"
}

test "only a change by staff may correct a picture, or undo a correction" {
  role = each(0, clerk_role, admin_role)
  var before = state_with(1, limit: 4)
  id = picture(0).id()
  expect before.correct(id, "NEW", Moment.epoch(), clerk_role)
  broken = broken_by(before, role: role, change: state => {
    if each(false, true) {
      state.pictures.put(id, picture(0))
    } else {
      expect state.correct(id, "NEWER", Moment.epoch(), clerk_role)
    }
  })

  expect broken == if role == 0 { "only staff correct a picture" } else { none }
}

test "a picture can't be removed before it expires" {
  before = state_with(1, limit: 4)
  expiry = Moment.epoch() + 24h * 90
  expect broken_by(before, state => state.expire_batch(expiry), expiry) is none
  expect broken_by(before, state => state.expire_batch(expiry), expiry - 1ms)
    == "a picture stays as it was sent until it expires"
}

test "a picture can't be left out of the folders, or be in them twice" {
  before = state_with(1, limit: 4)
  order = before.layout.order
  key = order.key(picture(0).id(), picture(0).sighting)
  rule = "every picture is filed once"
  expect broken_by(before, state => state.pictures.insert("new", picture(0))) == rule
  expect broken_by(before, state => state.tree.unfile(order, key, 4)) == rule
  expect broken_by(before, state => state.tree.file(order, "1{key[1..]}", 4)) == rule
}

test "a stored picture can't be moved to a key that isn't its own" {
  before = state_with(2, limit: 4)
  order = before.layout.order
  key = order.key(picture(0).id(), picture(0).sighting)
  wrong_key = each(
    order.key(picture(0).id(), picture(1).sighting),
    order.key(picture(2).id(), picture(0).sighting),
  )

  expect broken_by(before, state => {
    state.tree.unfile(order, key, 4)
    state.tree.file(order, wrong_key, 4)
  }) == "every picture is filed once"
}

test "a folder can't go over the limit, by an upload or by rejoining" {
  for pictures in [4, 5] {
    new = picture(pictures)
    expect broken_by(state_with(pictures, limit: 4), now: new.received, change: state => {
      state.layout.limit = 100
      _ = state.add(new)
      state.layout.limit = 4
    }) == "no folder is over the limit"
  }
}

const unfinished = "a new layout reaches every folder"

test "a lower limit can't take hold while a folder is over it" {
  for (pictures, broken) in [(4, none), (5, some(unfinished))] {
    before = state_with(pictures, limit: 5)
    expect broken_by(before, state => state.layout.limit = 4, role: admin_role) == broken
  }
}

const lower_limit = Layout { ..first_layout, limit: 4 }
const other_ways = Layout { ..first_layout, order: samples.some_orders[1] }

// Returns a state whose refiling has begun, but hasn't yet reached a picture.
fn refiling_to(wanted: Layout) -> State {
  new_orders: List<Order> = if wanted.order == first_layout.order { [] } else { [wanted.order] }
  State { ..state_with(20, limit: 100), refiling: Refiling { wanted, new_orders } }
}

fn State.skip_all(edit self) {
  if edit @refiling is some(it) { it.last_id = @pictures.all().keys().last() }
}

test "a refiling can't skip pictures" {
  before = refiling_to(each(lower_limit, other_ways))
  expect broken_by(before, state => state.refile_batch()) is none
  expect broken_by(before, state => state.skip_all()) == unfinished
}

test "a refiling can't end early" {
  expect broken_by(refiling_to(lower_limit), state => {
    state.layout = lower_limit
    state.refiling = none
  }) == unfinished
}

test "new ways can't take hold without their tree" {
  before = state_with(20, limit: 100)
  expect broken_by(before, state => state.layout = other_ways, role: admin_role) == unfinished
}

test "a refiling that's given another limit has to start again" {
  var before = refiling_to(Layout { ..first_layout, limit: 50 })
  change(edit before, state => state.skip_all())
  expect broken_by(before, role: admin_role, change: state => {
    if edit state.refiling is some(it) { it.wanted = lower_limit }
  }) == unfinished
}

test "the first of two passes can't stand in for the second" {
  var before = refiling_to(lower_limit)
  before.layout.limit = 1000
  if edit before.refiling is some(it) { it.interim_limit = 100 }
  refile_once(edit before)
  expect broken_by(before, state => {
    if edit state.refiling is some(it) { it.interim_limit = none }
  }) == unfinished

  expect broken_by(before, state => {
    state.layout = lower_limit
    state.refiling = none
  }) == unfinished
}

test "an upload during a refiling has to go by the new layout" {
  new = picture(20)
  for (wanted, rule) in [(lower_limit, "no folder is over the limit"), (other_ways, unfinished)] {
    before = refiling_to(wanted)
    expect broken_by(before, state => { _ = state.add(new) }, new.received) is none
    expect broken_by(before, now: new.received, change: state => {
      refiling = state.refiling.take()
      _ = state.add(new)
      state.refiling = refiling
    }) == rule
  }
}

test "a picture can be corrected before a refiling has reached it" {
  before = refiling_to(each(lower_limit, other_ways))
  expect broken_by(before, role: clerk_role, change: state => {
    expect state.correct(picture(0).id(), "NEW", Moment.epoch(), clerk_role)
  }) is none
}

test "an order that has had bookmarks can't be dropped" {
  expect broken_by(State {}, state => state.orders.clear()) == "no bookmark stops working"
}

test "a withdrawn order's tree can't be forgotten, or kept for good" {
  order = other_ways.order
  var before = state_with(20, limit: 100)
  before.refiling = Refiling { wanted: first_layout, new_orders: [order] }
  for (id, stored) in before.pictures.all().to_list() {
    before.tree.file(order, order.key(id, stored.sighting), 100)
  }

  expect broken_by(before, state => state.refiling = none) == "no tree is left behind"
  expect broken_by(before, state => {
    state.refiling = none
    state.orders.push(order)
  }) == "only ways that have taken hold are kept"
}

// Returns the ids under a folder, which has to show all its entries within the limit.
fn ids_under(state: State, order: Order, folder: Range) -> List<Text> {
  limit = state.layout.limit
  cursor = listing.first_cursor(state.tree, order, folder, limit)
  page = listing.page(state.tree, order, folder, limit, cursor, limit)
  expect page.next is none and not page.folders.has(folder)
  page.keys.map(key => copy id_in(key))
    + page.folders.flat_map(inner => ids_under(state, order, inner))
}

fn expect_all_shown(state: State) {
  expect state.orders.has(state.layout.order)
  for order in state.orders {
    expect ids_under(state, order, everything).sorted() == state.pictures.all().keys()
  }
}

type OrderIndex = Int where 0 <= it < 4
type Step = upload | batch | expire(u8) | correct(u8) | set(Limit, OrderIndex)
type Steps = List<Step> where it.size <= 8

test "every picture is shown within the limit all through changes of layout" (steps: Steps) {
  var state = state_with(300, limit: 100), wanted = copy state.layout
  var shown: List<Order> = [state.layout.order]
  for at, step in steps {
    match step {
      :upload => upload(edit state, picture(300 + at))
      :batch => if state.refiling is not none { refile_once(edit state) }
      :expire(seconds) => expire_once(edit state, Moment.from_seconds(seconds) + 24h * 90)
      :correct(number) => {
        id = picture(number).id()
        if state.pictures.has(id) {
          change(edit state, it => {
            _ = it.correct(id, "", Moment.epoch(), clerk_role)
          }, role: clerk_role)
        }
      }
      :set(limit, order) => {
        wanted = Layout { limit, order: samples.some_orders[order] }
        begin(edit state, wanted)
      }
    }

    expect_all_shown(state)
    shown.push(state.layout.order)
  }

  refile_to_the_end(edit state)
  expect state.layout == wanted
  expect_all_shown(state)
  expect_trees_only_for(state, shown + [wanted.order])
}

// Pictures expire in the order of their dates, so whole folders empty beside crowded ones.
test "whatever is pending, neither asking for it nor expiry adds to the folders" (
  seed: u64,
  order: OrderIndex,
) {
  set_time_limit(120s)
  var rng = random.new(seed), state = state_with(0, limit: 100)
  for number in 0..300 {
    sighting = Sighting {
      ..samples.any_sighting(edit rng),
      taken: Moment.from_seconds(number * 3000),
    }

    _ = state.add(Picture { ..picture(number), sighting })
  }

  var size = state.tree.size(), now = Moment.epoch() + 24h * 90
  wanted = Layout { limit: [4, 30, 100, 200][rng.below(4)], order: samples.some_orders[order] }
  ask_for(edit state, wanted)
  expect state.refiling is none or state.tree.size() <= size

  while state.refiling is not none and state.pictures.size() > 0 {
    if rng.below(10) == 0 { refile_once(edit state) }
    now += Duration.from_seconds(rng.below(40))
    size = state.tree.size()
    change(edit state, it => { _ = do_due_chores(edit it, now) }, now)
    expect state.tree.size() <= size
    expect_all_shown(state)
  }
}

// Only an order that staff could have bookmarked still has a tree.
fn expect_trees_only_for(state: State, shown: [Order]) {
  for order in samples.some_orders {
    expect state.orders.has(order) == shown.has(order)
    expect state.tree.is_empty(order) == not shown.has(order)
  }
}

test "however soon the ways are changed again, just those that took hold keep a tree" {
  var state = state_with(200, limit: 100), shown: List<Order> = [state.layout.order]
  batches_between = each(0, 1)
  for at in [1, each(0..3), each(0..3)] {
    wanted = Layout { limit: 100, order: samples.some_orders[at] }
    begin(edit state, wanted)
    for _ in 0..batches_between {
      if state.refiling is not none { refile_once(edit state) }
    }

    shown.push(state.layout.order)
  }

  refile_to_the_end(edit state)
  expect_trees_only_for(state, shown + [state.layout.order])
  expect_all_shown(state)
}

test "ways that were withdrawn before they took hold leave nothing behind" {
  var state = state_with(600, limit: 100)
  for layout in [other_ways, first_layout] {
    begin(edit state, layout)
    expect state.refiling is not none
  }

  refile_to_the_end(edit state)
  expect state.tree.count(other_ways.order, picture_level, everything) == 0
  expect state.orders == [first_layout.order]
}

test "ways that were given up halfway can be set again after pictures have expired" {
  var state = state_with(600, limit: 100)
  now = Moment.from_seconds(50) + 24h * 90
  for layout in [other_ways, first_layout] {
    begin(edit state, layout)
    expect state.refiling is not none
  }

  expire_once(edit state, now)
  ask_for(edit state, other_ways)
  refile_to_the_end(edit state)
  expect state.layout == other_ways and state.pictures.size() == 549
  expect state.orders == [first_layout.order, other_ways.order]
  expect_all_shown(state)
}

test "a tree that's half taken down takes no uploads, and can be built up again" {
  var state = state_with(900, limit: 100)
  now = Moment.from_seconds(100) + 24h * 90
  begin(edit state, other_ways)
  for _ in 0..2 { refile_once(edit state) }
  begin(edit state, each(first_layout, lower_limit))
  left = state.tree.count(other_ways.order, picture_level, everything)
  expect left > 100

  upload(edit state, picture(900))
  expect state.tree.count(other_ways.order, picture_level, everything) == left

  expire_once(edit state, now)
  ask_for(edit state, other_ways)
  refile_to_the_end(edit state)
  expect state.layout == other_ways and state.pictures.size() < 900
  expect_all_shown(state)
}

type SmallLimit = Int where 4 <= it <= 6

// Few folders are over a limit that's only a little lower, so those are the easiest to miss.
test "pictures may come and go while a limit is lowered by a little" (
  seed: u64,
  limit: SmallLimit,
) {
  var rng = random.new(seed), state = state_with(0, limit: limit + 1), uploads = 0
  for _ in 0..60 {
    _ = state.add(Picture { ..picture(uploads), sighting: samples.any_sighting(edit rng) })
    uploads += 1
  }

  state.refiling = Refiling { wanted: Layout { ..first_layout, limit }, new_orders: [] }
  for second in 0..rng.below(60) {
    now = Moment.from_seconds(second) + 24h * 90
    expire_once(edit state, now)
    if rng.below(4) == 0 {
      new = Picture { ..picture(uploads), sighting: samples.any_sighting(edit rng) }
      upload(edit state, new)
      uploads += 1
    }
  }

  refile_once(edit state)
  expect state.layout.limit == limit
  expect_all_shown(state)
}

// A request is stopped once it has used its share of the CPU, and most of that goes on new cuts.
test "an upload into a large folder stays quick while the limit is lowered by a lot" {
  var state = state_with(4001, limit: 4000)
  state.set_layout(lower_limit)
  for number in 4001..4008 {
    size_before = state.tree.size()
    _ = state.add(picture(number))
    expect state.tree.size() - size_before <= batch_work
  }
}

test "no change has too much to do, however far the limit moves" {
  set_time_limit(120s)
  (from, to) = each((10_000, 4), (10_000, 100), (3000, 5), (401, 4), (400, 4), (4, 10_000))
  var state = state_with(min(from * 2 + 1000, 10_001), limit: from)
  now = Moment.from_seconds(20) + 24h * 90
  wanted = Layout { ..first_layout, limit: to }
  ask_for(edit state, wanted)
  expire_once(edit state, now)
  var uploads = 20_000
  while state.refiling is not none {
    upload(edit state, picture(uploads))
    uploads += 1
    refile_once(edit state)
  }

  expect state.layout == wanted
  expect_all_shown(state)
}

test "a backlog expires in batches, and then the next expiry is planned" {
  var state = state_with(1200, limit: 100), batches = 0
  var now = Moment.from_seconds(1100) + 24h * 90
  while state.chores.get("expire") is some(due) and due <= now + 500ms {
    now = max(now, due)
    expire_once(edit state, now)
    batches += 1
  }

  expect batches == 5 and state.pictures.size() == 99
  expect state.chores.get("expire") == Moment.from_seconds(1101) + 24h * 90
}

const held_rule = "a held picture only leaves its holds for an unreleased one, by an administrator"

test "a held picture can't be removed, however old it is" {
  var before = state_with(1, limit: 4)
  before.hold("C0")
  role = each(0, admin_role)
  expect broken_by(before, now: Moment.epoch() + 24h * 900, role: role, change: state => {
    _ = state.delete(picture(0).id(), picture(0))
  }) == held_rule
}

test "staff can't give a held picture another number, whichever number it's held by" {
  var before = state_with(1, limit: 4)
  id = picture(0).id()
  number = each("C0", "NEW")
  expect before.correct(id, number, Moment.epoch(), clerk_role)
  before.hold(number)
  expect broken_by(before, role: clerk_role, change: state => {
    state.pictures.put(id, Picture { ..picture(0), corrected: "" })
  }) == held_rule
}

test "only an administrator's change may move a held picture, and only to an unreleased hold" {
  var before = state_with(1, limit: 4)
  for container in ["C0", "KEPT", "RELEASED"] { before.hold(container) }
  before.release_hold("RELEASED", Moment.epoch())
  (role, number) = (each(clerk_role, admin_role), each("KEPT", "RELEASED", "OTHER", ""))
  broken = broken_by(before, role: role, change: state => {
    state.pictures.put(picture(0).id(), Picture { ..picture(0), corrected: number })
  })

  expect broken == if role == admin_role and number == "KEPT" { none } else { held_rule }
}

test "a hold can't be edited, or end less than seven days after its release" {
  rule = "a hold stays as it was placed until seven days after its release"
  var before = State {}, now = Moment.epoch()
  before.hold("C0")
  expect broken_by(before, state => state.holds = Holds()) == rule
  expect broken_by(before, state => state.release_hold("C0", now - 1ms), now) == rule
  expect broken_by(before, state => {
    state.holds = Holds()
    _ = state.place_hold("C-1", Lookup { container: "C0", from: now, to: none }, "C0", now)
  }) == rule

  change(edit before, state => state.release_hold("C0", now), now)
  ends = now + 24h * 7
  expect broken_by(before, state => state.end_holds_batch(ends), ends) is none
  expect broken_by(before, state => state.end_holds_batch(ends), ends - 1ms) == rule
}

test "expiry passes over a held picture just once, and still finds one from a clock that's behind" {
  var state = state_with(20, limit: 4)
  for container in ["C0", "C9"] { state.hold(container) }
  now = Moment.epoch() + 24h * 100
  expire_once(edit state, now)
  expect state.pictures.size() == 4 and not state.chores.has("expire")

  behind = picture(each(1, 18))
  upload(edit state, behind)
  expect state.chores.get("expire") is some(due) and due <= behind.expiry(90)
  expire_once(edit state, now)
  expect state.pictures.size() == 4
}

test "an overdue picture still goes if it's corrected between its hold's end and the sweep" {
  var state = state_with(1, limit: 4)
  state.hold("C0")
  released = Moment.epoch() + 24h * 100
  state.expire_batch(released)
  state.release_hold("C0", released)

  ends = released + 24h * 7
  id = picture(0).id()
  expect not state.correct(id, "NEW", ends - 1ms, clerk_role)
  expect state.correct(id, "NEW", ends, clerk_role)
  expect state.chores.get("expire") is some(due) and due <= ends
  state.expire_batch(ends)
  expect state.pictures.size() == 0
}

test "a batch takes fewer pictures when each has many holds to be checked against" {
  var state = State {}
  seen = picture(0).sighting
  for number in 0..100 { _ = state.add(Picture { ..picture(number), sighting: seen }) }
  for number in 0..1000 {
    later = Lookup { container: seen.container, from: seen.taken + 1s, to: none }
    _ = state.place_hold("C-{number}", later, "{number}", Moment.epoch())
  }

  now = Moment.epoch() + 24h * 100
  if each(false, true) {
    state.expire_batch(now)
  } else {
    state.hold(seen.container)
    state.release_hold(seen.container, Moment.epoch())
    state.end_holds_batch(now)
  }

  expect 0 < 100 - state.pictures.size() <= batch_work * holds_per_work / 1000
}

test "an earlier release's chore for refiling is dropped" {
  var state = refiling_to(other_ways)
  state.chores.put("refile", Moment.epoch())
  expect do_due_chores(edit state, Moment.epoch()) and not state.chores.has("refile")
}

test "a chore carries on though the clock is set back to before 1970" {
  var state = state_with(600, limit: 100)
  state.expire_batch(Moment.epoch() + 24h * 100)
  expect do_due_chores(edit state, Moment.epoch() - 24h * 8)
}

type ClockError = Int where 1 <= it <= 1 << 40

test "whatever work began while the clock was ahead is finished once it's put right" (
  ms_ahead: ClockError,
  chore: Chore,
) {
  set_time_limit(120s)
  var state = state_with(0, limit: 100), now = Moment.epoch() + 24h * 200
  seen = picture(0).sighting
  for number in 0..300 { _ = state.add(Picture { ..picture(number), sighting: seen }) }
  ahead = now + Duration.from_ms(ms_ahead)
  match chore {
    :expire => {}
    :end_holds => {
      state.hold(seen.container)
      while do_due_chores(edit state, now - 24h * 8) {}
      state.release_hold(seen.container, now - 24h * 8)
    }
  }

  expect do_due_chores(edit state, ahead)
  for _ in 0..100 {
    now += 1ms
    _ = do_due_chores(edit state, now)
  }

  expect state.pictures.size() == 0
}

// The rest of this file compares expiry with plain lists, which know nothing of batches or sweeps.

data PlainHold { id: Text, container: Text, from: Moment?, to: Moment?, ends: Moment? = none }

type Plain {
  pictures: List<Picture> = [],
  numbers: Map<Text, Text> = Map(),  // the number that each picture goes by, under its id
  holds: List<PlainHold> = [],
  keep_days: KeepDays = 90,
  now: Moment = Moment.epoch(),
}

fn Plain.is_due(self, it: Picture, keep_days: Int) -> Bool {
  @now >= it.received + 24h * keep_days and not @is_held(it)
}

fn PlainHold.takes_in(self, container: Text?, taken: Moment) -> Bool {
  container == @container and (@from else taken) <= taken <= (@to else taken)
}

fn Plain.is_held(self, it: Picture) -> Bool {
  @holds.any(hold => {
    hold.takes_in(@numbers.get(it.id()), it.sighting.taken)
      and (hold.ends is none or hold.ends is some(ends) and @now < ends)
  })
}

fn Plain.expires(self, it: Picture) -> Moment? {
  var time = it.received + 24h * @keep_days
  for hold in @holds {
    if not hold.takes_in(@numbers.get(it.id()), it.sighting.taken) { continue }
    ends = try hold.ends
    if @now < ends { time = max(time, ends) }
  }

  time
}

// Asks about all the pictures at once, as a page does.
fn Plain.expect_expiries(self, state: State) {
  stored = state.pictures.all().values()
  own = stored.map(it => OwnExpiry {
    time: it.expiry(state.keep_days),
    container: it.container(),
    taken: it.sighting.taken,
  })

  expect state.holds.expiries(own, @now) == stored.map(it => @expires(it))
}

// Runs a very small batch of each chore that's due. Returns false if none was, or is about to be.
fn Plain.run_chores(edit self, edit state: State) -> Bool {
  for (name, due) in state.chores.all().to_list() {
    now = @now
    if state.chores.get(name) != due or due > now { continue }
    change(edit state, now: now, f: it => {
      if name == "expire" { it.expire_batch(now, 2) } else { it.end_holds_batch(now, 2) }
    })

    expect state.chores.get(name) != due
  }

  expect @pictures.all(it => state.pictures.has(it.id()) or @is_due(it, @keep_days))
  @pictures.retain(it => state.pictures.has(it.id()))
  @now += 1ms
  state.chores.all().values().any(due => due <= @now)
}

fn Plain.settle(edit self, edit state: State) {
  while @run_chores(edit state) {}
  expect not @pictures.any(it => @is_due(it, @keep_days))
  expect state.holds.by_id.all().keys()
    == @holds.filter(hold => (hold.ends else (@now + 1ms)) > @now).map(hold => copy hold.id)
}

// Times and containers have few values, so that pictures tie and holds overlap.
fn Plain.take_any_step(edit self, edit state: State, edit rng: random.Rng, number: Int) {
  now = @now
  container = ["A", "AB"][rng.below(2)]
  times = [0, 0].map(_ => Moment.from_ms(rng.below(4))).sorted()
  match rng.below(14) {
    0..=2 => {
      sighting = Sighting { taken: times[rng.below(2)], lane: 1, container }
      new = Picture { ..picture(number), sighting, received: now }
      change(edit state, it => { _ = it.add(new) }, now)
      @numbers[new.id()] = container
      @pictures.push(new)
    }
    3 | 4 => {
      from: Moment? = if rng.below(3) == 0 { none } else { times[0] }
      to: Moment? = if rng.below(3) == 0 { none } else { times[1] }
      id = number.zero_pad(3)
      change(edit state, it => {
        _ = it.place_hold("C", Lookup { container, from, to }, id, now)
      }, now)

      if edit @holds.first_where(it => {
        it.container == container
          and it.from == from
          and it.to == to
          and (it.ends else (now + 1ms)) > now
      }) is some(same) {
        same.ends = none
      } else {
        @holds.push(PlainHold { id, container, from, to })
      }
    }
    5 | 6 => for edit hold in @holds {
      if rng.below(2) == 0 { continue }
      change(edit state, it => it.release_hold(hold.id, now), now)
      hold.ends = hold.ends else (now + 24h * 7)
    }
    7 => {
      keep_days: KeepDays = [1, 7, 10, 20][rng.below(4)]
      change(edit state, it => it.set_keep_days(keep_days), now, admin_role)
      @keep_days = keep_days
    }
    8 | 9 => @now += [24h, 24h * 7 - 1ms, 24h * 7][rng.below(3)]
    10 => @settle(edit state)
    11 | 12 => for it in @pictures {
      if rng.below(2) == 0 { continue }
      id = it.id()
      corrected = ["", "A", "AB"][rng.below(3)]
      role = [clerk_role, admin_role][rng.below(2)]
      may_move = role == admin_role
        and @holds.any(hold => hold.ends is none and hold.takes_in(corrected, it.sighting.taken))
      is_allowed = @numbers.get(id) == corrected or not @is_held(it) or may_move
      change(edit state, now: now, role: role, f: current => {
        expect current.correct(id, corrected, now, role) == is_allowed
      })

      if is_allowed { @numbers[id] = corrected }
    }
    else => if rng.below(3) == 0 {
      // The clock is set back, which doesn't bring back a hold that has gone.
      @holds.retain(hold => state.holds.by_id.has(hold.id))
      @now -= 24h * 8
    }
  }
}

test "a picture goes just when it's due and uncovered, whatever comes between batches" (seed: u64) {
  set_time_limit(120s)
  var rng = random.new(seed), state = State { keep_days: 1 }, plain = Plain { keep_days: 1 }
  for number in 0..80 {
    plain.take_any_step(edit state, edit rng, number)
    if rng.below(2) == 0 { _ = plain.run_chores(edit state) }

    due = plain.pictures.count(it => plain.is_due(it, 1))
    expect state.count_expired(1, plain.now) == due and state.has_expired(1, plain.now) == (due > 0)
    plain.expect_expiries(state)
  }

  plain.settle(edit state)
}
