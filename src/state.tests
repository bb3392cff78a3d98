import server/attachments
import ./samples

fn picture(number: Int) -> Picture {
  Picture {
    sighting: samples.sighting("2027-03-01T09:00:00Z", number % 7, "C{number % 10}"),
    received: Moment.from_seconds(number),
    media_type: "image/jpeg",
    file: attachments.fake_file("{number}"),
  }
}

fn state_with(pictures: Int, limit: Limit) -> State {
  var state = State { layout: Layout { ..first_layout, limit } }
  for number in 0..pictures { _ = state.add(picture(number)) }
  state
}

// Makes a change to a copy of the state, and returns the name of the rule that it breaks.
fn broken_by(before: State, change: fn(edit State), now: Moment = Moment.epoch()) -> Text? {
  var after = copy before, tx = saved_state.fake_tx("", now)
  change(edit after)
  saved_state.run_rules(before, after, edit tx)
  (tx.broken_rule?.text()).map(line => copy Str(line))
}

test "an upload that divides a folder breaks no rule" {
  expect broken_by(state_with(4, limit: 4), state => { _ = state.add(picture(4)) }) is none
}

test "a picture can't be edited" {
  expect broken_by(state_with(1, limit: 4), state => {
    _ = state.pictures.update(picture(0).id(), stored => { stored.media_type = "image/png" })
  }) == "a picture stays as it was sent"
}

test "a picture can't be left out of the folders, or be in them twice" {
  before = state_with(1, limit: 4)
  order = before.layout.order
  key = order.key(picture(0).id(), picture(0).sighting)
  rule = "every picture is filed once"
  expect broken_by(before, state => state.pictures.insert("new", picture(1))) == rule
  expect broken_by(before, state => state.tree.unfile(order, key, 4)) == rule
  expect broken_by(before, state => state.tree.file(order, "1{key[1..]}", 4)) == rule
}

test "a folder can't go over the limit, by an upload or by rejoining" {
  for pictures in [4, 5] {
    expect broken_by(state_with(pictures, limit: 4), state => {
      state.layout.limit = 100
      _ = state.add(picture(pictures))
      state.layout.limit = 4
    }) == "no folder is over the limit"
  }
}
