// The administrator's routes.
import error
import json { Json }
import server/http { Request, Response }
import server/saved_state { ChangeTime }
import server/verbs { Verbs }
import ./callers { Admin, admin_role }
import ./division { Limit }
import ./order { Order, Ways }
import ./picture { KeepDays }
import ./state { Layout, State, database }

pub fn add_routes(edit router: http.Router<Text>) {
  router.read("GET /settings", show)

  // Judging a lower keep_days takes up to a second for 300,000 held pictures.
  router.with(http.Options { cpu: 10s }, group => group.write("PUT /settings", replace_all))
}

data NewSettings is Json {
  limit: Limit,
  ways: Ways,
  keep_days: KeepDays,
  expire_now: Bool = false,  // whether a lower `keep_days` may delete pictures at once
}

// These are the settings in force. `pending` has those that wait for a refiling to end.
data SettingsView { limit: Limit, ways: Ways, keep_days: KeepDays, pending: Pending? }
data Pending { limit: Limit, ways: Ways }
SettingsView is Json { writes_null = true }

fn SettingsView.of(state: State) -> SettingsView {
  SettingsView {
    limit: state.layout.limit,
    ways: state.layout.order.ways,
    keep_days: state.keep_days,
    pending: state.refiling.map(it => Pending {
      limit: it.wanted.limit,
      ways: it.wanted.order.ways,
    }),
  }
}

fn show(_: Admin, request: Request) -> SettingsView { database.read(request, SettingsView.of) }

fn replace_all(admin: Admin, request: Request, new: NewSettings) -> Response {
  claim before apply(_, settings, _) { settings == new }

  database.write(request, admin, (state, tx) => {
    // The router has checked this, but only the change's own test can be used in a proof.
    if tx.role < admin_role { fail error.forbidden() }
    apply(edit state, new, tx.now)
    http.json_of(if state.refiling is none { 200 } else { 202 }, SettingsView.of(state))
  })
}

fn apply(edit state: State, new: NewSettings, now: ChangeTime) {
  claim if succeeds { state.keep_days == new.keep_days }
  claim if succeeds { state.wanted_layout().limit == new.limit }
  claim if succeeds { state.wanted_layout().order.ways.starts_with(new.ways) }

  // Only a lower time that an uncovered picture has reached is refused, and that changes nothing.
  claim fails
    == (not new.expire_now
      and new.keep_days < old state.keep_days
      and (old state).has_uncovered_as_old_as(new.keep_days, now))

  claim if fails { identical(state, old state) }

  // Unless the administrator says so, no picture that had time left is now due to expire. By the
  // claims in main.stet, nothing else calls set_keep_days.
  claim new.expire_now or every id: Text {
    if (old state).pictures.row(id) is some(picture)
        and picture.is_as_old_as(state.keep_days, now)
        and not state.holds.cover(picture, now) {
      picture.is_as_old_as(old state.keep_days, now)
    }
  }

  if new.keep_days < state.keep_days
      and not new.expire_now
      and state.has_expired(new.keep_days, now) {
    count = state.count_expired(new.keep_days, now)
    fail error.conflict(
      "that keep_days would delete {count} of the pictures at once, which needs expire_now",
      code: "would_expire",
    )
  }

  state.set_keep_days(new.keep_days)
  state.set_layout(Layout { limit: new.limit, order: Order.preferring(new.ways) })
}
