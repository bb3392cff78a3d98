// Changing the limit and the ways. expiry.tests has `keep_days`.
import runtime
import tasks
import server/scenarios { anonymous, becomes_true, day, kill, move_clock, power_loss, start, wait }
import ../main { with_server }
import ./steps { browse, client, column, configure, is_settled, open, upload_lanes }

with scenarios

test "only an administrator may see or change the settings" {
  with_server(() => {
    for (caller, status) in [(anonymous(), 401), (client("gate"), 403), (client("clerk"), 403)] {
      expect caller.get("/settings").status() == status
      expect caller.put("/settings", "\{}").status() == status
    }

    settings = client("admin").get("/settings")
    expect settings.int_at("limit") == 100
    expect settings.json_at("ways") == `["date","lane","container"]`
  })
}

test "bad settings are refused" {
  with_server(() => {
    expect configure(3).status() == 400 and configure(10_001).status() == 400
    expect configure(4, ["lane", "lane"]).status() == 400
    expect configure(4, ["color"]).status() == 400
    expect configure(4, keep_days: 0).status() == 400
    expect configure(4, keep_days: 36_501).status() == 400
  })
}

test "an upload and a lower limit that arrive together both hold" {
  with_server(() => {
    _ = configure(5)
    at_first = upload_lanes(1, 4)
    (added, set) = simulate(only: [], () => tasks.all(() => upload_lanes(5, 5), () => configure(4)))
    expect set.status() == 200 and open("/folders").int_at("folders.size") == 2
    expect browse("/folders") == at_first + added
  })
}

test "a higher limit and a new time hold at once, while the ways that came with them are pending" {
  set_time_limit(120s)
  with_server(() => {
    ids = upload_lanes(1, 900)
    reply = configure(1000, ["lane"], keep_days: 30)
    expect reply.status() == 202
    expect reply.int_at("limit") == 1000 and reply.int_at("keep_days") == 30
    expect reply.json_at("ways") == `["date","lane","container"]`
    expect reply.json_at("pending") == `{"limit":1000,"ways":["lane","date"]}`
    at_once = open("/folders")
    expect at_once.text_at("url") == "/folders/dlc~~"

    expect becomes_true(20s, is_settled)
    settled = open("/folders")
    expect settled.text_at("url") == "/folders/ld~~"
    for root in [at_once, settled] {
      expect column(root, "pictures", "id") == ids and root.json_at("next") == "null"
    }
  })
}

test "a refiling that's cut off by a power failure is finished afterward" {
  with_server(() => {
    ids = upload_lanes(1, 150)
    reply = configure(4, ["lane"])
    expect reply.status() == 202
    expect reply.int_at("limit") == 100 and reply.int_at("pending.limit") == 4
    expect reply.json_at("ways") == `["date","lane","container"]`
    expect reply.json_at("pending.ways") == `["lane","date"]`
    power_loss()
    start([])
    expect becomes_true(10s, is_settled)
    expect open("/folders").text_at("url") == "/folders/ld~~"
    expect open("/folders").int_at("folders.size") <= 4 and browse("/folders") == ids
  })
}

test "new settings take hold though the clock is set back while they're pending" {
  set_time_limit(120s)
  (days, restarts) = each((1, false), (30, false), (1, true))
  with_server(() => {
    ids = upload_lanes(1, 900)
    move_clock(day * days)
    expect configure(4, ["lane"]).status() == 202
    expect not is_settled()
    move_clock(day * -days)
    if restarts {
      kill()
      start([])
    }

    expect becomes_true(20s, is_settled)
    expect client("admin").get("/settings").int_at("limit") == 4 and browse("/folders") == ids
  })
}

test "settings that have no room stay pending, and take hold once they do" {
  with_server(() => {
    ids = upload_lanes(1, 300)
    expect configure(4, ["lane"]).status() == 202
    runtime.simulate_memory_shortage(true)
    wait(1m)
    expect not is_settled() and browse("/folders") == ids
    runtime.simulate_memory_shortage(false)
    expect becomes_true(10s, is_settled) and browse("/folders") == ids
  })
}

test "whatever fails during a refiling, the new settings take hold" {
  set_time_limit(120s)
  with_server(() => {
    _ = configure(1000)  // So steep a drop takes two passes, however few pictures there are.
    ids = upload_lanes(1, 12)
    reply = simulate(() => {
      sent = configure(4, ["lane"])
      wait(1s)
      sent
    })

    expect reply.end is not :status(200)
    if reply.end is not :status(202) { _ = configure(4, ["lane"]) }
    expect becomes_true(1m, is_settled) and open("/folders").text_at("url") == "/folders/ld~~"
    expect open("/folders").int_at("picture_count") == ids.size
  })
}
