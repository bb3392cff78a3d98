// When pictures go, and changing `keep_days`. holds.tests has those that are held.
import tasks
import server/scenarios {
  anonymous, becomes_true, count_files_containing, day, move_clock, power_loss, set_disk_fault,
  start,
}
import ../main { with_server }
import ./steps {
  at_the_gate, browse, client, column, configure, expect_would_expire, hold, jpeg, open, pass,
  release, upload, upload_lanes,
}

with scenarios

test "a picture is kept for just as long as the administrator said" {
  keep_days = each(1, 366, 36_500)
  with_server(() => {
    expect configure(100, keep_days: keep_days).int_at("keep_days") == keep_days
    image = upload(at_the_gate).text_at("image")

    // Nothing else that happens changes the time.
    power_loss()
    start([])
    pass(day * keep_days - 1m)
    expect client("admin").get("/settings").int_at("keep_days") == keep_days
    expect open(image).status() == 200
    pass(1m)
    expect open(image).status() == 404
  })
}

test "a picture's time runs from its upload, under the latest setting, and then its file goes" {
  with_server(() => {
    _ = upload("taken=1970-01-01T00:00:00Z&lane=1", "a dent")
    _ = upload("taken=9999-01-01T00:00:00Z&lane=1", "a dent")
    _ = configure(100, keep_days: 200)
    pass(day * 150)
    expect browse("/folders").size == 2 and count_files_containing("a dent") > 0

    _ = configure(100, keep_days: 149, expire_now: true)
    expect becomes_true(1m, () => count_files_containing("a dent") == 0)
    expect browse("/folders").is_empty()
  })
}

test "a backlog that takes several batches expires, and then its hold's does" {
  set_time_limit(120s)
  with_server(() => {
    _ = upload_lanes(1, 600)
    held = hold("C-1", to: "2027-03-01")
    _ = upload_lanes(1, 600, "2027-03-02")
    pass(day * 100)
    expect open("/folders").int_at("picture_count") == 600
    _ = release(held)
    pass(day * 7)
    expect open("/folders").int_at("picture_count") == 0
  })
}

test "whatever fails during an expiry, just the old pictures go" {
  with_server(() => {
    _ = configure(4, keep_days: 2)
    _ = upload_lanes(1, 3)
    pass(day)
    late = upload_lanes(4, 5)
    simulate(() => pass(day))
    expect becomes_true(5m, () => column(open("/folders"), "pictures", "id") == late)
    for id in late {
      expect open("/pictures/{id}/image").bytes() == jpeg("a truck")
    }
  })
}

test "an expiry that the disk refused is made once there's room" {
  with_server(() => {
    _ = upload_lanes(1, 2)
    set_disk_fault(:full)
    pass(day * 90)
    set_disk_fault(:ok)
    expect becomes_true(5m, () => browse("/folders").is_empty())
  })
}

// Returns the ids of 10 pictures that were uploaded 30 days ago, and of 5 from 2 days ago.
fn upload_old_and_recent() -> (List<Text>, List<Text>) {
  old_ids = upload_lanes(1, 10)
  pass(day * 28)
  recent_ids = upload_lanes(11, 15)
  pass(day * 2)
  (old_ids, recent_ids)
}

test "a time that would delete pictures at once is refused, and changes nothing" {
  with_server(() => {
    (old_ids, recent_ids) = upload_old_and_recent()
    at_first = client("admin").get("/settings").body
    expect_would_expire(configure(50, ["lane", "date"], keep_days: 9), pictures: 10)
    expect_would_expire(
      configure(50, ["lane", "date"], keep_days: 9, expire_now: false),
      pictures: 10,
    )
    expect_would_expire(configure(50, ["lane", "date"], keep_days: 30), pictures: 10)
    expect configure(2, ["lane", "date"], keep_days: 9).status() == 400
    for (caller, status) in [(anonymous(), 401), (client("gate"), 403), (client("clerk"), 403)] {
      expect caller.put("/settings", `{"limit":50,"ways":[],"keep_days":9}`).status() == status
    }

    pass(1h)
    expect client("admin").get("/settings").body == at_first
    expect browse("/folders") == old_ids + recent_ids
  })
}

test "a lower time goes through if no picture is that old, or with expire_now, which isn't kept" {
  with_server(() => {
    (old_ids, recent_ids) = upload_old_and_recent()
    expect configure(100, keep_days: 31).status() == 200
    pass(1h)
    expect browse("/folders") == old_ids + recent_ids

    reply = configure(100, keep_days: 9, expire_now: true)
    expect reply.status() == 200 and reply.int_at("keep_days") == 9
    expect not reply.contains("expire_now") and client("admin").get("/settings").body == reply.body
    expect becomes_true(1m, () => browse("/folders") == recent_ids)
    expect_would_expire(configure(100, keep_days: 1), pictures: 5)
  })
}

test "pictures that are already due don't hold up the same time, or a higher one" {
  keep_days = each(90, 91)
  with_server(() => {
    _ = upload_lanes(1, 2)
    move_clock(day * 100)
    expect open("/folders").int_at("picture_count") == 2
    expect configure(50, keep_days: keep_days).status() == 200
  })
}

test "of two lower times that arrive together, each is judged by the one in force" {
  with_server(() => {
    ids = upload_lanes(1, 2)
    pass(day * 30)
    (typo, meant) = simulate(
      only: [],
      () => tasks.all(() => configure(100, keep_days: 4), () => configure(100, keep_days: 40)),
    )

    expect_would_expire(typo, pictures: 2)
    pass(1h)
    expect meant.status() == 200 and browse("/folders") == ids
  })
}
