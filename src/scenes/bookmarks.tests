// What a bookmark leads to later, and where it stops.
import server/scenarios { day, kill, start }
import ../main { with_server }
import ./steps { browse, column, configure, open, pass, upload, upload_lanes }

with scenarios

test "a bookmark keeps its range, and takes new pictures, after the ways change" {
  with_server(() => {
    monday = upload_lanes(1, 3)
    _ = upload_lanes(1, 3, "2027-03-02")
    expect configure(4).status() == 200
    expect column(open("/folders"), "folders", "label") == ["2027-03-01", "2027-03-02"]
    bookmark = open("/folders").text_at("folders.0.url")

    expect configure(4, ["lane"]).json_at("ways") == `["lane","date"]`
    expect column(open("/folders"), "folders", "label") == ["lanes 1–2", "lane 3"]
    later = upload_lanes(4, 9)
    expect open(bookmark).json_at("is_current") == "false"
      and open(bookmark).int_at("folders.size") > 1
    expect browse(bookmark) == monday + later
  })
}

test "folders rejoin as pictures expire, and their bookmarks keep their ranges" {
  with_server(() => {
    _ = configure(4, keep_days: 10)
    early = upload_lanes(2, 9)
    pass(day * 5)
    late = upload_lanes(1, 1) + upload_lanes(10, 11)
    bookmarks = column(open("/folders"), "folders", "url")
    first_page = open("/folders?size=1")
    expect browse(first_page.text_at("folders.0.url")).has(late[0])

    pass(day * 5 - 1m)
    expect browse("/folders").size == 11
    pass(1m)
    expect column(open("/folders"), "pictures", "id") == late
    expect browse(first_page.text_at("next")) == late[1..]
    expect bookmarks.size > 1 and bookmarks.flat_map(url => browse(url)) == late
    expect bookmarks.all(url => open(url).json_at("is_current") == "false")
    expect open("/pictures/{early[0]}/image").status() == 404
  })
}

test "a bookmark to the newest day takes that day's late pictures, and no later day's" {
  with_server(() => {
    _ = configure(4)
    sixth = upload_lanes(1, 3, "2027-01-06")
    seventh = upload_lanes(1, 2, "2027-01-07")
    expect column(open("/folders"), "folders", "label") == ["2027-01-06", "2027-01-07"]
    bookmark = open("/folders").text_at("folders.1.url")
    expect open(bookmark).json_at("is_current") == "true"
    expect column(open(bookmark), "parents", "url") == ["/folders/dlc~~"]

    eighth = upload("taken=2027-01-08T00:00:00.000Z&lane=1&container=MSCU1234565").text_at("id")
    late = upload("taken=2027-01-07T23:59:59.999Z&lane=9&container=MSCU1234565").text_at("id")
    for _ in 0..2 {
      expect browse(bookmark) == seventh + [late]
      expect open(bookmark).text_at("label") == "2027-01-07"
      expect browse("/folders") == sixth + seventh + [late, eighth]

      // Earlier releases gave out this URL for the same folder.
      former = "/folders/dlc~2027-01-07~"
      expect browse(former) == seventh + [late, eighth] and open(former).text_at("url") == former
      expect column(open(former), "parents", "url") == ["/folders/dlc~~"]
      kill()
      start([])
    }
  })
}

test "a bookmark to a year stops at its end, though the next folder starts years later" {
  with_server(() => {
    _ = configure(4)
    early = upload_lanes(1, 3, "2027-01-07")
    far = upload_lanes(1, 2, "2031-05-05")
    expect column(open("/folders"), "folders", "label") == ["2027", "2031"]
    bookmark = open("/folders").text_at("folders.0.url")

    last_day = upload_lanes(1, 1, "2027-12-31")
    next_year = upload_lanes(1, 1, "2028-01-01")
    expect browse(bookmark) == early + last_day
    expect browse("/folders") == early + last_day + next_year + far

    // The oldest folder has no start.
    oldest = upload_lanes(1, 1, "1999-01-01")
    expect browse(bookmark) == oldest + early + last_day
  })
}

test "a bookmark to a lane's newest day stops there, and one to a whole lane goes on" {
  with_server(() => {
    _ = configure(4, ["lane", "date"])
    for (date, lane, count) in [("2027-01-07", 4, 2), ("2027-01-06", 3, 3), ("2027-01-07", 3, 2)] {
      for truck in 0..count {
        _ = upload("taken={date}T10:00:00Z&lane={lane}&container=MSCU1234565", "truck {truck}")
      }
    }

    root = open("/folders")
    expect column(root, "folders", "label") == ["lane 3 2027-01-06", "lane 3 2027-01-07", "lane 4"]
    _ = upload_lanes(3, 4, "2027-01-08")
    expect open(root.text_at("folders.1.url")).int_at("picture_count") == 2
    expect open(root.text_at("folders.2.url")).int_at("picture_count") == 3
  })
}

test "a subfolder's bookmark stops where its parent's does, though its own label is rounder" {
  with_server(() => {
    _ = configure(4)
    for date in ["01-05", "01-06", "01-07", "01-08", "02-09", "02-10"] {
      _ = upload_lanes(1, if date < "02" { 4 } else { 2 }, "2027-{date}")
    }

    parent = open(open("/folders").text_at("folders.1.url"))
    expect parent.text_at("label") == "2027-01-07 – 2027-02-10"
    expect parent.text_at("folders.2.label") == "2027-02"
    february = parent.text_at("folders.2.url")
    expect open(february).text_at("label") == "2027-02"
    expect column(open(february), "parents", "url") == ["/folders/dlc~~", parent.text_at("url")]

    _ = upload_lanes(1, 1, "2027-02-11")
    expect browse(february).size == 4 and browse(parent.text_at("url")).size == 12
  })
}
