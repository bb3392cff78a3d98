// Browsing folders as they divide.
import tasks
import server/scenarios
import ../main { with_server }
import ./steps { browse, column, configure, open, upload_lanes }

with scenarios

test "the 101st picture divides the root, and a listing that had begun goes on" {
  with_server(() => {
    expect open("/folders").text_at("label") == "All pictures"
    ids = upload_lanes(1, 100)
    expect column(open("/folders"), "pictures", "id") == ids
    first_page = open("/folders?size=30")

    last = upload_lanes(101, 101)
    root = open("/folders")
    expect root.int_at("pictures.size") == 0 and root.int_at("picture_count") == 101
    expect column(root, "folders", "label") == ["2027-03-01 lanes 1–50", "2027-03-01 lanes 51–101"]
    expect column(first_page, "pictures", "id") + browse(first_page.text_at("next")) == ids + last
    expect open(first_page.text_at("next")).int_at("pictures.size") == 30
    expect browse("/folders?size=1") == ids + last

    second = open(root.text_at("folders.1.url"))
    expect column(second, "pictures", "id") == ids[50..] + last
    expect column(second, "parents", "url") == ["/folders/dlc~~"]
    expect second.json_at("is_current") == "true"

    // However large a page is asked for, it keeps to the limit.
    flat = open("/folders/dlc~~/pictures?size=5000")
    expect column(flat, "pictures", "id") == ids and browse(flat.text_at("next")) == last
  })
}

test "a subfolder counts and lists its own pictures, and not its neighbors'" {
  with_server(() => {
    _ = configure(4)
    days =
      [(1, 2), (2, 4), (3, 3)].map(((date, lanes)) => upload_lanes(1, lanes, "2027-03-0{date}"))
    root = open("/folders")
    expect column(root, "folders", "picture_count") == ["2", "4", "3"]
    for at, url in column(root, "folders", "url") {
      expect browse("{url}/pictures") == days[at]
      expect browse("{url}/pictures?size=1") == days[at]
      expect open(url).int_at("picture_count") == days[at].size
      expect column(open(url), "parents", "picture_count") == ["9"]
    }
  })
}

test "a subfolder's label leaves out what its parent's says, and a parent's is whole" {
  with_server(() => {
    _ = configure(4)
    for date in ["2027-03-01", "2027-03-02"] { _ = upload_lanes(1, 8, date) }
    tuesday = open(open("/folders").text_at("folders.1.url"))
    expect tuesday.text_at("label") == "2027-03-02"
    expect column(tuesday, "folders", "label") == ["lanes 1–2", "lanes 3–4", "lanes 5–8"]

    last = open(tuesday.text_at("folders.2.url"))
    expect last.text_at("label") == "2027-03-02 lanes 5–8"
    expect column(last, "parents", "label") == ["All pictures", "2027-03-02"]
  })
}

test "a range has the picture at its start, and not the one at its end" {
  with_server(() => {
    ids = upload_lanes(1, 3)
    keys = [1, 3].map(lane => "2027-03-01_000{lane}_MSCU1234565_08:30:00.000_{ids[lane - 1]}")
    folder = open("/folders/dlc~{keys[0]}~{keys[1]}")
    expect column(folder, "pictures", "id") == ids[..2] and folder.int_at("picture_count") == 2
    expect folder.text_at("label").ends_with("lane 2")
  })
}

test "a name that's far longer than a key can be opened, up to the server's limit" {
  with_server(() => {
    _ = configure(4)
    ids = upload_lanes(1, 6)
    long = "2027-03-01_0003_{"A".repeat(4000)}"
    expect browse("/folders/dlc~~{long}") + browse("/folders/dlc~{long}~") == ids
    expect open("/folders/dlc~~{long}{long}").status() == 414
  })
}

test "a range that never was a folder can be opened too" {
  with_server(() => {
    _ = upload_lanes(1, 2, "2027-02-28")
    ids = upload_lanes(1, 2)
    march = open("/folders/dlc~2027-03~2027-04")
    expect march.text_at("label") == "2027-03" and march.json_at("is_current") == "false"
    expect column(march, "pictures", "id") == ids
    expect open("/folders/dlc~2027-04~").text_at("label") == "No pictures"
    expect browse("/folders/dlc~2027-03-01_000~2027-03-01_1{"0".repeat(200)}") == ids
  })
}

test "a bad request for a folder is refused" {
  with_server(() => {
    expect open("/folders/nonsense").status() == 404
    expect open("/folders/ld~~").status() == 404
    expect open("/folders?size=0").status() == 400
    expect open("/folders/dlc~2027~2028?cursor=pictures~2026").status() == 400
    expect open("/folders/dlc~2027~2028?cursor=pictures~2027%26").status() == 400
  })
}

test "a clerk misses nothing while cameras upload and the administrator changes the layout" {
  with_server(() => {
    _ = configure(4)
    at_first = upload_lanes(1, 6)
    (seen, first_camera, second_camera, _) = simulate(
      only: [],
      () => tasks.all(
        () => browse("/folders?size=1"),
        () => upload_lanes(1, 3, "2027-02-28"),
        () => upload_lanes(7, 9),
        () => configure(5, ["lane"]),
      ),
    )

    expect at_first.all(id => seen.has(id)) and Set.of(seen).size == seen.size
    expect browse("/folders").sorted() == (at_first + first_camera + second_camera).sorted()
  })
}
