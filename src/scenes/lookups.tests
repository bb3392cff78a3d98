// Looking up a container's pictures.
import tasks
import server/scenarios { day, kill, start }
import ../main { with_server }
import ./letters { letters_by_page, letters_on, with_eight }
import ./steps { at_the_gate, column, configure, listed, open, pass, upload, upload_lanes }

with scenarios

test "a lookup finds just that container's pictures between its bounds, in order" {
  with_eight(() => {
    first = open("/pictures?container=mscu%20123456-5")
    expect first.int_at("picture_count") == 5
    expect open(first.text_at("next")).int_at("picture_count") == 5
    expect first.json_at("pictures.0") == open("/pictures/{first.text_at("pictures.0.id")}").body

    for (query, letters) in [
      ("mscu%20123456-5", "abcd e"),
      ("MSCU1234565&size=5000", "abcd e"),
      ("MSCU1234565&from=&to=", "abcd e"),
      ("MSCU1234565&from=2027-01-07", "bcde"),
      ("MSCU1234565&from=2027-01-07&to=2027-01-07", "bcd"),
      ("MSCU1234565&from=2027-01-07&to=2027-01-07&size=1", "b c d"),
      ("MSCU1234565&from=2027-01-07T00:00:00-08:00&to=2027-01-07T16:00:00-08:00", "cde"),
      ("MSCU1234565&from=2027-01-07T10:00:00.0009Z&to=2027-01-07T10:00:00Z", "c"),
      ("MSCU1234565&from=0000-01-01&to=9999-12-31&size=3", "abc de"),
      ("MSCU123456", "f"),
      ("TGHU7654321", ""),
    ] {
      url = "/pictures?container={query}"
      expect letters_by_page(url).join(" ") == letters
      expect open(url).int_at("picture_count") == letters.replace(" ", "").size
    }
  })
}

test "a bad lookup is refused" {
  with_server(() => {
    for query in [
      "",
      "container=",
      "container=---",
      "container=MSCU12345650",
      "container=MSCU_1",
      "container=MSC%C3%9C",
      "container=MSCU&from=2027-02-30",
      "container=MSCU&to=2027-02",
      "container=MSCU&to=2027-02-01T10:00:00",
      "container=MSCU&to=9999-12-31T23:59:59-01:00",
      "container=MSCU&from=2027-01-08&to=2027-01-07",
      "container=MSCU&size=0",
      "container=MSCU&cursor=nonsense",
      "container=MSCU&cursor=2027-01-07T00:00:00Z~0",
      "container=MSCU&from=2027-01-08&cursor=2027-01-07T00:00:00Z~{"0".repeat(20)}",
      "container=MSCU&to=2027-01-06&cursor=2027-01-07T00:00:00Z~{"0".repeat(20)}",
    ] {
      expect open("/pictures?{query}").status() == 400
    }
  })
}

test "a lookup goes on from its place after an upload, new ways and a restart" {
  with_eight(() => {
    first = open("/pictures?container=MSCU1234565&size=2")
    expect letters_on(first) == "ab"
    _ = upload("taken=2027-01-05T10:00:00Z&lane=1&container=MSCU1234565", "i")
    _ = configure(4, ["lane", "date"])
    kill()
    start([])
    expect letters_by_page(first.text_at("next")) == ["cd", "e"]
  })
}

test "pictures that were taken together come in order of id, even if a page's last has gone" {
  with_server(() => {
    early = upload_lanes(1, 4)
    pass(day)
    late = upload_lanes(5, 9)
    url = "/pictures?container=MSCU1234565&size=2"
    expect listed(url, "pictures") == (early + late).sorted()

    first_pages = List.filled_by(8, at => open("/pictures?container=MSCU1234565&size={at + 1}"))
    pass(day * 89)
    for page in first_pages {
      seen = column(page, "pictures", "id").filter(id => late.has(id))
      expect seen + listed(page.text_at("next"), "pictures") == late.sorted()
    }
  })
}

test "a lookup misses nothing while cameras upload and the limit changes" {
  with_server(() => {
    stay = upload_lanes(4, 9)
    (seen, _, other, _) = simulate(
      only: [],
      () => tasks.all(
        () => listed("/pictures?container=MSCU1234565&size=1", "pictures"),
        () => upload_lanes(10, 12),
        () => upload(at_the_gate.replace("MSCU", "MAEU")).text_at("id"),
        () => configure(4),
      ),
    )

    expect stay.all(id => seen.has(id)) and Set.of(seen).size == seen.size and not seen.has(other)
  })
}
