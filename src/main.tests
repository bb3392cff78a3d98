// These tests run the real server on a simulated network, disk and clock.
import json
import random
import runtime
import tasks
import time
import server/scenarios {
  Reply, TestClient, anonymous, as_user, becomes_true, count_files_containing, day, kill, main_host,
  move_clock, power_loss, read_file_bytes, remove_file, run_command, send_sigterm, set_disk_fault,
  start, wait, write_file,
}

with scenarios

fn token(name: Str) -> Text { "{name}-0123456789abcdef" }

fn with_server(scene: fn()) {
  tokens = [
    "CAMERA_TOKENS=gate:{token("gate")}",
    "STAFF_TOKENS=clerk:{token("clerk")}",
    "ADMIN_TOKENS=admin:{token("admin")}",
  ]

  scenarios.run(main, settings: tokens, scene)
}

fn client(name: Str) -> TestClient {
  as_user(name).with_header("authorization", "Bearer {token(name)}")
}

fn jpeg(contents: Str) -> List<u8> {
  start_of_image: List<u8> = [0xff, 0xd8, 0xff, 0xe0]
  concat([start_of_image, "a picture of {contents}"])
}

fn upload(query: Str, contents: Str = "a truck") -> Reply {
  client("gate").call_with_bytes("POST", "/pictures?{query}", jpeg(contents))
}

const at_the_gate = "taken=2027-03-01T08:30:00Z&lane=3&container=MSCU1234565"

test "an upload is described in UTC and capitals, and needs no container" {
  with_server(() => {
    reply = upload("taken=2027-03-01T00:30:00.1239%2B01:00&lane=3&container=mscu1234565")
    expect reply.status() == 201
    expect reply.text_at("taken") == "2027-02-28T23:30:00.123Z"
    expect reply.text_at("container") == "MSCU1234565"
    expect reply.text_at("received").starts_with("2027-03-01T09:00:")
    expect upload("taken=2027-03-01T08:30:00Z&lane=0").text_at("container") == ""
  })
}

test "an upload that's sent again is the same picture, even after a power failure" {
  with_server(() => {
    id = upload(at_the_gate).text_at("id")
    power_loss()
    start([])
    again = upload(at_the_gate)
    expect again.status() == 200 and again.text_at("id") == id
    expect upload(at_the_gate, "its other side").text_at("id") != id
  })
}

test "uploads that differ in any one detail are all stored" {
  with_server(() => {
    ids = [
      at_the_gate,
      at_the_gate.replace("2027-03-01", "2027-03-02"),
      at_the_gate.replace("08:30:00", "09:30:00"),
      at_the_gate.replace("08:30:00", "08:30:00.001"),
      at_the_gate.replace("lane=3", "lane=4"),
      at_the_gate.replace("MSCU", "MAEU"),
      at_the_gate.replace("1234565", "1234566"),
    ].map(query => {
      reply = upload(query)
      expect reply.status() == 201
      reply.text_at("id")
    })

    expect browse("/folders").sorted() == ids.sorted()
  })
}

test "an upload that's only spelled differently is the same picture, and keeps its expiry" {
  with_server(() => {
    first = upload(at_the_gate)
    pass(day * 89)
    again = upload("taken=2027-03-01T09:30:00.0009%2B01:00&lane=3&container=mscu1234565")
    expect again.status() == 200 and again.body == first.body
    pass(day)
    expect open(first.text_at("image")).status() == 404
  })
}

test "two copies of an upload that arrive together are stored once" {
  with_server(() => {
    statuses = simulate(only: [], () => tasks.map_index(2, _ => upload(at_the_gate).status()))
    expect statuses.sorted() == [200, 201]
  })
}

fn query_with_number(container: Str) -> Text {
  "taken=2027-03-01T08:30:00Z&lane=3&container={container.percent_encode()}"
}

test "an upload's number is read whatever its case, spaces and hyphens" {
  with_server(() => {
    first = upload(query_with_number("mscu 123456-5"))
    expect first.status() == 201
    expect first.text_at("container") == "MSCU1234565" and first.text_at("read_as") == "MSCU1234565"
    again = upload(query_with_number("MSCU1234565"))
    expect again.status() == 200 and again.body == first.body
    expect listed("/pictures?container=MSCU1234565", "pictures") == [first.text_at("id")]
    expect upload(query_with_number("MSCU-")).text_at("read_as") == "MSCU"
  })
}

test "an upload whose number can't be read is stored as unread" {
  with_server(() => {
    unread = upload("taken=2027-03-01T08:30:00Z&lane=3&container=MSCU12?4565")
    expect unread.status() == 201
    expect unread.text_at("container") == "" and unread.text_at("read_as") == ""
    for again in [
      upload(query_with_number("MSCU123456522G1")),
      upload(query_with_number("---")),
      upload(query_with_number("MSCÜ1234565")),
      upload(query_with_number("MSCU12345678")),
      upload(query_with_number("MSCU~1")),
      upload(query_with_number("MSCU_1")),
      upload("taken=2027-03-01T08:30:00Z&lane=3"),
    ] {
      expect again.status() == 200 and again.body == unread.body
    }

    other = upload(query_with_number("MSCU1234565"))
    expect other.status() == 201 and other.text_at("id") != unread.text_at("id")
    expect open("/pictures?container=MSCU12?4565").status() == 400
    expect upload("taken=2027-03-01T08:30:00Z&lane=10000&container=MSCU12?4565").status() == 400
  })
}

// Text that's drawn freely is seldom a number, so most of it comes from these.
table Piece | text: Str {
  owner     | "mscU"
  digits    | "123456"
  digit     | "5"
  space     | " "
  hyphen    | "-"
}

type Pieces = List<Piece> where it.size <= 6
type Noise = Text where it.size <= 40

test "whatever a camera read, its picture is stored, and goes by what a lookup makes of that" (
  pieces: Pieces,
  noise: Noise,
) {
  number = pieces.map(piece => piece.text).join("")
  with_server(() => {
    for lane, text in [copy number, copy noise, number + noise] {
      container = "container={text.percent_encode()}"
      sent = upload("taken=2027-03-01T08:30:00Z&lane={lane}&{container}")
      expect sent.status() == 201 and sent.text_at("read_as") == sent.text_at("container")

      lookup = open("/pictures?{container}")
      if lookup.status() == 400 {
        expect sent.text_at("read_as") == ""
      } else {
        expect column(lookup, "pictures", "id").has(sent.text_at("id"))
      }
    }
  })
}

test "a bad upload is refused" {
  with_server(() => {
    for query in [
      "lane=3",
      "taken=yesterday&lane=3",
      "taken=9999-12-31T23:59:59-01:00&lane=3",
      "taken=2027-03-01T08:30:00Z",
      "taken=2027-03-01T08:30:00Z&lane=-1",
      "taken=2027-03-01T08:30:00Z&lane=10000",
      "taken=2027-03-01T08:30:00Z&lane=3&container=MSCU%zz",
      "taken=2027-03-01T08:30:00Z&lane=3&container=MSC%DC",
      "taken=2027-03-01T08:30:00Z&lane=3&container=MSCU&container=TGHU",
    ] {
      expect upload(query).status() == 400
    }

    expect client("gate").post("/pictures?{at_the_gate}", "<html>", :text).status() == 415
  })
}

test "only a camera may upload" {
  with_server(() => {
    for (caller, status) in [(anonymous(), 401), (client("clerk"), 403), (client("admin"), 403)] {
      expect caller.call_with_bytes("POST", "/pictures?{at_the_gate}", jpeg("")).status() == status
    }
  })
}

test "staff get back the picture that was sent, even after a power failure" {
  with_server(() => {
    sent = upload(at_the_gate)
    power_loss()
    start([])
    expect client("clerk").get("/pictures/{sent.text_at("id")}").int_at("lane") == 3
    image = client("clerk").get(sent.text_at("image"))
    expect image.bytes() == jpeg("a truck") and image.header("content-type") == "image/jpeg"
    expect client("clerk").get("/pictures/unknown").status() == 404
    expect client("clerk").get("/pictures/unknown/image").status() == 404
  })
}

const png: List<u8> = [0x89, 'P', 'N', 'G', '\r', '\n', 0x1a, '\n', 0, 0, 0, 13, 'I', 'H', 'D', 'R']
const webp = concat(["RIFF....WEBPVP8 a truck"])

test "each kind of picture is served as what it is, whatever its camera called it" {
  with_server(() => {
    camera = client("gate").with_header("content-type", "image/gif")
    for (bytes, media_type) in [
      (jpeg("a truck"), "image/jpeg"),
      (png, "image/png"),
      (webp, "image/webp"),
    ] {
      sent = camera.call_with_bytes("POST", "/pictures?{at_the_gate}", bytes)
      expect sent.status() == 201 and sent.int_at("bytes") == bytes.size
      image = open(sent.text_at("image"))
      expect image.bytes() == bytes and image.header("content-type") == media_type
    }

    for other in ["GIF89a a truck", "%PDF-1.7 a truck", "RIFF....WAVEfmt a horn", "<svg></svg>"] {
      expect camera.call_with_bytes("POST", "/pictures?{at_the_gate}", other).status() == 415
    }

    expect browse("/folders").size == 3
  })
}

test "only staff and administrators may look" {
  with_server(() => {
    id = upload(at_the_gate).text_at("id")
    for path in [
      "/pictures/{id}",
      "/pictures/{id}/image",
      "/folders",
      "/folders/dlc~~",
      "/folders/dlc~~/pictures",
      "/pictures?container=MSCU1234565",
    ] {
      expect anonymous().get(path).status() == 401
      expect client("gate").get(path).status() == 403
      expect client("clerk").get(path).status() == 200
      expect client("admin").get(path).status() == 200
    }
  })
}

// Uploads a picture for each of these lanes, and returns their ids.
fn upload_lanes(first: Int, last: Int, date: Str = "2027-03-01") -> List<Text> {
  List.filled_by(last - first + 1, at => {
    upload("taken={date}T08:30:00Z&lane={first + at}&container=MSCU1234565").text_at("id")
  })
}

fn open(url: Str) -> Reply { client("clerk").get(url) }

// Returns a field of each item in one of a reply's lists.
fn column(reply: Reply, list: Str, field: Str) -> List<Text> {
  List.filled_by(reply.int_at("{list}.size"), at => reply.text_at("{list}.{at}.{field}"))
}

// Returns the id of each picture that a client finds from a URL, through its pages and subfolders.
fn browse(url: Str) -> List<Text> {
  page = open(url)
  var ids = column(page, "pictures", "id")
  for subfolder in column(page, "folders", "url") { ids.append(browse(subfolder)) }
  if page.json_at("next") != "null" { ids.append(browse(page.text_at("next"))) }
  ids
}

test "the 101st picture divides the root, and a listing that had begun goes on" {
  with_server(() => {
    expect open("/folders").text_at("label") == "All pictures"
    ids = upload_lanes(1, 100)
    expect column(open("/folders"), "pictures", "id") == ids
    first_page = open("/folders?size=30")

    last = upload_lanes(101, 101)
    root = open("/folders")
    expect root.int_at("pictures.size") == 0 and root.int_at("picture_count") == 101
    expect column(root, "folders", "label") == ["2027-03-01 lanes 1–50", "2027-03-01 lanes 51–101"]
    expect column(first_page, "pictures", "id") + browse(first_page.text_at("next")) == ids + last
    expect open(first_page.text_at("next")).int_at("pictures.size") == 30
    expect browse("/folders?size=1") == ids + last

    second = open(root.text_at("folders.1.url"))
    expect column(second, "pictures", "id") == ids[50..] + last
    expect column(second, "parents", "url") == ["/folders/dlc~~"]
    expect second.json_at("is_current") == "true"

    // However large a page is asked for, it keeps to the limit.
    flat = open("/folders/dlc~~/pictures?size=5000")
    expect column(flat, "pictures", "id") == ids and browse(flat.text_at("next")) == last
  })
}

test "a subfolder counts and lists its own pictures, and not its neighbors'" {
  with_server(() => {
    _ = configure(4)
    days =
      [(1, 2), (2, 4), (3, 3)].map(((date, lanes)) => upload_lanes(1, lanes, "2027-03-0{date}"))
    root = open("/folders")
    expect column(root, "folders", "picture_count") == ["2", "4", "3"]
    for at, url in column(root, "folders", "url") {
      expect browse("{url}/pictures") == days[at]
      expect browse("{url}/pictures?size=1") == days[at]
      expect open(url).int_at("picture_count") == days[at].size
      expect column(open(url), "parents", "picture_count") == ["9"]
    }
  })
}

test "a subfolder's label leaves out what its parent's says, and a parent's is whole" {
  with_server(() => {
    _ = configure(4)
    for date in ["2027-03-01", "2027-03-02"] { _ = upload_lanes(1, 8, date) }
    tuesday = open(open("/folders").text_at("folders.1.url"))
    expect tuesday.text_at("label") == "2027-03-02"
    expect column(tuesday, "folders", "label") == ["lanes 1–2", "lanes 3–4", "lanes 5–8"]

    last = open(tuesday.text_at("folders.2.url"))
    expect last.text_at("label") == "2027-03-02 lanes 5–8"
    expect column(last, "parents", "label") == ["All pictures", "2027-03-02"]
  })
}

test "a range has the picture at its start, and not the one at its end" {
  with_server(() => {
    ids = upload_lanes(1, 3)
    keys = [1, 3].map(lane => "2027-03-01_000{lane}_MSCU1234565_08:30:00.000_{ids[lane - 1]}")
    folder = open("/folders/dlc~{keys[0]}~{keys[1]}")
    expect column(folder, "pictures", "id") == ids[..2] and folder.int_at("picture_count") == 2
    expect folder.text_at("label").ends_with("lane 2")
  })
}

test "a name that's far longer than a key can be opened, up to the server's limit" {
  with_server(() => {
    _ = configure(4)
    ids = upload_lanes(1, 6)
    long = "2027-03-01_0003_{"A".repeat(4000)}"
    expect browse("/folders/dlc~~{long}") + browse("/folders/dlc~{long}~") == ids
    expect open("/folders/dlc~~{long}{long}").status() == 414
  })
}

test "a range that never was a folder can be opened too" {
  with_server(() => {
    _ = upload_lanes(1, 2, "2027-02-28")
    ids = upload_lanes(1, 2)
    march = open("/folders/dlc~2027-03~2027-04")
    expect march.text_at("label") == "2027-03" and march.json_at("is_current") == "false"
    expect column(march, "pictures", "id") == ids
    expect open("/folders/dlc~2027-04~").text_at("label") == "No pictures"
    expect browse("/folders/dlc~2027-03-01_000~2027-03-01_1{"0".repeat(200)}") == ids
  })
}

test "a bad request for a folder is refused" {
  with_server(() => {
    expect open("/folders/nonsense").status() == 404
    expect open("/folders/ld~~").status() == 404
    expect open("/folders?size=0").status() == 400
    expect open("/folders/dlc~2027~2028?cursor=pictures~2026").status() == 400
    expect open("/folders/dlc~2027~2028?cursor=pictures~2027%26").status() == 400
  })
}

fn configure(
  limit: Int,
  ways: [Str] = ["date", "lane", "container"],
  keep_days: Int = 90,
  expire_now: Bool? = none,
) -> Reply {
  var body = json.object().put("limit", limit).put("ways", ways).put("keep_days", keep_days)
  if expire_now is some(said) { body = body.put("expire_now", said) }
  client("admin").put("/settings", body.finish())
}

test "only an administrator may see or change the settings" {
  with_server(() => {
    for (caller, status) in [(anonymous(), 401), (client("gate"), 403), (client("clerk"), 403)] {
      expect caller.get("/settings").status() == status
      expect caller.put("/settings", "\{}").status() == status
    }

    settings = client("admin").get("/settings")
    expect settings.int_at("limit") == 100
    expect settings.json_at("ways") == `["date","lane","container"]`
  })
}

test "the server won't start if one token has two roles" {
  (first, second) = each(("CAMERA", "STAFF"), ("CAMERA", "ADMIN"), ("STAFF", "ADMIN"))
  with_server(() => {
    kill()
    refused = run_command("{first}_TOKENS=a:{token("same")} {second}_TOKENS=b:{token("same")}")
    expect refused.exit_code == 2 and refused.stderr.contains("share a token")
  })
}

test "with DATA_THERE=1, the server won't start without its state files" {
  with_server(() => {
    expect anonymous().get("/healthz").status() == 200
    expect anonymous().get("/folders").status() == 401
    id = upload(at_the_gate).text_at("id")
    start(["DATA_THERE=1"])
    expect browse("/folders") == [id]

    send_sigterm()
    for path in main_host().edit_disk(disk => disk.files.keys()) {
      if path.contains("data/state") { remove_file(path) }
    }

    refused = run_command("DATA_THERE=1")
    expect refused.exit_code == 2 and refused.stderr.contains("DATA_THERE")
    start(["DATA_THERE="])
    expect browse("/folders").is_empty()
  })
}

test "bad settings are refused" {
  with_server(() => {
    expect configure(3).status() == 400 and configure(10_001).status() == 400
    expect configure(4, ["lane", "lane"]).status() == 400
    expect configure(4, ["color"]).status() == 400
    expect configure(4, keep_days: 0).status() == 400
    expect configure(4, keep_days: 36_501).status() == 400
  })
}

test "a bookmark keeps its range, and takes new pictures, after the ways change" {
  with_server(() => {
    monday = upload_lanes(1, 3)
    _ = upload_lanes(1, 3, "2027-03-02")
    expect configure(4).status() == 200
    expect column(open("/folders"), "folders", "label") == ["2027-03-01", "2027-03-02"]
    bookmark = open("/folders").text_at("folders.0.url")

    expect configure(4, ["lane"]).json_at("ways") == `["lane","date"]`
    expect column(open("/folders"), "folders", "label") == ["lanes 1–2", "lane 3"]
    later = upload_lanes(4, 9)
    expect open(bookmark).json_at("is_current") == "false"
      and open(bookmark).int_at("folders.size") > 1
    expect browse(bookmark) == monday + later
  })
}

test "a bookmark to the newest day takes that day's late pictures, and no later day's" {
  with_server(() => {
    _ = configure(4)
    sixth = upload_lanes(1, 3, "2027-01-06")
    seventh = upload_lanes(1, 2, "2027-01-07")
    expect column(open("/folders"), "folders", "label") == ["2027-01-06", "2027-01-07"]
    bookmark = open("/folders").text_at("folders.1.url")
    expect open(bookmark).json_at("is_current") == "true"
    expect column(open(bookmark), "parents", "url") == ["/folders/dlc~~"]

    eighth = upload("taken=2027-01-08T00:00:00.000Z&lane=1&container=MSCU1234565").text_at("id")
    late = upload("taken=2027-01-07T23:59:59.999Z&lane=9&container=MSCU1234565").text_at("id")
    for _ in 0..2 {
      expect browse(bookmark) == seventh + [late]
      expect open(bookmark).text_at("label") == "2027-01-07"
      expect browse("/folders") == sixth + seventh + [late, eighth]

      // Earlier releases gave out this URL for the same folder.
      former = "/folders/dlc~2027-01-07~"
      expect browse(former) == seventh + [late, eighth] and open(former).text_at("url") == former
      expect column(open(former), "parents", "url") == ["/folders/dlc~~"]
      kill()
      start([])
    }
  })
}

test "a bookmark to a year stops at its end, though the next folder starts years later" {
  with_server(() => {
    _ = configure(4)
    early = upload_lanes(1, 3, "2027-01-07")
    far = upload_lanes(1, 2, "2031-05-05")
    expect column(open("/folders"), "folders", "label") == ["2027", "2031"]
    bookmark = open("/folders").text_at("folders.0.url")

    last_day = upload_lanes(1, 1, "2027-12-31")
    next_year = upload_lanes(1, 1, "2028-01-01")
    expect browse(bookmark) == early + last_day
    expect browse("/folders") == early + last_day + next_year + far

    // The oldest folder has no start.
    oldest = upload_lanes(1, 1, "1999-01-01")
    expect browse(bookmark) == oldest + early + last_day
  })
}

test "a bookmark to a lane's newest day stops there, and one to a whole lane goes on" {
  with_server(() => {
    _ = configure(4, ["lane", "date"])
    for (date, lane, count) in [("2027-01-07", 4, 2), ("2027-01-06", 3, 3), ("2027-01-07", 3, 2)] {
      for truck in 0..count {
        _ = upload("taken={date}T10:00:00Z&lane={lane}&container=MSCU1234565", "truck {truck}")
      }
    }

    root = open("/folders")
    expect column(root, "folders", "label") == ["lane 3 2027-01-06", "lane 3 2027-01-07", "lane 4"]
    _ = upload_lanes(3, 4, "2027-01-08")
    expect open(root.text_at("folders.1.url")).int_at("picture_count") == 2
    expect open(root.text_at("folders.2.url")).int_at("picture_count") == 3
  })
}

test "a subfolder's bookmark stops where its parent's does, though its own label is rounder" {
  with_server(() => {
    _ = configure(4)
    for date in ["01-05", "01-06", "01-07", "01-08", "02-09", "02-10"] {
      _ = upload_lanes(1, if date < "02" { 4 } else { 2 }, "2027-{date}")
    }

    parent = open(open("/folders").text_at("folders.1.url"))
    expect parent.text_at("label") == "2027-01-07 – 2027-02-10"
    expect parent.text_at("folders.2.label") == "2027-02"
    february = parent.text_at("folders.2.url")
    expect open(february).text_at("label") == "2027-02"
    expect column(open(february), "parents", "url") == ["/folders/dlc~~", parent.text_at("url")]

    _ = upload_lanes(1, 1, "2027-02-11")
    expect browse(february).size == 4 and browse(parent.text_at("url")).size == 12
  })
}

test "a refiling that's cut off by a power failure is finished afterward" {
  with_server(() => {
    ids = upload_lanes(1, 150)
    reply = configure(4, ["lane"])
    expect reply.status() == 202
    expect reply.int_at("limit") == 100 and reply.int_at("pending.limit") == 4
    expect reply.json_at("ways") == `["date","lane","container"]`
    expect reply.json_at("pending.ways") == `["lane","date"]`
    power_loss()
    start([])
    expect becomes_true(10s, is_settled)
    expect open("/folders").text_at("url") == "/folders/ld~~"
    expect open("/folders").int_at("folders.size") <= 4 and browse("/folders") == ids
  })
}

fn is_settled() -> Bool {
  client("admin").get("/settings").json_at("pending") == "null"
}

test "a higher limit and a new time hold at once, while the ways that came with them are pending" {
  set_time_limit(120s)
  with_server(() => {
    ids = upload_lanes(1, 900)
    reply = configure(1000, ["lane"], keep_days: 30)
    expect reply.status() == 202
    expect reply.int_at("limit") == 1000 and reply.int_at("keep_days") == 30
    expect reply.json_at("ways") == `["date","lane","container"]`
    expect reply.json_at("pending") == `{"limit":1000,"ways":["lane","date"]}`
    at_once = open("/folders")
    expect at_once.text_at("url") == "/folders/dlc~~"

    expect becomes_true(20s, is_settled)
    settled = open("/folders")
    expect settled.text_at("url") == "/folders/ld~~"
    for root in [at_once, settled] {
      expect column(root, "pictures", "id") == ids and root.json_at("next") == "null"
    }
  })
}

test "new settings take hold though the clock is set back while they're pending" {
  set_time_limit(120s)
  (days, restarts) = each((1, false), (30, false), (1, true))
  with_server(() => {
    ids = upload_lanes(1, 900)
    move_clock(day * days)
    expect configure(4, ["lane"]).status() == 202
    expect not is_settled()
    move_clock(day * -days)
    if restarts {
      kill()
      start([])
    }

    expect becomes_true(20s, is_settled)
    expect client("admin").get("/settings").int_at("limit") == 4 and browse("/folders") == ids
  })
}

test "settings that have no room stay pending, and take hold once they do" {
  with_server(() => {
    ids = upload_lanes(1, 300)
    expect configure(4, ["lane"]).status() == 202
    runtime.simulate_memory_shortage(true)
    wait(1m)
    expect not is_settled() and browse("/folders") == ids
    runtime.simulate_memory_shortage(false)
    expect becomes_true(10s, is_settled) and browse("/folders") == ids
  })
}

test "whatever fails during a refiling, the new settings take hold" {
  set_time_limit(120s)
  with_server(() => {
    _ = configure(1000)  // So steep a drop takes two passes, however few pictures there are.
    ids = upload_lanes(1, 12)
    reply = simulate(() => {
      sent = configure(4, ["lane"])
      wait(1s)
      sent
    })

    expect reply.end is not :status(200)
    if reply.end is not :status(202) { _ = configure(4, ["lane"]) }
    expect becomes_true(1m, is_settled) and open("/folders").text_at("url") == "/folders/ld~~"
    expect open("/folders").int_at("picture_count") == ids.size
  })
}

// Moves the date on, and gives the server time to notice.
fn pass(time: Duration) {
  move_clock(time)
  wait(5s)
}

test "folders rejoin as pictures expire, and their bookmarks keep their ranges" {
  with_server(() => {
    _ = configure(4, keep_days: 10)
    early = upload_lanes(2, 9)
    pass(day * 5)
    late = upload_lanes(1, 1) + upload_lanes(10, 11)
    bookmarks = column(open("/folders"), "folders", "url")
    first_page = open("/folders?size=1")
    expect browse(first_page.text_at("folders.0.url")).has(late[0])

    pass(day * 5 - 1m)
    expect browse("/folders").size == 11
    pass(1m)
    expect column(open("/folders"), "pictures", "id") == late
    expect browse(first_page.text_at("next")) == late[1..]
    expect bookmarks.size > 1 and bookmarks.flat_map(url => browse(url)) == late
    expect bookmarks.all(url => open(url).json_at("is_current") == "false")
    expect open("/pictures/{early[0]}/image").status() == 404
  })
}

test "a backlog that takes several batches expires, and then its hold's does" {
  set_time_limit(120s)
  with_server(() => {
    _ = upload_lanes(1, 600)
    held = hold("C-1", to: "2027-03-01")
    _ = upload_lanes(1, 600, "2027-03-02")
    pass(day * 100)
    expect open("/folders").int_at("picture_count") == 600
    _ = release(held)
    pass(day * 7)
    expect open("/folders").int_at("picture_count") == 0
  })
}

test "a picture's time runs from its upload, under the latest setting, and then its file goes" {
  with_server(() => {
    _ = upload("taken=1970-01-01T00:00:00Z&lane=1", "a dent")
    _ = upload("taken=9999-01-01T00:00:00Z&lane=1", "a dent")
    _ = configure(100, keep_days: 200)
    pass(day * 150)
    expect browse("/folders").size == 2 and count_files_containing("a dent") > 0

    _ = configure(100, keep_days: 149, expire_now: true)
    expect becomes_true(1m, () => count_files_containing("a dent") == 0)
    expect browse("/folders").is_empty()
  })
}

// Returns the ids of 10 pictures that were uploaded 30 days ago, and of 5 from 2 days ago.
fn upload_old_and_recent() -> (List<Text>, List<Text>) {
  old_ids = upload_lanes(1, 10)
  pass(day * 28)
  recent_ids = upload_lanes(11, 15)
  pass(day * 2)
  (old_ids, recent_ids)
}

fn expect_would_expire(reply: Reply, pictures: Int) {
  expect reply.status() == 409 and reply.text_at("error") == "would_expire"
  expect reply.text_at("message").words().filter_map(word => word.to_int()) == [pictures]
}

test "a time that would delete pictures at once is refused, and changes nothing" {
  with_server(() => {
    (old_ids, recent_ids) = upload_old_and_recent()
    at_first = client("admin").get("/settings").body
    expect_would_expire(configure(50, ["lane", "date"], keep_days: 9), pictures: 10)
    expect_would_expire(
      configure(50, ["lane", "date"], keep_days: 9, expire_now: false),
      pictures: 10,
    )
    expect_would_expire(configure(50, ["lane", "date"], keep_days: 30), pictures: 10)
    expect configure(2, ["lane", "date"], keep_days: 9).status() == 400
    for (caller, status) in [(anonymous(), 401), (client("gate"), 403), (client("clerk"), 403)] {
      expect caller.put("/settings", `{"limit":50,"ways":[],"keep_days":9}`).status() == status
    }

    pass(1h)
    expect client("admin").get("/settings").body == at_first
    expect browse("/folders") == old_ids + recent_ids
  })
}

test "a lower time goes through if no picture is that old, or with expire_now, which isn't kept" {
  with_server(() => {
    (old_ids, recent_ids) = upload_old_and_recent()
    expect configure(100, keep_days: 31).status() == 200
    pass(1h)
    expect browse("/folders") == old_ids + recent_ids

    reply = configure(100, keep_days: 9, expire_now: true)
    expect reply.status() == 200 and reply.int_at("keep_days") == 9
    expect not reply.contains("expire_now") and client("admin").get("/settings").body == reply.body
    expect becomes_true(1m, () => browse("/folders") == recent_ids)
    expect_would_expire(configure(100, keep_days: 1), pictures: 5)
  })
}

test "pictures that are already due don't hold up the same time, or a higher one" {
  keep_days = each(90, 91)
  with_server(() => {
    _ = upload_lanes(1, 2)
    move_clock(day * 100)
    expect open("/folders").int_at("picture_count") == 2
    expect configure(50, keep_days: keep_days).status() == 200
  })
}

test "of two lower times that arrive together, each is judged by the one in force" {
  with_server(() => {
    ids = upload_lanes(1, 2)
    pass(day * 30)
    (typo, meant) = simulate(
      only: [],
      () => tasks.all(() => configure(100, keep_days: 4), () => configure(100, keep_days: 40)),
    )

    expect_would_expire(typo, pictures: 2)
    pass(1h)
    expect meant.status() == 200 and browse("/folders") == ids
  })
}

test "a picture is kept for just as long as the administrator said" {
  keep_days = each(1, 366, 36_500)
  with_server(() => {
    expect configure(100, keep_days: keep_days).int_at("keep_days") == keep_days
    image = upload(at_the_gate).text_at("image")

    // Nothing else that happens changes the time.
    power_loss()
    start([])
    pass(day * keep_days - 1m)
    expect client("admin").get("/settings").int_at("keep_days") == keep_days
    expect open(image).status() == 200
    pass(1m)
    expect open(image).status() == 404
  })
}

test "whatever fails during a division, a camera's retry leaves each picture in one folder" {
  with_server(() => {
    _ = configure(4)
    ids = upload_lanes(1, 4)
    query = "taken=2027-03-01T08:30:00Z&lane=5"
    first = simulate(() => upload(query))
    retry = upload(query)
    if first.end is :status(201) { expect retry.status() == 200 }

    power_loss()
    start([])
    expect open("/folders").int_at("folders.size") == 2
    expect browse("/folders") == ids + [retry.text_at("id")]
    expect open(retry.text_at("image")).bytes() == jpeg("a truck")
  })
}

test "whatever fails during an expiry, just the old pictures go" {
  with_server(() => {
    _ = configure(4, keep_days: 2)
    _ = upload_lanes(1, 3)
    pass(day)
    late = upload_lanes(4, 5)
    simulate(() => pass(day))
    expect becomes_true(5m, () => column(open("/folders"), "pictures", "id") == late)
    for id in late {
      expect open("/pictures/{id}/image").bytes() == jpeg("a truck")
    }
  })
}

test "a clerk misses nothing while cameras upload and the administrator changes the layout" {
  with_server(() => {
    _ = configure(4)
    at_first = upload_lanes(1, 6)
    (seen, first_camera, second_camera, _) = simulate(
      only: [],
      () => tasks.all(
        () => browse("/folders?size=1"),
        () => upload_lanes(1, 3, "2027-02-28"),
        () => upload_lanes(7, 9),
        () => configure(5, ["lane"]),
      ),
    )

    expect at_first.all(id => seen.has(id)) and Set.of(seen).size == seen.size
    expect browse("/folders").sorted() == (at_first + first_camera + second_camera).sorted()
  })
}

test "an upload and a lower limit that arrive together both hold" {
  with_server(() => {
    _ = configure(5)
    at_first = upload_lanes(1, 4)
    (added, set) = simulate(only: [], () => tasks.all(() => upload_lanes(5, 5), () => configure(4)))
    expect set.status() == 200 and open("/folders").int_at("folders.size") == 2
    expect browse("/folders") == at_first + added
  })
}

// A day's pictures have one owner, and the usual quota of 1 GiB or 100,000 files is too much to
// send here.
test "a busy day's pictures have no quota" {
  expect store_options.files.max_bytes_per_owner == system.no_limit
  expect store_options.files.max_files_per_owner == system.no_limit
}

test "a full disk refuses uploads, and pictures can still be seen" {
  with_server(() => {
    _ = upload_lanes(1, 2)
    set_disk_fault(:full)
    expect upload(at_the_gate).status() == 507
    expect browse("/folders").size == 2
    set_disk_fault(:ok)
    expect upload(at_the_gate).status() == 201
  })
}

test "an expiry that the disk refused is made once there's room" {
  with_server(() => {
    _ = upload_lanes(1, 2)
    set_disk_fault(:full)
    pass(day * 90)
    set_disk_fault(:ok)
    expect becomes_true(5m, () => browse("/folders").is_empty())
  })
}

// The pictures a to h, which the tests of lookups and holds begin with. The limit is 4.
const eight: List<(Text, Text, Int)> = [
  ("MSCU1234565", "2027-01-06T10:00:00Z", 7),
  ("MSCU1234565", "2027-01-07T00:00:00.000Z", 9),
  ("MSCU1234565", "2027-01-07T10:00:00Z", 2),
  ("MSCU1234565", "2027-01-07T23:59:59.999Z", 1),
  ("MSCU1234565", "2027-01-08T00:00:00.000Z", 3),
  ("MSCU123456", "2027-01-07T10:00:00Z", 2),
  ("MSCU1234566", "2027-01-07T10:00:00Z", 2),
  ("", "2027-01-07T10:00:00Z", 2),
]

fn noon(date: Str) -> Moment { time.parse("{date}T12:00:00Z") else panic("that's a date") }

// Sets the server's clock, which only moves by whole milliseconds.
fn go_to(moment: Moment) { move_clock(moment - Clock.now().round_down(1ms)) }

// Runs a scene after they've been uploaded at noon on 2027-01-09. Each has its letter as contents.
fn with_eight(scene: fn()) {
  with_server(() => {
    _ = configure(4)
    go_to(noon("2027-01-09"))
    for at, (container, taken, lane) in eight {
      _ = upload("taken={taken}&lane={lane}&container={container}", "abcdefgh"[at..at + 1])
    }

    scene()
  })
}

// Tells pictures by the bytes that they're served with.
fn letters_of(ids: [Text]) -> Text {
  ids
    .map(id => {
      image = open("/pictures/{id}/image").bytes()
      letter = image.last_items(1).utf8_lossy()
      expect image == jpeg(letter)
      letter
    })
    .join("")
}

fn letters_on(page: Reply) -> Text { letters_of(column(page, "pictures", "id")) }

fn letters_by_page(url: Str) -> List<Text> { pages(url).map(page => letters_on(page)) }

// Opens a URL, and follows `next` to the end.
fn pages(url: Str) -> List<Reply> {
  page = open(url)
  if page.json_at("next") == "null" { [page] } else { [copy page] + pages(page.text_at("next")) }
}

// Returns the ids in one of a reply's lists, through all its pages. Unlike `browse`, it opens no
// subfolders.
fn listed(url: Str, list: Str) -> List<Text> {
  pages(url).flat_map(page => column(page, list, "id"))
}

test "a lookup finds just that container's pictures between its bounds, in order" {
  with_eight(() => {
    first = open("/pictures?container=mscu%20123456-5")
    expect first.int_at("picture_count") == 5
    expect open(first.text_at("next")).int_at("picture_count") == 5
    expect first.json_at("pictures.0") == open("/pictures/{first.text_at("pictures.0.id")}").body

    for (query, letters) in [
      ("mscu%20123456-5", "abcd e"),
      ("MSCU1234565&size=5000", "abcd e"),
      ("MSCU1234565&from=&to=", "abcd e"),
      ("MSCU1234565&from=2027-01-07", "bcde"),
      ("MSCU1234565&from=2027-01-07&to=2027-01-07", "bcd"),
      ("MSCU1234565&from=2027-01-07&to=2027-01-07&size=1", "b c d"),
      ("MSCU1234565&from=2027-01-07T00:00:00-08:00&to=2027-01-07T16:00:00-08:00", "cde"),
      ("MSCU1234565&from=2027-01-07T10:00:00.0009Z&to=2027-01-07T10:00:00Z", "c"),
      ("MSCU1234565&from=0000-01-01&to=9999-12-31&size=3", "abc de"),
      ("MSCU123456", "f"),
      ("TGHU7654321", ""),
    ] {
      url = "/pictures?container={query}"
      expect letters_by_page(url).join(" ") == letters
      expect open(url).int_at("picture_count") == letters.replace(" ", "").size
    }
  })
}

test "a bad lookup is refused" {
  with_server(() => {
    for query in [
      "",
      "container=",
      "container=---",
      "container=MSCU12345650",
      "container=MSCU_1",
      "container=MSC%C3%9C",
      "container=MSCU&from=2027-02-30",
      "container=MSCU&to=2027-02",
      "container=MSCU&to=2027-02-01T10:00:00",
      "container=MSCU&to=9999-12-31T23:59:59-01:00",
      "container=MSCU&from=2027-01-08&to=2027-01-07",
      "container=MSCU&size=0",
      "container=MSCU&cursor=nonsense",
      "container=MSCU&cursor=2027-01-07T00:00:00Z~0",
      "container=MSCU&from=2027-01-08&cursor=2027-01-07T00:00:00Z~{"0".repeat(20)}",
      "container=MSCU&to=2027-01-06&cursor=2027-01-07T00:00:00Z~{"0".repeat(20)}",
    ] {
      expect open("/pictures?{query}").status() == 400
    }
  })
}

test "a lookup goes on from its place after an upload, new ways and a restart" {
  with_eight(() => {
    first = open("/pictures?container=MSCU1234565&size=2")
    expect letters_on(first) == "ab"
    _ = upload("taken=2027-01-05T10:00:00Z&lane=1&container=MSCU1234565", "i")
    _ = configure(4, ["lane", "date"])
    kill()
    start([])
    expect letters_by_page(first.text_at("next")) == ["cd", "e"]
  })
}

test "pictures that were taken together come in order of id, even if a page's last has gone" {
  with_server(() => {
    early = upload_lanes(1, 4)
    pass(day)
    late = upload_lanes(5, 9)
    url = "/pictures?container=MSCU1234565&size=2"
    expect listed(url, "pictures") == (early + late).sorted()

    first_pages = List.filled_by(8, at => open("/pictures?container=MSCU1234565&size={at + 1}"))
    pass(day * 89)
    for page in first_pages {
      seen = column(page, "pictures", "id").filter(id => late.has(id))
      expect seen + listed(page.text_at("next"), "pictures") == late.sorted()
    }
  })
}

test "a lookup misses nothing while cameras upload and the limit changes" {
  with_server(() => {
    stay = upload_lanes(4, 9)
    (seen, _, other, _) = simulate(
      only: [],
      () => tasks.all(
        () => listed("/pictures?container=MSCU1234565&size=1", "pictures"),
        () => upload_lanes(10, 12),
        () => upload(at_the_gate.replace("MSCU", "MAEU")).text_at("id"),
        () => configure(4),
      ),
    )

    expect stay.all(id => seen.has(id)) and Set.of(seen).size == seen.size and not seen.has(other)
  })
}

fn hold(
  claim_number: Str,
  container: Str = "MSCU1234565",
  from: Str? = none,
  to: Str? = none,
) -> Reply {
  var body = json.object().put("claim", claim_number).put("container", container)
  if from is some(bound) { body = body.put("from", bound) }
  if to is some(bound) { body = body.put("to", bound) }
  client("clerk").post("/holds", body.finish())
}

fn hold_url(held: Reply) -> Text { "/holds/{held.text_at("id")}" }

// Returns the letters of all the pictures that browsing finds, once the server has had time.
fn letters_at(moment: Moment) -> Text {
  go_to(moment)
  wait(5s)
  letters_of(browse("/folders"))
}

// Holds MSCU1234565's pictures of 7 January.
fn hold_the_seventh() -> Reply { hold("c-1", from: "2027-01-07", to: "2027-01-07") }

// On the 10th, uploads i, which is one more picture of the 7th.
fn upload_a_latecomer() {
  go_to(noon("2027-01-10"))
  _ = upload("taken=2027-01-07T12:00:00Z&lane=1&container=MSCU1234565", "i")
}

test "a hold is shown as it was understood, and one that means the same is that hold" {
  with_eight(() => {
    held = hold("c-1", from: "2027-01-07", to: "2027-01-07")
    expect held.status() == 201 and held.text_at("claim") == "C-1"
    expect held.text_at("container") == "MSCU1234565"
    expect held.text_at("from") == "2027-01-07T00:00:00.000Z"
    expect held.text_at("to") == "2027-01-07T23:59:59.999Z"
    expect held.int_at("picture_count") == 3 and letters_by_page(held.text_at("lookup")) == ["bcd"]
    expect open(hold_url(held)).body == held.body and open("/holds/unknown").status() == 404
    expect held.json_at("ends") == "null"

    again = hold("C-1", "mscu1234565", from: "2027-01-07T00:00:00Z", to: "2027-01-07")
    expect again.status() == 200 and again.body == held.body
    for other in [
      hold("C-2", from: "2027-01-07", to: "2027-01-07"),
      hold("C-1", "MSCU123456", from: "2027-01-07", to: "2027-01-07"),
      hold("C-1", from: "2027-01-07T00:00:00.001Z", to: "2027-01-07"),
      hold("C-1", from: "2027-01-07"),
    ] {
      expect other.status() == 201
    }

    unbounded = client("admin").post("/holds", `{"claim":"C-1","container":"TGHU","from":null}`)
    expect unbounded.json_at("from") == "null" and unbounded.json_at("to") == "null"
    expect unbounded.status() == 201 and unbounded.int_at("picture_count") == 0
  })
}

test "a hold with no bounds isn't the one with the widest, and a blank claim lists every hold" {
  with_server(() => {
    _ = upload(at_the_gate)
    (unbounded, widest) = (hold("C-1"), hold("C-1", from: "0000-01-01", to: "9999-12-31"))
    expect [unbounded, widest].all(it => it.status() == 201 and it.int_at("picture_count") == 1)
    expect unbounded.text_at("id") != widest.text_at("id")

    nulls = `{"claim":"C-1","container":"MSCU1234565","from":null,"to":null}`
    again = client("clerk").post("/holds", nulls)
    expect again.status() == 200 and again.text_at("id") == unbounded.text_at("id")

    _ = hold("C-2")
    expect open("/holds?claim=").body == open("/holds").body
    expect column(open("/holds"), "holds", "claim") == ["C-1", "C-1", "C-2"]
  })
}

test "a bad hold is refused" {
  with_server(() => {
    for refused in [
      hold(""),
      hold("C 1"),
      hold("C".repeat(41)),
      hold("C-1", "---"),
      hold("C-1", from: ""),
      hold("C-1", to: "2027-02-30"),
      hold("C-1", from: "2027-01-08", to: "2027-01-07"),
      client("clerk").post("/holds", `{"claim":"C-1"}`),
      client("clerk").post("/holds", `{"container":"MSCU"}`),
    ] {
      expect refused.status() == 400
    }

    expect hold("C".repeat(40)).status() == 201
  })
}

test "only staff and administrators may use holds" {
  with_server(() => {
    url = hold_url(hold("C-1"))
    for (caller, status) in [
      (anonymous(), 401),
      (client("gate"), 403),
      (client("clerk"), 200),
      (client("admin"), 200),
    ] {
      expect caller.post("/holds", `{"claim":"C-1","container":"MSCU1234565"}`).status() == status
      expect caller.get(url).status() == status and caller.delete(url).status() == status
      expect caller.get("/holds").status() == status
    }
  })
}

test "a hold keeps its pictures in their folders, and those that come later, across a restart" {
  with_eight(() => {
    held = hold_the_seventh()
    upload_a_latecomer()
    expect open(hold_url(held)).int_at("picture_count") == 4
    power_loss()
    start([])
    expect letters_at(noon("2027-05-01")) == "idcb"
    expect letters_by_page(held.text_at("lookup")) == ["bcid"]
  })
}

test "a hold saves pictures that were due, and hadn't gone" {
  with_eight(() => {
    go_to(noon("2027-05-01"))
    expect hold("C-1").int_at("picture_count") == 5
    expect letters_at(noon("2027-05-02")) == "adcbe"
  })
}

test "two copies of a hold that arrive together are one hold" {
  with_server(() => {
    replies = simulate(only: [], () => tasks.map_index(2, _ => hold("C-1")))
    expect replies.map(reply => reply.status()).sorted() == [200, 201]
    expect replies[0].body == replies[1].body
  })
}

test "a hold that races with expiry keeps as many pictures as it counted" {
  with_eight(() => {
    go_to(noon("2027-05-01"))
    held = simulate(only: [], () => {
      wait(each(0ms, 990ms, 1s, 2s))
      hold("C-1")
    })

    expect letters_at(noon("2027-05-02")).size == held.int_at("picture_count")
  })
}

test "a lower time is only refused for pictures that aren't covered, and takes only those" {
  with_eight(() => {
    go_to(noon("2027-02-08"))
    _ = hold("C-1")
    expect_would_expire(configure(4, keep_days: 9), pictures: 3)
    expect configure(4, keep_days: 9, expire_now: true).status() == 200
    expect letters_at(noon("2027-02-08") + 1m) == "adcbe"
    expect configure(4, keep_days: 1).status() == 200
    expect letters_at(noon("2027-02-09")) == "adcbe"
  })
}

test "a picture that several holds cover is left out of the refusal's count once" {
  with_eight(() => {
    _ = hold("C-1", to: "2027-01-07T10:00:00Z")
    _ = hold("C-2", from: "2027-01-07T00:00:00Z", to: "2027-01-07T00:00:00Z")
    _ = hold("C-3", from: "2027-01-07T10:00:00Z", to: "2027-01-07")
    _ = hold("C-3", "MSCU123456")
    go_to(noon("2027-02-08"))
    _ = upload("taken=2027-01-07T12:00:00Z&lane=1&container=MSCU1234565", "covered, and not old")
    expect_would_expire(configure(4, keep_days: 9), pictures: 3)
  })
}

fn release(held: Reply) -> Reply { client("clerk").delete(hold_url(held)) }

fn time_at(reply: Reply, path: Str) -> Moment {
  time.parse(reply.text_at(path)) else panic("that's a time")
}

// A request takes a few of the simulated clock's milliseconds.
fn is_noon_on(reply: Reply, path: Str, date: Str) -> Bool {
  noon(date) <= time_at(reply, path) < noon(date) + 1s
}

// On 1 May, holds d for a second claim and releases the first. Returns the release's answer.
fn release_the_seventh() -> Reply {
  first = hold_the_seventh()
  upload_a_latecomer()
  expect letters_at(noon("2027-04-30")) == "idcb"
  go_to(noon("2027-05-01"))
  expect hold("C-2", from: "2027-01-07T23:00:00Z").int_at("picture_count") == 1
  release(first)
}

test "a released hold covers its pictures for seven days, and then those that no other covers go" {
  with_eight(() => {
    released = release_the_seventh()
    expect released.status() == 200 and is_noon_on(released, "ends", "2027-05-08")
    go_to(noon("2027-05-03"))
    again = release(released)
    expect again.status() == 200 and again.body == released.body
    power_loss()
    start([])

    ends = time_at(released, "ends")
    expect letters_at(ends - 10s) == "idcb" and open(hold_url(released)).body == released.body
    go_to(ends)
    expect open(hold_url(released)).status() == 404 and release(released).status() == 404
    expect column(open("/holds?size=1"), "holds", "claim") == ["C-2"]
    expect letters_at(ends) == "d"
  })
}

test "a hold that's posted again before it ends is no longer released" {
  with_eight(() => {
    released = release_the_seventh()
    go_to(noon("2027-05-07"))
    again = hold("C-1", from: "2027-01-07", to: "2027-01-07")
    expect again.status() == 200 and again.json_at("ends") == "null"
    expect hold_url(again) == hold_url(released) and letters_at(noon("2027-06-01")) == "idcb"
    go_to(noon("2027-06-02"))
    expect is_noon_on(release(again), "ends", "2027-06-09")
  })
}

test "a hold that's posted again once it has ended is a new one, and saves what hadn't gone" {
  with_eight(() => {
    released = release_the_seventh()
    go_to(time_at(released, "ends"))
    again = hold("C-1", from: "2027-01-07", to: "2027-01-07")
    expect again.status() == 201 and hold_url(again) != hold_url(released)
    expect letters_at(noon("2027-06-01")) == "idcb" and open(hold_url(released)).status() == 404
  })
}

test "a hold that ends early leaves its pictures their own time" {
  with_eight(() => {
    go_to(noon("2027-01-10"))
    released = release(hold("C-1"))
    go_to(time_at(released, "ends"))
    expect is_noon_on(released, "ends", "2027-01-17") and open(hold_url(released)).status() == 404
    expect letters_at(noon("2027-04-08")).size == 8 and letters_at(noon("2027-04-10")) == ""
  })
}

test "an overdue picture whose hold ends after keep_days was raised goes at the new time" {
  with_eight(() => {
    released = release_the_seventh()
    _ = configure(4, keep_days: 365)
    expect letters_at(noon("2027-05-09")) == "idcb" and open(hold_url(released)).status() == 404
    expect letters_at(noon("2028-01-09") - 1m) == "idcb"
    expect letters_at(noon("2028-01-09")) == "id" and letters_at(noon("2028-01-10")) == "d"
  })
}

test "a released hold keeps its pictures out of the refusal's count until it ends" {
  with_eight(() => {
    ends = time_at(release(hold("C-1")), "ends")
    go_to(ends - 1s)
    expect_would_expire(configure(4, keep_days: 1), pictures: 3)
    go_to(ends)
    expect_would_expire(configure(4, keep_days: 1), pictures: 8)
  })
}

test "whatever fails as a hold ends, just the pictures that it alone covered go" {
  with_eight(() => {
    go_to(time_at(release_the_seventh(), "ends") - 1m)
    simulate(() => pass(1m))
    expect becomes_true(5m, () => letters_on(open("/folders")) == "d")
  })
}

test "holds are listed by claim and then id, in pages, or for one claim alone" {
  with_eight(() => {
    placed = [hold("C-2"), hold("C-1", "TGHU7654321"), hold("C-1", "MSCU1234566")]
    expect placed.all(it => it.status() == 201)
    expect placed.map(it => it.int_at("picture_count")) == [5, 0, 1]
    ids = placed.map(it => it.text_at("id"))
    first = open("/holds?size=2")
    expect column(first, "holds", "id") == ids[1..].sorted()
    second = open(first.text_at("next"))
    expect second.json_at("holds") == "[{placed[0].body}]" and second.json_at("next") == "null"

    // A page keeps to the limit, and a claim isn't taken for a longer one that starts with it.
    longer = ["A", "B"].map(container => hold("C-10", container).text_at("id"))
    expect open("/holds?size=5").int_at("holds.size") == 4
    expect listed("/holds", "holds") == ids[1..].sorted() + longer.sorted() + ids[..1]
    for query in ["claim=c-1", "claim=c-1&size=1"] {
      expect listed("/holds?{query}", "holds") == ids[1..].sorted()
    }

    expect open("/holds?claim=C-3").body == `{"holds":[],"next":null}`
    for query in ["claim=C_1", "size=0", "cursor=nonsense", "claim=C-2&cursor=C-1~{ids[1]}"] {
      expect open("/holds?{query}").status() == 400
    }
  })
}

// Returns a picture's details, which have to be the same wherever they're shown.
fn details_of(letter: Str) -> Reply {
  id = browse("/folders").first_where(it => letters_of([it]) == letter) else panic("it's there")
  details = open("/pictures/{id}")
  query = "container={details.text_at("container")}&from={details.text_at("taken")}"
  expect open("/pictures?{query}").json_at("pictures.0") == details.body
  expect upload("{query.replace("from", "taken")}&lane={details.int_at("lane")}", letter).body
    == details.body
  expect open(
    "/folders/dlc~{details.text_at("taken")[..10]}_000{details.int_at("lane")}~/pictures"
  ).body.contains(details.body)
  details
}

test "a picture says when it expires, or that an unreleased hold covers it" {
  with_eight(() => {
    _ = hold_the_seventh()
    expect details_of("b").json_at("expires") == "null"
    for letter in ["a", "e", "f"] {
      expect is_noon_on(details_of(letter), "expires", "2027-04-09")
    }

    late = upload("taken=2027-01-07T12:00:00Z&lane=1&container=MSCU1234565", "i")
    expect late.status() == 201 and late.json_at("expires") == "null"
    _ = configure(4, keep_days: 91)
    expect is_noon_on(details_of("a"), "expires", "2027-04-10")
  })
}

test "a picture expires at the latest of its own time and the ends of its holds" {
  with_eight(() => {
    go_to(noon("2027-01-10"))
    _ = release(hold("C-0"))
    expect is_noon_on(details_of("a"), "expires", "2027-04-09")

    first = release_the_seventh()
    expect details_of("b").text_at("expires") == first.text_at("ends")
    expect details_of("d").json_at("expires") == "null"

    go_to(noon("2027-05-02"))
    second = release(hold("C-2", from: "2027-01-07T23:00:00Z"))
    expect details_of("b").text_at("expires") == first.text_at("ends")
    expect details_of("d").text_at("expires") == second.text_at("ends")
  })
}

test "pictures on one page each expire by their own holds, as their details say" {
  with_server(() => {
    go_to(noon("2027-01-09"))
    sent = [6, 7, 8].map(date => {
      upload("taken=2027-01-0{date}T10:00:00Z&lane=1&container=MSCU1234565")
    })

    released = release(hold("C-1", to: "2027-01-07"))
    _ = hold("C-2", to: "2027-01-06")
    expect configure(100, keep_days: 1).status() == 200

    details = sent.map(it => open(picture_url(it)))
    expect details[0].json_at("expires") == "null"
    expect details[1].text_at("expires") == released.text_at("ends")
    expect is_noon_on(released, "ends", "2027-01-16")
    expect time_at(details[2], "expires") == time_at(sent[2], "received") + day
    for url in ["/folders", "/pictures?container=MSCU1234565"] {
      expect open(url).json_at("pictures") == "[{details.map(it => copy it.body).join(",")}]"
    }
  })
}

// The pictures a to d, which the tests of corrections begin with. The camera misread b and c.
const four: List<Text> = [
  "taken=2027-01-07T10:00:00Z&lane=2&container=MSCU1234565",
  "taken=2027-01-07T10:00:01Z&lane=2",
  "taken=2027-01-07T10:00:02Z&lane=2&container=MSCU1284565",
  "taken=2027-01-08T15:00:00Z&lane=5&container=MSCU1234565",
]

// Runs a scene after they've been uploaded at noon on 2027-01-09, and gives it the answers.
fn with_four(scene: fn(Reply, Reply, Reply, Reply)) {
  with_server(() => {
    go_to(noon("2027-01-09"))
    sent = List.filled_by(four.size, at => upload(four[at], "abcd"[at..at + 1]))
    scene(sent[0], sent[1], sent[2], sent[3])
  })
}

fn picture_url(sent: Reply) -> Text { "/pictures/{sent.text_at("id")}" }

fn correct(sent: Reply, container: Str, by: Str = "clerk") -> Reply {
  body = json.object().put("container", container).finish()
  client(by).put("{picture_url(sent)}/container", body)
}

fn letters_for(container: Str) -> Text { letters_on(open("/pictures?container={container}")) }

test "a corrected picture goes by its new number, across a restart, and is otherwise the same" {
  with_four((a, b, c, _) => {
    go_to(noon("2027-01-10"))
    reply = correct(b, "mscu 123456-5")
    expect reply.status() == 200 and reply.text_at("read_as") == ""
    expect reply.body == b.body.replace(`"container":""`, `"container":"MSCU1234565"`)
    expect is_noon_on(reply, "expires", "2027-04-09")
    expect correct(c, "MSCU1234565").status() == 200
    power_loss()
    start([])

    found = open("/pictures?container=MSCU1234565")
    expect letters_on(found) == "abcd" and found.int_at("picture_count") == 4
    expect found.json_at("pictures.1") == reply.body and open(picture_url(b)).body == reply.body
    expect letters_for("MSCU1284565") == ""
    expect open(picture_url(c)).text_at("read_as") == "MSCU1284565"
    expect open(picture_url(a)).text_at("read_as") == "MSCU1234565"
    expect column(open("/folders"), "pictures", "container") == List.filled(4, "MSCU1234565")
  })
}

test "a hold that's already placed keeps a corrected picture, and staff can't move it out" {
  with_four((_, b, c, d) => {
    held = hold_the_seventh()
    expect held.int_at("picture_count") == 1
    corrected = correct(b, "MSCU1234565")
    expect corrected.json_at("expires") == "null"
    expect open(hold_url(held)).int_at("picture_count") == 2
    expect open("/folders").json_at("pictures.0") == corrected.body
    expect letters_at(noon("2027-05-01") - 1m) == "ba"
    expect open(picture_url(c)).status() == 404 and open(picture_url(d)).status() == 404

    go_to(noon("2027-05-01"))
    for other in ["TGHU7654321", ""] { expect_held(correct(b, other)) }

    same = correct(b, "mscu1234565")
    expect same.status() == 200 and same.body == corrected.body
    expect release(held).status() == 200
    expect letters_at(noon("2027-05-07")) == "ba" and correct(b, "TGHU7654321").status() == 409
    expect letters_at(noon("2027-05-08")) == ""
  })
}

fn expect_held(reply: Reply) {
  expect reply.status() == 409 and reply.text_at("error") == "held"
}

test "an administrator puts a slip right by moving the picture to an unreleased hold" {
  with_server(() => {
    go_to(noon("2027-01-09"))
    _ = upload("taken=2027-01-07T10:00:00Z&lane=1&container=MSCU1234565", "a")
    b = upload("taken=2027-01-07T10:00:00Z&lane=2&container=TGHU7654321", "b")
    wrong = hold("C-1")
    expect correct(b, "MSCU1234565").status() == 200
    expect open(hold_url(wrong)).int_at("picture_count") == 2

    expect_held(correct(b, "TGHU7654321", by: "admin"))
    other_day = hold("C-2", "TGHU7654321", from: "2027-01-08", to: "2027-01-08")
    expect_held(correct(b, "TGHU7654321", by: "admin"))
    right = hold("C-3", "TGHU7654321")
    expect_held(correct(b, "TGHU7654321"))
    expect_held(correct(b, "", by: "admin"))
    moved = correct(b, "TGHU7654321", by: "admin")
    expect moved.status() == 200 and moved.json_at("expires") == "null"
    expect [wrong, other_day, right].map(it => open(hold_url(it)).int_at("picture_count"))
      == [1, 0, 1]

    kill()
    start([])
    go_to(noon("2027-05-01"))
    _ = release(wrong)
    expect letters_at(noon("2027-05-07")) == "ab" and letters_at(noon("2027-05-08")) == "b"

    go_to(noon("2027-05-10"))
    _ = release(right)
    _ = release(hold("C-4"))
    expect_held(correct(b, "MSCU1234565", by: "admin"))
    expect letters_at(noon("2027-05-16")) == "b" and letters_at(noon("2027-05-17")) == ""
  })
}

// A picture of 7 January may be outside a hold's bounds, or the hold may have been released.
type Cover = missing | other_day | released | unreleased

fn place_cover(cover: Cover, container: Str) {
  match cover {
    :missing => {}
    :other_day => _ = hold("C-1", container, from: "2027-01-08")
    :released => _ = release(hold("C-2", container))
    :unreleased => _ = hold("C-3", container)
  }
}

test "whatever the holds, a picture only leaves one as an administrator moves it to a safe one" {
  (old_cover, new_cover, by) = (each(Cover.all), each(Cover.all), each("clerk", "admin"))
  with_four((a, _, _, _) => {
    place_cover(old_cover, "MSCU1234565")
    place_cover(new_cover, "TGHU7654321")
    is_moved = old_cover is :missing | :other_day or (by == "admin" and new_cover is :unreleased)
    expect correct(a, "TGHU7654321", by).status() == if is_moved { 200 } else { 409 }

    last_cover = if is_moved { new_cover } else { old_cover }
    expect letters_at(noon("2027-05-01")).contains("a") == (last_cover is :unreleased)
  })
}

test "a picture that a hold doesn't reach can be corrected, made unread and put back" {
  with_four((_, _, _, d) => {
    _ = hold_the_seventh()
    for (container, found) in [("TGHU7654321", "a d"), ("", "a "), ("MSCU1234565", "ad ")] {
      reply = correct(d, container)
      expect reply.status() == 200 and reply.text_at("container") == container
      expect reply.text_at("read_as") == "MSCU1234565"
      expect "{letters_for("MSCU1234565")} {letters_for("TGHU7654321")}" == found
    }

    expect open(picture_url(d)).body == d.body
  })
}

test "an upload is recognized by what the camera sent, and doesn't undo a correction" {
  with_four((_, _, c, _) => {
    corrected = correct(c, "MSCU1234565")
    retry = upload(four[2], "c")
    expect retry.status() == 200 and retry.body == corrected.body
    expect picture_url(retry) == picture_url(c) and retry.text_at("container") == "MSCU1234565"
    expect browse("/folders").size == 4

    other = upload(four[2].replace("1284565", "1234565"), "c")
    expect other.status() == 201 and picture_url(other) != picture_url(c)
    expect browse("/folders").size == 5
  })
}

test "a corrected picture that has expired is stored afresh by its upload, as the camera read it" {
  with_four((a, _, _, _) => {
    expect correct(a, "TGHU7654321").status() == 200
    go_to(noon("2027-04-10"))
    expect becomes_true(5s, () => open(picture_url(a)).status() == 404)

    again = upload(four[0], "a")
    expect again.status() == 201 and again.text_at("id") == a.text_at("id")
    expect again.text_at("container") == "MSCU1234565"
    expect again.text_at("received").starts_with("2027-04-10")
    expect again.text_at("expires").starts_with("2027-07-09")
    expect letters_for("TGHU7654321") == ""
  })
}

test "a bad number is refused before it matters that the picture is held or unknown" {
  with_four((a, _, _, _) => {
    _ = hold("C-1")
    for (url, refusal) in [(picture_url(a), 409), ("/pictures/{"0".repeat(20)}", 404)] {
      for by in ["clerk", "admin"] {
        expect client(by).put("{url}/container", `{"container":"MSCU_1"}`).status() == 400
      }

      good = `{"container":"TGHU7654321"}`
      expect client("clerk").put("{url}/container", good).status() == refusal
    }
  })
}

test "a bad correction is refused, and only staff and administrators may make one" {
  with_four((_, b, _, _) => {
    url = "{picture_url(b)}/container"
    for body in [`{}`, `{"container":null}`, `{"container":7}`, ""] {
      expect client("clerk").put(url, body).status() == 400
    }

    for container in ["---", " ", "MSCU12345650", "MSCU_1", "MSCÜ"] {
      expect correct(b, container).status() == 400
    }

    good = `{"container":"MSCU1234565"}`
    expect client("clerk").put("/pictures/{"0".repeat(20)}/container", good).status() == 404
    expect client("gate").put(url, good).status() == 403
    expect anonymous().put(url, good).status() == 401
    expect open(picture_url(b)).body == b.body
    expect client("admin").put(url, good).status() == 200
  })
}

test "a listing by container has each picture once, though numbers are corrected across its place" {
  with_four((_, b, c, _) => {
    _ = configure(4, ["container"])
    first = open("/folders?size=2")
    expect letters_on(first) == "ba"
    expect correct(b, "ZZZZ").status() == 200 and correct(c, "AAAA").status() == 200
    expect letters_by_page(first.text_at("next")) == ["dc"]
  })
}

test "a lookup goes on from its place when pictures are corrected into it and out of it" {
  with_four((a, _, c, _) => {
    first = open("/pictures?container=MSCU1234565&size=1")
    expect correct(a, "").status() == 200 and correct(c, "MSCU1234565").status() == 200
    expect letters_by_page(first.text_at("next")) == ["c", "d"]
  })
}

test "a hold on the number that was misread neither keeps a corrected picture nor locks it" {
  with_four((_, b, c, _) => {
    _ = correct(c, "TGHU7654321")
    expect hold("C-1", "MSCU1284565").int_at("picture_count") == 0
    expect correct(c, "MAEU").status() == 200

    _ = hold("C-2", "TGHU7654321")
    _ = correct(b, "TGHU7654321")
    go_to(noon("2027-02-08"))
    expect_would_expire(configure(100, keep_days: 9), pictures: 3)
    expect letters_at(noon("2027-05-01")) == "b"
    expect becomes_true(1m, () => count_files_containing("a picture of c") == 0)
  })
}

test "of a hold and two corrections that arrive together, none takes a picture out of the hold" {
  with_four((a, _, _, _) => {
    (held, moved, unread) = simulate(
      only: [],
      () => tasks.all(hold_the_seventh, () => correct(a, "TGHU7654321"), () => correct(a, "")),
    )

    is_held = held.int_at("picture_count") == 1
    expect [moved, unread].all(it => it.status() == if is_held { 409 } else { 200 })
    expect (letters_for("MSCU1234565") == "ad") == is_held
    expect letters_at(noon("2027-05-01")) == if is_held { "a" } else { "" }
  })
}

test "a move that races with its new hold's release never leaves the picture in neither hold" {
  with_four((a, _, _, _) => {
    _ = hold("C-1")
    new_hold = hold("C-2", "TGHU7654321")
    (moved, released) = simulate(
      only: [],
      () => tasks.all(() => correct(a, "TGHU7654321", by: "admin"), () => release(new_hold)),
    )

    was_in_time = released.int_at("picture_count") == 1
    expect moved.status() == if was_in_time { 200 } else { 409 }
    expect letters_for("MSCU1234565") == if was_in_time { "d" } else { "ad" }
  })
}

test "a correction that races with expiry saves the picture just if it's answered with 200" {
  with_four((_, b, _, _) => {
    _ = hold_the_seventh()
    go_to(noon("2027-05-01"))
    status = simulate(only: [], () => {
      wait(each(0ms, 990ms, 1s, 2s))
      correct(b, "MSCU1234565").status()
    })

    expect (status, letters_at(noon("2027-05-02"))) is (200, "ba") | (404, "a")
  })
}

test "whatever fails during a correction, it's kept if it was answered, and lookups agree with it" {
  with_four((_, _, c, _) => {
    reply = simulate(() => correct(c, "TGHU7654321"))
    power_loss()
    start([])
    container = open(picture_url(c)).text_at("container")
    if reply.end is :status(200) { expect container == "TGHU7654321" }
    expect letters_for(container) == "c"
    expect letters_for("TGHU7654321") + letters_for("MSCU1284565") == "c"
  })
}

test "a full disk refuses another number, but not the one that a picture has" {
  with_four((a, _, _, _) => {
    set_disk_fault(:full)
    expect correct(a, "MSCU1234565").status() == 200
    expect correct(a, "TGHU7654321").status() == 507
    expect correct(a, "MSCU1234565").body == a.body
  })
}

// Returns the paths of the files on the server's disk that have these bytes at their start.
fn files_with(bytes: [u8]) -> List<Text> {
  main_host().edit_disk(disk => disk.files.keys().filter(path => {
    disk.files.get(path) is some(contents) and contents.starts_with(bytes)
  }))
}

type Harm = cut_short | overwritten | removed

fn damage(bytes: [u8], how: Harm, at: Size = 10) {
  [path] = files_with(bytes) else panic("a picture has one file")
  var contents = read_file_bytes(path) else panic("it was just found")
  match how {
    :cut_short => contents.truncate(at)
    :overwritten => for edit byte in contents[at..min(at + 20, contents.size)] { byte = ~byte }
    :removed => return remove_file(path)
  }

  write_file(path, contents)
}

test "sending a damaged picture again mends it, though it's corrected and held" {
  how = each(Harm.all)
  with_server(() => {
    (query, contents) = (at_the_gate.replace("1234565", "1284565"), "x".repeat(4983))
    sent = upload(query, contents)
    _ = correct(sent, "MSCU1234565")
    _ = hold("C-1")
    details = open(picture_url(sent))
    expect details.int_at("bytes") == 5000 and details.json_at("expires") == "null"
    damage(jpeg(contents), how)
    expect open(sent.text_at("image")).status() == 503

    pass(day)
    again = upload(query, contents)
    expect again.status() == 200 and again.body == details.body
    for _ in 0..2 {
      image = open(sent.text_at("image"))
      expect image.status() == 200 and image.bytes() == jpeg(contents)
      expect browse("/folders") == [sent.text_at("id")]
      power_loss()
      start([])
    }
  })
}

// A simulated shortage leaves no reserve. slow/room_for_holds.py has retries that do get it.
test "with no room at all, a damaged picture's retry gets 507 until there is some" {
  with_server(() => {
    sent = upload(at_the_gate)
    damage(jpeg("a truck"), :removed)
    runtime.simulate_memory_shortage(true)
    expect upload(at_the_gate).status() == 507
    runtime.simulate_memory_shortage(false)
    expect upload(at_the_gate).body == sent.body
    expect open(sent.text_at("image")).bytes() == jpeg("a truck")
  })
}

test "an idempotency key doesn't stand in for what an upload has" {
  with_server(() => {
    camera = client("gate").with_header("idempotency-key", "the-first-truck")
    for (contents, status) in [("a", 201), ("a", 200), ("b", 201)] {
      sent = camera.call_with_bytes("POST", "/pictures?{at_the_gate}", jpeg(contents))
      expect sent.status() == status and open(sent.text_at("image")).bytes() == jpeg(contents)
    }
  })
}

test "a sound picture can be opened while its retry replaces the file" {
  with_server(() => {
    image = upload(at_the_gate).text_at("image")
    (again, _) = simulate(
      only: [],
      () => tasks.all(
        () => upload(at_the_gate),
        () => {
          for _ in 0..4 { expect open(image).bytes() == jpeg("a truck") }
        },
      ),
    )

    expect again.status() == 200
  })
}

test "a retry mends a picture that's damaged while it's being sent" {
  with_server(() => {
    image = upload(at_the_gate).text_at("image")
    camera = client("gate").with_slow_body(10s)
    (slow, _) = tasks.all(
      () => camera.call_with_bytes("POST", "/pictures?{at_the_gate}", jpeg("a truck")),
      () => {
        wait(5s)
        damage(jpeg("a truck"), :cut_short)
      },
    )

    expect slow.status() == 200 and open(image).bytes() == jpeg("a truck")
  })
}

test "retries that arrive together each leave a picture that opens, and one file between them" {
  with_server(() => {
    image = upload(at_the_gate).text_at("image")
    damage(jpeg("a truck"), :overwritten, at: 18)
    _ = simulate(only: [], () => tasks.map_index(3, _ => {
      expect upload(at_the_gate).status() == 200 and open(image).bytes() == jpeg("a truck")
    }))

    expect becomes_true(1m, () => files_with(jpeg("a")).size == 1)
  })
}

test "whatever fails during a mend, it's kept if it was answered, and another try finishes it" {
  with_server(() => {
    sent = upload(at_the_gate)
    damage(jpeg("a truck"), :cut_short)
    reply = simulate(() => upload(at_the_gate))
    power_loss()
    start([])
    if reply.end is not :status(200) { expect upload(at_the_gate).body == sent.body }
    expect open(sent.text_at("image")).bytes() == jpeg("a truck")
  })
}

type Mishap = damaged(Harm, u16) | held | expired | power_failure | memory_short | disk_full
type Mishaps = List<Mishap> where it.size <= 4

// `others` are more pictures with the same time, lane, number and size.
test "whatever has happened, an upload that gets 200 or 201 can be opened" (
  mishaps: Mishaps,
  has_key: Bool,
  others: Bool,
) {
  set_time_limit(120s)
  with_server(() => {
    for number in 0..if others { 20 } else { 0 } { _ = upload(at_the_gate, "{number}".pad_end(99)) }
    bytes = jpeg("x".repeat(99))
    var image = upload(at_the_gate, "x".repeat(99)).text_at("image"), camera = client("gate")
    if has_key {
      camera = camera.with_header("idempotency-key", "the-first-truck")
    }

    for mishap in mishaps {
      match mishap {
        :damaged(how, at) => if files_with(bytes).size == 1 { damage(bytes, how, at % bytes.size) }
        :held => _ = hold("C-1")
        :expired => {
          pass(day * 90 - 1h)
          _ = camera.call_with_bytes("POST", "/pictures?{at_the_gate}", bytes)
          pass(1h)
        }
        :power_failure => {
          power_loss()
          start([])
        }
        :memory_short => runtime.simulate_memory_shortage(true)
        :disk_full => set_disk_fault(:full, optional: true)
      }

      status = camera.call_with_bytes("POST", "/pictures?{at_the_gate}", bytes).status()
      runtime.simulate_memory_shortage(false)
      set_disk_fault(:ok)
      if status is 200 | 201 {
        expect open(image).bytes() == bytes
      } else {
        expect status == 507 and mishap is :memory_short | :disk_full
      }
    }
  })
}

// The rest of this file compares the server with a plain list of pictures. The list shares no code
// with the server, so it spells out keys and folders' names for itself.

data Shot {
  id: Text,
  date: Text,
  time: Text,
  lane: Int,
  container: Text,
  corrections: List<Text> = [],
  age_in_days: Int = 0,
}

fn Shot.number(self) -> Text { @corrections.last() else @container }

fn Shot.key(self, order: Str) -> Text {
  fields: List<Text> = order.char_list().map(letter => match letter {
    'd' => copy @date
    'l' => @lane.zero_pad(4)
    else => @container.pad_end(11, '-')
  })

  (fields + [@time, @id]).join("_")
}

// A hold on one container's pictures, from a day on. `days_left` is none until it's released.
data Kept { url: Text, container: Text, from: Text, days_left: Int? = none }

fn Kept.covers(self, shot: Shot) -> Bool { shot.number() == @container and shot.date >= @from }

type Model {
  shots: List<Shot> = [],
  holds: List<Kept> = [],
  limit: Int = 4,
  order: Text = "dlc",
  keep_days: Int = 2,
}

fn Model.is_due(self, shot: Shot, keep_days: Int) -> Bool {
  shot.age_in_days >= keep_days and not @holds.any(kept => kept.covers(shot))
}

// Checks each hold, with its lookup and when each of its pictures expires.
fn Model.expect_holds(self) {
  expect listed("/holds", "holds").map(id => "/holds/{id}")
    == @holds.map(it => copy it.url).sorted()
  for kept in @holds {
    shots = @shots.filter(shot => kept.covers(shot)).sorted_by(shot => shot.key("d"))
    shown = open(kept.url)
    expect shown.int_at("picture_count") == shots.size
    expect listed(shown.text_at("lookup"), "pictures") == shots.map(shot => copy shot.id)
    for shot in shots {
      details = open("/pictures/{shot.id}")
      ends = @holds.filter(it => it.covers(shot)).map(it => it.days_left)
      if ends.has(none) {
        expect details.json_at("expires") == "null"
      } else {
        days_left = ends.filter_map(it => it) + [@keep_days - shot.age_in_days]
        expect (time_at(details, "expires") + 1h - Clock.now()).seconds() / 86_400
          == days_left.max()
      }
    }
  }
}

// Returns the pictures that a folder's URL stands for, in order.
fn Model.shots_in(self, url: Str) -> List<Shot> {
  [order, start, end] = url.trim_prefix("/folders/").split('~').list() else panic("it has 3 parts")
  @shots
    .filter(shot => start <= shot.key(order) and (end.is_empty() or shot.key(order) < end))
    .sorted_by(shot => shot.key(order))
}

// Checks all that a folder shows but its labels, and returns its subfolders.
fn Model.expect_folder(self, url: Str) -> List<Text> {
  shots = @shots_in(url)
  ids = shots.map(shot => copy shot.id)
  folder = open(url)
  expect folder.text_at("url") == url and folder.int_at("picture_count") == ids.size
  expect browse("{url}/pictures") == ids

  subfolders = column(folder, "folders", "url")
  expect folder.json_at("next") == "null" and subfolders.size <= @limit
  if ids.size <= @limit {
    expect subfolders.is_empty() and column(folder, "pictures", "id") == ids
    expect column(folder, "pictures", "taken").map(taken => time.parse(taken))
      == shots.map(shot => time.parse("{shot.date}T{shot.time}Z"))
    expect column(folder, "pictures", "lane") == shots.map(shot => "{shot.lane}")
    expect column(folder, "pictures", "container") == shots.map(shot => shot.number())
    expect column(folder, "pictures", "read_as") == shots.map(shot => copy shot.container)
  } else {
    expect folder.int_at("pictures.size") == 0
    expect subfolders.flat_map(inner => @shots_in(inner)) == shots
  }

  for list in ["folders", "parents"] {
    expect column(folder, list, "picture_count")
      == column(folder, list, "url").map(link => "{@shots_in(link).size}")
  }

  subfolders
}

// Checks a folder that's reached through `parents`, and all under it. Returns their URLs.
fn Model.expect_tree(self, url: Str, parents: [Text]) -> List<Text> {
  expect column(open(url), "parents", "url") == parents
  var urls: List<Text> = [url]
  for inner in @expect_folder(url) {
    expect not @shots_in(inner).is_empty()
    urls.append(@expect_tree(inner, parents + [urls[0]]))
  }

  urls
}

fn Model.upload_any(edit self, edit rng: random.Rng) {
  date = ["2026-12-31", "2027-01-01", "2027-01-02"][rng.below(3)]
  time = ["00:00:00.000", "23:59:59.999"][rng.below(2)]
  lane = [0, 9, 10][rng.below(3)]
  container = ["", "MSCU", "TGHU7654321"][rng.below(3)]
  reply = upload("taken={date}T{time}Z&lane={lane}&container={container}", "{rng.below(1 << 60)}")
  expect reply.status() == 201
  @shots.push(Shot { id: reply.text_at("id"), date, time, lane, container })
}

// A clerk who goes through the whole tree in small pages, while other things happen.
type Clerk { to_open: List<Text> = ["/folders?size=2"], seen: List<Text> = [] }

fn Clerk.read_a_page(edit self) {
  page = open(@to_open.pop() else return)
  @seen.append(column(page, "pictures", "id"))
  if page.json_at("next") != "null" { @to_open.push(page.text_at("next")) }
  @to_open.append(column(page, "folders", "url").map(url => "{url}?size=2"))
}

table Preference | ways: List<Str>               | order: Str {
  usual          | ["date", "lane", "container"] | "dlc"
  by_lane        | ["lane"]                      | "ld"
  by_container   | ["container", "date"]         | "cd"
}

type SmallLimit = Int where 4 <= it <= 7
type FewDays = Int where 1 <= it <= 3

type Action =
  | uploads
  | next_day
  | next_week
  | set(SmallLimit, Preference, FewDays)
  | hold
  | release
  | corrections
  | power_failure

type Actions = List<Action> where it.size <= 6

fn Model.act(edit self, action: Action, edit rng: random.Rng) {
  match action {
    :uploads => for _ in 0..6 { @upload_any(edit rng) }
    :next_day | :next_week => {
      days = if action is :next_day { 1 } else { 7 }
      pass(day * days)
      for edit shot in @shots { shot.age_in_days += days }
      for edit kept in @holds { kept.days_left = kept.days_left.map(left => left - days) }
      @holds.retain(kept => (kept.days_left else 1) > 0)
    }
    :hold => {
      container = ["MSCU", "TGHU7654321"][rng.below(2)]
      from = ["2026-12-31", "2027-01-02"][rng.below(2)]
      reply = hold("C-1", container, from)
      is_known = @holds.any(it => it.container == container and it.from == from)
      expect reply.status() == if is_known { 200 } else { 201 }
      @holds.retain(it => it.url != hold_url(reply))
      @holds.push(Kept { url: hold_url(reply), container, from })
    }
    :release => if not @holds.is_empty() {
      edit kept = @holds[rng.below(@holds.size)]
      expect client("clerk").delete(kept.url).status() == 200
      kept.days_left = kept.days_left else 7
    }
    :corrections => for edit shot in @shots {
      if rng.below(3) != 0 { continue }
      number = ["", "MSCU", "TGHU7654321"][rng.below(3)]
      by = ["clerk", "admin"][rng.below(2)]
      renumbered = Shot { ..shot, corrections: [number] }
      may_move = by == "admin" and @holds.any(it => it.days_left is none and it.covers(renumbered))
      is_refused =
        number != shot.number() and @holds.any(kept => kept.covers(shot)) and not may_move
      expect correct(open("/pictures/{shot.id}"), number, by).status()
        == if is_refused { 409 } else { 200 }
      if not is_refused { shot.corrections.push(number) }
    }
    :set(limit, preference, keep_days) => {
      too_old = @shots.count(shot => @is_due(shot, keep_days))
      if too_old > 0 {
        expect_would_expire(configure(limit, preference.ways, keep_days), too_old)
      }

      expect configure(limit, preference.ways, keep_days, expire_now: too_old > 0).status() == 200
      self = Model { ..self, limit, order: preference.order, keep_days }
      wait(5s)
    }
    :power_failure => {
      power_loss()
      start([])
    }
  }

  @shots = @shots.filter(shot => not @is_due(shot, @keep_days))
}

test "folders, bookmarks and a long listing agree with a plain list" (seed: u64, actions: Actions) {
  set_time_limit(120s)
  with_server(() => {
    var rng = random.new(seed), model = Model {}, clerk = Clerk {}, bookmarks = List<Text>()
    _ = configure(model.limit, keep_days: model.keep_days)
    for action in [Action.uploads, :hold, :release, :uploads, :next_day, :hold, :uploads] {
      model.act(action, edit rng)
    }

    at_first = model.shots.map(shot => copy shot.id)

    for action in actions {
      for _ in 0..2 { clerk.read_a_page() }
      model.act(action, edit rng)
      model.expect_holds()

      root = "/folders/{model.order}~~"
      expect open("/folders").body == open(root).body
      current = model.expect_tree(root, [])
      bookmarks.push(current[rng.below(current.size)])
      for url in bookmarks {
        _ = model.expect_folder(url)
        expect open(url).json_at("is_current") == "{current.has(url)}"
      }
    }

    while not clerk.to_open.is_empty() { clerk.read_a_page() }
    expect Set.of(clerk.seen).size == clerk.seen.size
    expect model.shots.all(shot => clerk.seen.has(shot.id) or not at_first.has(shot.id))
  })
}

// These are at the ends of months, years and the calendar, and just past them.
const edge_dates: List<Text> = [
  "0000-01-01", "2027-01-09", "2027-01-10", "2027-01-31", "2027-02-01", "2027-02-02", "2027-02-28",
  "2027-12-31", "2028-01-01", "2028-02-28", "2028-02-29", "2028-03-01", "9999-12-30", "9999-12-31",
]

fn edge_shots() -> List<Shot> {
  var shots = List<Shot>()
  for date in edge_dates {
    for (lane, container) in [(3, "MSCU"), (3, "TGHU7654321"), (10, ""), (10, "MSCU")] {
      for time in ["00:00:00.000", "23:59:59.999"] {
        shots.push(Shot { id: "", date, time, lane, container })
      }
    }
  }

  shots
}

// Reads a whole label as a clerk would. If its far end names a day, a month or a year, this returns
// that, after the lane or container that comes before it, as the start of a key.
fn last_date_in(label: Str, first_key: Str, last_key: Str, order: Str) -> Text? {
  fields = last_key.split('_').list()[..order.find('d') else panic("every order has the date")]
  before_date = fields.map(field => "{field}_").join("")

  // What's the same at both ends is only said once, before the dash.
  is_one_day = first_key.starts_with(last_key[..before_date.size + 10])
  far_end = if is_one_day { label } else { label.cut_text("–").1 else label }
  date = try far_end.words()
    .first_where(word => edge_dates.any(date => { word.size >= 4 and date.starts_with(word) }))

  "{before_date}{date}"
}

// Checks which pictures would ever be in a folder's bookmark, and in those under it. `next_start`
// is where the next folder starts, and `outer_dates` are the last dates of its parents' labels.
fn Model.expect_dates(self, url: Str, next_start: Str, outer_dates: [Text]) {
  folder = open(url)
  expect folder.json_at("is_current") == "true"
  keys = @shots_in(url).map(shot => shot.key(@order))
  var dates = copy outer_dates
  if last_date_in(folder.text_at("label"), keys[0], keys[keys.size - 1], @order) is some(date) {
    dates.push(date)
  }

  // It reaches to the next folder, but not past any of those dates.
  start = start_of(url)
  uncut_url = "/folders/{@order}~{start}~{next_start}"
  future = Model { shots: edge_shots() }
  expect future.shots_in(url) == future.shots_in(uncut_url)
    .filter(shot => { dates.all(date => shot.key(@order)[..date.size] <= date) })

  // Stopping there changes no label.
  uncut = open(uncut_url)
  expect folder.text_at("label") == uncut.text_at("label")
  expect column(folder, "folders", "label") == column(uncut, "folders", "label")

  subfolders = column(folder, "folders", "url")
  for at, inner in subfolders {
    inner_next = if at + 1 < subfolders.size { start_of(subfolders[at + 1]) } else { next_start }
    @expect_dates(inner, inner_next, dates)
  }
}

fn start_of(url: Str) -> Str { url.split('~').get(1) else panic("it has 3 parts") }

test "in every order of ways, a bookmark reaches its label's last date and no further" (seed: u64) {
  set_time_limit(120s)
  with_server(() => {
    var rng = random.new(seed), ways: List<Text> = ["date", "lane", "container"]
    rng.shuffle(edit ways)
    ways.truncate(rng.below(4))
    ways.push_unique("date")
    var model = Model { order: ways.map(way => copy way[..1]).join("") }
    _ = configure(model.limit, ways.map(way => way[..]))

    // The fewer kinds of picture there are, the further down the labels go.
    var kinds = edge_shots()
    rng.shuffle(edit kinds)
    kinds.truncate(1 + rng.below(16))
    for number in 0..24 {
      shot = kinds[rng.below(kinds.size)]
      query = "taken={shot.date}T{shot.time}Z&lane={shot.lane}&container={shot.container}"
      model.shots.push(Shot { ..shot, id: upload(query, "truck {number}").text_at("id") })
    }

    root = "/folders/{model.order}~~"
    _ = model.expect_tree(root, [])
    model.expect_dates(root, "", [])
  })
}
