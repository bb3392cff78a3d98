// Correcting a picture's number.
import tasks
import server/scenarios {
  Reply, anonymous, becomes_true, count_files_containing, kill, power_loss, set_disk_fault, start,
  wait,
}
import ../main { with_server }
import ./letters { hold_the_seventh, letters_at, letters_by_page, letters_for, letters_on }
import ./steps {
  browse, client, column, configure, correct, expect_would_expire, go_to, hold, hold_url,
  is_noon_on, noon, open, picture_url, release, upload,
}

with scenarios

// The pictures a to d, which the tests of corrections begin with. The camera misread b and c.
const four: List<Text> = [
  "taken=2027-01-07T10:00:00Z&lane=2&container=MSCU1234565",
  "taken=2027-01-07T10:00:01Z&lane=2",
  "taken=2027-01-07T10:00:02Z&lane=2&container=MSCU1284565",
  "taken=2027-01-08T15:00:00Z&lane=5&container=MSCU1234565",
]

// Runs a scene after they've been uploaded at noon on 2027-01-09, and gives it the answers.
fn with_four(scene: fn(Reply, Reply, Reply, Reply)) {
  with_server(() => {
    go_to(noon("2027-01-09"))
    sent = List.filled_by(four.size, at => upload(four[at], "abcd"[at..at + 1]))
    scene(sent[0], sent[1], sent[2], sent[3])
  })
}

test "a corrected picture goes by its new number, across a restart, and is otherwise the same" {
  with_four((a, b, c, _) => {
    go_to(noon("2027-01-10"))
    reply = correct(b, "mscu 123456-5")
    expect reply.status() == 200 and reply.text_at("read_as") == ""
    expect reply.body == b.body.replace(`"container":""`, `"container":"MSCU1234565"`)
    expect is_noon_on(reply, "expires", "2027-04-09")
    expect correct(c, "MSCU1234565").status() == 200
    power_loss()
    start([])

    found = open("/pictures?container=MSCU1234565")
    expect letters_on(found) == "abcd" and found.int_at("picture_count") == 4
    expect found.json_at("pictures.1") == reply.body and open(picture_url(b)).body == reply.body
    expect letters_for("MSCU1284565") == ""
    expect open(picture_url(c)).text_at("read_as") == "MSCU1284565"
    expect open(picture_url(a)).text_at("read_as") == "MSCU1234565"
    expect column(open("/folders"), "pictures", "container") == List.filled(4, "MSCU1234565")
  })
}

test "a picture that a hold doesn't reach can be corrected, made unread and put back" {
  with_four((_, _, _, d) => {
    _ = hold_the_seventh()
    for (container, found) in [("TGHU7654321", "a d"), ("", "a "), ("MSCU1234565", "ad ")] {
      reply = correct(d, container)
      expect reply.status() == 200 and reply.text_at("container") == container
      expect reply.text_at("read_as") == "MSCU1234565"
      expect "{letters_for("MSCU1234565")} {letters_for("TGHU7654321")}" == found
    }

    expect open(picture_url(d)).body == d.body
  })
}

test "an upload is recognized by what the camera sent, and doesn't undo a correction" {
  with_four((_, _, c, _) => {
    corrected = correct(c, "MSCU1234565")
    retry = upload(four[2], "c")
    expect retry.status() == 200 and retry.body == corrected.body
    expect picture_url(retry) == picture_url(c) and retry.text_at("container") == "MSCU1234565"
    expect browse("/folders").size == 4

    other = upload(four[2].replace("1284565", "1234565"), "c")
    expect other.status() == 201 and picture_url(other) != picture_url(c)
    expect browse("/folders").size == 5
  })
}

test "a corrected picture that has expired is stored afresh by its upload, as the camera read it" {
  with_four((a, _, _, _) => {
    expect correct(a, "TGHU7654321").status() == 200
    go_to(noon("2027-04-10"))
    expect becomes_true(5s, () => open(picture_url(a)).status() == 404)

    again = upload(four[0], "a")
    expect again.status() == 201 and again.text_at("id") == a.text_at("id")
    expect again.text_at("container") == "MSCU1234565"
    expect again.text_at("received").starts_with("2027-04-10")
    expect again.text_at("expires").starts_with("2027-07-09")
    expect letters_for("TGHU7654321") == ""
  })
}

test "a bad correction is refused, and only staff and administrators may make one" {
  with_four((_, b, _, _) => {
    url = "{picture_url(b)}/container"
    for body in [`{}`, `{"container":null}`, `{"container":7}`, ""] {
      expect client("clerk").put(url, body).status() == 400
    }

    for container in ["---", " ", "MSCU12345650", "MSCU_1", "MSCÜ"] {
      expect correct(b, container).status() == 400
    }

    good = `{"container":"MSCU1234565"}`
    expect client("clerk").put("/pictures/{"0".repeat(20)}/container", good).status() == 404
    expect client("gate").put(url, good).status() == 403
    expect anonymous().put(url, good).status() == 401
    expect open(picture_url(b)).body == b.body
    expect client("admin").put(url, good).status() == 200
  })
}

test "a bad number is refused before it matters that the picture is held or unknown" {
  with_four((a, _, _, _) => {
    _ = hold("C-1")
    for (url, refusal) in [(picture_url(a), 409), ("/pictures/{"0".repeat(20)}", 404)] {
      for by in ["clerk", "admin"] {
        expect client(by).put("{url}/container", `{"container":"MSCU_1"}`).status() == 400
      }

      good = `{"container":"TGHU7654321"}`
      expect client("clerk").put("{url}/container", good).status() == refusal
    }
  })
}

test "a listing by container has each picture once, though numbers are corrected across its place" {
  with_four((_, b, c, _) => {
    _ = configure(4, ["container"])
    first = open("/folders?size=2")
    expect letters_on(first) == "ba"
    expect correct(b, "ZZZZ").status() == 200 and correct(c, "AAAA").status() == 200
    expect letters_by_page(first.text_at("next")) == ["dc"]
  })
}

test "a lookup goes on from its place when pictures are corrected into it and out of it" {
  with_four((a, _, c, _) => {
    first = open("/pictures?container=MSCU1234565&size=1")
    expect correct(a, "").status() == 200 and correct(c, "MSCU1234565").status() == 200
    expect letters_by_page(first.text_at("next")) == ["c", "d"]
  })
}

fn expect_held(reply: Reply) {
  expect reply.status() == 409 and reply.text_at("error") == "held"
}

test "a hold that's already placed keeps a corrected picture, and staff can't move it out" {
  with_four((_, b, c, d) => {
    held = hold_the_seventh()
    expect held.int_at("picture_count") == 1
    corrected = correct(b, "MSCU1234565")
    expect corrected.json_at("expires") == "null"
    expect open(hold_url(held)).int_at("picture_count") == 2
    expect open("/folders").json_at("pictures.0") == corrected.body
    expect letters_at(noon("2027-05-01") - 1m) == "ba"
    expect open(picture_url(c)).status() == 404 and open(picture_url(d)).status() == 404

    go_to(noon("2027-05-01"))
    for other in ["TGHU7654321", ""] { expect_held(correct(b, other)) }

    same = correct(b, "mscu1234565")
    expect same.status() == 200 and same.body == corrected.body
    expect release(held).status() == 200
    expect letters_at(noon("2027-05-07")) == "ba" and correct(b, "TGHU7654321").status() == 409
    expect letters_at(noon("2027-05-08")) == ""
  })
}

test "a hold on the number that was misread neither keeps a corrected picture nor locks it" {
  with_four((_, b, c, _) => {
    _ = correct(c, "TGHU7654321")
    expect hold("C-1", "MSCU1284565").int_at("picture_count") == 0
    expect correct(c, "MAEU").status() == 200

    _ = hold("C-2", "TGHU7654321")
    _ = correct(b, "TGHU7654321")
    go_to(noon("2027-02-08"))
    expect_would_expire(configure(100, keep_days: 9), pictures: 3)
    expect letters_at(noon("2027-05-01")) == "b"
    expect becomes_true(1m, () => count_files_containing("a picture of c") == 0)
  })
}

test "an administrator puts a slip right by moving the picture to an unreleased hold" {
  with_server(() => {
    go_to(noon("2027-01-09"))
    _ = upload("taken=2027-01-07T10:00:00Z&lane=1&container=MSCU1234565", "a")
    b = upload("taken=2027-01-07T10:00:00Z&lane=2&container=TGHU7654321", "b")
    wrong = hold("C-1")
    expect correct(b, "MSCU1234565").status() == 200
    expect open(hold_url(wrong)).int_at("picture_count") == 2

    expect_held(correct(b, "TGHU7654321", by: "admin"))
    other_day = hold("C-2", "TGHU7654321", from: "2027-01-08", to: "2027-01-08")
    expect_held(correct(b, "TGHU7654321", by: "admin"))
    right = hold("C-3", "TGHU7654321")
    expect_held(correct(b, "TGHU7654321"))
    expect_held(correct(b, "", by: "admin"))
    moved = correct(b, "TGHU7654321", by: "admin")
    expect moved.status() == 200 and moved.json_at("expires") == "null"
    expect [wrong, other_day, right].map(it => open(hold_url(it)).int_at("picture_count"))
      == [1, 0, 1]

    kill()
    start([])
    go_to(noon("2027-05-01"))
    _ = release(wrong)
    expect letters_at(noon("2027-05-07")) == "ab" and letters_at(noon("2027-05-08")) == "b"

    go_to(noon("2027-05-10"))
    _ = release(right)
    _ = release(hold("C-4"))
    expect_held(correct(b, "MSCU1234565", by: "admin"))
    expect letters_at(noon("2027-05-16")) == "b" and letters_at(noon("2027-05-17")) == ""
  })
}

// A picture of 7 January may be outside a hold's bounds, or the hold may have been released.
type Cover = missing | other_day | released | unreleased

fn place_cover(cover: Cover, container: Str) {
  match cover {
    :missing => {}
    :other_day => _ = hold("C-1", container, from: "2027-01-08")
    :released => _ = release(hold("C-2", container))
    :unreleased => _ = hold("C-3", container)
  }
}

test "whatever the holds, a picture only leaves one as an administrator moves it to a safe one" {
  (old_cover, new_cover, by) = (each(Cover.all), each(Cover.all), each("clerk", "admin"))
  with_four((a, _, _, _) => {
    place_cover(old_cover, "MSCU1234565")
    place_cover(new_cover, "TGHU7654321")
    is_moved = old_cover is :missing | :other_day or (by == "admin" and new_cover is :unreleased)
    expect correct(a, "TGHU7654321", by).status() == if is_moved { 200 } else { 409 }

    last_cover = if is_moved { new_cover } else { old_cover }
    expect letters_at(noon("2027-05-01")).contains("a") == (last_cover is :unreleased)
  })
}

test "of a hold and two corrections that arrive together, none takes a picture out of the hold" {
  with_four((a, _, _, _) => {
    (held, moved, unread) = simulate(
      only: [],
      () => tasks.all(hold_the_seventh, () => correct(a, "TGHU7654321"), () => correct(a, "")),
    )

    is_held = held.int_at("picture_count") == 1
    expect [moved, unread].all(it => it.status() == if is_held { 409 } else { 200 })
    expect (letters_for("MSCU1234565") == "ad") == is_held
    expect letters_at(noon("2027-05-01")) == if is_held { "a" } else { "" }
  })
}

test "a move that races with its new hold's release never leaves the picture in neither hold" {
  with_four((a, _, _, _) => {
    _ = hold("C-1")
    new_hold = hold("C-2", "TGHU7654321")
    (moved, released) = simulate(
      only: [],
      () => tasks.all(() => correct(a, "TGHU7654321", by: "admin"), () => release(new_hold)),
    )

    was_in_time = released.int_at("picture_count") == 1
    expect moved.status() == if was_in_time { 200 } else { 409 }
    expect letters_for("MSCU1234565") == if was_in_time { "d" } else { "ad" }
  })
}

test "a correction that races with expiry saves the picture just if it's answered with 200" {
  with_four((_, b, _, _) => {
    _ = hold_the_seventh()
    go_to(noon("2027-05-01"))
    status = simulate(only: [], () => {
      wait(each(0ms, 990ms, 1s, 2s))
      correct(b, "MSCU1234565").status()
    })

    expect (status, letters_at(noon("2027-05-02"))) is (200, "ba") | (404, "a")
  })
}

test "whatever fails during a correction, it's kept if it was answered, and lookups agree with it" {
  with_four((_, _, c, _) => {
    reply = simulate(() => correct(c, "TGHU7654321"))
    power_loss()
    start([])
    container = open(picture_url(c)).text_at("container")
    if reply.end is :status(200) { expect container == "TGHU7654321" }
    expect letters_for(container) == "c"
    expect letters_for("TGHU7654321") + letters_for("MSCU1284565") == "c"
  })
}

test "a full disk refuses another number, but not the one that a picture has" {
  with_four((a, _, _, _) => {
    set_disk_fault(:full)
    expect correct(a, "MSCU1234565").status() == 200
    expect correct(a, "TGHU7654321").status() == 507
    expect correct(a, "MSCU1234565").body == a.body
  })
}
