// Placing, listing and releasing holds, and when their pictures expire.
import tasks
import server/scenarios { Reply, anonymous, becomes_true, day, power_loss, start, wait }
import ../main { with_server }
import ./letters {
  hold_the_seventh, letters_at, letters_by_page, letters_of, letters_on, with_eight,
}
import ./steps {
  at_the_gate, browse, client, column, configure, expect_would_expire, go_to, hold, hold_url,
  is_noon_on, listed, noon, open, pass, picture_url, release, time_at, upload,
}

with scenarios

test "a hold is shown as it was understood, and one that means the same is that hold" {
  with_eight(() => {
    held = hold("c-1", from: "2027-01-07", to: "2027-01-07")
    expect held.status() == 201 and held.text_at("claim") == "C-1"
    expect held.text_at("container") == "MSCU1234565"
    expect held.text_at("from") == "2027-01-07T00:00:00.000Z"
    expect held.text_at("to") == "2027-01-07T23:59:59.999Z"
    expect held.int_at("picture_count") == 3 and letters_by_page(held.text_at("lookup")) == ["bcd"]
    expect open(hold_url(held)).body == held.body and open("/holds/unknown").status() == 404
    expect held.json_at("ends") == "null"

    again = hold("C-1", "mscu1234565", from: "2027-01-07T00:00:00Z", to: "2027-01-07")
    expect again.status() == 200 and again.body == held.body
    for other in [
      hold("C-2", from: "2027-01-07", to: "2027-01-07"),
      hold("C-1", "MSCU123456", from: "2027-01-07", to: "2027-01-07"),
      hold("C-1", from: "2027-01-07T00:00:00.001Z", to: "2027-01-07"),
      hold("C-1", from: "2027-01-07"),
    ] {
      expect other.status() == 201
    }

    unbounded = client("admin").post("/holds", `{"claim":"C-1","container":"TGHU","from":null}`)
    expect unbounded.json_at("from") == "null" and unbounded.json_at("to") == "null"
    expect unbounded.status() == 201 and unbounded.int_at("picture_count") == 0
  })
}

test "a hold with no bounds isn't the one with the widest, and a blank claim lists every hold" {
  with_server(() => {
    _ = upload(at_the_gate)
    (unbounded, widest) = (hold("C-1"), hold("C-1", from: "0000-01-01", to: "9999-12-31"))
    expect [unbounded, widest].all(it => it.status() == 201 and it.int_at("picture_count") == 1)
    expect unbounded.text_at("id") != widest.text_at("id")

    nulls = `{"claim":"C-1","container":"MSCU1234565","from":null,"to":null}`
    again = client("clerk").post("/holds", nulls)
    expect again.status() == 200 and again.text_at("id") == unbounded.text_at("id")

    _ = hold("C-2")
    expect open("/holds?claim=").body == open("/holds").body
    expect column(open("/holds"), "holds", "claim") == ["C-1", "C-1", "C-2"]
  })
}

test "a bad hold is refused" {
  with_server(() => {
    for refused in [
      hold(""),
      hold("C 1"),
      hold("C".repeat(41)),
      hold("C-1", "---"),
      hold("C-1", from: ""),
      hold("C-1", to: "2027-02-30"),
      hold("C-1", from: "2027-01-08", to: "2027-01-07"),
      client("clerk").post("/holds", `{"claim":"C-1"}`),
      client("clerk").post("/holds", `{"container":"MSCU"}`),
    ] {
      expect refused.status() == 400
    }

    expect hold("C".repeat(40)).status() == 201
  })
}

test "only staff and administrators may use holds" {
  with_server(() => {
    url = hold_url(hold("C-1"))
    for (caller, status) in [
      (anonymous(), 401),
      (client("gate"), 403),
      (client("clerk"), 200),
      (client("admin"), 200),
    ] {
      expect caller.post("/holds", `{"claim":"C-1","container":"MSCU1234565"}`).status() == status
      expect caller.get(url).status() == status and caller.delete(url).status() == status
      expect caller.get("/holds").status() == status
    }
  })
}

test "two copies of a hold that arrive together are one hold" {
  with_server(() => {
    replies = simulate(only: [], () => tasks.map_index(2, _ => hold("C-1")))
    expect replies.map(reply => reply.status()).sorted() == [200, 201]
    expect replies[0].body == replies[1].body
  })
}

test "holds are listed by claim and then id, in pages, or for one claim alone" {
  with_eight(() => {
    placed = [hold("C-2"), hold("C-1", "TGHU7654321"), hold("C-1", "MSCU1234566")]
    expect placed.all(it => it.status() == 201)
    expect placed.map(it => it.int_at("picture_count")) == [5, 0, 1]
    ids = placed.map(it => it.text_at("id"))
    first = open("/holds?size=2")
    expect column(first, "holds", "id") == ids[1..].sorted()
    second = open(first.text_at("next"))
    expect second.json_at("holds") == "[{placed[0].body}]" and second.json_at("next") == "null"

    // A page keeps to the limit, and a claim isn't taken for a longer one that starts with it.
    longer = ["A", "B"].map(container => hold("C-10", container).text_at("id"))
    expect open("/holds?size=5").int_at("holds.size") == 4
    expect listed("/holds", "holds") == ids[1..].sorted() + longer.sorted() + ids[..1]
    for query in ["claim=c-1", "claim=c-1&size=1"] {
      expect listed("/holds?{query}", "holds") == ids[1..].sorted()
    }

    expect open("/holds?claim=C-3").body == `{"holds":[],"next":null}`
    for query in ["claim=C_1", "size=0", "cursor=nonsense", "claim=C-2&cursor=C-1~{ids[1]}"] {
      expect open("/holds?{query}").status() == 400
    }
  })
}

// On the 10th, uploads i, which is one more picture of the 7th.
fn upload_a_latecomer() {
  go_to(noon("2027-01-10"))
  _ = upload("taken=2027-01-07T12:00:00Z&lane=1&container=MSCU1234565", "i")
}

test "a hold keeps its pictures in their folders, and those that come later, across a restart" {
  with_eight(() => {
    held = hold_the_seventh()
    upload_a_latecomer()
    expect open(hold_url(held)).int_at("picture_count") == 4
    power_loss()
    start([])
    expect letters_at(noon("2027-05-01")) == "idcb"
    expect letters_by_page(held.text_at("lookup")) == ["bcid"]
  })
}

test "a hold saves pictures that were due, and hadn't gone" {
  with_eight(() => {
    go_to(noon("2027-05-01"))
    expect hold("C-1").int_at("picture_count") == 5
    expect letters_at(noon("2027-05-02")) == "adcbe"
  })
}

test "a hold that races with expiry keeps as many pictures as it counted" {
  with_eight(() => {
    go_to(noon("2027-05-01"))
    held = simulate(only: [], () => {
      wait(each(0ms, 990ms, 1s, 2s))
      hold("C-1")
    })

    expect letters_at(noon("2027-05-02")).size == held.int_at("picture_count")
  })
}

test "a lower time is only refused for pictures that aren't covered, and takes only those" {
  with_eight(() => {
    go_to(noon("2027-02-08"))
    _ = hold("C-1")
    expect_would_expire(configure(4, keep_days: 9), pictures: 3)
    expect configure(4, keep_days: 9, expire_now: true).status() == 200
    expect letters_at(noon("2027-02-08") + 1m) == "adcbe"
    expect configure(4, keep_days: 1).status() == 200
    expect letters_at(noon("2027-02-09")) == "adcbe"
  })
}

test "a picture that several holds cover is left out of the refusal's count once" {
  with_eight(() => {
    _ = hold("C-1", to: "2027-01-07T10:00:00Z")
    _ = hold("C-2", from: "2027-01-07T00:00:00Z", to: "2027-01-07T00:00:00Z")
    _ = hold("C-3", from: "2027-01-07T10:00:00Z", to: "2027-01-07")
    _ = hold("C-3", "MSCU123456")
    go_to(noon("2027-02-08"))
    _ = upload("taken=2027-01-07T12:00:00Z&lane=1&container=MSCU1234565", "covered, and not old")
    expect_would_expire(configure(4, keep_days: 9), pictures: 3)
  })
}

// On 1 May, holds d for a second claim and releases the first. Returns the release's answer.
fn release_the_seventh() -> Reply {
  first = hold_the_seventh()
  upload_a_latecomer()
  expect letters_at(noon("2027-04-30")) == "idcb"
  go_to(noon("2027-05-01"))
  expect hold("C-2", from: "2027-01-07T23:00:00Z").int_at("picture_count") == 1
  release(first)
}

test "a released hold covers its pictures for seven days, and then those that no other covers go" {
  with_eight(() => {
    released = release_the_seventh()
    expect released.status() == 200 and is_noon_on(released, "ends", "2027-05-08")
    go_to(noon("2027-05-03"))
    again = release(released)
    expect again.status() == 200 and again.body == released.body
    power_loss()
    start([])

    ends = time_at(released, "ends")
    expect letters_at(ends - 10s) == "idcb" and open(hold_url(released)).body == released.body
    go_to(ends)
    expect open(hold_url(released)).status() == 404 and release(released).status() == 404
    expect column(open("/holds?size=1"), "holds", "claim") == ["C-2"]
    expect letters_at(ends) == "d"
  })
}

test "a hold that's posted again before it ends is no longer released" {
  with_eight(() => {
    released = release_the_seventh()
    go_to(noon("2027-05-07"))
    again = hold("C-1", from: "2027-01-07", to: "2027-01-07")
    expect again.status() == 200 and again.json_at("ends") == "null"
    expect hold_url(again) == hold_url(released) and letters_at(noon("2027-06-01")) == "idcb"
    go_to(noon("2027-06-02"))
    expect is_noon_on(release(again), "ends", "2027-06-09")
  })
}

test "a hold that's posted again once it has ended is a new one, and saves what hadn't gone" {
  with_eight(() => {
    released = release_the_seventh()
    go_to(time_at(released, "ends"))
    again = hold("C-1", from: "2027-01-07", to: "2027-01-07")
    expect again.status() == 201 and hold_url(again) != hold_url(released)
    expect letters_at(noon("2027-06-01")) == "idcb" and open(hold_url(released)).status() == 404
  })
}

test "a hold that ends early leaves its pictures their own time" {
  with_eight(() => {
    go_to(noon("2027-01-10"))
    released = release(hold("C-1"))
    go_to(time_at(released, "ends"))
    expect is_noon_on(released, "ends", "2027-01-17") and open(hold_url(released)).status() == 404
    expect letters_at(noon("2027-04-08")).size == 8 and letters_at(noon("2027-04-10")) == ""
  })
}

test "an overdue picture whose hold ends after keep_days was raised goes at the new time" {
  with_eight(() => {
    released = release_the_seventh()
    _ = configure(4, keep_days: 365)
    expect letters_at(noon("2027-05-09")) == "idcb" and open(hold_url(released)).status() == 404
    expect letters_at(noon("2028-01-09") - 1m) == "idcb"
    expect letters_at(noon("2028-01-09")) == "id" and letters_at(noon("2028-01-10")) == "d"
  })
}

test "a released hold keeps its pictures out of the refusal's count until it ends" {
  with_eight(() => {
    ends = time_at(release(hold("C-1")), "ends")
    go_to(ends - 1s)
    expect_would_expire(configure(4, keep_days: 1), pictures: 3)
    go_to(ends)
    expect_would_expire(configure(4, keep_days: 1), pictures: 8)
  })
}

test "whatever fails as a hold ends, just the pictures that it alone covered go" {
  with_eight(() => {
    go_to(time_at(release_the_seventh(), "ends") - 1m)
    simulate(() => pass(1m))
    expect becomes_true(5m, () => letters_on(open("/folders")) == "d")
  })
}

// Returns a picture's details, which have to be the same wherever they're shown.
fn details_of(letter: Str) -> Reply {
  id = browse("/folders").first_where(it => letters_of([it]) == letter) else panic("it's there")
  details = open("/pictures/{id}")
  query = "container={details.text_at("container")}&from={details.text_at("taken")}"
  expect open("/pictures?{query}").json_at("pictures.0") == details.body
  expect upload("{query.replace("from", "taken")}&lane={details.int_at("lane")}", letter).body
    == details.body
  expect open(
    "/folders/dlc~{details.text_at("taken")[..10]}_000{details.int_at("lane")}~/pictures"
  ).body.contains(details.body)
  details
}

test "a picture says when it expires, or that an unreleased hold covers it" {
  with_eight(() => {
    _ = hold_the_seventh()
    expect details_of("b").json_at("expires") == "null"
    for letter in ["a", "e", "f"] {
      expect is_noon_on(details_of(letter), "expires", "2027-04-09")
    }

    late = upload("taken=2027-01-07T12:00:00Z&lane=1&container=MSCU1234565", "i")
    expect late.status() == 201 and late.json_at("expires") == "null"
    _ = configure(4, keep_days: 91)
    expect is_noon_on(details_of("a"), "expires", "2027-04-10")
  })
}

test "a picture expires at the latest of its own time and the ends of its holds" {
  with_eight(() => {
    go_to(noon("2027-01-10"))
    _ = release(hold("C-0"))
    expect is_noon_on(details_of("a"), "expires", "2027-04-09")

    first = release_the_seventh()
    expect details_of("b").text_at("expires") == first.text_at("ends")
    expect details_of("d").json_at("expires") == "null"

    go_to(noon("2027-05-02"))
    second = release(hold("C-2", from: "2027-01-07T23:00:00Z"))
    expect details_of("b").text_at("expires") == first.text_at("ends")
    expect details_of("d").text_at("expires") == second.text_at("ends")
  })
}

test "pictures on one page each expire by their own holds, as their details say" {
  with_server(() => {
    go_to(noon("2027-01-09"))
    sent = [6, 7, 8].map(date => {
      upload("taken=2027-01-0{date}T10:00:00Z&lane=1&container=MSCU1234565")
    })

    released = release(hold("C-1", to: "2027-01-07"))
    _ = hold("C-2", to: "2027-01-06")
    expect configure(100, keep_days: 1).status() == 200

    details = sent.map(it => open(picture_url(it)))
    expect details[0].json_at("expires") == "null"
    expect details[1].text_at("expires") == released.text_at("ends")
    expect is_noon_on(released, "ends", "2027-01-16")
    expect time_at(details[2], "expires") == time_at(sent[2], "received") + day
    for url in ["/folders", "/pictures?container=MSCU1234565"] {
      expect open(url).json_at("pictures") == "[{details.map(it => copy it.body).join(",")}]"
    }
  })
}
