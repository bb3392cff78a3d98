// These tests run the real server on a simulated network, disk and clock.
import tasks
import server/scenarios { Reply, TestClient, anonymous, as_user, power_loss, start }

with scenarios

fn token(name: Str) -> Text { "{name}-0123456789abcdef" }

fn with_server(scene: fn()) {
  tokens = [
    "CAMERA_TOKENS=gate:{token("gate")}",
    "STAFF_TOKENS=clerk:{token("clerk")}",
    "ADMIN_TOKENS=admin:{token("admin")}",
  ]

  scenarios.run(main, settings: tokens, scene)
}

fn client(name: Str) -> TestClient {
  as_user(name).with_header("authorization", "Bearer {token(name)}")
}

fn jpeg(contents: Str) -> List<u8> {
  start_of_image: List<u8> = [0xff, 0xd8, 0xff, 0xe0]
  concat([start_of_image, "a picture of {contents}"])
}

fn upload(query: Str, contents: Str = "a truck") -> Reply {
  client("gate").call_with_bytes("POST", "/pictures?{query}", jpeg(contents))
}

const at_the_gate = "taken=2027-03-01T08:30:00Z&lane=3&container=MSCU1234565"

test "an upload is described in UTC and capitals, and needs no container" {
  with_server(() => {
    reply = upload("taken=2027-03-01T00:30:00.1239%2B01:00&lane=3&container=mscu1234565")
    expect reply.status() == 201
    expect reply.text_at("taken") == "2027-02-28T23:30:00.123Z"
    expect reply.text_at("container") == "MSCU1234565"
    expect upload("taken=2027-03-01T08:30:00Z&lane=0").text_at("container") == ""
  })
}

test "an upload that's sent again is the same picture, even after a power failure" {
  with_server(() => {
    id = upload(at_the_gate).text_at("id")
    power_loss()
    start([])
    again = upload(at_the_gate)
    expect again.status() == 200 and again.text_at("id") == id
    expect upload(at_the_gate, "its other side").text_at("id") != id
  })
}

test "two copies of an upload that arrive together are stored once" {
  with_server(() => {
    statuses = simulate(only: [], () => tasks.map_index(2, _ => upload(at_the_gate).status()))
    expect statuses.sorted() == [200, 201]
  })
}

test "a bad upload is refused" {
  with_server(() => {
    for query in [
      "lane=3",
      "taken=yesterday&lane=3",
      "taken=9999-12-31T23:59:59-01:00&lane=3",
      "taken=2027-03-01T08:30:00Z",
      "taken=2027-03-01T08:30:00Z&lane=-1",
      "taken=2027-03-01T08:30:00Z&lane=10000",
      "taken=2027-03-01T08:30:00Z&lane=3&container=MSCU12345678",
      "taken=2027-03-01T08:30:00Z&lane=3&container=MSCU~1",
    ] {
      expect upload(query).status() == 400
    }

    expect client("gate").post("/pictures?{at_the_gate}", "<html>", :text).status() == 415
  })
}

test "only a camera may upload" {
  with_server(() => {
    for (caller, status) in [(anonymous(), 401), (client("clerk"), 403), (client("admin"), 403)] {
      expect caller.call_with_bytes("POST", "/pictures?{at_the_gate}", jpeg("")).status() == status
    }
  })
}

test "staff get back the picture that was sent, even after a power failure" {
  with_server(() => {
    sent = upload(at_the_gate)
    power_loss()
    start([])
    expect client("clerk").get("/pictures/{sent.text_at("id")}").int_at("lane") == 3
    image = client("clerk").get(sent.text_at("image"))
    expect image.bytes() == jpeg("a truck") and image.header("content-type") == "image/jpeg"
    expect client("clerk").get("/pictures/unknown").status() == 404
    expect client("clerk").get("/pictures/unknown/image").status() == 404
  })
}

test "only staff and administrators may look" {
  with_server(() => {
    id = upload(at_the_gate).text_at("id")
    for path in ["/pictures/{id}", "/pictures/{id}/image"] {
      expect anonymous().get(path).status() == 401
      expect client("gate").get(path).status() == 403
      expect client("clerk").get(path).status() == 200
      expect client("admin").get(path).status() == 200
    }
  })
}
