// Uploading a picture, and getting it back.
import server/scenarios { anonymous, power_loss, set_disk_fault, start }
import ../main { with_server }
import ./steps { at_the_gate, browse, client, column, jpeg, listed, open, upload, upload_lanes }

with scenarios

test "an upload is described in UTC and capitals, and needs no container" {
  with_server(() => {
    reply = upload("taken=2027-03-01T00:30:00.1239%2B01:00&lane=3&container=mscu1234565")
    expect reply.status() == 201
    expect reply.text_at("taken") == "2027-02-28T23:30:00.123Z"
    expect reply.text_at("container") == "MSCU1234565"
    expect reply.text_at("received").starts_with("2027-03-01T09:00:")
    expect upload("taken=2027-03-01T08:30:00Z&lane=0").text_at("container") == ""
  })
}

fn query_with_number(container: Str) -> Text {
  "taken=2027-03-01T08:30:00Z&lane=3&container={container.percent_encode()}"
}

test "an upload's number is read whatever its case, spaces and hyphens" {
  with_server(() => {
    first = upload(query_with_number("mscu 123456-5"))
    expect first.status() == 201
    expect first.text_at("container") == "MSCU1234565" and first.text_at("read_as") == "MSCU1234565"
    again = upload(query_with_number("MSCU1234565"))
    expect again.status() == 200 and again.body == first.body
    expect listed("/pictures?container=MSCU1234565", "pictures") == [first.text_at("id")]
    expect upload(query_with_number("MSCU-")).text_at("read_as") == "MSCU"
  })
}

test "an upload whose number can't be read is stored as unread" {
  with_server(() => {
    unread = upload("taken=2027-03-01T08:30:00Z&lane=3&container=MSCU12?4565")
    expect unread.status() == 201
    expect unread.text_at("container") == "" and unread.text_at("read_as") == ""
    for again in [
      upload(query_with_number("MSCU123456522G1")),
      upload(query_with_number("---")),
      upload(query_with_number("MSCÜ1234565")),
      upload(query_with_number("MSCU12345678")),
      upload(query_with_number("MSCU~1")),
      upload(query_with_number("MSCU_1")),
      upload("taken=2027-03-01T08:30:00Z&lane=3"),
    ] {
      expect again.status() == 200 and again.body == unread.body
    }

    other = upload(query_with_number("MSCU1234565"))
    expect other.status() == 201 and other.text_at("id") != unread.text_at("id")
    expect open("/pictures?container=MSCU12?4565").status() == 400
    expect upload("taken=2027-03-01T08:30:00Z&lane=10000&container=MSCU12?4565").status() == 400
  })
}

// Text that's drawn freely is seldom a number, so most of it comes from these.
table Piece | text: Str {
  owner     | "mscU"
  digits    | "123456"
  digit     | "5"
  space     | " "
  hyphen    | "-"
}

type Pieces = List<Piece> where it.size <= 6
type Noise = Text where it.size <= 40

test "whatever a camera read, its picture is stored, and goes by what a lookup makes of that" (
  pieces: Pieces,
  noise: Noise,
) {
  number = pieces.map(piece => piece.text).join("")
  with_server(() => {
    for lane, text in [copy number, copy noise, number + noise] {
      container = "container={text.percent_encode()}"
      sent = upload("taken=2027-03-01T08:30:00Z&lane={lane}&{container}")
      expect sent.status() == 201 and sent.text_at("read_as") == sent.text_at("container")

      lookup = open("/pictures?{container}")
      if lookup.status() == 400 {
        expect sent.text_at("read_as") == ""
      } else {
        expect column(lookup, "pictures", "id").has(sent.text_at("id"))
      }
    }
  })
}

test "a bad upload is refused" {
  with_server(() => {
    for query in [
      "lane=3",
      "taken=yesterday&lane=3",
      "taken=9999-12-31T23:59:59-01:00&lane=3",
      "taken=2027-03-01T08:30:00Z",
      "taken=2027-03-01T08:30:00Z&lane=-1",
      "taken=2027-03-01T08:30:00Z&lane=10000",
      "taken=2027-03-01T08:30:00Z&lane=3&container=MSCU%zz",
      "taken=2027-03-01T08:30:00Z&lane=3&container=MSC%DC",
      "taken=2027-03-01T08:30:00Z&lane=3&container=MSCU&container=TGHU",
    ] {
      expect upload(query).status() == 400
    }

    expect client("gate").post("/pictures?{at_the_gate}", "<html>", :text).status() == 415
  })
}

test "only a camera may upload" {
  with_server(() => {
    for (caller, status) in [(anonymous(), 401), (client("clerk"), 403), (client("admin"), 403)] {
      expect caller.call_with_bytes("POST", "/pictures?{at_the_gate}", jpeg("")).status() == status
    }
  })
}

test "a full disk refuses uploads, and pictures can still be seen" {
  with_server(() => {
    _ = upload_lanes(1, 2)
    set_disk_fault(:full)
    expect upload(at_the_gate).status() == 507
    expect browse("/folders").size == 2
    set_disk_fault(:ok)
    expect upload(at_the_gate).status() == 201
  })
}

test "staff get back the picture that was sent, even after a power failure" {
  with_server(() => {
    sent = upload(at_the_gate)
    power_loss()
    start([])
    expect client("clerk").get("/pictures/{sent.text_at("id")}").int_at("lane") == 3
    image = client("clerk").get(sent.text_at("image"))
    expect image.bytes() == jpeg("a truck") and image.header("content-type") == "image/jpeg"
    expect client("clerk").get("/pictures/unknown").status() == 404
    expect client("clerk").get("/pictures/unknown/image").status() == 404
  })
}

const png: List<u8> = [0x89, 'P', 'N', 'G', '\r', '\n', 0x1a, '\n', 0, 0, 0, 13, 'I', 'H', 'D', 'R']
const webp = concat(["RIFF....WEBPVP8 a truck"])

test "each kind of picture is served as what it is, whatever its camera called it" {
  with_server(() => {
    camera = client("gate").with_header("content-type", "image/gif")
    for (bytes, media_type) in [
      (jpeg("a truck"), "image/jpeg"),
      (png, "image/png"),
      (webp, "image/webp"),
    ] {
      sent = camera.call_with_bytes("POST", "/pictures?{at_the_gate}", bytes)
      expect sent.status() == 201 and sent.int_at("bytes") == bytes.size
      image = open(sent.text_at("image"))
      expect image.bytes() == bytes and image.header("content-type") == media_type
    }

    for other in ["GIF89a a truck", "%PDF-1.7 a truck", "RIFF....WAVEfmt a horn", "<svg></svg>"] {
      expect camera.call_with_bytes("POST", "/pictures?{at_the_gate}", other).status() == 415
    }

    expect browse("/folders").size == 3
  })
}

test "only staff and administrators may look" {
  with_server(() => {
    id = upload(at_the_gate).text_at("id")
    for path in [
      "/pictures/{id}",
      "/pictures/{id}/image",
      "/folders",
      "/folders/dlc~~",
      "/folders/dlc~~/pictures",
      "/pictures?container=MSCU1234565",
    ] {
      expect anonymous().get(path).status() == 401
      expect client("gate").get(path).status() == 403
      expect client("clerk").get(path).status() == 200
      expect client("admin").get(path).status() == 200
    }
  })
}
