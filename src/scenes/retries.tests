// Sending an upload again, which finds the same picture and mends its file.
import runtime
import tasks
import server/scenarios {
  becomes_true, day, main_host, power_loss, read_file_bytes, remove_file, set_disk_fault, start,
  wait, write_file,
}
import ../main { with_server }
import ./steps {
  at_the_gate, browse, client, configure, correct, hold, jpeg, open, pass, picture_url, upload,
  upload_lanes,
}

with scenarios

test "an upload that's sent again is the same picture, even after a power failure" {
  with_server(() => {
    id = upload(at_the_gate).text_at("id")
    power_loss()
    start([])
    again = upload(at_the_gate)
    expect again.status() == 200 and again.text_at("id") == id
    expect upload(at_the_gate, "its other side").text_at("id") != id
  })
}

test "uploads that differ in any one detail are all stored" {
  with_server(() => {
    ids = [
      at_the_gate,
      at_the_gate.replace("2027-03-01", "2027-03-02"),
      at_the_gate.replace("08:30:00", "09:30:00"),
      at_the_gate.replace("08:30:00", "08:30:00.001"),
      at_the_gate.replace("lane=3", "lane=4"),
      at_the_gate.replace("MSCU", "MAEU"),
      at_the_gate.replace("1234565", "1234566"),
    ].map(query => {
      reply = upload(query)
      expect reply.status() == 201
      reply.text_at("id")
    })

    expect browse("/folders").sorted() == ids.sorted()
  })
}

test "an upload that's only spelled differently is the same picture, and keeps its expiry" {
  with_server(() => {
    first = upload(at_the_gate)
    pass(day * 89)
    again = upload("taken=2027-03-01T09:30:00.0009%2B01:00&lane=3&container=mscu1234565")
    expect again.status() == 200 and again.body == first.body
    pass(day)
    expect open(first.text_at("image")).status() == 404
  })
}

test "two copies of an upload that arrive together are stored once" {
  with_server(() => {
    statuses = simulate(only: [], () => tasks.map_index(2, _ => upload(at_the_gate).status()))
    expect statuses.sorted() == [200, 201]
  })
}

test "whatever fails during a division, a camera's retry leaves each picture in one folder" {
  with_server(() => {
    _ = configure(4)
    ids = upload_lanes(1, 4)
    query = "taken=2027-03-01T08:30:00Z&lane=5"
    first = simulate(() => upload(query))
    retry = upload(query)
    if first.end is :status(201) { expect retry.status() == 200 }

    power_loss()
    start([])
    expect open("/folders").int_at("folders.size") == 2
    expect browse("/folders") == ids + [retry.text_at("id")]
    expect open(retry.text_at("image")).bytes() == jpeg("a truck")
  })
}

test "an idempotency key doesn't stand in for what an upload has" {
  with_server(() => {
    camera = client("gate").with_header("idempotency-key", "the-first-truck")
    for (contents, status) in [("a", 201), ("a", 200), ("b", 201)] {
      sent = camera.call_with_bytes("POST", "/pictures?{at_the_gate}", jpeg(contents))
      expect sent.status() == status and open(sent.text_at("image")).bytes() == jpeg(contents)
    }
  })
}

test "a sound picture can be opened while its retry replaces the file" {
  with_server(() => {
    image = upload(at_the_gate).text_at("image")
    (again, _) = simulate(
      only: [],
      () => tasks.all(
        () => upload(at_the_gate),
        () => {
          for _ in 0..4 { expect open(image).bytes() == jpeg("a truck") }
        },
      ),
    )

    expect again.status() == 200
  })
}

// Returns the paths of the files on the server's disk that have these bytes at their start.
fn files_with(bytes: [u8]) -> List<Text> {
  main_host().edit_disk(disk => disk.files.keys().filter(path => {
    disk.files.get(path) is some(contents) and contents.starts_with(bytes)
  }))
}

type Harm = cut_short | overwritten | removed

fn damage(bytes: [u8], how: Harm, at: Size = 10) {
  [path] = files_with(bytes) else panic("a picture has one file")
  var contents = read_file_bytes(path) else panic("it was just found")
  match how {
    :cut_short => contents.truncate(at)
    :overwritten => for edit byte in contents[at..min(at + 20, contents.size)] { byte = ~byte }
    :removed => return remove_file(path)
  }

  write_file(path, contents)
}

test "sending a damaged picture again mends it, though it's corrected and held" {
  how = each(Harm.all)
  with_server(() => {
    (query, contents) = (at_the_gate.replace("1234565", "1284565"), "x".repeat(4983))
    sent = upload(query, contents)
    _ = correct(sent, "MSCU1234565")
    _ = hold("C-1")
    details = open(picture_url(sent))
    expect details.int_at("bytes") == 5000 and details.json_at("expires") == "null"
    damage(jpeg(contents), how)
    expect open(sent.text_at("image")).status() == 503

    pass(day)
    again = upload(query, contents)
    expect again.status() == 200 and again.body == details.body
    for _ in 0..2 {
      image = open(sent.text_at("image"))
      expect image.status() == 200 and image.bytes() == jpeg(contents)
      expect browse("/folders") == [sent.text_at("id")]
      power_loss()
      start([])
    }
  })
}

// A simulated shortage leaves no reserve. slow/room_for_holds.py has retries that do get it.
test "with no room at all, a damaged picture's retry gets 507 until there is some" {
  with_server(() => {
    sent = upload(at_the_gate)
    damage(jpeg("a truck"), :removed)
    runtime.simulate_memory_shortage(true)
    expect upload(at_the_gate).status() == 507
    runtime.simulate_memory_shortage(false)
    expect upload(at_the_gate).body == sent.body
    expect open(sent.text_at("image")).bytes() == jpeg("a truck")
  })
}

test "a retry mends a picture that's damaged while it's being sent" {
  with_server(() => {
    image = upload(at_the_gate).text_at("image")
    camera = client("gate").with_slow_body(10s)
    (slow, _) = tasks.all(
      () => camera.call_with_bytes("POST", "/pictures?{at_the_gate}", jpeg("a truck")),
      () => {
        wait(5s)
        damage(jpeg("a truck"), :cut_short)
      },
    )

    expect slow.status() == 200 and open(image).bytes() == jpeg("a truck")
  })
}

test "retries that arrive together each leave a picture that opens, and one file between them" {
  with_server(() => {
    image = upload(at_the_gate).text_at("image")
    damage(jpeg("a truck"), :overwritten, at: 18)
    _ = simulate(only: [], () => tasks.map_index(3, _ => {
      expect upload(at_the_gate).status() == 200 and open(image).bytes() == jpeg("a truck")
    }))

    expect becomes_true(1m, () => files_with(jpeg("a")).size == 1)
  })
}

test "whatever fails during a mend, it's kept if it was answered, and another try finishes it" {
  with_server(() => {
    sent = upload(at_the_gate)
    damage(jpeg("a truck"), :cut_short)
    reply = simulate(() => upload(at_the_gate))
    power_loss()
    start([])
    if reply.end is not :status(200) { expect upload(at_the_gate).body == sent.body }
    expect open(sent.text_at("image")).bytes() == jpeg("a truck")
  })
}

type Mishap = damaged(Harm, u16) | held | expired | power_failure | memory_short | disk_full
type Mishaps = List<Mishap> where it.size <= 4

// `others` are more pictures with the same time, lane, number and size.
test "whatever has happened, an upload that gets 200 or 201 can be opened" (
  mishaps: Mishaps,
  has_key: Bool,
  others: Bool,
) {
  set_time_limit(120s)
  with_server(() => {
    for number in 0..if others { 20 } else { 0 } { _ = upload(at_the_gate, "{number}".pad_end(99)) }
    bytes = jpeg("x".repeat(99))
    var image = upload(at_the_gate, "x".repeat(99)).text_at("image"), camera = client("gate")
    if has_key {
      camera = camera.with_header("idempotency-key", "the-first-truck")
    }

    for mishap in mishaps {
      match mishap {
        :damaged(how, at) => if files_with(bytes).size == 1 { damage(bytes, how, at % bytes.size) }
        :held => _ = hold("C-1")
        :expired => {
          pass(day * 90 - 1h)
          _ = camera.call_with_bytes("POST", "/pictures?{at_the_gate}", bytes)
          pass(1h)
        }
        :power_failure => {
          power_loss()
          start([])
        }
        :memory_short => runtime.simulate_memory_shortage(true)
        :disk_full => set_disk_fault(:full, optional: true)
      }

      status = camera.call_with_bytes("POST", "/pictures?{at_the_gate}", bytes).status()
      runtime.simulate_memory_shortage(false)
      set_disk_fault(:ok)
      if status is 200 | 201 {
        expect open(image).bytes() == bytes
      } else {
        expect status == 507 and mishap is :memory_short | :disk_full
      }
    }
  })
}
