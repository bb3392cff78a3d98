// A scene runs the real server on a simulated network, disk and clock. These are about how it
// starts, and scenes/ has the rest, by topic.
import server/scenarios {
  anonymous, kill, main_host, remove_file, run_command, send_sigterm, start,
}
import ./scenes/steps { at_the_gate, browse, upload }

with scenarios

pub fn token(name: Str) -> Text { "{name}-0123456789abcdef" }

pub fn with_server(scene: fn()) {
  tokens = [
    "CAMERA_TOKENS=gate:{token("gate")}",
    "STAFF_TOKENS=clerk:{token("clerk")}",
    "ADMIN_TOKENS=admin:{token("admin")}",
  ]

  scenarios.run(main, settings: tokens, scene)
}

test "the server won't start if one token has two roles" {
  (first, second) = each(("CAMERA", "STAFF"), ("CAMERA", "ADMIN"), ("STAFF", "ADMIN"))
  with_server(() => {
    kill()
    refused = run_command("{first}_TOKENS=a:{token("same")} {second}_TOKENS=b:{token("same")}")
    expect refused.exit_code == 2 and refused.stderr.contains("share a token")
  })
}

test "with DATA_THERE=1, the server won't start without its state files" {
  with_server(() => {
    expect anonymous().get("/healthz").status() == 200
    expect anonymous().get("/folders").status() == 401
    id = upload(at_the_gate).text_at("id")
    start(["DATA_THERE=1"])
    expect browse("/folders") == [id]

    send_sigterm()
    for path in main_host().edit_disk(disk => disk.files.keys()) {
      if path.contains("data/state") { remove_file(path) }
    }

    refused = run_command("DATA_THERE=1")
    expect refused.exit_code == 2 and refused.stderr.contains("DATA_THERE")
    start(["DATA_THERE="])
    expect browse("/folders").is_empty()
  })
}

// A day's pictures have one owner, and the usual quota of 1 GiB or 100,000 files is too much to
// send here.
test "a busy day's pictures have no quota" {
  expect store_options.files.max_bytes_per_owner == system.no_limit
  expect store_options.files.max_files_per_owner == system.no_limit
}
