import ./samples { sighting }

fn picture(seen: Sighting, contents: Str = "a truck") -> Picture {
  file = attachments.fake_file(contents)
  Picture { sighting: seen, received: Moment.epoch(), media_type: "image/jpeg", file }
}

// If ids changed, a camera's retry across an upgrade would store its picture twice.
test "an id is the same in every release" {
  expect picture(sighting("2027-03-01T08:30:00Z", 3, "MSCU1234565")).id() == "d8cee79fb8555925ae08"
}

test "a lane and a container number don't run together" {
  taken = "2027-03-01T08:30:00Z"
  expect picture(sighting(taken, 1, "23")).id() != picture(sighting(taken, 12, "3")).id()
}

test "a change to any one detail changes the id" (seen: Sighting, other: Sighting) {
  original = picture(seen)
  for (changed, is_same) in [
    (picture(Sighting { ..seen, taken: other.taken }), seen.taken.ms() == other.taken.ms()),
    (picture(Sighting { ..seen, lane: other.lane }), seen.lane == other.lane),
    (picture(Sighting { ..seen, container: other.container }), seen.container == other.container),
    (picture(seen, "its other side"), false),
  ] {
    expect (changed.id() == original.id()) == is_same
  }
}
