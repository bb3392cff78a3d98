// The routes for single pictures.
import json { Json }
import time
import server/attachments
import server/http { Request }
import server/rules
import server/verbs { Verbs }
import ./callers { Camera }
import ./picture { Container, Lane, Picture, Sighting, Taken }
import ./state { database }

const max_picture_bytes = 32 << 20

pub fn add_routes(edit router: http.Router<Text>) {
  router.with(http.Options { max_body: max_picture_bytes, stream_body: true }, group => {
    group.write_stream("POST /pictures", upload)
  })
}

pub data PictureView is Json {
  id: Text,
  taken: Moment,
  lane: Lane,
  container: Container,
  received: Moment,
  bytes: Int,
}

pub fn PictureView.of(id: Str, picture: Picture) -> PictureView {
  Sighting { taken, lane, container } = picture.sighting
  PictureView {
    id,
    taken,
    lane,
    container,
    received: picture.received,
    bytes: picture.file.blob.size,
  }
}

data Upload is http.Query { taken: Taken, lane: Lane, container: Container = "" }

fn upload(camera: Camera, edit out: http.Stream, request: Request, sent: Upload) {
  sighting = Sighting {
    taken: Moment.from_ms(sent.taken.ms()),
    lane: sent.lane,
    container: sent.container.upper_ascii(),
  }

  attachments.receive_only(
    [:jpeg, :png, :webp],
    request,
    rules.caller(camera.caller),
    database.upload_folder(),
    max_picture_bytes,
    edit out,
    database,
    // An upload waits while its owner's old files are being deleted. With a date as the owner,
    // today's uploads don't wait for the pictures that are expiring.
    (_, _) => time.date(sighting.taken).text(),
    (state, tx, file, file_type) => {
      picture = Picture { sighting, received: tx.now, media_type: file_type.media_type, file }
      status: u16 = if state.add(picture) { 201 } else { 200 }
      id = picture.id()
      stored = state.pictures.get(id) else panic("it was added, now or earlier")
      http.json_of(status, PictureView.of(id, stored))
    },
  )
}
