// The routes for single pictures, and for looking up a container's.
import error
import json { Json }
import time
import server/attachments
import server/http { Request, Response }
import server/rules
import server/saved_state { Tx }
import server/verbs { Verbs }
import ./callers { Camera, Clerk, clerk_role }
import ./hold { OwnExpiry }
import ./lookup { Lookup, parse_container }
import ./paging { PageSize, page_size, size_query }
import ./picture { Container, KeepDays, Lane, Picture, Sighting, Taken }
import ./place { Place }
import ./state { State, database }

const max_picture_bytes = 32 << 20

pub fn add_routes(edit router: http.Router<Text>) {
  router.with(http.Options { max_body: max_picture_bytes, stream_body: true }, group => {
    group.write_stream("POST /pictures", upload)
  })

  router.read("GET /pictures", look_up)
  router.read("GET /pictures/:id", show)
  router.stream("GET /pictures/:id/image", send_image)
  router.write("PUT /pictures/:id/container", correct)
}

pub data PictureView {
  id: Text,
  taken: Moment,
  lane: Lane,
  container: Container,
  read_as: Container,
  received: Moment,
  expires: Moment?,
  bytes: Int,
  image: Text,
}

pub PictureView is Json { writes_null = true }

fn PictureView.of(state: State, id: Str, now: Moment) -> PictureView {
  PictureView.of_all(state, [id], now).pop() else panic("each id has a view")
}

pub fn PictureView.of_all(state: State, ids: [Text], now: Moment) -> List<PictureView> {
  claim result.size == ids.size and every at, id in ids { result[at].id == id }

  var views = ids.map(id => {
    picture = state.pictures.get(id) else panic("the caller has found it")
    PictureView.without_holds(id, picture, state.keep_days)
  })

  own = views.map(it => OwnExpiry { time: it.expires, container: it.container, taken: it.taken })
  expiries = state.holds.expiries(own, now)
  for at, edit view in views { view.expires = expiries[at] }
  views
}

fn PictureView.without_holds(id: Str, picture: Picture, keep_days: KeepDays) -> PictureView {
  Sighting { taken, lane, container: read_as } = picture.sighting
  PictureView {
    id,
    taken,
    lane,
    container: picture.container(),
    read_as,
    received: picture.received,
    expires: picture.expiry(keep_days),
    bytes: picture.file.blob.size,
    image: "/pictures/{id}/image",
  }
}

data Upload is http.Query { taken: Taken, lane: Lane, container: Text = "" }

fn upload(camera: Camera, edit out: http.Stream, request: Request, sent: Upload) {
  claim before State.mend(_, _, _) { Tx.allow_when_full called }

  sighting = Sighting {
    taken: Moment.from_ms(sent.taken.ms()),
    lane: sent.lane,
    container: parse_container(sent.container) else "",  // The truck has gone, so never refuse it.
  }

  attachments.receive_only(
    [:jpeg, :png, :webp],
    request,
    // A key's stored answer would be given for a picture that's damaged, or has expired.
    rules.caller(camera.caller).ignore_idempotency_key(),
    database.upload_folder(),
    max_picture_bytes,
    edit out,
    database,
    // An upload waits while its owner's old files are being deleted. With a date as the owner,
    // today's uploads don't wait for the pictures that are expiring.
    (_, _) => time.date(sighting.taken).text(),
    (state, tx, file, file_type) => {
      picture = Picture { sighting, received: tx.now, media_type: file_type.media_type, file }
      id = picture.id()
      is_new = state.add(picture)
      if not is_new {
        // The stored file may be damaged, and there's no way to tell, so the new one replaces it.
        tx.allow_when_full()
        state.mend(id, file)
      }

      http.json_of(if is_new { 201 } else { 200 }, PictureView.of(state, id, tx.now))
    },
  )
}

fn show(_: Clerk, request: Request, id: Str) -> PictureView {
  now = Clock.now()
  database.read(request, state => {
    if not state.pictures.has(id) { fail error.not_found() }
    PictureView.of(state, id, now)
  })
}

fn send_image(_: Clerk, edit out: http.Stream, request: Request, id: Str) {
  loop {
    Picture { file, media_type, .. } =
      error.found(database.read(request, state => state.pictures.get(id)))
    attachments.show(request, database.upload_folder(), file, media_type, edit out) catch e {
      // A camera's retry may have replaced the file before it was opened.
      if out.status() == 0 and database.state().pictures.get(id)?.file != file { continue }
      fail e
    }

    return
  }
}

data Correction is Json { container: Text }

fn correct(clerk: Clerk, request: Request, id: Str, sent: Correction) -> Response {
  container = error.check_field(
    "container",
    if sent.container.is_empty() { Container.of("") } else { parse_container(sent.container) },
    "must be empty, or have 1 to 11 letters and digits",
  )

  database.write(request, clerk.caller, (state, tx) => {
    // The router has checked this, but only the change's own test can be used in a proof.
    if tx.role < clerk_role { fail error.forbidden() }
    if not state.pictures.has(id) { fail error.not_found() }
    if not state.correct(id, container, tx.now, tx.role) {
      fail error.conflict(
        "a hold covers that picture, and only an administrator can move it, to an unreleased hold",
        code: "held",
      )
    }

    http.json_of(200, PictureView.of(state, id, tx.now))
  })
}

data LookupQuery is http.Query {
  container: Text,
  from: Text?,
  to: Text?,
  size: PageSize?,
  cursor: Text?,
}

data LookupView { picture_count: Int, pictures: List<PictureView>, next: Text? }
LookupView is Json { writes_null = true }

fn look_up(_: Clerk, request: Request, wanted: LookupQuery) -> LookupView {
  lookup = Lookup.parse(wanted.container, wanted.from, wanted.to)
  cursor = if wanted.cursor is some(text) {
    error.check_field("cursor", lookup.parse_cursor(text), "isn't a place in this lookup")
  } else {
    lookup.start()
  }

  now = Clock.now()
  database.read(request, state => LookupView.of(state, lookup, cursor, wanted.size, now))
}

fn LookupView.of(
  state: State,
  lookup: Lookup,
  cursor: Place,
  size: PageSize?,
  now: Moment,
) -> LookupView {
  claim result.pictures.size <= min(state.layout.limit, size else state.layout.limit)
  claim every shown in result.pictures {
    state.pictures.row(shown.id) is some(picture) and lookup.matches(picture)
  }

  most = page_size(size, state.layout.limit)
  found = lookup.find(state.pictures, cursor, most + 1)
  next: Text? = if found.size > most {
    (id, last) = found[most - 1]
    "{lookup.page_url(Place { time: last.sighting.taken, id })}{size_query(size)}"
  } else {
    none
  }

  LookupView {
    picture_count: lookup.count(state.pictures),
    pictures: PictureView.of_all(state, found.first_items(most).map(((id, _)) => copy id), now),
    next,
  }
}
