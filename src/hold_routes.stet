// The routes for holds.
import error
import json { Json }
import server/http { Request, Response }
import server/verbs { Verbs }
import ./callers { Reader }
import ./hold { ClaimNumber, Hold }
import ./lookup { Lookup }
import ./picture { Container }
import ./state { State, database }

pub fn add_routes(edit router: http.Router<Text>) {
  router.write("POST /holds", place)
  router.read("GET /holds/:id", show)
  router.write("DELETE /holds/:id", release)
}

data HoldView {
  id: Text,
  claim_number: ClaimNumber,
  container: Container,
  from: Moment?,
  to: Moment?,
  picture_count: Int,
  lookup: Text,
  ends: Moment?,
}

HoldView is Json {
  claim_number as "claim"
  writes_null = true
}

fn HoldView.of(state: State, id: Str, hold: Hold) -> HoldView {
  Lookup { container, from, to } = hold.lookup
  HoldView {
    id,
    claim_number: hold.claim_number,
    container,
    from,
    to,
    picture_count: hold.lookup.count(state.pictures),
    lookup: hold.lookup.url(),
    ends: hold.ends,
  }
}

data NewHold { claim_number: ClaimNumber, container: Text, from: Text?, to: Text? }
NewHold is Json { claim_number as "claim" }

fn place(clerk: Reader, request: Request, new: NewHold) -> Response {
  lookup = Lookup.parse(new.container, new.from, new.to)
  database.write(request, clerk.caller, (state, tx) => {
    tx.allow_when_full()
    new_id = tx.new_id()
    id = state.place_hold(new.claim_number.upper_ascii(), lookup, new_id, tx.now)
    http.json_of(if id == new_id { 201 } else { 200 }, view(state, id, tx.now))
  })
}

fn show(_: Reader, request: Request, id: Str) -> HoldView {
  now = Clock.now()
  database.read(request, state => view(state, id, now))
}

fn release(clerk: Reader, request: Request, id: Str) -> Response {
  database.write(request, clerk.caller, (state, tx) => {
    tx.allow_when_full()
    state.release_hold(id, tx.now)
    http.json_of(200, view(state, id, tx.now))
  })
}

fn view(state: State, id: Str, now: Moment) -> HoldView {
  HoldView.of(state, id, error.found(state.holds.get(id, now)))
}
