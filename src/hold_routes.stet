// The routes for holds.
import error
import json { Json }
import server/http { Request, Response }
import server/verbs { Verbs }
import ./callers { Reader }
import ./hold { ClaimNumber, Hold }
import ./lookup { Lookup }
import ./picture { Container }
import ./state { State, database }

pub fn add_routes(edit router: http.Router<Text>) {
  router.write("POST /holds", place)
  router.read("GET /holds/:id", show)
}

data HoldView {
  id: Text,
  claim_number: ClaimNumber,
  container: Container,
  from: Moment?,
  to: Moment?,
  picture_count: Int,
  lookup: Text,
}

HoldView is Json {
  claim_number as "claim"
  writes_null = true
}

fn HoldView.of(state: State, id: Str, hold: Hold) -> HoldView {
  Lookup { container, from, to } = hold.lookup
  HoldView {
    id,
    claim_number: hold.claim_number,
    container,
    from,
    to,
    picture_count: hold.lookup.count(state.pictures),
    lookup: hold.lookup.url(),
  }
}

data NewHold { claim_number: ClaimNumber, container: Text, from: Text?, to: Text? }
NewHold is Json { claim_number as "claim" }

fn place(clerk: Reader, request: Request, new: NewHold) -> Response {
  hold = Hold {
    claim_number: new.claim_number.upper_ascii(),
    lookup: Lookup.parse(new.container, new.from, new.to),
  }

  database.write(request, clerk.caller, (state, tx) => {
    tx.allow_when_full()
    new_id = tx.new_id()
    id = state.place_hold(hold, new_id)
    http.json_of(if id == new_id { 201 } else { 200 }, HoldView.of(state, id, hold))
  })
}

fn show(_: Reader, request: Request, id: Str) -> HoldView {
  database.read(request, state => HoldView.of(state, id, error.found(state.holds.by_id.get(id))))
}
