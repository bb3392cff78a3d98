// The routes for holds.
import error
import json { Json }
import server/http { Request, Response }
import server/saved_state { Tx }
import server/verbs { Verbs }
import ./callers { Clerk }
import ./hold { ClaimNumber, Hold }
import ./lookup { Lookup }
import ./paging { PageSize, page_size, size_query }
import ./picture { Container }
import ./state { State, database }

pub fn add_routes(edit router: http.Router<Text>) {
  router.write("POST /holds", place)
  router.read("GET /holds", list)
  router.read("GET /holds/:id", show)
  router.write("DELETE /holds/:id", release)
}

data HoldView {
  id: Text,
  claim_number: ClaimNumber,
  container: Container,
  from: Moment?,
  to: Moment?,
  picture_count: Int,
  lookup: Text,
  ends: Moment?,
}

HoldView is Json {
  claim_number as "claim"
  writes_null = true
}

fn HoldView.of(state: State, id: Str, hold: Hold) -> HoldView {
  Lookup { container, from, to } = hold.lookup
  HoldView {
    id,
    claim_number: hold.claim_number,
    container,
    from,
    to,
    picture_count: hold.lookup.count(state.pictures),
    lookup: hold.lookup.url(),
    ends: hold.ends,
  }
}

data NewHold { claim_number: ClaimNumber, container: Text, from: Text?, to: Text? }
NewHold is Json { claim_number as "claim" }

fn place(clerk: Clerk, request: Request, new: NewHold) -> Response {
  claim before State.place_hold(_, _, _, _, _) { Tx.allow_when_full called }

  lookup = Lookup.parse(new.container, new.from, new.to)
  database.write(request, clerk.caller, (state, tx) => {
    tx.allow_when_full()
    new_id = tx.new_id()
    id = state.place_hold(new.claim_number.upper_ascii(), lookup, new_id, tx.now)
    http.json_of(if id == new_id { 201 } else { 200 }, view(state, id, tx.now))
  })
}

fn show(_: Clerk, request: Request, id: Str) -> HoldView {
  now = Clock.now()
  database.read(request, state => view(state, id, now))
}

fn release(clerk: Clerk, request: Request, id: Str) -> Response {
  claim before State.release_hold(_, _, _) { Tx.allow_when_full called }

  database.write(request, clerk.caller, (state, tx) => {
    tx.allow_when_full()
    state.release_hold(id, tx.now)
    http.json_of(200, view(state, id, tx.now))
  })
}

fn view(state: State, id: Str, now: Moment) -> HoldView {
  HoldView.of(state, id, error.found(state.holds.get(id, now)))
}

data Filter { claim_number: ClaimNumber?, size: PageSize?, cursor: Text? }
Filter is http.Query { claim_number as "claim" }

data ListView { holds: List<HoldView>, next: Text? }
ListView is Json { writes_null = true }

fn list(_: Clerk, request: Request, wanted: Filter) -> ListView {
  claim_number = wanted.claim_number.map(it => it.upper_ascii())
  cursor: (Text, Text) = if wanted.cursor is some(text) {
    error.check_field("cursor", parse_cursor(text, claim_number), "isn't a place in this list")
  } else {
    ("", "")
  }

  now = Clock.now()
  database.read(request, state => {
    most = page_size(wanted.size, state.layout.limit)
    found = state.holds.list(claim_number, cursor, most + 1, now)
    next: Text? = if found.size > most {
      (id, last) = found[most - 1]
      claim_query = if claim_number is some(number) { "&claim={number}" } else { "" }
      "/holds?cursor={last.claim_number}~{id}{claim_query}{size_query(wanted.size)}"
    } else {
      none
    }

    ListView {
      holds: found.first_items(most).map(((id, hold)) => HoldView.of(state, id, hold)),
      next,
    }
  })
}

// A cursor is the claim and the id of the last hold on the page before.
fn parse_cursor(text: Str, claim_number: Text?) -> (Text, Text)? {
  [number, id] = text.split('~').list() else return none
  if number != (claim_number else number) { return none }
  (try ClaimNumber.of(number), copy id)
}
