// Finding a container's pictures, whatever folders they're in.
import error
import time
import server/store
import ./picture { Container, Picture, Taken, id_size }
import ./place { Place }
import ./state { Pictures }

// One container's pictures that were taken between two times, which are both included.
pub data Lookup { container: Container, from: Taken?, to: Taken? }

// Reads what a clerk wrote, or fails with a 400. Two spellings of a lookup give equal values.
pub fn Lookup.parse(container: Str, from: Text?, to: Text?) -> Lookup {
  lookup = Lookup {
    container: error.check_field(
      "container",
      parse_container(container),
      "must have 1 to 11 letters and digits",
    ),
    from: parse_bound("from", from, time_of_day: 0ms),
    to: parse_bound("to", to, time_of_day: 24h - 1ms),
  }

  if lookup.earliest() > lookup.latest() { fail error.bad_request("from is after to") }
  lookup
}

pub fn parse_container(text: Str) -> Container? {
  number = text.replace(" ", "").replace("-", "").upper_ascii()
  if number.is_empty() { none } else { Container.of(number) }
}

// `time_of_day` is for a bound that only gives a day.
fn parse_bound(field: Str, text: Text?, time_of_day: Duration) -> Taken? {
  written = try text
  moment =
    time.parse(written) else time.Date.parse(written).map(it => it.start_of_day() + time_of_day)
  error.check_field(field, moment.map(it => Moment.from_ms(it.ms())), "must be a time or a day")
}

// An open end stands for one of these, since no picture is taken outside them.
const first_moment = Moment.from_ms(time.min_millis)
const last_moment = Moment.from_ms(time.max_millis + 1)

pub fn Lookup.earliest(self) -> Moment { @from else first_moment }
pub fn Lookup.latest(self) -> Moment { @to else last_moment }

pub fn Lookup.spans(self, taken: Moment) -> Bool { @earliest() <= taken <= @latest() }

pub fn Lookup.matches(self, picture: Picture) -> Bool {
  claim result
    == (picture.container() == @container
      and not (@from is some(from) and picture.sighting.taken < from)
      and not (@to is some(to) and picture.sighting.taken > to))

  @spans(picture.sighting.taken) and picture.container() == @container
}

pub fn Lookup.url(self) -> Text {
  var url = "/pictures?container={@container}"
  if @from is some(from) { url.add("&from={time.format_ms(from)}") }
  if @to is some(to) { url.add("&to={time.format_ms(to)}") }
  url
}

// A place in a lookup goes by `taken`.
pub fn Lookup.start(self) -> Place { Place { time: @earliest() } }

pub fn Lookup.page_url(self, cursor: Place) -> Text {
  "{@url()}&cursor={time.format_ms(cursor.time)}~{cursor.id}"
}

// Returns none unless it's a place in this lookup.
pub fn Lookup.parse_cursor(self, text: Str) -> Place? {
  [written, id] = text.split('~').list() else return none
  taken = try time.parse(written)
  is_id = id.size == id_size and id.bytes.all(byte => byte is '0'..='9' | 'a'..='f')
  if is_id and @spans(taken) { Place { time: taken, id } } else { none }
}

pub fn Lookup.walk(
  self,
  pictures: Pictures,
) -> store.Iter<Text, Picture, store.InMemory, store.ByIndex<(Text, Moment)>> {
  pictures.all_by(it => it.sighted).from((@container, @earliest())).through((@container, @latest()))
}

pub fn Lookup.count(self, pictures: Pictures) -> Size { @walk(pictures).count() }

// Returns the first `most` pictures that come after a place, with their ids.
pub fn Lookup.find(self, pictures: Pictures, after: Place, most: Size) -> List<(Text, Picture)> {
  require @earliest() <= after.time <= @latest()
  claim result.size <= most
  claim every (id, picture) in result { pictures.row(id) == picture and @matches(picture) }

  key = (copy @container, after.time)
  tied = pictures.all_with_key(it => it.sighted, key).after(after.id).limit(most).to_list()
  found = tied + @walk(pictures).after(key).limit(most - tied.size).to_list()

  // The prover can't follow this index's bounds or its order, so they're checked.
  places = [copy after] + found.map(((id, picture)) => Place { time: picture.sighting.taken, id })
  is_in_order = every at in 1..places.size { places[at - 1] < places[at] }
  if not (is_in_order and found.all(((_, picture)) => @matches(picture))) {
    panic("the index has a lookup's pictures, in order")
  }

  found
}
