// Holds, which keep a claim's pictures from expiring.
//
// A hold stores a lookup and no list of pictures, so placing one takes the same time however many
// it covers, and it covers those that come later.
import server/store
import ./lookup { Lookup }
import ./picture { Picture }

pub type ClaimNumber = Text where is_claim_number(it), "must be 1 to 40 letters, digits and hyphens"

fn is_claim_number(text: Str) -> Bool {
  1 <= text.size <= 40 and text.bytes.all(byte => byte is 'A'..='Z' | 'a'..='z' | '0'..='9' | '-')
}

// `ends` is none until it's released. It may still be stored for a moment after that time.
pub data Hold { claim_number: ClaimNumber, lookup: Lookup, ends: Moment? = none }

// A released hold lasts this long, so that a slip can be put right.
const grace = 24h * 7

pub fn Hold.is_in_force(self, now: Moment) -> Bool {
  if @ends is some(ends) { now < ends } else { true }
}

pub fn Hold.covers(self, picture: Picture, now: Moment) -> Bool {
  claim result == (@lookup.matches(picture) and not (@ends is some(ends) and now >= ends))

  @lookup.matches(picture) and @is_in_force(now)
}

pub data HoldIndexes {
  listed: store.Index<(Text, Text)>,   // by claim, and then by id
  reach: store.Index<(Text, Moment)>,  // by container, and then by the last time that it covers
  ends: store.Index<Moment>,
}

pub HoldIndexes is store.Indexes<Text, Hold> {
  fn add_keys(edit self, id: Text, hold: Hold) {
    @listed.add((hold.claim_number, id))
    @reach.add((hold.lookup.container, hold.lookup.latest()))
    if hold.ends is some(ends) { @ends.add(ends) }
  }
}

pub type Holds {
  pub readonly by_id: store.Table<Text, Hold, store.InMemory, HoldIndexes> = store.Table(),
}

pub Holds is store.Tables { may edit }

pub fn Holds.new() -> Holds { Holds {} }

pub fn Holds.get(self, id: Str, now: Moment) -> Hold? {
  hold = try @by_id.get(id)
  if hold.is_in_force(now) { hold } else { none }
}

// Returns the hold's id, which is `new_id` unless it's in force already. That takes back a release.
pub fn Holds.place(
  edit self,
  claim_number: ClaimNumber,
  lookup: Lookup,
  new_id: Str,
  now: Moment,
) -> Text {
  for id in @by_id.all_by(it => it.listed).under(claim_number).keys() {
    if @get(id, now) is some(hold) and hold.lookup == lookup {
      @by_id.put(id, Hold { ..hold, ends: none })
      return id
    }
  }

  @by_id.insert(new_id, Hold { claim_number, lookup })
  new_id
}

// Returns when the hold ends, or none if there's no such hold.
pub fn Holds.release(edit self, id: Str, now: Moment) -> Moment? {
  hold = try @get(id, now)
  ends = hold.ends else (now + grace)
  @by_id.put(id, Hold { ..hold, ends })
  ends
}

pub fn Holds.first_to_end(self) -> (Text, Hold)? {
  @by_id.all_by(it => it.ends).limit(1).to_list().pop()
}

pub fn Holds.remove_one_ended(edit self, now: Moment) -> Hold? {
  (id, hold) = try @first_to_end()
  if hold.is_in_force(now) { return none }
  @by_id.remove(id)
  hold
}

// Returns the first `most` holds in force, of one claim or of all, in order of claim and then id.
pub fn Holds.list(
  self,
  claim_number: Text?,
  after: (Text, Text),
  most: Size,
  now: Moment,
) -> List<(Text, Hold)> {
  var rows = @by_id.all_by(it => it.listed).after(after), found = List<(Text, Hold)>()
  if claim_number is some(number) { rows = rows.under(number) }
  for row in take rows {
    if found.size == most { break }
    hold = row.value()
    if hold.is_in_force(now) { found.push((row.key(), hold)) }
  }

  found
}

pub spec fn Holds.cover(self, picture: Picture, now: Moment) -> Bool {
  any id: Text { @by_id.row(id) is some(hold) and hold.covers(picture, now) }
}

pub spec fn Holds.cover_unreleased(self, picture: Picture) -> Bool {
  any id: Text {
    @by_id.row(id) is some(hold) and hold.ends is none and hold.lookup.matches(picture)
  }
}

// Walks the holds on a container, but for those that stop before a picture was taken.
fn Holds.reaching(
  self,
  container: Str,
  taken: Moment,
) -> store.Iter<Text, Hold, store.InMemory, store.ByIndex<(Text, Moment)>> {
  claim every id: Text {
    if @by_id.row(id) is some(hold)
        and hold.lookup.container == container
        and hold.lookup.spans(taken) {
      result.plan.rows.get(id) == hold
    }
  }

  @by_id.all_by(it => it.reach).from((container, taken)).through(container)
}

// A hold that was looked for, and how many were read in looking.
pub data Found { hold: Hold?, holds_read: Size }

// Looks for a hold whose lookup matches a picture, and that `is_wanted` accepts.
fn Holds.find(self, picture: Picture, is_wanted: pure fn(Hold) -> Bool) -> Found {
  claim if result.hold is some(hold) {
    hold.lookup.matches(picture) and is_wanted(hold) and any id: Text { @by_id.row(id) == hold }
  }

  claim if result.hold is none {
    every id: Text {
      if @by_id.row(id) is some(hold) and hold.lookup.matches(picture) { not is_wanted(hold) }
    }
  }

  var holds_read = 0
  for row in @reaching(picture.container(), picture.sighting.taken) {
    holds_read += 1
    if row.read(hold => hold.lookup.matches(picture) and is_wanted(hold)) {
      return Found { hold: row.value(), holds_read }
    }
  }

  Found { hold: none, holds_read }
}

// Looks for a hold that covers a picture.
pub fn Holds.find_in_force(self, picture: Picture, now: Moment) -> Found {
  claim (result.hold is not none) == @cover(picture, now)
  claim if result.hold is some(hold) {
    hold.covers(picture, now) and any id: Text { @by_id.row(id) == hold }
  }

  @find(picture, hold => hold.is_in_force(now))
}

// Looks for a hold that covers a picture, or that did, and has ended but is still stored.
pub fn Holds.find_even_if_ended(self, picture: Picture) -> Found {
  claim if result.hold is some(hold) {
    hold.lookup.matches(picture) and any id: Text { @by_id.row(id) == hold }
  }

  claim if result.hold is none {
    every id: Text {
      not (@by_id.row(id) is some(hold) and hold.lookup.matches(picture))
    }
  }

  @find(picture, _ => true)
}

// Whether a hold covers a picture.
pub fn Holds.has_in_force_on(self, picture: Picture, now: Moment) -> Bool {
  claim result == @cover(picture, now)

  @find_in_force(picture, now).hold is not none
}

pub fn Holds.has_unreleased_on(self, picture: Picture) -> Bool {
  claim result == @cover_unreleased(picture)

  @find(picture, hold => hold.ends is none).hold is not none
}

// When a picture would expire without holds, and what decides which holds cover it.
pub data OwnExpiry { time: Moment?, container: Str, taken: Moment }

// Returns when each picture expires, or none while an unreleased hold covers it. A page may have
// thousands of one container's pictures, so this walks each container's holds just once.
pub fn Holds.expiries(self, pictures: [OwnExpiry], now: Moment) -> List<Moment?> {
  var expiries = pictures.map(it => it.time), by_container = Map<Str, List<(Moment, Size)>>()
  for at, picture in pictures {
    by_container.get_or_insert(picture.container, []).push((picture.taken, at))
  }

  for container, edit expiring in by_container {
    (earliest, _) = expiring.min() else panic("a container is only here for its pictures")
    for row in @reaching(container, earliest) {
      row.read(hold => if hold.is_in_force(now) {
        for (taken, at) in expiring {
          if hold.lookup.spans(taken) { expiries[at] = later(expiries[at], hold.ends) }
        }

        // No other hold can keep these any longer.
        if hold.ends is none {
          expiring.retain(((taken, _)) => not hold.lookup.spans(taken))
        }
      })

      if expiring.is_empty() { break }
    }
  }

  expiries
}

// A time of none never comes.
fn later(first: Moment?, second: Moment?) -> Moment? { max(try first, try second) }

// Returns lookups that between them find each covered picture just once.
pub fn Holds.merged(self, now: Moment) -> List<Lookup> {
  var lookups =
    @by_id.all().values().filter(hold => hold.is_in_force(now)).map(hold => copy hold.lookup)
  var merged = List<Lookup>()
  lookups.sort_by(it => (it.container[..], it.earliest()))
  for lookup in lookups {
    if edit merged.last() is some(last)
        and last.container == lookup.container
        and lookup.earliest() <= last.latest() {
      if lookup.latest() > last.latest() { last.to = lookup.to }
    } else {
      merged.push(lookup)
    }
  }

  merged
}
