// Holds, which keep a claim's pictures from expiring.
//
// A hold stores a lookup and no list of pictures, so placing one takes the same time however many
// it covers, and it covers those that come later.
import server/store
import ./lookup { Lookup }
import ./picture { Sighting }

pub type ClaimNumber = Text where is_claim_number(it), "must be 1 to 40 letters, digits and hyphens"

fn is_claim_number(text: Str) -> Bool {
  1 <= text.size <= 40 and text.bytes.all(byte => byte is 'A'..='Z' | 'a'..='z' | '0'..='9' | '-')
}

pub data Hold { claim_number: ClaimNumber, lookup: Lookup }

pub data HoldIndexes {
  listed: store.Index<(Text, Text)>,   // by claim, and then by id
  reach: store.Index<(Text, Moment)>,  // by container, and then by the last time that it covers
}

pub HoldIndexes is store.Indexes<Text, Hold> {
  fn add_keys(edit self, id: Text, hold: Hold) {
    @listed.add((hold.claim_number, id))
    @reach.add((hold.lookup.container, hold.lookup.latest()))
  }
}

pub type Holds {
  pub readonly by_id: store.Table<Text, Hold, store.InMemory, HoldIndexes> = store.Table(),
}

pub Holds is store.Tables { may edit }

pub fn Holds.new() -> Holds { Holds {} }

// Returns the hold's id, which is `new_id` unless it was already there.
pub fn Holds.place(edit self, hold: Hold, new_id: Str) -> Text {
  id = @id_of(hold) else copy new_id
  @by_id.put(id, hold)
  id
}

fn Holds.id_of(self, hold: Hold) -> Text? {
  for row in @by_id.all_by(it => it.listed).under(hold.claim_number) {
    if row.read(other => other.lookup == hold.lookup) { return row.key() }
  }

  none
}

pub spec fn Holds.cover(self, sighting: Sighting) -> Bool {
  any id: Text {
    @by_id.row(id) is some(hold) and hold.lookup.matches(sighting)
  }
}

// Returns one of the holds that cover a picture.
pub fn Holds.covering(self, sighting: Sighting) -> Hold? {
  Sighting { container, taken, lane: _ } = sighting
  for row in @by_id.all_by(it => it.reach).under(container).from((container, taken)) {
    if row.read(hold => hold.lookup.matches(sighting)) { return row.value() }
  }

  none
}

// Returns lookups that between them find each covered picture just once.
pub fn Holds.merged(self) -> List<Lookup> {
  var lookups = @by_id.all().map(row => row.value().lookup), merged = List<Lookup>()
  lookups.sort_by(it => (it.container[..], it.earliest()))
  for lookup in lookups {
    if edit merged.last() is some(last)
        and last.container == lookup.container
        and lookup.earliest() <= last.latest() {
      if lookup.latest() > last.latest() { last.to = lookup.to }
    } else {
      merged.push(lookup)
    }
  }

  merged
}
