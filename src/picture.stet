// What's known about a picture.
import codec
import sha256
import time
import server/attachments

pub type Taken = Moment
  where time.min_millis <= it.ms() <= time.max_millis, "must be in the years 0 to 9999"

pub type Lane = Int where 0 <= it <= 9999

// A container's number, such as MSCU1234565. A camera may have read only part of it, or none.
pub type Container = Text where is_container(it), "must be up to 11 letters and digits"

fn is_container(text: Str) -> Bool {
  text.size <= 11 and text.bytes.all(byte => byte is 'A'..='Z' | 'a'..='z' | '0'..='9')
}

// What a camera says about its picture.
pub data Sighting { taken: Taken, lane: Lane, container: Container }

pub data Picture {
  // Its id and its place in the folders go by this, so a correction can't move it past a listing.
  sighting: Sighting,
  received: Moment,
  media_type: Text,
  file: attachments.File,

  // The number that staff last gave it, which is empty if they made it unread.
  corrected: Container? = none,
}

// The number that it goes by in its details, in lookups and in holds.
pub fn Picture.container(self) -> Str { @corrected else @sighting.container }

pub const id_size = 20

// An id is a hash of all that the camera sent, so an upload that's sent again is the same picture.
pub fn Picture.id(self) -> Text {
  Sighting { taken, lane, container } = @sighting
  sent = "{time.format_ms(taken)} {lane} {container} {@file.sha256}"
  codec.hex(sha256.sha256(sent))[..id_size]
}

pub fn Picture.is_same_upload(self, other: Picture) -> Bool {
  @sighting == other.sighting and @file.sha256 == other.file.sha256
}

pub type KeepDays = Int where 1 <= it <= 36_500

// This goes by the server's clock, since a camera's may be wrong by years.
pub fn Picture.expiry(self, keep_days: KeepDays) -> Moment { @received + 24h * keep_days }

pub spec fn Picture.is_as_old_as(self, days: KeepDays, now: Moment) -> Bool {
  now - @received >= 24h * days
}
