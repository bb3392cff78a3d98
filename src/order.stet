// The order that pictures are filed in, and the keys that sort in that order.
//
// A key is a picture's fields in the administrator's order, each at a fixed width:
//
//     2027-03-01_0003_MSCU1234565_08:30:00.000_87be5b8d3c20f178b898
//
// So a natural boundary is just the start of a key, such as 2027-03 or 2027-03-01_0003_M, and the
// shorter it is, the rounder.
import time
import ./picture { Sighting, id_size }
import ./range { no_end }

// What an administrator can choose to divide by.
pub table Way | letter: Str | field: Field {
  date        | "d"         | :date
  lane        | "l"         | :lane
  container   | "c"         | :container
}

pub table Field | width: Int {
  date          | 10
  lane          | 4
  container     | 11
  time          | 12
  id            | id_size
}

// Whether the first `size` characters of a field mean something by themselves, as a month does.
table is_natural(field: Field, size: Int) -> Bool {
  :date             | 4 or 7 or 10      => true
  :lane             | 4                 => true
  :time             | 2 or 5 or 8 or 12 => true
  :container or :id | _                 => true
  _                 | _                 => false
}

// A container's number is padded with this, which sorts before the digits and the letters.
pub const padding = '-'

pub type Ways = List<Way> where has_no_repeats(it), "can't name a way twice"

fn has_no_repeats(ways: [Way]) -> Bool {
  Way.all.all(way => ways.count(other => other == way) <= 1)
}

pub data Order { ways: Ways }

// When the preferred ways can't tell pictures apart, the date does, and then the time and the id.
pub fn Order.preferring(ways: Ways) -> Order {
  Order { ways: if ways.has(:date) { ways } else { ways + [:date] } }
}

// The order's name in the store and in bookmarks, such as "dlc".
pub fn Order.code(self) -> Text { @ways.map(way => way.letter).join("") }

pub fn Order.from_code(code: Str) -> Order? {
  var ways = List<Way>()
  for letter in code.chars {
    ways.push(try Way.all.first_where(way => way.letter == "{letter}"))
  }

  if has_no_repeats(ways) and ways.has(:date) { Order { ways } } else { none }
}

pub fn Order.fields(self) -> List<Field> { @ways.map(way => way.field) + [:time, :id] }

pub fn Order.key(self, id: Str, sighting: Sighting) -> Text {
  taken = time.format_ms(sighting.taken)
  texts: List<Text> = @fields().map(field => match field {
    :date => copy taken[..10]
    :lane => sighting.lane.zero_pad(field.width)
    :container => sighting.container.pad_end(field.width, padding)
    :time => copy taken[11..23]
    :id => copy id
  })

  texts.join("_")
}

pub fn id_in(key: Str) -> Str { key[key.size - id_size..] }

// How far into a key something reaches. `field` counts from 0, `size` is in characters, and
// `field_end` is the size that it would have with all of that field.
pub data Depth { field: Int, size: Int, field_end: Int }

// Returns the first natural boundary that takes in at least `size` characters of a key.
pub fn Order.depth_of(self, size: Int) -> Depth {
  var start = 0
  for index, field in @fields() {
    field_end = start + field.width
    for end in max(size, start + 1)..=field_end {
      if is_natural(field, end - start) { return Depth { field: index, size: end, field_end } }
    }

    start = field_end + 1
  }

  panic("it's longer than a key")
}

pub fn shared_size(a: Str, b: Str) -> Size {
  var size = 0
  while size < a.size and size < b.size and a[size] == b[size] { size += 1 }
  size
}

// Returns the roundest boundary that has one key before it, and the other at or after it.
pub fn Order.boundary_between(self, left: Str, right: Str) -> Text {
  require left < right
  claim left < result <= right

  right[..@depth_of(shared_size(left, right) + 1).size]
}

// `key_start` ends at a natural boundary. If it names a year, a month or a day, this returns the
// roundest boundary at the end of that, in the same lane or container if those come first.
pub fn Order.end_of_date(self, key_start: Str) -> Text {
  date_at = @ways.find(:date) else panic("every order has the date")
  start = @ways[..date_at].sum(way => way.field.width + 1)
  if key_start.size <= start { return no_end }
  "{key_start[..start]}{date_after(key_start[start..].first_bytes(Field.date.width))}"
}

fn date_after(date: Str) -> Text {
  numbers = date.split('-').map(part => part.to_int() else panic("a key's date is in digits"))
  match numbers {
    [year, month, day] if day < time.days_in_month(year, month) => {
      "{date[..8]}{(day + 1).zero_pad(2)}"
    }
    [_, month, ..] if month < 12 => "{date[..5]}{(month + 1).zero_pad(2)}"
    [year, ..] if year < 9999 => (year + 1).zero_pad(4)
    else => "end"  // This sorts after every date, as 10000 wouldn't.
  }
}
