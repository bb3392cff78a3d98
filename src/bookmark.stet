// How a folder and a place in its listing are written in a URL.
//
// A folder's name is its order and the two ends of its range, as in dlc~2027-03-01~2027-03-05. An
// open end is left blank. Nothing has to be remembered for a name to go on working.
import ./listing { Cursor, Kind }
import ./order { Order }
import ./range { Range, no_end }

pub data Bookmark { order: Order, range: Range }

pub fn Bookmark.name(self) -> Text {
  end = if @range.end == no_end { "" } else { @range.end }
  "{@order.code()}~{@range.start}~{end}"
}

pub fn Bookmark.url(self) -> Text { "/folders/{@name()}" }

pub fn Bookmark.parse(name: Str) -> Bookmark? {
  claim if result is some(folder) { folder.range.start < folder.range.end }

  [code, start, end] = name.split('~').list() else return none
  order = try Order.from_code(code)
  range = Range { start, end: if end.is_empty() { no_end } else { end } }
  if not (is_spelled_as_key(start) and is_spelled_as_key(end) and range.start < range.end) {
    return none
  }

  Bookmark { order, range }
}

pub fn Bookmark.page_url(self, cursor: Cursor) -> Text {
  "{@url()}?cursor={cursor.kind.name}~{cursor.start}"
}

// Returns none unless it's a place in this folder.
pub fn Bookmark.parse_cursor(self, text: Str) -> Cursor? {
  claim if result is some(cursor) { @range.start <= cursor.start < @range.end }

  [kind, start] = text.split('~').list() else return none
  if not (is_spelled_as_key(start) and @range.has(start)) { return none }
  Cursor { kind: try Kind.from_name(kind), start }
}

// None of these needs an escape in a URL.
fn is_spelled_as_key(text: Str) -> Bool {
  text.bytes.all(byte => byte is 'A'..='Z' | 'a'..='z' | '0'..='9' | '-' | '_' | ':' | '.')
}
