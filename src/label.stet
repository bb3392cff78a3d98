// A folder's label. Like the spine of an encyclopedia, it has the start of its first key and of its
// last, with just enough of each to tell it from its neighbors.
import ./order { Field, Order, padding, shared_size }
import ./range { Range }

// The starts of two keys. An empty one says nothing, as for the root.
pub data Spine { first: Text = "", last: Text = "" }

// `first` and `last` are the keys of the folder's first and last pictures.
pub fn Spine.of(order: Order, folder: Range, first: Str, last: Str) -> Spine {
  // A folder's end matters only as far as the field in which the picture parts from it.
  first_size = min(folder.start.size, end_of_first_difference(order, folder.start, first))
  last_size = min(folder.end.size, end_of_first_difference(order, folder.end, last))

  // Both show as much as the longer one does, up to the field in which they part from each other.
  least = min(max(first_size, last_size), end_of_first_difference(order, first, last))
  Spine {
    first: first[..order.depth_of(max(first_size, least)).size],
    last: last[..order.depth_of(max(last_size, least)).size],
  }
}

fn end_of_first_difference(order: Order, text: Str, key: Str) -> Int {
  order.depth_of(min(shared_size(text, key) + 1, key.size)).field_end
}

// Counts the whole fields that are the same in every picture of the folder.
fn Spine.fixed_fields(self, order: Order) -> Int {
  shared = shared_size(@first, @last)
  depth = order.depth_of(shared)
  if shared == depth.field_end { depth.field + 1 } else { depth.field }
}

// Returns the label, without the fields that the parent's label has already given.
pub fn Spine.label(self, order: Order, parent: Spine) -> Text {
  if @first.is_empty() { return "All pictures" }

  first = words(order, @first)
  last = words(order, @last)
  fixed = min(@fixed_fields(order), min(first.size, last.size) - 1)
  shown = first[min(parent.fixed_fields(order), fixed)..fixed]
  (shown + [span(first[fixed..].join(" "), last[fixed..].join(" "))]).join(" ")
}

fn words(order: Order, key_start: Str) -> List<Text> {
  fields = order.fields()
  texts = key_start.split('_').list()
  List.filled_by(texts.size, at => word(fields[at], texts[at]))
}

fn word(field: Field, text: Str) -> Text {
  match field {
    :date => text
    :lane => "lane {text.to_int() else panic("a key's lane is a number")}"
    :container => if text[0] == padding { "unread" } else { text.cut(padding).0 }
    :time => if text.size == 2 { "{text}h" } else { text }
    :id => "#{text}"
  }
}

fn span(first: Str, last: Str) -> Text {
  if first == last { return first }
  if lone_lane(first) is some(low) and lone_lane(last) is some(high) { return "lanes {low}–{high}" }

  needs_spaces = [first, last].any(end => end.has(' ') or end.has('-'))
  if needs_spaces { "{first} – {last}" } else { "{first}–{last}" }
}

fn lone_lane(words: Str) -> Int? { words.strip_prefix("lane ")?.to_int() }
