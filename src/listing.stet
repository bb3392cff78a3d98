// What a range of keys shows when it's opened. That's worked out in the same way for any range, so
// a bookmark doesn't depend on its folder still being there.
import ./division { Limit }
import ./order { Order }
import ./range { Range, everything }
import ./tree { Tree, walks_keep_bounds, picture_level }

// A place in a listing. It's a place among the keys, which no division or rejoining moves. A
// listing goes on with the kind of entry that it began with.
pub type Kind = pictures | folders
pub data Cursor { kind: Kind, start: Text }

// A page has either the keys of pictures or the ranges of subfolders.
pub data Page { keys: List<Text> = [], folders: List<Range> = [], next: Cursor? }

// Returns the lowest level that has few enough entries in the range. That passes over a folder
// whose only entry is another folder.
pub fn level_shown(tree: Tree, order: Order, range: Range, limit: Limit) -> Int {
  claim result >= picture_level
  claim if walks_keep_bounds() {
    if result == picture_level {
      tree.pictures_in(order, range) <= limit
    } else {
      tree.cuts_in(order, result, range) < limit
    }
  }

  var level = picture_level
  while tree.count(order, level, range) > limit { level += 1 }
  level
}

pub fn first_cursor(tree: Tree, order: Order, range: Range, limit: Limit) -> Cursor {
  fits = level_shown(tree, order, range, limit) == picture_level
  Cursor { kind: if fits { :pictures } else { :folders }, start: range.start }
}

// Returns at most `size` entries, which cover the range from the cursor up to the next one.
pub fn page(
  tree: Tree,
  order: Order,
  range: Range,
  limit: Limit,
  cursor: Cursor,
  size: Int,
) -> Page {
  require range.has(cursor.start), 1 <= size <= limit
  claim result.keys.size + result.folders.size <= size

  // The next page begins further on in the range, with the same kind of entry.
  claim cursor.start < result.end(range) <= range.end
  claim if result.next is some(next) { next.kind == cursor.kind and next.start < range.end }

  // No picture is listed twice, and no two subfolders overlap.
  claim every at in 1..result.keys.size { result.keys[at - 1] < result.keys[at] }
  claim every later in 0..result.folders.size {
    every earlier in 0..later { result.folders[earlier].end <= result.folders[later].start }
  }

  // It leads to each picture from its cursor up to the next, and to nothing else.
  claim every key: Text {
    if result.leads_to(key) { cursor.start <= key < result.end(range) }
  }

  claim if walks_keep_bounds() {
    every key: Text {
      if tree.is_filed(order, key) {
        result.leads_to(key) == (cursor.start <= key < result.end(range))
      } else {
        not result.keys.has(key)
      }
    }
  }

  // Unless a smaller page is asked for, a whole folder is on its first one.
  claim if walks_keep_bounds()
      and size == limit
      and cursor == first_cursor(tree, order, range, limit) {
    result.next is none
  }

  rest = range.from(cursor.start)
  match cursor.kind {
    :pictures => picture_page(rest, tree.keys(order, rest, size + 1), size)
    :folders => {
      level = max(level_shown(tree, order, range, limit), 1)
      var found = folder_page(rest, tree.cuts(order, level, rest, size), size)

      // A folder is never empty, but the part of it that a bookmark or a cursor leaves may be.
      found.folders.retain(folder => tree.count(order, picture_level, folder) > 0)
      found
    }
  }
}

// A page covers the keys from its cursor up to this one, which is where the next page begins.
spec fn Page.end(self, rest: Range) -> Text {
  if @next is some(next) { next.start } else { rest.end }
}

// Whether the page has the picture with this key, or a subfolder for it.
spec fn Page.leads_to(self, key: Text) -> Bool {
  @keys.has(key) or any folder in @folders { folder.start <= key < folder.end }
}

fn is_ascending(keys: [Text]) -> Bool {
  every at in 1..keys.size { keys[at - 1] < keys[at] }
}

// `keys` are the first of those in `rest`, with one more than fits if there's another page.
fn picture_page(rest: Range, keys: [Text], size: Int) -> Page {
  require 1 <= size, keys.size <= size + 1, rest.start < rest.end
  require is_ascending(keys), keys.all(key => rest.start <= key < rest.end)
  claim result.keys.size <= size and result.folders.is_empty()
  claim rest.start < result.end(rest) <= rest.end
  claim if result.next is some(next) { next.kind is :pictures and next.start < rest.end }
  claim (result.next is none) == (keys.size <= size)

  // Each picture is on this page once, or else is left for the next.
  claim is_ascending(result.keys) and every key in result.keys { keys.has(key) }
  claim every key in keys { result.keys.has(key) == (key < result.end(rest)) }

  if keys.size <= size { return Page { keys, next: none } }
  Page { keys: keys[..size], next: Cursor { kind: :pictures, start: keys[size] } }
}

// `cuts` are the first `size` of those in `rest`.
fn folder_page(rest: Range, cuts: [Text], size: Int) -> Page {
  require 1 <= size, cuts.size <= size, rest.start < rest.end
  require is_ascending(cuts), cuts.all(cut => rest.start < cut < rest.end)
  claim result.folders.size <= size and result.keys.is_empty()
  claim rest.start < result.end(rest) <= rest.end
  claim if result.next is some(next) { next.kind is :folders and next.start < rest.end }

  // No two subfolders overlap.
  claim every later in 0..result.folders.size {
    every earlier in 0..later { result.folders[earlier].end <= result.folders[later].start }
  }

  // Together they have each key that the page covers, and no other.
  claim every key: Text {
    (rest.start <= key < result.end(rest))
      == any folder in result.folders { folder.start <= key < folder.end }
  }

  var folders = rest.pieces(cuts)
  later = if folders.size > size { folders.pop() } else { none }
  Page { folders, next: later.map(range => Cursor { kind: :folders, start: range.start }) }
}

// All that may be different from one page of a listing to the next.
pub data Visit { tree: Tree, limit: Limit, size: Int } where 1 <= size <= limit

// Nothing calls this, since it's here to be proved. It follows a listing through trees that may
// have nothing in common but one picture. That picture is never listed twice, and by the end it has
// been listed once.
pub fn lists_once(
  visits: [Visit],
  order: Order,
  range: Range,
  kind: Kind,
  key: Text,
) -> ProofOnly<Bool> {
  require range.start <= key < range.end
  claim if walks_keep_bounds() and every visit in visits { visit.tree.is_filed(order, key) } {
    result
  }

  spec is_always_there = walks_keep_bounds()
    and every visit in visits { visit.tree.is_filed(order, key) }
  spec var times_listed = 0
  var cursor = Cursor { kind, start: range.start }
  for visit in visits {
    invariant if is_always_there {
      times_listed == if key < cursor.start { 1 } else { 0 }
    }

    found = page(visit.tree, order, range, visit.limit, cursor, visit.size)
    spec times_listed += if found.leads_to(key) { 1 } else { 0 }
    cursor = found.next else return proof_only(times_listed == 1)
  }

  proof_only(times_listed <= 1)
}

// Returns the folders that one opens, from the root down, for as long as one has all of `target`.
pub fn trail(tree: Tree, order: Order, target: Range, limit: Limit) -> List<Range> {
  var folders = List<Range>(), folder = copy everything
  while folder.covers(target) {
    level = level_shown(tree, order, folder, limit)
    folders.push(folder)
    if level == picture_level { break }
    subfolder = tree.folder_at(order, level, target.start)
    if subfolder == folder { panic("a crowded folder has been divided") }
    folder = subfolder
  }

  folders
}
