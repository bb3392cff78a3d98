// What a range of keys shows when it's opened. That's worked out in the same way for any range, so
// a bookmark doesn't depend on its folder still being there.
import ./division { Limit }
import ./order { Order }
import ./range { Range, everything }
import ./tree { Tree, picture_level }

// A place in a listing. It's a place among the keys, which no division or rejoining moves. A
// listing goes on with the kind of entry that it began with.
pub type Kind = pictures | folders
pub data Cursor { kind: Kind, start: Text }

// A page has either the keys of pictures or the ranges of subfolders.
pub data Page { keys: List<Text> = [], folders: List<Range> = [], next: Cursor? }

// Returns the lowest level that has few enough entries in the range. That passes over a folder
// whose only entry is another folder.
pub fn level_shown(tree: Tree, order: Order, range: Range, limit: Limit) -> Int {
  var level = picture_level
  while tree.count(order, level, range) > limit { level += 1 }
  level
}

pub fn first_cursor(tree: Tree, order: Order, range: Range, limit: Limit) -> Cursor {
  fits = level_shown(tree, order, range, limit) == picture_level
  Cursor { kind: if fits { :pictures } else { :folders }, start: range.start }
}

// Returns at most `size` entries, which cover the range from the cursor up to the next one.
pub fn page(
  tree: Tree,
  order: Order,
  range: Range,
  limit: Limit,
  cursor: Cursor,
  size: Int,
) -> Page {
  require range.has(cursor.start), 1 <= size <= limit

  rest = range.from(cursor.start)
  match cursor.kind {
    :pictures => picture_page(tree.keys(order, rest, size + 1), size)
    :folders => {
      level = max(level_shown(tree, order, range, limit), 1)
      var found = folder_page(rest, tree.cuts(order, level, rest, size), size)

      // A folder is never empty, but the part of it that a bookmark or a cursor leaves may be.
      found.folders.retain(folder => tree.count(order, picture_level, folder) > 0)
      found
    }
  }
}

// `keys` has one more than fits, if there's another page.
fn picture_page(take keys: List<Text>, size: Int) -> Page {
  start = if keys.size > size { keys.pop() } else { none }
  Page { keys, next: start.map(key => Cursor { kind: :pictures, start: key }) }
}

// `cuts` are the first `size` of those in `rest`.
fn folder_page(rest: Range, cuts: [Text], size: Int) -> Page {
  var folders = rest.pieces(cuts)
  later = if folders.size > size { folders.pop() } else { none }
  Page { folders, next: later.map(range => Cursor { kind: :folders, start: range.start }) }
}

// Returns the folders that one opens, from the root down, for as long as one has all of `target`.
pub fn trail(tree: Tree, order: Order, target: Range, limit: Limit) -> List<Range> {
  var folders = List<Range>(), folder = copy everything
  while folder.covers(target) {
    level = level_shown(tree, order, folder, limit)
    folders.push(folder)
    if level == picture_level { break }
    subfolder = tree.folder_at(order, level, target.start)
    if subfolder == folder { panic("a crowded folder has been divided") }
    folder = subfolder
  }

  folders
}
