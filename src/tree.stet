// The tree of folders, stored as the places where it's cut.
//
// Level 0 has the pictures' keys, and each level above it has cuts. A level's folders are the gaps
// between its cuts, so they can't overlap or leave a key out. A folder's entries are what the level
// below has in its range, and a cut is also on every level from 1 up to its own, so folders nest.
//
//     level 3   |                               |    the root, on the first level with no cuts
//     level 2   |               |               |
//     level 1   |       |       |     |    |    |
//     level 0    . . . . . . .   . . . . .  . . .
//
// To divide a folder is to add a cut, and to rejoin two is to remove one. No picture ever moves.
// Each order has its own tree.
import server/store
import ./division { Limit }
import ./order { Order }
import ./range { Range, no_end }

data Mark {}

// The keys of `marks` are an order's code, a level, and a picture's key or a cut.
pub type Tree { marks: store.Table<(Text, Int, Text), Mark> = store.Table() }

pub Tree is store.Tables { may edit }

pub fn Tree.new() -> Tree { Tree {} }

// Counts the keys and cuts of all the orders.
pub fn Tree.size(self) -> Size { @marks.size() }

pub fn Tree.is_empty(self, order: Order) -> Bool { @marks.count_under(order.code()) == 0 }

pub const picture_level = 0

// These are the store's own limits, and are far more than fits in memory.
const longest_walk = 4_294_967_295
pub const largest_count = 1 << 50

type MarkKey = (Text, Int, Text)

// The store promises that a walk's bounds compare with keys as tuples do. The prover can't derive
// that for keys of these three parts, so the claims that need it say so, and tree.tests tests it.
pub spec fn walks_keep_bounds() -> Bool {
  every bound: MarkKey {
    every mark: MarkKey { as_bound(bound).follows(mark) == (mark < bound) }
  }
}

spec fn as_bound(mark: MarkKey) -> store.Prefix<MarkKey> { mark }

pub spec fn Tree.is_filed(self, order: Order, key: Text) -> Bool {
  @marks.row((order.code(), picture_level, key)) is not none
}

// The pictures' keys in a range, or on a higher level the cuts inside it.
spec fn Tree.marks_in(self, code: Text, level: Int, range: Range) -> SpecMap<MarkKey, Mark> {
  @marks.contents().filter((mark, _) => {
    is_past_start = if level == picture_level {
      range.start <= mark.2
    } else {
      range.start < mark.2
    }

    mark.0 == code and mark.1 == level and is_past_start and mark.2 < range.end
  })
}

pub spec fn Tree.pictures_in(self, order: Order, range: Range) -> Int {
  @marks_in(order.code(), picture_level, range).size()
}

pub spec fn Tree.cuts_in(self, order: Order, level: Int, range: Range) -> Int {
  @marks_in(order.code(), level, range).size()
}

fn Tree.walk(self, order: Order, level: Int, range: Range) -> store.Iter<MarkKey, Mark> {
  claim not result.has_started and result.rows_allowed() == longest_walk
  claim result.plan.is_exact and not result.plan.is_limited and not result.plan.is_reversed
  claim if walks_keep_bounds() { result.plan.rows == @marks_in(order.code(), level, range) }
  claim if walks_keep_bounds() {
    result.plan.rows.size() == @marks_in(order.code(), level, range).size()
  }

  code = order.code()
  start = (code, level, range.start)
  to_end = @marks.all().before((code, level, range.end))
  if level == picture_level { to_end.from(start) } else { to_end.after(start) }
}

// Returns the first `most` keys of the pictures in a range.
pub fn Tree.keys(self, order: Order, range: Range, most: Size) -> List<Text> {
  claim result.size <= most
  claim if walks_keep_bounds() {
    result.size <= @pictures_in(order, range)
      and every key in result { @is_filed(order, key) and range.start <= key < range.end }
  }

  // A key is only left out if there was no room for it.
  claim if walks_keep_bounds() and most <= longest_walk {
    every key: Text {
      if @is_filed(order, key) and range.start <= key < range.end and not result.has(key) {
        result.size == most and every found in result { found < key }
      }
    }
  }

  @walk(order, picture_level, range).limit(most).keys().map(mark => copy mark.2)
}

pub fn Tree.first_and_last(self, order: Order, range: Range) -> (Text, Text)? {
  claim if walks_keep_bounds() {
    every key: Text {
      if @is_filed(order, key) and range.start <= key < range.end {
        result is some((_, last)) and key <= last
      }
    }
  }

  code = order.code()
  firsts = @keys(order, range, 1)
  lasts = @marks.all().before((code, picture_level, range.end)).reversed().limit(1).keys()
  (try firsts.first(), (try lasts.first()).2)
}

// Returns the first `most` cuts of a level that are inside a range, and not at its ends.
pub fn Tree.cuts(self, order: Order, level: Int, range: Range, most: Size) -> List<Text> {
  claim result.size <= most
  claim if walks_keep_bounds() and most <= longest_walk {
    result.size == min(@cuts_in(order, level, range), most)
  }

  @walk(order, level, range).limit(most).keys().map(mark => copy mark.2)
}

// Counts the pictures in a range, or on a higher level the folders that reach into it.
pub fn Tree.count(self, order: Order, level: Int, range: Range) -> Int {
  claim if walks_keep_bounds() {
    if level == picture_level {
      result == min(@pictures_in(order, range), largest_count)
    } else {
      result == min(@cuts_in(order, level, range), largest_count) + 1
    }
  }

  claim if walks_keep_bounds() and level == picture_level and result == 0 {
    every key: Text {
      not (@is_filed(order, key) and range.start <= key < range.end)
    }
  }

  marks = @walk(order, level, range).count()
  if level == picture_level { marks } else { marks + 1 }
}

// Returns the folder of a level that a key falls in.
pub fn Tree.folder_at(self, order: Order, level: Int, key: Str) -> Range {
  code = order.code()
  earlier = @marks.all().under((code, level)).through((code, level, key)).reversed().limit(1).keys()
  later = @marks.all().under((code, level)).after((code, level, key)).limit(1).keys()
  Range { start: earlier.first()?.2 else "", end: later.first()?.2 else no_end }
}

fn Tree.root_level(self, order: Order) -> Int {
  highest = @marks.all().under(order.code()).reversed().limit(1).keys()
  (highest.first()?.1 else picture_level) + 1
}

pub fn Tree.has(self, order: Order, key: Str) -> Bool {
  @marks.has((order.code(), picture_level, key))
}

// Whether `is_right` holds of each picture's key that was filed since `before`.
pub fn Tree.all_new_keys(self, before: Tree, is_right: fn(Order, Str) -> Bool) -> Bool {
  @marks.all_changes(before.marks, (mark, _, added) => {
    (code, level, key) = mark
    level != picture_level or added is none or is_right(order_named(code), key)
  })
}

fn order_named(code: Str) -> Order {
  Order.from_code(code) else panic("a mark begins with an order's code")
}

// Whether each folder that was given an entry, or a wider range, since `before` is within the
// limit. One that has only taken in an empty folder may still be waiting to be divided.
pub fn Tree.is_still_within(self, before: Tree, limit: Limit) -> Bool {
  @marks.all_changes(before.marks, (mark, _, added) => {
    (code, level, key) = mark
    grown = if added is not none { level + 1 } else { level }
    grown == picture_level
      or @entries_at(order_named(code), grown, key) <= limit
      or (added is none and @has_gained_nothing(before, order_named(code), grown, key))
  })
}

// Whether a folder's pictures were all in one folder before, which had at least as many entries.
fn Tree.has_gained_nothing(self, before: Tree, order: Order, level: Int, key: Str) -> Bool {
  (first, last) = @first_and_last(order, @folder_at(order, level, key)) else return false
  before.folder_at(order, level, first).has(last)
    and @entries_at(order, level, key) <= before.entries_at(order, level, first)
}

// Whether each folder that has the key is within the limit, up to the root.
pub fn Tree.is_within_around(self, order: Order, key: Str, limit: Limit) -> Bool {
  every level in 1..=@root_level(order) { @entries_at(order, level, key) <= limit }
}

// Counts the entries of the folder of a level that a key falls in.
fn Tree.entries_at(self, order: Order, level: Int, key: Str) -> Int {
  @count(order, level - 1, @folder_at(order, level, key))
}

// Adds a picture's key, unless it's there, and tidies the folders around it.
pub fn Tree.file(edit self, order: Order, key: Str, limit: Limit) {
  if not @has(order, key) { @marks.insert((order.code(), picture_level, key), Mark {}) }
  @divide_crowded(order, key, limit)
  @rejoin_sparse(order, key, limit)
}

// Removes a picture's key, if it's there, and rejoins the sparse folders around it.
pub fn Tree.unfile(edit self, order: Order, key: Str, limit: Limit) {
  claim @size() <= (old self).size()

  @marks.remove((order.code(), picture_level, key))
  @rejoin_sparse(order, key, limit)
}

// After the limit is raised, thousands of folders could rejoin at once, while uploads wait. What's
// left over is done when their other pictures are filed.
const most_joins_at_once = 32

fn Tree.rejoin_sparse(edit self, order: Order, key: Str, limit: Limit) {
  claim @size() <= (old self).size()

  for _ in 0..most_joins_at_once {
    (level, cut) = @needless_cut_near(order, key, limit) else return
    @rejoin(order, level, cut, limit)
  }
}

// Divides each crowded folder that has the key. That may crowd its parent, so this works upward.
fn Tree.divide_crowded(edit self, order: Order, key: Str, limit: Limit) {
  var level = 1
  while level <= @root_level(order) {
    folder = @folder_at(order, level, key)
    entries = @count(order, level - 1, folder)
    if entries > limit {
      for cut in division.cuts(order, @boundaries(order, level - 1, folder, entries), limit) {
        @marks.insert((order.code(), level, cut), Mark {})
      }
    }

    level += 1
  }
}

// Returns the boundary between each of a folder's entries and the next.
fn Tree.boundaries(
  self,
  order: Order,
  entry_level: Int,
  folder: Range,
  entries: Int,
) -> List<Text> {
  if entry_level != picture_level { return @cuts(order, entry_level, folder, entries) }
  keys = @keys(order, folder, entries)
  List.filled_by(keys.size - 1, at => order.boundary_between(keys[at], keys[at + 1]))
}

// Looks at the ends of each folder that has the key, and returns a cut that should go, with its
// level. It starts from the smallest folder, so an empty one is always the first to rejoin.
fn Tree.needless_cut_near(self, order: Order, key: Str, limit: Limit) -> (Int, Text)? {
  for level in 1..@root_level(order) {
    Range { start, end } = @folder_at(order, level, key)
    finer_first = if start.size > end.size { [start, end] } else { [end, start] }
    for cut in finer_first {
      if @is_needless(order, level, cut, limit) { return (level, copy cut) }
    }
  }

  none
}

fn Tree.is_needless(self, order: Order, level: Int, cut: Str, limit: Limit) -> Bool {
  code = order.code()
  is_between_siblings = @marks.has((code, level, cut)) and not @marks.has((code, level + 1, cut))
  if not is_between_siblings { return false }

  earlier = @marks.all().under((code, level)).before((code, level, cut)).reversed().limit(1).keys()
  left = Range { start: earlier.first()?.2 else "", end: cut }
  right = @folder_at(order, level, cut)
  joined = Range { start: left.start, end: right.end }
  @count(order, picture_level, left) == 0
    or @count(order, picture_level, right) == 0
    or division.should_rejoin(order, cut, joined, @count(order, level - 1, joined), limit)
}

// Removes a cut. The subfolders that meet at it are then siblings, so they may rejoin too. That's
// how a full folder takes in an empty one, whose only entry is empty as well.
fn Tree.rejoin(edit self, order: Order, top_level: Int, cut: Str, limit: Limit) {
  claim @size() <= (old self).size()

  for level in reverse 1..=top_level {
    if not @is_needless(order, level, cut, limit) { return }
    @marks.remove((order.code(), level, cut))
  }
}
