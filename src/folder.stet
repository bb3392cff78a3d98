// A folder as staff are shown it, with its label and the range that its bookmark keeps.
import ./division { Limit }
import ./label { Spine }
import ./listing
import ./order { Order }
import ./range { Range, everything, no_end }
import ./tree { Tree, walks_keep_bounds }

pub type Folder {
  // All the keys up to the next folder's. The newest folder has every day that's still to come.
  pub readonly whole: Range,

  // What a bookmark keeps of those. It stops at the last date in its label, or in a parent's.
  pub readonly range: Range,

  // This is none if its pictures are all gone.
  pub readonly spine: Spine?,
}
  claim @range.start == @whole.start and @range.end <= @whole.end

// Whether all the pictures that a range has now come before `end`.
pub spec fn has_none_from(end: Text, range: Range, tree: Tree, order: Order) -> Bool {
  every key: Text {
    if walks_keep_bounds() and tree.is_filed(order, key) and range.start <= key < range.end {
      key < end
    }
  }
}

// Whether a range is all of `piece`, but perhaps for an end that has no pictures.
pub spec fn is_trimmed(range: Range, piece: Range, tree: Tree, order: Order) -> Bool {
  range.start == piece.start
    and range.end <= piece.end
    and has_none_from(range.end, piece, tree, order)
}

// `outer_end` is where its parent's bookmark stops.
pub fn Folder.new(tree: Tree, order: Order, whole: Range, outer_end: Str) -> Folder {
  claim result.whole == whole and is_trimmed(result.range, whole.before(outer_end), tree, order)

  range = whole.before(outer_end)
  if whole == everything { return Folder { whole, range, spine: Spine {} } }
  (first, last) = tree.first_and_last(order, whole) else return Folder { whole, range, spine: none }
  spine = Spine.of(order, whole, first, last)
  date_end = order.end_of_date(spine.last)
  if date_end <= last { panic("a label reaches its last picture") }
  Folder { whole, range: range.before(date_end), spine }
}

pub fn Folder.label(self, order: Order, parent: Spine = Spine {}) -> Text {
  @spine?.label(order, parent) else "No pictures"
}

// Returns the subfolder for a piece of this folder's listing, which ends at `listed_end`.
pub fn Folder.subfolder(self, tree: Tree, order: Order, piece: Range, listed_end: Str) -> Folder {
  require @range.end <= listed_end <= @whole.end
  claim if has_none_from(@range.end, piece, tree, order) {
    is_trimmed(result.range, piece, tree, order)
  }

  // The last piece ends where the bookmark does, but it's labeled by where it was cut.
  end = if piece.end == listed_end { @whole.end } else { piece.end }
  Folder(tree, order, Range { start: piece.start, end }, @range.end)
}

// Returns the folders that one opens, from the root down, for as long as one has all of `target`.
pub fn Folder.trail(tree: Tree, order: Order, target: Range, limit: Limit) -> List<Folder> {
  var folders = List<Folder>()
  for whole in listing.trail(tree, order, target, limit) {
    folders.push(Folder(tree, order, whole, folders.last()?.range.end else no_end))
  }

  folders
}
