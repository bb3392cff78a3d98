import random
import ./range { everything }
import ./samples { any_key, some_orders }

// A tree, and beside it a plain list of its keys.
type Shelf {
  rng: random.Rng,
  order: Order,
  limit: Limit,
  tree: Tree = Tree(),
  keys: List<Text> = [],
}

fn Shelf.new(seed: u64) -> Shelf {
  var rng = random.new(seed)
  order = some_orders[rng.below(some_orders.size)]
  limit = 4 + rng.below(4)
  var shelf = Shelf { rng, order, limit }
  shelf.add(shelf.rng.below(120))
  shelf
}

fn Shelf.add(edit self, count: Int) {
  for _ in 0..count {
    key = any_key(edit @rng, @order)
    @tree.file(@order, key, @limit)
    @keys.push(key)
  }
}

fn Shelf.remove(edit self, count: Int) {
  for _ in 0..count {
    @tree.unfile(@order, @keys.swap_remove(@rng.below(@keys.size)), @limit)
  }
}

// Either adds enough pictures to divide many folders, or removes enough to rejoin them.
fn Shelf.churn(edit self) {
  if @rng.below(2) == 0 { @add(@rng.below(30)) } else { @remove(@rng.below(@keys.size / 2 + 1)) }
}

// Opens a range and all that's in it, as a client does, and returns each picture and each folder
// that it met. With `churns`, it reads small pages and the shelf changes between them.
fn Shelf.browse(edit self, range: Range, churns: Bool) -> (List<Text>, List<Range>) {
  var keys = List<Text>(), folders = List<Range>()
  var cursor = first_cursor(@tree, @order, range, @limit)
  loop {
    size = if churns { 1 + @rng.below(@limit) } else { Int(@limit) }
    found = page(@tree, @order, range, @limit, cursor, size)
    expect found.keys.size + found.folders.size <= size
    expect churns or found.next is none  // The whole folder is within the limit.
    if churns and @rng.below(4) == 0 { @churn() }

    keys.extend(found.keys)
    for at, folder in found.folders {
      expect range.start <= folder.start < folder.end <= range.end
      expect at == 0 or found.folders[at - 1].end <= folder.start
      (inner_keys, inner_folders) = @browse(folder, churns)
      keys.extend(inner_keys)
      folders.extend([folder] + inner_folders)
    }

    cursor = found.next else return (keys, folders)
  }
}

test "browsing from the root finds every picture once" (seed: u64) {
  var shelf = Shelf(seed)
  for _ in 0..4 {
    expect shelf.browse(everything, churns: false).0 == shelf.keys.sorted()
    shelf.churn()
  }
}

test "a listing repeats and skips nothing while folders divide and rejoin" (seed: u64) {
  var shelf = Shelf(seed)
  at_first = copy shelf.keys
  (seen, _) = shelf.browse(everything, churns: true)
  expect every at in 1..seen.size { seen[at - 1] < seen[at] }
  expect at_first.all(key => seen.has(key) or not shelf.keys.has(key))
}

test "a folder that has vanished still has the pictures in its range" (seed: u64) {
  var shelf = Shelf(seed)
  (_, bookmarks) = shelf.browse(everything, churns: false)
  for _ in 0..5 { shelf.churn() }
  for bookmark in bookmarks {
    inside = shelf.keys.filter(key => bookmark.start <= key < bookmark.end)
    expect shelf.browse(bookmark, churns: false).0 == inside.sorted()
  }
}

test "the trail to a folder is every folder that has it" (seed: u64) {
  var shelf = Shelf(seed)
  folders = [everything] + shelf.browse(everything, churns: false).1
  for folder in folders {
    around = folders.filter(other => other.start <= folder.start and folder.end <= other.end)
    expect trail(shelf.tree, shelf.order, folder, shelf.limit) == around
  }
}
