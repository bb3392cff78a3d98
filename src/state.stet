// The stored data, and the rules that every change to it has to pass.
import server/saved_state { Tx }
import server/store
import ./division { Limit }
import ./order { Order }
import ./picture { Picture }
import ./range { everything }
import ./tree { Tree, picture_level }

// How the folders are divided.
pub data Layout { limit: Limit, order: Order }

const first_layout = Layout { limit: 100, order: Order.preferring([:date, :lane, :container]) }

// A change of layout that's under way. Each picture is filed again, in the order of their ids and a
// batch at a time, while the old layout goes on being shown.
pub data Refiling { wanted: Layout, new_orders: List<Order>, last_id: Text? = none }

// Work that goes on in the background.
type Chore = refile

pub data ChoreIndexes { due: store.Due }

ChoreIndexes is store.Indexes<Text, Moment> {
  fn add_keys(edit self, _name: Text, due: Moment) { @due.add(due) }
}

pub type State {
  pub readonly pictures: store.Table<Text, Picture> = store.Table(),  // by id
  pub readonly tree: Tree = Tree(),
  pub readonly layout: Layout = first_layout,
  pub readonly refiling: Refiling? = none,

  // Each order whose tree has every picture. A former one is kept up for the sake of its bookmarks.
  pub readonly orders: List<Order> = [first_layout.order],

  // When each chore is next due, by its name.
  pub readonly chores: store.Table<Text, Moment, store.InMemory, ChoreIndexes> = store.Table(),
}

pub State is store.Tables

pub const database = saved_state.Database<State>.new()

// Uploads wait for a batch of a chore, so it ends once it has filed or cut about this many times.
const batch_work = 500

// Returns false if the picture is already here.
pub fn State.add(edit self, picture: Picture) -> Bool {
  id = picture.id()
  if @pictures.has(id) { return false }
  @pictures.insert(id, picture)
  _ = @file(id, picture)
  true
}

fn State.wanted_layout(self) -> Layout { @refiling?.wanted else @layout }

fn State.orders_kept_up(self) -> List<Order> { @orders + (@refiling?.new_orders else []) }

// Puts a picture in each tree, and returns how much work that was.
fn State.file(edit self, id: Str, picture: Picture) -> Int {
  limit = @wanted_layout().limit
  var work = 0
  for order in @orders_kept_up() {
    size_before = @tree.size()
    @tree.file(order, order.key(id, picture.sighting), limit)
    work += 1 + (@tree.size() - size_before).abs()
  }

  work
}

pub fn State.set_layout(edit self, wanted: Layout, now: Moment) {
  if wanted == @wanted_layout() { return }

  var new_orders: List<Order> = @refiling?.new_orders else []
  if not @orders.has(wanted.order) { new_orders.push_unique(wanted.order) }
  @refiling = Refiling { wanted, new_orders }

  // Folders may grow to a higher limit at once. A lower one only holds when all have been divided.
  @layout.limit = max(@layout.limit, wanted.limit)
  @refile_batch(now)
}

fn State.refile_batch(edit self, now: Moment) {
  var refiling = @refiling else panic("this chore is only due during a refiling")
  var work = 0
  while work < batch_work {
    [(id, picture)] = @pictures.all().after(refiling.last_id).limit(1).to_list() else {
      @layout = refiling.wanted
      @orders.extend(refiling.new_orders)
      @refiling = none
      @chores.remove(Chore.refile.name)
      return
    }

    work += @file(id, picture)
    refiling.last_id = id
  }

  @refiling = refiling
  @chores.put(Chore.refile.name, now + 1ms)
}

pub fn do_chore(edit state: State, edit tx: Tx, name: Str) {
  match Chore.from_name(name) else panic("a chore is saved under its name") {
    :refile => state.refile_batch(tx.now)
  }
}

pub State is saved_state.Stored {
  keeps_files = true

  fn rules(before: State, after: State, edit tx: Tx) {
    State { pictures, tree, layout, orders, refiling: _, chores: _ } = after

    unchanged = pictures.all_old_rows(before.pictures, _ => false)
    tx.guard_rule("a picture stays as it was sent", unchanged)

    all_filed = orders.all(order => {
      tree.count(order, picture_level, everything) == pictures.size()
        and pictures.all_changes(before.pictures, (id, old_picture, new_picture) => {
          picture = old_picture else new_picture else panic("a changed row was there or is")
          tree.has(order, order.key(id, picture.sighting)) == (new_picture is not none)
        })
    })

    tx.guard_rule("every picture is filed once", all_filed)
    tx.guard_rule("no folder is over the limit", tree.is_still_within(before.tree, layout.limit))
    tx.guard_rule("no bookmark stops working", before.orders.all(order => orders.has(order)))
  }
}
