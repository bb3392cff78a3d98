// The stored data. The parts in state/ change it, and have the rules that every change has to pass.
part state/pictures, state/expiry, state/refiling, state/rules

import error
import runtime
import tasks
import time
import server/attachments { File }
import server/rules
import server/saved_state { ChangeTime, Tx }
import server/store
import ./callers { admin_role, clerk_role }
import ./division { Limit }
import ./hold { ClaimNumber, Holds }
import ./lookup { Lookup }
import ./order { Order, id_in }
import ./picture { Container, KeepDays, Picture }
import ./place { Place }
import ./range { everything }
import ./tree { Tree, picture_level }

// How the folders are divided.
pub data Layout { limit: Limit, order: Order }

const first_layout = Layout { limit: 100, order: Order.preferring([:date, :lane, :container]) }

pub data ChoreIndexes { due: store.Due }

ChoreIndexes is store.Indexes<Text, Moment> {
  fn add_keys(edit self, _name: Text, due: Moment) { @due.add(due) }
}

pub data PictureIndexes {
  received: store.Index<Moment>,
  sighted: store.Index<(Text, Moment)>,  // by container, and then by when it was taken
}

pub PictureIndexes is store.Indexes<Text, Picture> {
  fn add_keys(edit self, _id: Text, picture: Picture) {
    @received.add(picture.received)
    @sighted.add((picture.container(), picture.sighting.taken))
  }
}

pub type Pictures = store.Table<Text, Picture, store.InMemory, PictureIndexes>

pub type State {
  // The pictures, by id.
  pub readonly pictures: Pictures = store.Table(),
  pub readonly keep_days: KeepDays = 90,
  pub readonly holds: Holds = Holds(),

  // Expiry goes through the pictures by `received`, and has got this far. Each that's still behind
  // this place belongs to a stored hold, or to the rest of the sweep after one has ended.
  passed: Place? = none,
  sweep: Sweep? = none,

  pub readonly tree: Tree = Tree(),
  pub readonly layout: Layout = first_layout,
  pub readonly refiling: Refiling? = none,

  // Each order whose tree has every picture. A former one is kept up for the sake of its bookmarks.
  pub readonly orders: List<Order> = [first_layout.order],

  // When each chore is next due, by its name.
  pub readonly chores: store.Table<Text, Moment, store.InMemory, ChoreIndexes> = store.Table(),
}

pub State is store.Tables

pub const database = saved_state.Database<State>.new()

// Uploads wait for a batch of expiry or refiling, so it ends after about this much work. Each visit
// to a tree counts as 1, and so does each key or cut that the tree gains or loses, and each picture
// that's looked at and left.
const batch_work = 500
