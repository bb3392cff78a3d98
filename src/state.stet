// The stored data, and the rules that every change to it has to pass.
import server/saved_state { Tx }
import server/store
import ./division { Limit }
import ./order { Order }
import ./picture { Picture }
import ./range { everything }
import ./tree { Tree, picture_level }

// How the folders are divided.
pub data Layout { limit: Limit, order: Order }

const first_layout = Layout { limit: 100, order: Order.preferring([:date, :lane, :container]) }

pub type State {
  pub readonly pictures: store.Table<Text, Picture> = store.Table(),  // by id
  pub readonly tree: Tree = Tree(),
  pub readonly layout: Layout = first_layout,
}

pub State is store.Tables

pub const database = saved_state.Database<State>.new()

// Returns false if the picture is already here.
pub fn State.add(edit self, picture: Picture) -> Bool {
  id = picture.id()
  if @pictures.has(id) { return false }
  @pictures.insert(id, picture)
  @tree.file(@layout.order, @layout.order.key(id, picture.sighting), @layout.limit)
  true
}

pub State is saved_state.Stored {
  keeps_files = true

  fn rules(before: State, after: State, edit tx: Tx) {
    State { pictures, tree, layout } = after

    unchanged = pictures.all_old_rows(before.pictures, _ => false)
    tx.guard_rule("a picture stays as it was sent", unchanged)

    order = layout.order
    all_filed = tree.count(order, picture_level, everything) == pictures.size()
      and pictures.all_changes(before.pictures, (id, old_picture, new_picture) => {
        picture = old_picture else new_picture else panic("a changed row was there or is")
        tree.has(order, order.key(id, picture.sighting)) == (new_picture is not none)
      })

    tx.guard_rule("every picture is filed once", all_filed)
    tx.guard_rule("no folder is over the limit", tree.is_still_within(before.tree, layout.limit))
  }
}
