// The stored data, and the rules that every change to it has to pass.
part state/pictures, state/expiry, state/refiling

import error
import runtime
import tasks
import time
import server/attachments { File }
import server/rules
import server/saved_state { ChangeTime, Tx }
import server/store
import ./callers { admin_role, staff_role }
import ./division { Limit }
import ./hold { ClaimNumber, Holds }
import ./lookup { Lookup, Place }
import ./order { Order, id_in }
import ./picture { Container, KeepDays, Picture }
import ./range { everything }
import ./tree { Tree, picture_level }

// How the folders are divided.
pub data Layout { limit: Limit, order: Order }

const first_layout = Layout { limit: 100, order: Order.preferring([:date, :lane, :container]) }

pub data ChoreIndexes { due: store.Due }

ChoreIndexes is store.Indexes<Text, Moment> {
  fn add_keys(edit self, _name: Text, due: Moment) { @due.add(due) }
}

pub data PictureIndexes {
  received: store.Index<Moment>,
  sighted: store.Index<(Text, Moment)>,  // by container, and then by when it was taken
}

pub PictureIndexes is store.Indexes<Text, Picture> {
  fn add_keys(edit self, _id: Text, picture: Picture) {
    @received.add(picture.received)
    @sighted.add((picture.container(), picture.sighting.taken))
  }
}

pub type Pictures = store.Table<Text, Picture, store.InMemory, PictureIndexes>

pub type State {
  // The pictures, by id.
  pub readonly pictures: Pictures = store.Table(),
  pub readonly keep_days: KeepDays = 90,
  pub readonly holds: Holds = Holds(),

  // Expiry goes through the pictures in order of upload, and has got this far. Each that's still
  // behind this place belongs to a stored hold, or to the rest of the sweep after one has ended.
  passed: Place? = none,
  sweep: Sweep? = none,

  pub readonly tree: Tree = Tree(),
  pub readonly layout: Layout = first_layout,
  pub readonly refiling: Refiling? = none,

  // Each order whose tree has every picture. A former one is kept up for the sake of its bookmarks.
  pub readonly orders: List<Order> = [first_layout.order],

  // When each chore is next due, by its name.
  pub readonly chores: store.Table<Text, Moment, store.InMemory, ChoreIndexes> = store.Table(),
}

pub State is store.Tables

pub const database = saved_state.Database<State>.new()

// Uploads wait for a batch of a chore, so it ends after about this much work. Each visit to a tree
// counts as 1, and so does each key or cut that the tree gains or loses, and each picture that's
// looked at and left.
const batch_work = 500

pub State is saved_state.Stored {
  keeps_files = true

  fn rules(before: State, after: State, edit tx: Tx) {
    State {
      pictures,
      keep_days,
      holds,
      tree,
      layout,
      orders,
      passed: _,
      sweep: _,
      refiling: _,
      chores: _,
    } = after

    same_settings =
      keep_days == before.keep_days and after.wanted_layout() == before.wanted_layout()
    by_admin = same_settings or tx.role >= admin_role
    kept_by_admin = tx.keeps_rule("only an administrator changes the settings", by_admin)
    proved require kept_by_admin

    // A change can't shorten the time and then remove what that has made old.
    longest_keep = max(keep_days, before.keep_days)
    stays = pictures.all_changes(before.pictures, (_, old_picture, new_picture) => {
      picture = old_picture else return new_picture?.received == tx.now
      edited = new_picture else return tx.now - picture.received >= 24h * longest_keep
      edited == Picture { ..picture, corrected: edited.corrected, file: edited.file }
        and edited.file.sha256 == picture.file.sha256
    })

    kept_stays = tx.keeps_rule("a picture stays as it was sent until it expires", stays)
    proved require kept_stays

    by_staff = tx.role >= staff_role
      or pictures.all_changes(before.pictures, (_, old_picture, new_picture) => {
        new_picture is none or new_picture?.corrected == old_picture?.corrected
      })

    kept_by_staff = tx.keeps_rule("only staff correct a picture", by_staff)
    proved require kept_by_staff

    stays_held = pictures.all_changes(before.pictures, (_, old_picture, new_picture) => {
      picture = old_picture else return true
      if holds.search(picture, tx.now).found is none { return true }
      edited = new_picture else return false
      edited.corrected == picture.corrected
        or (tx.role >= admin_role and holds.has_unreleased_on(edited))
    })

    kept_held = tx.keeps_rule(
      "a held picture only leaves its holds for an unreleased one, by an administrator",
      stays_held,
    )
    proved require kept_held

    holds_last = holds.by_id.all_changes(before.holds.by_id, (_, old_hold, new_hold) => {
      was = old_hold else return new_hold?.ends is none
      hold = new_hold else return not was.is_in_force(tx.now)
      is_released = was.ends is none and hold.ends == tx.now + 24h * 7
      hold.claim_number == was.claim_number
        and hold.lookup == was.lookup
        and was.is_in_force(tx.now)
        and (is_released or hold.ends is none)
    })

    kept_holds =
      tx.keeps_rule("a hold stays as it was placed until seven days after its release", holds_last)
    proved require kept_holds

    all_filed = orders.all(order => {
      tree.count(order, picture_level, everything) == pictures.size()
        and pictures.all_changes(before.pictures, (id, old_picture, new_picture) => {
          picture = old_picture else new_picture else panic("a changed row was there or is")
          tree.has(order, order.key(id, picture.sighting)) == (new_picture is not none)
        })
    })

    // The counts alone wouldn't show that one key was swapped for another.
    keys_match = tree.all_new_keys(before.tree, (order, key) => {
      pictures.get(id_in(key)) is some(picture) and key == order.key(id_in(key), picture.sighting)
    })

    tx.guard_rule("every picture is filed once", all_filed and keys_match)

    // A limit that's pending counts here, so that a folder which has been refiled stays within it.
    limit = min(layout.limit, after.working_limit())
    tx.guard_rule("no folder is over the limit", tree.is_still_within(before.tree, limit))
    tx.guard_rule("a new layout reaches every folder", is_refiled_so_far(before, after, limit))

    has_orders = before.orders.all(order => orders.has(order))
    kept_orders = tx.keeps_rule("no bookmark stops working", has_orders)
    proved require kept_orders

    // A tree takes memory for every picture, and can't be dropped once it may have bookmarks.
    were_shown = orders.all(order => before.orders.has(order) or order == layout.order)
    kept_shown = tx.keeps_rule("only ways that have taken hold are kept", were_shown)
    proved require kept_shown

    in_use = after.orders_with_trees()
    none_left = before.orders_with_trees().all(order => in_use.has(order) or tree.is_empty(order))
    tx.guard_rule("no tree is left behind", none_left)
  }
}
