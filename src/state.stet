// The stored data, and the rules that every change to it has to pass.
part state/refiling

import error
import runtime
import tasks
import time
import server/attachments { File }
import server/rules
import server/saved_state { ChangeTime, Tx }
import server/store
import ./callers { admin_role, staff_role }
import ./division { Limit }
import ./hold { ClaimNumber, Holds }
import ./lookup { Lookup, Place }
import ./order { Order, id_in }
import ./picture { Container, KeepDays, Picture }
import ./range { everything }
import ./tree { Tree, picture_level }

// How the folders are divided.
pub data Layout { limit: Limit, order: Order }

const first_layout = Layout { limit: 100, order: Order.preferring([:date, :lane, :container]) }

// The pictures of a hold that has ended, and how far they've been looked through.
data Sweep { lookup: Lookup, place: Place }

// Work that's done in the background when it falls due.
type Chore = expire | end_holds

pub data ChoreIndexes { due: store.Due }

ChoreIndexes is store.Indexes<Text, Moment> {
  fn add_keys(edit self, _name: Text, due: Moment) { @due.add(due) }
}

pub data PictureIndexes {
  received: store.Index<Moment>,
  sighted: store.Index<(Text, Moment)>,  // by container, and then by when it was taken
}

pub PictureIndexes is store.Indexes<Text, Picture> {
  fn add_keys(edit self, _id: Text, picture: Picture) {
    @received.add(picture.received)
    @sighted.add((picture.container(), picture.sighting.taken))
  }
}

pub type Pictures = store.Table<Text, Picture, store.InMemory, PictureIndexes>

pub type State {
  // The pictures, by id.
  pub readonly pictures: Pictures = store.Table(),
  pub readonly keep_days: KeepDays = 90,
  pub readonly holds: Holds = Holds(),

  // Expiry goes through the pictures in order of upload, and has got this far. Each that's still
  // behind this place belongs to a stored hold, or to the rest of the sweep after one has ended.
  passed: Place? = none,
  sweep: Sweep? = none,

  pub readonly tree: Tree = Tree(),
  pub readonly layout: Layout = first_layout,
  pub readonly refiling: Refiling? = none,

  // Each order whose tree has every picture. A former one is kept up for the sake of its bookmarks.
  pub readonly orders: List<Order> = [first_layout.order],

  // When each chore is next due, by its name.
  pub readonly chores: store.Table<Text, Moment, store.InMemory, ChoreIndexes> = store.Table(),
}

pub State is store.Tables

pub const database = saved_state.Database<State>.new()

// Uploads wait for a batch of a chore, so it ends after about this much work. Each visit to a tree
// counts as 1, and so does each key or cut that the tree gains or loses, and each picture that's
// looked at and left.
const batch_work = 500

// Reading this many holds counts as 1 too, since one container may have thousands.
const holds_per_work = 100

// Has a chore's next batch follow at once. A time from the clock wouldn't, if that were set back.
// It takes turns between two, since `jobs.when_due` needs each batch to change it.
fn State.carry_on(edit self, chore: Chore) {
  long_ago = Moment.from_ms(time.min_millis)
  @chores.put(
    chore.name,
    if @chores.get(chore.name) == long_ago { long_ago + 1ms } else { long_ago },
  )
}

// Returns false if the picture is already here.
pub fn State.add(edit self, picture: Picture) -> Bool {
  claim result == ((old @pictures).row(picture.id()) is none)
  claim if result { @pictures.row(picture.id()) == picture }

  // A retry changes nothing, so it can't undo a correction.
  claim result or identical(self, old self)

  // An upload is never passed over for one that only has the same id.
  claim @pictures.row(picture.id()) is some(stored)
    and stored.sighting == picture.sighting
    and stored.file.sha256 == picture.file.sha256

  id = picture.id()
  if @pictures.get(id) is some(stored) {
    if not stored.is_same_upload(picture) { panic("different pictures have different ids") }
    return false
  }

  @pictures.insert(id, picture)
  _ = @update_trees(id, picture, :file)
  @await_expiry(id, picture)  // The clock may have been set back.
  @plan_expiry()
  true
}

// Gives a picture a new copy of its bytes.
pub fn State.mend(edit self, id: Str, file: File) {
  claim (old @pictures).row(id) is some(was) and @pictures.row(id) == Picture { ..was, file }

  picture = @pictures.get(id) else panic("the caller has found it")
  if file.sha256 != picture.file.sha256 { panic("the caller has compared them") }
  @pictures.put(id, Picture { ..picture, file })
}

// Gives a picture another number. Returns false if a hold covers it, unless an administrator is
// moving it to an unreleased hold.
pub fn State.correct(
  edit self,
  id: Str,
  container: Container,
  now: Moment,
  role: Int = staff_role,
) -> Bool {
  spec was = (old @pictures).row(id)
  spec has_it_already = was is some(it) and it.container() == container
  spec may_move = role >= admin_role
    and was is some(it)
    and (old @holds).cover_unreleased(Picture { ..it, corrected: container })
  claim result == (has_it_already or may_move or was is some(it) and not @holds.cover(it, now))
  claim if result {
    @pictures.row(id) is some(it) and it.container() == container
  }

  claim if has_it_already or not result { identical(self, old self) }

  // No other picture changes, and nor does any folder, so a listing can't lose its place.
  claim every other: Text {
    if other != id { @pictures.row(other) == (old @pictures).row(other) }
  }

  claim identical(@tree, old @tree)

  // Each hold keeps all the evidence that it had, but for what an administrator leaves in one that
  // has no end.
  claim identical(@holds, old @holds)
  claim every hold_id: Text {
    if @holds.by_id.row(hold_id) is some(hold) and was is some(it) and hold.covers(it, now) {
      @pictures.row(id) is some(kept)
        and (hold.covers(kept, now) or (role >= admin_role and @holds.cover_unreleased(kept)))
    }
  }

  picture = @pictures.get(id) else panic("the caller has found it")
  if picture.container() == container { return true }
  corrected = Picture { ..picture, corrected: container }
  is_safe = role >= admin_role and @holds.has_unreleased_on(corrected)
  if not is_safe and @holds.search(picture, now).found is not none { return false }

  @pictures.put(id, corrected)

  // Expiry may have left it to the sweep of a hold that has just ended, which won't find it now.
  @await_expiry(id, picture)
  @plan_expiry()
  true
}

type Update = file | unfile

// Puts a picture in the trees or takes it out, and returns how much work that was.
fn State.update_trees(edit self, id: Str, picture: Picture, update: Update) -> Int {
  claim if update is :unfile { @tree.size() <= (old @tree).size() }

  // A withdrawn order may be asked for again, so its tree mustn't hold on to a picture that's gone.
  orders = if update is :file { @orders_kept_up() } else { @orders_with_trees() }
  var work = 0
  for order in orders {
    work += @update_tree(order, order.key(id, picture.sighting), update)
  }

  work
}

fn State.update_tree(edit self, order: Order, key: Str, update: Update) -> Int {
  limit = @working_limit()
  size_before = @tree.size()
  match update {
    :file => @tree.file(order, key, limit)
    :unfile => @tree.unfile(order, key, limit)
  }

  1 + (@tree.size() - size_before).abs()
}

pub fn State.set_keep_days(edit self, keep_days: KeepDays) {
  @keep_days = keep_days
  @plan_expiry()
}

pub spec fn State.has_uncovered_as_old_as(self, days: KeepDays, now: Moment) -> Bool {
  any id: Text {
    @pictures.row(id) is some(picture)
      and picture.is_as_old_as(days, now)
      and not @holds.cover(picture, now)
  }
}

// Whether a picture that no hold covers would be due to expire if pictures were kept for this long.
pub fn State.has_expired(self, keep_days: KeepDays, now: ChangeTime) -> Bool {
  claim result == @has_uncovered_as_old_as(keep_days, now)

  // Every picture may be held, and this has to end within one change. So it first tries the hold
  // that covered the container's last picture, which is much quicker than a search.
  var last_used = Map<Text, Lookup>()
  old_enough = @pictures.all_by(it => it.received).through(now - 24h * keep_days)
  spec rows = old_enough.plan.rows
  prove every id: Text {
    if @pictures.row(id) is some(picture) and picture.is_as_old_as(keep_days, now) {
      rows.get(id) == picture
    }
  }

  for row in take old_enough {
    invariant every _, lookup in last_used {
      every seen: Picture {
        if lookup.matches(seen) { @holds.cover(seen, now) }
      }
    }

    invariant every id: Text {
      if rows.get(id) is some(picture) and _rest.rows_left().get(id) is none {
        @holds.cover(picture, now)
      }
    }

    is_covered = row.read(picture => {
      last_used.get(picture.container()) is some(lookup) and lookup.matches(picture)
    })

    if is_covered { continue }
    hold = row.read(picture => @holds.search(picture, now).found) else return true
    last_used[hold.lookup.container] = hold.lookup
  }

  false
}

// Counts those pictures. It only has to visit the ones that are covered.
pub fn State.count_expired(self, keep_days: KeepDays, now: Moment) -> Size {
  latest = now - 24h * keep_days
  var count = @pictures.all_by(it => it.received).through(latest).count()
  for lookup in @holds.merged(now) {
    for row in lookup.walk(@pictures) {
      if row.read(picture => picture.received <= latest) { count -= 1 }
    }
  }

  count
}

fn State.oldest(self) -> (Text, Picture)? {
  @pictures.all_by(it => it.received).limit(1).to_list().pop()
}

// Returns the oldest picture that expiry hasn't passed over.
fn State.next_to_expire(self) -> (Text, Picture)? {
  Place { time, id } = @passed else return @oldest()
  @pictures.all_with_key(it => it.received, time).after(id).limit(1).to_list().pop()
    else @pictures.all_by(it => it.received).after(time).limit(1).to_list().pop()
}

// Sees that expiry has still to come to a picture.
fn State.await_expiry(edit self, id: Str, picture: Picture) {
  if @passed is some(place) and Place { time: picture.received, id } <= place {
    @passed = Place { time: picture.received }
  }
}

fn State.plan_expiry(edit self) {
  (_, next) = @next_to_expire() else return @chores.remove(Chore.expire.name)
  due = next.expiry(@keep_days)
  if @chores.get(Chore.expire.name) != due { @chores.put(Chore.expire.name, due) }
}

// Returns how much work that was.
fn State.delete(edit self, id: Str, picture: Picture) -> Int {
  @pictures.remove(id)
  @update_trees(id, picture, :unfile)
}

fn State.expire_batch(edit self, now: Moment, most_work: Int = batch_work) {
  var work = 0
  while @next_to_expire() is some((id, picture)) and picture.expiry(@keep_days) <= now {
    invariant @tree.size() <= (old @tree).size()
    invariant every other: Text {
      if (old @pictures).row(other) is some(kept) and @holds.cover(kept, now) {
        @pictures.row(other) == kept
      }
    }

    if work >= most_work { return @carry_on(:expire) }
    search = @holds.search(picture, now)
    work += search.holds_read / holds_per_work
    if search.found is none {
      work += @delete(id, picture)
    } else {
      @passed = Place { time: picture.received, id }
      work += 1
    }
  }

  @plan_expiry()
}

pub fn State.place_hold(
  edit self,
  claim_number: ClaimNumber,
  lookup: Lookup,
  new_id: Str,
  now: Moment,
) -> Text {
  @holds.place(claim_number, lookup, new_id, now)
}

// Does nothing if there's no such hold.
pub fn State.release_hold(edit self, id: Str, now: Moment) {
  ends = @holds.release(id, now) else return
  @chores.put(Chore.end_holds.name, min(ends, @chores.get(Chore.end_holds.name) else ends))
}

// Removes the holds that have ended, one at a time, and sweeps the pictures of each.
fn State.end_holds_batch(edit self, now: Moment, most_work: Int = batch_work) {
  var work = 0
  while work < most_work {
    invariant @tree.size() <= (old @tree).size()
    invariant every other: Text {
      if (old @pictures).row(other) is some(kept) and @holds.cover(kept, now) {
        @pictures.row(other) == kept
      }
    }

    if @sweep.take() is some(sweep) {
      work += @sweep_next(sweep, now)
    } else {
      ended = @holds.remove_one_ended(now) else break
      @sweep = Sweep { lookup: ended.lookup, place: ended.lookup.start() }
    }

    work += 1
  }

  @plan_expiry()
  if work >= most_work { return @carry_on(:end_holds) }
  due = @holds.first_to_end()?.1.ends
  @chores.put(Chore.end_holds.name, due else return @chores.remove(Chore.end_holds.name))
}

// Deals with a sweep's next picture, and saves the sweep again unless it's over. Returns how much
// more work that was than looking at the picture.
fn State.sweep_next(edit self, sweep: Sweep, now: Moment) -> Int {
  lookup = sweep.lookup
  (id, picture) = lookup.find(@pictures, sweep.place, 1).pop() else return 0
  search = @holds.search(picture, none)
  work = search.holds_read / holds_per_work

  // All that another hold has can be left to that one's sweep, even if it has ended too.
  if search.found is some(other) {
    place = Place { time: other.lookup.latest() + 1ms }
    if place.time <= lookup.latest() { @sweep = Sweep { lookup, place } }
    return work
  }

  @sweep = Sweep { lookup, place: Place { time: picture.sighting.taken, id } }
  if picture.expiry(@keep_days) <= now { return work + @delete(id, picture) }
  @await_expiry(id, picture)  // It may have been passed over before keep_days was raised.
  work
}

pub fn do_chore(edit state: State, edit tx: Tx, name: Str) {
  // `jobs.when_due` lets every step use the reserve, which holds need.
  claim state.tree.size() <= (old state).tree.size()

  // A simulated full disk has no reserve, so no test would notice if expiry stopped using it.
  claim before State.expire_batch(_, _) { Tx.allow_when_full called }
  claim before State.end_holds_batch(_, _) { Tx.allow_when_full called }

  // Earlier releases saved one for refiling too.
  chore = Chore.from_name(name) else return state.chores.remove(name)
  match chore {
    :expire => {
      tx.allow_when_full()  // This is what makes room.
      state.expire_batch(tx.now)
    }
    :end_holds => {
      tx.allow_when_full()
      state.end_holds_batch(tx.now)
    }
  }
}

pub State is saved_state.Stored {
  keeps_files = true

  fn rules(before: State, after: State, edit tx: Tx) {
    State {
      pictures,
      keep_days,
      holds,
      tree,
      layout,
      orders,
      passed: _,
      sweep: _,
      refiling: _,
      chores: _,
    } = after

    same_settings =
      keep_days == before.keep_days and after.wanted_layout() == before.wanted_layout()
    by_admin = same_settings or tx.role >= admin_role
    kept_by_admin = tx.keeps_rule("only an administrator changes the settings", by_admin)
    proved require kept_by_admin

    // A change can't shorten the time and then remove what that has made old.
    longest_keep = max(keep_days, before.keep_days)
    stays = pictures.all_changes(before.pictures, (_, old_picture, new_picture) => {
      picture = old_picture else return new_picture?.received == tx.now
      edited = new_picture else return tx.now - picture.received >= 24h * longest_keep
      edited == Picture { ..picture, corrected: edited.corrected, file: edited.file }
        and edited.file.sha256 == picture.file.sha256
    })

    kept_stays = tx.keeps_rule("a picture stays as it was sent until it expires", stays)
    proved require kept_stays

    by_staff = tx.role >= staff_role
      or pictures.all_changes(before.pictures, (_, old_picture, new_picture) => {
        new_picture is none or new_picture?.corrected == old_picture?.corrected
      })

    kept_by_staff = tx.keeps_rule("only staff correct a picture", by_staff)
    proved require kept_by_staff

    stays_held = pictures.all_changes(before.pictures, (_, old_picture, new_picture) => {
      picture = old_picture else return true
      if holds.search(picture, tx.now).found is none { return true }
      edited = new_picture else return false
      edited.corrected == picture.corrected
        or (tx.role >= admin_role and holds.has_unreleased_on(edited))
    })

    kept_held = tx.keeps_rule(
      "a held picture only leaves its holds for an unreleased one, by an administrator",
      stays_held,
    )
    proved require kept_held

    holds_last = holds.by_id.all_changes(before.holds.by_id, (_, old_hold, new_hold) => {
      was = old_hold else return new_hold?.ends is none
      hold = new_hold else return not was.is_in_force(tx.now)
      is_released = was.ends is none and hold.ends == tx.now + 24h * 7
      hold.claim_number == was.claim_number
        and hold.lookup == was.lookup
        and was.is_in_force(tx.now)
        and (is_released or hold.ends is none)
    })

    kept_holds =
      tx.keeps_rule("a hold stays as it was placed until seven days after its release", holds_last)
    proved require kept_holds

    all_filed = orders.all(order => {
      tree.count(order, picture_level, everything) == pictures.size()
        and pictures.all_changes(before.pictures, (id, old_picture, new_picture) => {
          picture = old_picture else new_picture else panic("a changed row was there or is")
          tree.has(order, order.key(id, picture.sighting)) == (new_picture is not none)
        })
    })

    // The counts alone wouldn't show that one key was swapped for another.
    keys_match = tree.all_new_keys(before.tree, (order, key) => {
      pictures.get(id_in(key)) is some(picture) and key == order.key(id_in(key), picture.sighting)
    })

    tx.guard_rule("every picture is filed once", all_filed and keys_match)

    // A limit that's pending counts here, so that a folder which has been refiled stays within it.
    limit = min(layout.limit, after.working_limit())
    tx.guard_rule("no folder is over the limit", tree.is_still_within(before.tree, limit))
    tx.guard_rule("a new layout reaches every folder", is_refiled_so_far(before, after, limit))

    has_orders = before.orders.all(order => orders.has(order))
    kept_orders = tx.keeps_rule("no bookmark stops working", has_orders)
    proved require kept_orders

    // A tree takes memory for every picture, and can't be dropped once it may have bookmarks.
    were_shown = orders.all(order => before.orders.has(order) or order == layout.order)
    kept_shown = tx.keeps_rule("only ways that have taken hold are kept", were_shown)
    proved require kept_shown

    in_use = after.orders_with_trees()
    none_left = before.orders_with_trees().all(order => in_use.has(order) or tree.is_empty(order))
    tx.guard_rule("no tree is left behind", none_left)
  }
}
