// The rules that every change has to pass, each with a function that says whether it does.
//
// A change that breaks one is refused. Those with a `proved require` are also proved of every route
// and job.
part of state

pub State is saved_state.Stored {
  keeps_files = true

  fn rules(before: State, after: State, edit tx: Tx) {
    // A new field doesn't compile until it's named here, so that its rules get some thought.
    State {
      pictures: _,
      keep_days: _,
      holds: _,
      tree,
      layout,
      orders: _,
      passed: _,
      sweep: _,
      refiling: _,
      chores: _,
    } = after

    kept_by_admin = tx.keeps_rule(
      "only an administrator changes the settings",
      only_admins_change_settings(before, after, tx.role),
    )
    proved require kept_by_admin

    kept_stays = tx.keeps_rule(
      "a picture stays as it was sent until it expires",
      pictures_stay(before, after, tx.now),
    )
    proved require kept_stays

    kept_by_staff =
      tx.keeps_rule("only staff correct a picture", only_staff_correct(before, after, tx.role))
    proved require kept_by_staff

    kept_held = tx.keeps_rule(
      "a held picture only leaves its holds for an unreleased one, by an administrator",
      held_pictures_stay_held(before, after, tx.now, tx.role),
    )
    proved require kept_held

    kept_holds = tx.keeps_rule(
      "a hold stays as it was placed until seven days after its release",
      holds_last(before, after, tx.now),
    )
    proved require kept_holds

    tx.guard_rule("every picture is filed once", pictures_are_filed_once(before, after))

    // A limit that's pending counts here, so that a folder which has been refiled stays within it.
    limit = min(layout.limit, after.working_limit())
    tx.guard_rule("no folder is over the limit", tree.is_still_within(before.tree, limit))
    tx.guard_rule("a new layout reaches every folder", is_refiled_so_far(before, after, limit))

    kept_orders = tx.keeps_rule("no bookmark stops working", orders_stay(before, after))
    proved require kept_orders

    kept_shown =
      tx.keeps_rule("only ways that have taken hold are kept", orders_were_shown(before, after))
    proved require kept_shown

    tx.guard_rule("no tree is left behind", no_tree_is_left(before, after))
  }
}

fn only_admins_change_settings(before: State, after: State, role: Int) -> Bool {
  same_settings =
    after.keep_days == before.keep_days and after.wanted_layout() == before.wanted_layout()
  same_settings or role >= admin_role
}

fn pictures_stay(before: State, after: State, now: Moment) -> Bool {
  // A change can't shorten the time and then remove what that has made old.
  longest_keep = max(after.keep_days, before.keep_days)
  after.pictures.all_changes(before.pictures, (_, old_picture, new_picture) => {
    picture = old_picture else return new_picture?.received == now
    edited = new_picture else return now - picture.received >= 24h * longest_keep
    edited == Picture { ..picture, corrected: edited.corrected, file: edited.file }
      and edited.file.sha256 == picture.file.sha256
  })
}

fn only_staff_correct(before: State, after: State, role: Int) -> Bool {
  role >= clerk_role
    or after.pictures.all_changes(before.pictures, (_, old_picture, new_picture) => {
      new_picture is none or new_picture?.corrected == old_picture?.corrected
    })
}

fn held_pictures_stay_held(before: State, after: State, now: Moment, role: Int) -> Bool {
  after.pictures.all_changes(before.pictures, (_, old_picture, new_picture) => {
    picture = old_picture else return true
    if not after.holds.has_in_force_on(picture, now) { return true }
    edited = new_picture else return false
    edited.corrected == picture.corrected
      or (role >= admin_role and after.holds.has_unreleased_on(edited))
  })
}

fn holds_last(before: State, after: State, now: Moment) -> Bool {
  after.holds.by_id.all_changes(before.holds.by_id, (_, old_hold, new_hold) => {
    was = old_hold else return new_hold?.ends is none
    hold = new_hold else return not was.is_in_force(now)
    is_released = was.ends is none and hold.ends == now + 24h * 7
    hold.claim_number == was.claim_number
      and hold.lookup == was.lookup
      and was.is_in_force(now)
      and (is_released or hold.ends is none)
  })
}

fn pictures_are_filed_once(before: State, after: State) -> Bool {
  State { pictures, tree, orders, .. } = after
  all_filed = orders.all(order => {
    tree.count(order, picture_level, everything) == pictures.size()
      and pictures.all_changes(before.pictures, (id, old_picture, new_picture) => {
        picture = old_picture else new_picture else panic("a changed row was there or is")
        tree.has(order, order.key(id, picture.sighting)) == (new_picture is not none)
      })
  })

  // The counts alone wouldn't show that one key was swapped for another.
  keys_match = tree.all_new_keys(before.tree, (order, key) => {
    pictures.get(id_in(key)) is some(picture) and key == order.key(id_in(key), picture.sighting)
  })

  all_filed and keys_match
}

fn orders_stay(before: State, after: State) -> Bool {
  before.orders.all(order => after.orders.has(order))
}

// A tree takes memory for every picture, and can't be dropped once it may have bookmarks.
fn orders_were_shown(before: State, after: State) -> Bool {
  after.orders.all(order => before.orders.has(order) or order == after.layout.order)
}

fn no_tree_is_left(before: State, after: State) -> Bool {
  in_use = after.orders_with_trees()
  before.orders_with_trees().all(order => in_use.has(order) or after.tree.is_empty(order))
}
