// Adding, mending, correcting and deleting a picture, and keeping the folders in step with that.
part of state

// Returns false if the picture is already here.
pub fn State.add(edit self, picture: Picture) -> Bool {
  claim result == ((old @pictures).row(picture.id()) is none)
  claim if result { @pictures.row(picture.id()) == picture }

  // A retry changes nothing, so it can't undo a correction.
  claim result or identical(self, old self)

  // An upload is never passed over for one that only has the same id.
  claim @pictures.row(picture.id()) is some(stored)
    and stored.sighting == picture.sighting
    and stored.file.sha256 == picture.file.sha256

  id = picture.id()
  if @pictures.get(id) is some(stored) {
    if not stored.is_same_upload(picture) { panic("different pictures have different ids") }
    return false
  }

  @pictures.insert(id, picture)
  _ = @update_trees(id, picture, :file)
  @await_expiry(id, picture)  // The clock may have been set back.
  @plan_expiry()
  true
}

// Gives a picture a new copy of its bytes.
pub fn State.mend(edit self, id: Str, file: File) {
  claim (old @pictures).row(id) is some(was) and @pictures.row(id) == Picture { ..was, file }

  picture = @pictures.get(id) else panic("the caller has found it")
  if file.sha256 != picture.file.sha256 { panic("the caller has compared them") }
  @pictures.put(id, Picture { ..picture, file })
}

// Gives a picture another number. Returns false if a hold covers it, unless an administrator is
// moving it to an unreleased hold.
pub fn State.correct(edit self, id: Str, container: Container, now: Moment, role: Int) -> Bool {
  spec was = (old @pictures).row(id)
  spec has_it_already = was is some(it) and it.container() == container
  spec may_move = role >= admin_role
    and was is some(it)
    and (old @holds).cover_unreleased(Picture { ..it, corrected: container })
  claim result == (has_it_already or may_move or was is some(it) and not @holds.cover(it, now))
  claim if result {
    @pictures.row(id) is some(it) and it.container() == container
  }

  claim if has_it_already or not result { identical(self, old self) }

  // No other picture changes, and nor does any folder, so a listing can't lose its place.
  claim every other: Text {
    if other != id { @pictures.row(other) == (old @pictures).row(other) }
  }

  claim identical(@tree, old @tree)

  // Each hold keeps all the evidence that it had, but for what an administrator leaves in one that
  // has no end.
  claim identical(@holds, old @holds)
  claim every hold_id: Text {
    if @holds.by_id.row(hold_id) is some(hold) and was is some(it) and hold.covers(it, now) {
      @pictures.row(id) is some(kept)
        and (hold.covers(kept, now) or (role >= admin_role and @holds.cover_unreleased(kept)))
    }
  }

  picture = @pictures.get(id) else panic("the caller has found it")
  if picture.container() == container { return true }
  corrected = Picture { ..picture, corrected: container }
  is_safe = role >= admin_role and @holds.has_unreleased_on(corrected)
  if not is_safe and @holds.has_in_force_on(picture, now) { return false }

  @pictures.put(id, corrected)

  // Expiry may have left it to the sweep of a hold that has just ended, which won't find it now.
  @await_expiry(id, picture)
  @plan_expiry()
  true
}

// Deletes a picture, and returns how much work that was.
fn State.delete(edit self, id: Str, picture: Picture) -> Int {
  @pictures.remove(id)
  @update_trees(id, picture, :unfile)
}

type Update = file | unfile

// Puts a picture in the trees or takes it out, and returns how much work that was.
fn State.update_trees(edit self, id: Str, picture: Picture, update: Update) -> Int {
  claim if update is :unfile { @tree.size() <= (old @tree).size() }

  // A withdrawn order may be asked for again, so its tree mustn't hold on to a picture that's gone.
  orders = if update is :file { @orders_kept_up() } else { @orders_with_trees() }
  var work = 0
  for order in orders {
    work += @update_tree(order, order.key(id, picture.sighting), update)
  }

  work
}

fn State.update_tree(edit self, order: Order, key: Str, update: Update) -> Int {
  limit = @working_limit()
  size_before = @tree.size()
  match update {
    :file => @tree.file(order, key, limit)
    :unfile => @tree.unfile(order, key, limit)
  }

  1 + (@tree.size() - size_before).abs()
}
