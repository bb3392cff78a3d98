// Deleting pictures when their time is up, which takes two chores. `expire` goes through the
// pictures in order of upload, and passes over those that are held. `end_holds` comes back for
// those, by sweeping the pictures of each hold that ends.
part of state

// Work that's done in the background when it falls due.
type Chore = expire | end_holds

// Reading this many holds counts as 1 too, since one container may have thousands.
const holds_per_work = 100

pub fn do_chore(edit state: State, edit tx: Tx, name: Str) {
  // `jobs.when_due` lets every step use the reserve, which holds need.
  claim state.tree.size() <= (old state).tree.size()

  // A simulated full disk has no reserve, so no test would notice if expiry stopped using it.
  claim before State.expire_batch(_, _) { Tx.allow_when_full called }
  claim before State.end_holds_batch(_, _) { Tx.allow_when_full called }

  // Earlier releases saved one for refiling too.
  chore = Chore.from_name(name) else return state.chores.remove(name)
  match chore {
    :expire => {
      tx.allow_when_full()  // This is what makes room.
      state.expire_batch(tx.now)
    }
    :end_holds => {
      tx.allow_when_full()
      state.end_holds_batch(tx.now)
    }
  }
}

// Has a chore's next batch follow at once. A time from the clock wouldn't, if that were set back.
// It takes turns between two, since `jobs.when_due` needs each batch to change it.
fn State.carry_on(edit self, chore: Chore) {
  long_ago = Moment.from_ms(time.min_millis)
  @chores.put(
    chore.name,
    if @chores.get(chore.name) == long_ago { long_ago + 1ms } else { long_ago },
  )
}

fn State.oldest(self) -> (Text, Picture)? {
  @pictures.all_by(it => it.received).limit(1).to_list().pop()
}

// Returns the oldest picture that expiry hasn't passed over.
fn State.next_to_expire(self) -> (Text, Picture)? {
  Place { time, id } = @passed else return @oldest()
  @pictures.all_with_key(it => it.received, time).after(id).limit(1).to_list().pop()
    else @pictures.all_by(it => it.received).after(time).limit(1).to_list().pop()
}

// Sees that expiry has still to come to a picture.
fn State.await_expiry(edit self, id: Str, picture: Picture) {
  if @passed is some(place) and Place { time: picture.received, id } <= place {
    @passed = Place { time: picture.received }
  }
}

fn State.plan_expiry(edit self) {
  (_, next) = @next_to_expire() else return @chores.remove(Chore.expire.name)
  due = next.expiry(@keep_days)
  if @chores.get(Chore.expire.name) != due { @chores.put(Chore.expire.name, due) }
}

fn State.expire_batch(edit self, now: Moment, most_work: Int = batch_work) {
  var work = 0
  while @next_to_expire() is some((id, picture)) and picture.expiry(@keep_days) <= now {
    invariant @tree.size() <= (old @tree).size()
    invariant every other: Text {
      if (old @pictures).row(other) is some(kept) and @holds.cover(kept, now) {
        @pictures.row(other) == kept
      }
    }

    if work >= most_work { return @carry_on(:expire) }
    found = @holds.find_in_force(picture, now)
    work += found.holds_read / holds_per_work
    if found.hold is none {
      work += @delete(id, picture)
    } else {
      @passed = Place { time: picture.received, id }
      work += 1
    }
  }

  @plan_expiry()
}

pub fn State.place_hold(
  edit self,
  claim_number: ClaimNumber,
  lookup: Lookup,
  new_id: Str,
  now: Moment,
) -> Text {
  @holds.place(claim_number, lookup, new_id, now)
}

// Does nothing if there's no such hold.
pub fn State.release_hold(edit self, id: Str, now: Moment) {
  ends = @holds.release(id, now) else return
  @chores.put(Chore.end_holds.name, min(ends, @chores.get(Chore.end_holds.name) else ends))
}

// The pictures of a hold that has ended, and how far they've been looked through, by `taken`.
data Sweep { lookup: Lookup, place: Place }

// Removes the holds that have ended, one at a time, and sweeps the pictures of each.
fn State.end_holds_batch(edit self, now: Moment, most_work: Int = batch_work) {
  var work = 0
  while work < most_work {
    invariant @tree.size() <= (old @tree).size()
    invariant every other: Text {
      if (old @pictures).row(other) is some(kept) and @holds.cover(kept, now) {
        @pictures.row(other) == kept
      }
    }

    if @sweep.take() is some(sweep) {
      work += @sweep_next(sweep, now)
    } else {
      ended = @holds.remove_one_ended(now) else break
      @sweep = Sweep { lookup: ended.lookup, place: ended.lookup.start() }
    }

    work += 1
  }

  @plan_expiry()
  if work >= most_work { return @carry_on(:end_holds) }
  due = @holds.first_to_end()?.1.ends
  @chores.put(Chore.end_holds.name, due else return @chores.remove(Chore.end_holds.name))
}

// Deals with a sweep's next picture, and saves the sweep again unless it's over. Returns how much
// more work that was than looking at the picture.
fn State.sweep_next(edit self, sweep: Sweep, now: Moment) -> Int {
  lookup = sweep.lookup
  (id, picture) = lookup.find(@pictures, sweep.place, 1).pop() else return 0
  found = @holds.find_even_if_ended(picture)
  work = found.holds_read / holds_per_work

  // All that another hold has can be left to that one's sweep, even if it has ended too.
  if found.hold is some(other) {
    place = Place { time: other.lookup.latest() + 1ms }
    if place.time <= lookup.latest() { @sweep = Sweep { lookup, place } }
    return work
  }

  @sweep = Sweep { lookup, place: Place { time: picture.sighting.taken, id } }
  if picture.expiry(@keep_days) <= now { return work + @delete(id, picture) }
  @await_expiry(id, picture)  // It may have been passed over before keep_days was raised.
  work
}

pub fn State.set_keep_days(edit self, keep_days: KeepDays) {
  @keep_days = keep_days
  @plan_expiry()
}

pub spec fn State.has_uncovered_as_old_as(self, days: KeepDays, now: Moment) -> Bool {
  any id: Text {
    @pictures.row(id) is some(picture)
      and picture.is_as_old_as(days, now)
      and not @holds.cover(picture, now)
  }
}

// Whether a picture that no hold covers would be due to expire if pictures were kept for this long.
pub fn State.has_expired(self, keep_days: KeepDays, now: ChangeTime) -> Bool {
  claim result == @has_uncovered_as_old_as(keep_days, now)

  // Every picture may be held, and this has to end within one change. So it first tries the hold
  // that covered the container's last picture, which is much quicker than a search.
  var last_used = Map<Text, Lookup>()
  old_enough = @pictures.all_by(it => it.received).through(now - 24h * keep_days)
  spec rows = old_enough.plan.rows
  prove every id: Text {
    if @pictures.row(id) is some(picture) and picture.is_as_old_as(keep_days, now) {
      rows.get(id) == picture
    }
  }

  for row in take old_enough {
    invariant every _, lookup in last_used {
      every seen: Picture {
        if lookup.matches(seen) { @holds.cover(seen, now) }
      }
    }

    invariant every id: Text {
      if rows.get(id) is some(picture) and _rest.rows_left().get(id) is none {
        @holds.cover(picture, now)
      }
    }

    is_covered = row.read(picture => {
      last_used.get(picture.container()) is some(lookup) and lookup.matches(picture)
    })

    if is_covered { continue }
    hold = row.read(picture => @holds.find_in_force(picture, now).hold) else return true
    last_used[hold.lookup.container] = hold.lookup
  }

  false
}

// Counts those pictures. It only has to visit the ones that are covered.
pub fn State.count_expired(self, keep_days: KeepDays, now: Moment) -> Size {
  latest = now - 24h * keep_days
  var count = @pictures.all_by(it => it.received).through(latest).count()
  for lookup in @holds.merged(now) {
    for row in lookup.walk(@pictures) {
      if row.read(picture => picture.received <= latest) { count -= 1 }
    }
  }

  count
}
