// Changing the limit or the ways, in the order that it happens: `set_layout` begins a refiling,
// `run_refiler` does its batches, and `is_refiled_so_far` checks each change that's made meanwhile.
part of state

// A change of layout that's under way. Each picture is filed again, in the order of their ids and a
// batch at a time, while the old layout goes on being shown.
pub data Refiling {
  wanted: Layout,

  // The orders whose trees were begun and have never been shown. Any but the wanted one has been
  // withdrawn, and its tree is taken down first.
  new_orders: List<Order>,
  last_id: Text? = none,

  // This is set during the first of two passes, which only divides the folders this far.
  interim_limit: Limit? = none,
}

// A folder is divided all at once, so one pass lowers the limit by this factor at most. Two passes
// can reach any limit.
const steepest_drop = 100

fn Refiling.withdrawn_order(self) -> Order? {
  @new_orders.first_where(order => order != @wanted.order)
}

// The layout that the administrator last asked for.
pub fn State.wanted_layout(self) -> Layout { @refiling?.wanted else @layout }

// The limit that folders are being divided to.
fn State.working_limit(self) -> Limit { @refiling?.interim_limit else @wanted_layout().limit }

fn State.orders_with_trees(self) -> List<Order> { @orders + (@refiling?.new_orders else []) }

fn State.orders_kept_up(self) -> List<Order> {
  wanted = @wanted_layout().order
  if @orders.has(wanted) { @orders } else { @orders + [wanted] }
}

pub fn State.set_layout(edit self, wanted: Layout) {
  claim @wanted_layout() == wanted

  // An administrator's change may use the reserve, so settings that stay pending get none of it.
  claim if @refiling is not none { @tree.size() <= (old @tree).size() }

  if wanted == @wanted_layout() { return }

  var new_orders: List<Order> = @refiling?.new_orders else []
  if not @orders.has(wanted.order) { new_orders.push_unique(wanted.order) }
  is_steep = @layout.limit > wanted.limit * steepest_drop
  @refiling = Refiling {
    wanted,
    new_orders,
    interim_limit: if is_steep { steepest_drop } else { none },
  }

  // Folders may grow to a higher limit at once. A lower one only holds when all have been divided.
  @layout.limit = max(@layout.limit, wanted.limit)

  // It takes hold at once if one batch is enough.
  var refiled = copy self
  refiled.refile_batch()
  if refiled.refiling is none { self = refiled }
}

// The background task that goes on with a refiling until it takes hold. It isn't one of the chores,
// since `jobs.when_due` would let it use up the reserve that holds need.
pub fn run_refiler() {
  var was_refused = false
  while tasks.may_wait() {
    // `database.watch` would save asking, but it left room for an eighth fewer pictures.
    if database.state().refiling is none {
      _ = tasks.sleep(100ms)
      continue
    }

    has_room = has_spare_memory()
    database.change(
      rules.no_caller(),
      (state, tx) => refile(edit state, edit tx, has_room),
    ) catch e {
      if not was_refused { Log.line("pending settings have to wait: {e}") }
      was_refused = true
      _ = tasks.sleep(5s)
      continue
    }

    was_refused = false
  }
}

// The reserve begins at 75% of the limit, but the store lets a large change go a little past that.
const most_percent_used = 74

fn has_spare_memory() -> Bool {
  limit = runtime.read(:memory_limit) else return true
  used = runtime.read(:memory_long_lived) else panic("memory that has a limit is measured")
  used < limit / 100 * most_percent_used
}

// Runs the next batch of a refiling. It fails if that adds to the folders and there's no room.
pub fn refile(edit state: State, edit tx: Tx, has_room: Bool) {
  claim if succeeds and state.tree.size() > (old state).tree.size() {
    has_room and Tx.allow_when_full never called
  }

  // A withdrawn order's tree may be what filled the memory, so taking it down mustn't need room.
  claim if state.refiling?.withdrawn_order() is not none { succeeds and Tx.allow_when_full called }

  if state.refiling is none { return }
  size_before = state.tree.size()
  state.refile_batch()
  if state.tree.size() <= size_before { return tx.allow_when_full() }
  if not has_room { fail error.new(507, "there's no room for more folders") }
}

fn State.refile_batch(edit self) {
  var refiling = @refiling else panic("the caller has seen it")
  var work = 0
  while work < batch_work {
    if refiling.withdrawn_order() is some(order) {
      match @tree.keys(order, everything, 1).pop() {
        some(key) => work += @update_tree(order, key, :unfile)
        none => refiling.new_orders.retain(other => other != order)
      }

      continue
    }

    [(id, picture)] = @pictures.all().after(refiling.last_id).limit(1).to_list() else {
      if refiling.interim_limit is not none {
        // The rules hold a change to one limit, so the second pass begins in a change of its own.
        if work == 0 {
          refiling = Refiling { ..refiling, last_id: none, interim_limit: none }
        }

        break
      }

      @layout = refiling.wanted
      @orders.push_unique(refiling.wanted.order)
      @refiling = none
      return
    }

    work += @update_trees(id, picture, :file)
    refiling.last_id = id
  }

  @refiling = refiling
}

// A store may have too many folders to check in the one change in which a new layout takes hold. So
// each change answers for the pictures that it took the refiling past, and for those that it added.
// Each has to be in every tree, and in folders that fit a lowered limit.
fn is_refiled_so_far(before: State, after: State, limit: Limit) -> Bool {
  is_lowered = limit < before.layout.limit
  orders = after.orders_kept_up()
  if not is_lowered and orders == before.orders { return true }

  // Unless it carries on with the same pass, a change has to start from the first picture.
  carries_on = after.wanted_layout() == before.wanted_layout()
    and after.working_limit() == before.working_limit()
    and orders == before.orders_kept_up()
  var passed = after.pictures.all().after(if carries_on { before.refiling?.last_id } else { none })
  if after.refiling is some(refiling) { passed = passed.through(refiling.last_id else "") }

  var ids = passed.keys()
  _ = after.pictures.all_changes(before.pictures, (id, old_picture, _) => {
    if old_picture is none { ids.push(id) }
    true
  })

  ids.all(id => {
    picture = after.pictures.get(id) else panic("it was just found")
    orders.all(order => {
      key = order.key(id, picture.sighting)
      after.tree.has(order, key)
        and (not is_lowered or after.tree.is_within_around(order, key, limit))
    })
  })
}
