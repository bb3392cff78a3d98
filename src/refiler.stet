// The background task that goes on with a change of layout until it takes hold.
//
// It isn't one of the chores, since `jobs.when_due` would let it use up the reserve that holds
// need.
import runtime
import tasks
import server/rules
import ./state { database, refile }

pub fn run() {
  var was_refused = false
  while tasks.may_wait() {
    // `database.watch` would save asking, but it left room for an eighth fewer pictures.
    if database.state().refiling is none {
      _ = tasks.sleep(100ms)
      continue
    }

    has_room = has_spare_memory()
    database.change(
      rules.no_caller(),
      (state, tx) => refile(edit state, edit tx, has_room),
    ) catch e {
      if not was_refused { Log.line("pending settings have to wait: {e}") }
      was_refused = true
      _ = tasks.sleep(5s)
      continue
    }

    was_refused = false
  }
}

// The reserve begins at 75% of the limit, but the store lets a large change go a little past that.
const most_percent_used = 74

fn has_spare_memory() -> Bool {
  limit = runtime.read(:memory_limit) else return true
  used = runtime.read(:memory_long_lived) else panic("memory that has a limit is measured")
  used < limit / 100 * most_percent_used
}
