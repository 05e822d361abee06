// How a batch or a trial reads and searches for up to a minute, while the store and the other
// requests carry on.
import error
import tasks
import server/marks
import server/store
import ./state { State, database }

// For one request, and again for its search.
pub const max_memory = 1 << 30

// After a large merge or a compaction, the store drops its old files from under a read or a change
// that goes a second without reading. That's worth another try, unlike a change that took too long,
// and only the reason tells them apart.
pub fn is_lost_read(e: error.Error) -> Bool {
  e.had_no_effect() and "{e.reason}".starts_with("saved rows weren't read in time")
}

// Even a survey's read can be lost, while it waits its turn behind other batches. This starts it
// again, where `database.read` would end the request.
pub fn read_until_done<T: Copy + Owned, E: Copy>(
  read: pure fn(State) -> T fails E | error.Error allowing marks.Rows,
) -> T {
  loop {
    return store.read_state(database.state(), read) catch error.Error(e) {
      if not is_lost_read(e) { fail e }
      if tasks.sleep(100ms) is not :woke { fail out_of_time() }
      continue
    }
  }
}

// Runs a search in a task of its own. That takes turns with this core's other requests, until the
// route's time limit. `request.compute` would keep a small batch waiting behind a crowd of slow
// ones.
pub fn search<T: Copy + Owned>(run: pure fn() -> T fails error.Error) -> T {
  limits = tasks.Limits { memory: max_memory }
  tasks.isolated_yielding(limits, forever, run) catch tasks.StopReport(stop) {
    if stop.reason is :canceled | :shutdown { fail out_of_time() }
    fail error.new(500, "a search was stopped: {stop.reason}")
  }
}

fn out_of_time() -> error.Error { error.unavailable("a batch ran out of time") }
