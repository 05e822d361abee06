import system
import server/rules
import server/saved_state
import server/saved_state_disk
import ./contact { ContactKey }

// This would fail if the store reworded its error. No scene can lose a read in just one change.
test "a read that the store gave up on is told from a change that took too long"
    with Fs, Disk, FileInfo, FileControl = system.FakeDisk.new() {
  var opened = saved_state_disk.open_in(database, "data")
  opened.fail_reads("ann")
  with saved_state.Store = edit opened {
    var failures = List<error.Error>()
    key: ContactKey = ("ann", Moment.epoch(), "batch")
    _ = store.read_state(database.state(), state => state.contacts.has(key)) catch e {
      failures.push(e)
    }

    expect failures.size == 1 and is_lost_read(failures[0])
  }

  expect not is_lost_read(error.unavailable("it took too long, so it wasn't saved"))
}

test "a survey's read that the store gave up on is started again, until its time is up"
    with Fs, Disk, FileInfo, FileControl = system.FakeDisk.new() {
  var opened = saved_state_disk.open_in(database, "data")
  opened.fail_reads("ann")
  with saved_state.Store = take opened {
    expect tasks.limit_waits(5s, () => knows_ann()) fails error.Error { status: 503, .. }
    known = tasks.map_index(2, index => {
      if index == 0 { return knows_ann() }
      _ = tasks.sleep(1s)
      database.change(rules.no_caller(), (data, tx) => data.opt_out("ann", tx.now))
      true
    })

    expect known[0]
  }
}

// This reads the disk only until Ann opts out.
fn knows_ann() -> Bool {
  key: ContactKey = ("ann", Moment.epoch(), "batch")
  read_until_done(data => data.opt_outs.has("ann") or data.contacts.has(key))
}
