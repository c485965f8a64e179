// Removes records from the saved state.
import tasks
import server/rules
import server/saved_state
import ./policy { Policy }
import ./rewrites
import ./state { Person, State, database }

const sweep_interval = 1m

// Verdicts wait for each change, so a large removal is made in several. A batch also has to fit in
// the store's reserve when memory is full, which one of 1,000 records doesn't.
const batch_size = 100
const batch_time_limit = 5s

// A removed record stays in the store's files until they're rewritten.
pub const store_options = saved_state.Options { erase_within: 1h }

// Calls `remove_batch`, which returns how many records it removed, until none are left. A
// shutdown waits for one batch.
fn remove_all(remove_batch: pure fn(edit State, Moment) -> Int uses nothing) {
  loop {
    if tasks.is_canceled() { fail NoAnswer {} }
    removed = tasks.uncanceled(batch_time_limit, () => {
      database.change(rules.no_caller(), (state, tx) => {
        tx.allow_when_full()
        remove_batch(edit state, tx.now)
      })
    })

    if removed < batch_size { return }
  }
}

// Removes a person's records, and rewrites the files. It does that even if there are no records,
// since the files may have some that have expired, or that an interrupted erasure removed.
pub fn erase(person: Person) {
  claim if succeeds { rewrites.purge_files returned _ }
  claim before rewrites.purge_files() { remove_all returned _ }

  // It removes this person's records and no others, and goes on until a batch that isn't full has
  // been saved. `State.remove_person` says that such a batch leaves none.
  claim before State.remove_person(_, whose, _) { whose == person }
  claim before rewrites.purge_files() {
    any saved_state.Database<State>.change<Int>(_) returned removed {
      removed < batch_size
        and State.remove_person(person: person, limit: batch_size) returned removed
    }
  }

  remove_all((state, _) => state.remove_person(person, batch_size))
  rewrites.purge_files()
}

fn sweep(policy: Policy) {
  // It goes by this policy, and on until a batch that isn't full has been saved.
  claim before State.remove_expired(_, _, applied, _) { applied == policy }
  claim if succeeds {
    any saved_state.Database<State>.change<Int>(_) returned removed {
      removed < batch_size and State.remove_expired(limit: batch_size) returned removed
    }
  }

  remove_all((state, now) => state.remove_expired(now, policy, batch_size))
}

// Removes the expired records, at once and then at every interval, until it's canceled.
pub fn sweep_regularly(policy: Policy) {
  loop {
    // A sweep that's stopped for lack of memory mustn't end the server.
    tasks.isolated(() => sweep(policy)) catch e {
      Log.line("can't remove the expired records: {e}")
    }

    if tasks.sleep(sweep_interval) is not :woke { return }
  }
}
