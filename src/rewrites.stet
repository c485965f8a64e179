// Lets erasures share rewrites of the store's files.
//
// Each task that's in the store's own call takes a turn on the core, ahead of any verdict. So just
// one erasure at a time makes that call, and the others sleep.
part proofs/rewrites

import semaphore
import server/saved_state
import ./state { database }

// Rewrites are numbered from 1, in the order that they begin.
pub type Ledger { last_begun: Int = 0, last_finished: Int = 0 }
  // It never shows a rewrite that has yet to begin, which a new erasure would take for its own.
  claim @last_finished <= @last_begun
  claim every method except [finish] { @last_finished == old @last_finished }

pub fn Ledger.new() -> Ledger { Ledger {} }

fn Ledger.next_number(self) -> Int {
  claim result > @last_begun

  @last_begun + 1
}

fn Ledger.begin(edit self) -> Int {
  claim result == @last_begun and result > old @last_begun and @last_finished == old @last_finished

  @last_begun += 1
  @last_begun
}

fn Ledger.finish(edit self, number: Int) {
  require number <= @last_begun
  claim @last_finished == number and @last_begun == old @last_begun

  @last_finished = number
}

fn Ledger.has_reached(self, number: Int) -> Bool {
  claim result == (@last_finished >= number)

  @last_finished >= number
}

pub shared port Rewrites = Ledger { next_number, begin, finish, has_reached }
pub shared port Rewriter = semaphore.Semaphore

// Returns once the files have none of what was removed before this call. A rewrite that has already
// begun won't do, since it may have copied those records.
pub fn purge_files() {
  claim if succeeds {
    saved_state.Database.erase_removed_data returned _
      or any Rewrites.next_number() returned needed { Rewrites.has_reached(needed) returned true }
  }

  // A rewrite is numbered before it begins, and only counts once it has succeeded.
  claim Rewrites.begin.calls.size <= 1
  claim before saved_state.Database.erase_removed_data(_) { Rewrites.begin returned _ }
  claim before Rewrites.finish(number) {
    Rewrites.begin returned number and saved_state.Database.erase_removed_data returned _
  }

  needed = Rewrites.next_number()
  semaphore.with_permit(Rewriter, () => {
    if Rewrites.has_reached(needed) { return }
    number = Rewrites.begin()
    database.erase_removed_data()
    Rewrites.finish(number)
  })
}
