// A rule about whole histories of the Ledger. Nothing calls these functions. They act out a
// history, and are proved for every one.
part of rewrites

// What `purge_files` is proved to do to the ledger, and nothing else may. It begins a rewrite, and
// finishes that one only if it succeeds. A rewrite is named by how many began before it.
pub type Step = begin | finish(rewrite: Size)

// `numbers` has the number that each rewrite was given.
fn Step.apply(self, edit ledger: Ledger, edit numbers: List<Int>) {
  match self {
    :begin => numbers.push(ledger.begin())
    :finish(rewrite) => if numbers.get(rewrite) is some(number) { ledger.finish(number) }
  }
}

// An erasure only relies on the ledger if a rewrite has succeeded that began after it asked for its
// number. That's so whatever any other erasures do before and after it asks, in any order.
pub fn shared_rewrite_began_later(earlier: [Step], later: [Step]) -> Bool {
  claim result

  // The guard in `finish` never fails, so no history is left out for having panicked there.
  claim before Ledger.finish(finishing, number) { number <= finishing.last_begun }

  var ledger = Ledger(), numbers = List<Int>()
  for step in earlier {
    invariant every number in numbers { number <= ledger.last_begun }

    step.apply(edit ledger, edit numbers)
  }

  (needed, begun_earlier) = (ledger.next_number(), numbers.size)
  var has_later_one_succeeded = false
  for step in later {
    // Every earlier rewrite has too low a number, so only a later one can reach `needed`.
    invariant every rewrite in 0..begun_earlier { numbers[rewrite] < needed }
    invariant has_later_one_succeeded or ledger.last_finished < needed

    if step is :finish(rewrite) and begun_earlier <= rewrite < numbers.size {
      has_later_one_succeeded = true
    }

    step.apply(edit ledger, edit numbers)
  }

  has_later_one_succeeded or not ledger.has_reached(needed)
}
