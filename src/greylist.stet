// The rules for one relationship, which is a network, a sender and a recipient.
//
// An attempt is judged by the time that the mail server put in its request, and never by when the
// datagram arrives. A copy has the same time as its original, so it can't pass for a later retry.
import ./policy { Policy }

pub type Stage = waiting | passed

// All that's remembered of a relationship. `since` is the time of the first attempt while it's
// waiting, and the time of the successful retry once it has passed.
pub data Record { stage: Stage, since: Moment }

pub type Verdict =
  | first_attempt(wait: Duration)
  | early_retry(wait: Duration)
  | proper_retry
  | known
  | trusted

pub fn Stage.lifetime(self, policy: Policy) -> Duration {
  match self {
    :waiting => policy.retry_window
    :passed => policy.retention
  }
}

// A record that's dated far ahead comes from clocks that have since been put right. It doesn't
// count, or its sender would have to wait until that date.
fn Record.is_live(self, at: Moment, policy: Policy) -> Bool {
  (at - @since).abs() < @stage.lifetime(policy)
}

// Decides on a delivery attempt that was made at `at`. A proper retry counts as one even if its
// network is trusted by now, since it's evidence that will keep the network so.
pub fn judge(record: Record?, is_trusted: Bool, at: Moment, policy: Policy) -> Verdict {
  if record is some(found) and found.is_live(at, policy) {
    if found.stage is :passed { return :known }
    waited = at - found.since
    if waited >= policy.delay { return :proper_retry }
    if not is_trusted { return :early_retry(policy.delay - waited) }
  }

  if is_trusted { :trusted } else { :first_attempt(policy.delay) }
}

// Returns the record that replaces the old one, or none if this verdict leaves it as it is.
pub fn Verdict.new_record(self, at: Moment) -> Record? {
  match self {
    :first_attempt(_) => Record { stage: :waiting, since: at }
    :proper_retry => Record { stage: :passed, since: at }
    :early_retry(_) | :known | :trusted => none
  }
}
