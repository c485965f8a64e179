// The rules for one exemption: how long it lasts, and which of the requests for it decides.
//
// Like an attempt, a request is dated by the time in it, and never by when its datagram arrives.
import ./policy { Policy }
import ./proofs/bounds

// All that's remembered of the request that decides. A withdrawal has a length of 0.
pub data Exemption { since: Moment, length: Duration }

// The length is cut to the retention now as well as later, so that a longer retention can't take an
// exemption past the end that was confirmed.
pub fn Exemption.new(since: Moment, length: Duration, policy: Policy) -> Exemption {
  Exemption { since, length: min(length, policy.retention) }
}

fn Exemption.lifetime(self, policy: Policy) -> Duration { min(@length, policy.retention) }

pub fn Exemption.end(self, policy: Policy) -> Moment { @since + @lifetime(policy) }

// Like any record, one that's dated further ahead than its lifetime comes from clocks that have
// since been put right. But a lifetime may be short, and two requests that are fresh together may
// be dated twice the tolerance apart.
fn Exemption.is_misdated(self, at: Moment, policy: Policy) -> Bool {
  @since - @lifetime(policy) > at + policy.tolerance + policy.tolerance
}

// Whether this is in force for an attempt that was made at `at`, which may be before `since`.
pub fn Exemption.is_live(self, at: Moment, policy: Policy) -> Bool {
  // **It never outlasts** its own length, or the retention as it is now.
  claim if result { at < @since + @length and at < @since + policy.retention }

  // **A withdrawal** covers nothing.
  claim if @length == 0s { not result }

  // **Until its end,** any other is in force for each attempt that could be fresh along with it.
  claim if @length > 0s and @since <= at + policy.tolerance + policy.tolerance {
    result == (at < @since + @length and at < @since + policy.retention)
  }

  @length > 0s and at < @end(policy) and not @is_misdated(at, policy)
}

// Whether a sweep at `now` has to remove this: it has ended, or is misdated, for any fresh request.
// It's kept for the very last moment at which a request that it overruled is fresh.
pub spec fn Exemption.is_overdue(self, now: Moment, policy: Policy) -> Bool {
  @end(policy) < now - policy.tolerance or @is_misdated(now + policy.tolerance, policy)
}

// Returns the one that decides from now on.
pub fn deciding(saved: Exemption?, requested: Exemption, policy: Policy) -> Exemption {
  rival = saved else return requested
  if rival.is_misdated(requested.since, policy) { return requested }
  if rival.since == requested.since {
    return if rival.length < requested.length { rival } else { requested }
  }

  if rival.since > requested.since { rival } else { requested }
}

// No request that could still be carried out misses an exemption that a sweep removes.
pub proof fn overdue_exemption_is_not_needed(
  exemption: Exemption,
  requested: Exemption,
  now: Moment,
  policy: Policy,
) {
  require (now - Moment.epoch()).abs() <= bounds.for_one_row, exemption.length >= 0s
  require exemption.is_overdue(now, policy), policy.is_fresh(requested.since, now)

  claim not exemption.is_live(requested.since, policy)
  claim deciding(exemption, requested, policy) == requested
}
