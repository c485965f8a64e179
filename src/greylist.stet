// The rules for one relationship, which is a network, a sender and a recipient.
//
// An attempt is judged by the time that the mail server put in its request, and never by when the
// datagram arrives. A copy has the same time as its original, so it can't pass for a later retry.
import ./policy { Policy }
import ./proofs/bounds

// A renewed record keeps the time of its successful retry, if it had one, since its network's trust
// goes by that and not by its mail.
pub type Stage = waiting | passed | renewed(retried_at: Moment?)

// All that's remembered of a relationship. `since` is the time of the first attempt while it's
// waiting, of the successful retry once it has passed, and of the latest mail once it's renewed.
pub data Record { stage: Stage, since: Moment }
  where stage is not :renewed(some(retried_at)) or retried_at < since

pub type Verdict =
  | first_attempt(wait: Duration)
  | early_retry(wait: Duration)
  | proper_retry
  | known
  | trusted
  | exempt

pub fn Stage.lifetime(self, policy: Policy) -> Duration {
  match self {
    :waiting => policy.retry_window
    :passed | :renewed(_) => policy.retention
  }
}

// Whether the sender's wait is over, so that its mail is accepted for as long as this is live.
pub fn Record.is_known(self) -> Bool {
  // Other claims call this too, so it has one of its own.
  claim result == (@stage is not :waiting)

  @stage is :passed | :renewed(_)
}

pub fn Record.retried_at(self) -> Moment? {
  match @stage {
    :waiting => none
    :passed => @since
    :renewed(retried_at) => retried_at
  }
}

// A record that's dated far ahead comes from clocks that have since been put right. It doesn't
// count, or its sender would have to wait until that date.
pub fn Record.is_live(self, at: Moment, policy: Policy) -> Bool {
  spec span = if @stage is :waiting { policy.retry_window } else { policy.retention }
  claim result == (-span < at - @since < span)

  (at - @since).abs() < @stage.lifetime(policy)
}

// Whether this counts toward its network's trust.
pub fn Record.has_live_retry(self, at: Moment, policy: Policy) -> Bool {
  @is_live(at, policy) and @retried_at() is some(retry) and (at - retry).abs() < policy.retention
}

// Returns what this becomes when its mail is accepted at `at`, or none if that changes nothing.
fn Record.renewal(self, at: Moment, policy: Policy) -> Record? {
  if not @is_live(at, policy) { return none }
  if @stage is :waiting {
    // Mail may be dated before the first attempt, and mustn't cut the retry window short.
    since = max(at, @since - (policy.retention - policy.retry_window))
    return Record { stage: :renewed(none), since }
  }

  if at > @since { Record { stage: :renewed(@retried_at()), since: at } } else { none }
}

// Whether a sweep at `now` has to remove this record.
pub spec fn Record.is_overdue(self, now: Moment, policy: Policy) -> Bool {
  span = policy.tolerance + if @stage is :waiting { policy.retry_window } else { policy.retention }
  not (now - span < @since < now + span)
}

// Whether a sweep at `now` has to forget a retry that a renewal has kept.
pub spec fn Record.has_overdue_retry(self, now: Moment, policy: Policy) -> Bool {
  @stage is :renewed(some(retry)) and retry <= now - (policy.retention + policy.tolerance)
}

pub fn Record.without_retry(self) -> Record { Record { stage: :renewed(none), since: @since } }

// Decides on a delivery attempt that was made at `at`. A proper retry counts as one even if its
// network is trusted by now, since it's evidence that will keep the network so.
pub fn judge(record: Record?, is_trusted: Bool, at: Moment, policy: Policy) -> Verdict {
  // **Strangers wait.** Mail is accepted only from a trusted network, or with a live record that
  // is known or has waited long enough.
  claim if not is_trusted and result.wait() is none {
    record is some(found)
      and at - found.since < policy.retention
      and (found.is_known() or policy.delay <= at - found.since < policy.retry_window)
  }

  // **Exemptions** are left to the caller, which only looks for one if the mail would wait.
  claim result is not :exempt

  // **A trusted network** never waits.
  claim if is_trusted { result.wait() is none }

  // **Proper retries** are accepted, and nothing else counts as one.
  claim (result is :proper_retry) == is_proper_retry(record, at, policy)

  spec after = result.record_after(record, at, policy)

  // **Only a proper retry passes,** and a new record has the time of the attempt that made it.
  claim after == record
    or after == Record {
      stage: if is_proper_retry(record, at, policy) { :passed } else { :waiting },
      since: at,
    }
    or (result is :known | :trusted and after?.stage is some(:renewed(_)))

  // **A renewal** needs a record that hasn't expired, and neither adds a retry nor moves one.
  claim if result is :known | :trusted {
    if record is some(found) and found.is_live(at, policy) {
      after is some(kept) and kept.is_known() and kept.retried_at() == found.retried_at()
    } else {
      after == record
    }
  }

  // **Early retries** leave the record as it is, unless they're accepted. Then the sender is known
  // for the retention after that mail, or until the window closes if that's later.
  claim if record is some(found)
      and found.stage is :waiting
      and -policy.retry_window < at - found.since < policy.delay {
    if is_trusted {
      after is some(Record { stage: :renewed(none), since })
        and since == max(at, found.since - (policy.retention - policy.retry_window))
    } else {
      after == record
    }
  }

  // **A known sender** is accepted for the whole retention, which then runs from its latest mail.
  claim if record is some(found)
      and found.is_known()
      and -policy.retention < at - found.since < policy.retention {
    result is :known and after?.since == max(at, found.since)
  }

  if record is some(found) and found.is_live(at, policy) {
    if found.is_known() { return :known }
    waited = at - found.since
    if waited >= policy.delay { return :proper_retry }
    if not is_trusted { return :early_retry(policy.delay - waited) }
  }

  if is_trusted { :trusted } else { :first_attempt(policy.delay) }
}

// Whether the sender is told to try later, which is all that an exemption may change.
pub fn Verdict.is_deferral(self) -> Bool { self is :first_attempt(_) | :early_retry(_) }

// Returns the record that replaces the old one, or none if this verdict leaves it as it is.
pub fn Verdict.new_record(self, before: Record?, at: Moment, policy: Policy) -> Record? {
  match self {
    :first_attempt(_) => Record { stage: :waiting, since: at }
    :proper_retry => Record { stage: :passed, since: at }
    :known | :trusted => (try before).renewal(at, policy)
    :early_retry(_) | :exempt => none
  }
}

// How long the sender has to wait, or none if the mail is accepted.
pub spec fn Verdict.wait(self) -> Duration? {
  match self {
    :first_attempt(wait) | :early_retry(wait) => wait
    :proper_retry | :known | :trusted | :exempt => none
  }
}

pub spec fn Verdict.record_after(self, before: Record?, at: Moment, policy: Policy) -> Record? {
  if @new_record(before, at, policy) is some(record) { record } else { before }
}

pub spec fn is_proper_retry(record: Record?, at: Moment, policy: Policy) -> Bool {
  record is some(found)
    and found.stage is :waiting
    and policy.delay <= at - found.since < policy.retry_window
}

// A sender who waits for just as long as it was told to is accepted.
pub proof fn waiting_as_told_works(
  record: Record?,
  is_trusted: Bool,
  at: Moment,
  retry_at: Moment,
  policy: Policy,
) {
  // A wait may be nearly twice the window.
  require policy.retry_window <= bounds.for_one_row
  require judge(record, false, at, policy).wait() == retry_at - at

  claim judge(
    judge(record, false, at, policy).record_after(record, at, policy),
    is_trusted,
    retry_at,
    policy,
  ) is :proper_retry
}

// No request that could still be carried out misses a record that a sweep removes.
pub proof fn overdue_record_is_not_needed(
  record: Record,
  is_trusted: Bool,
  at: Moment,
  now: Moment,
  policy: Policy,
) {
  require (record.since - Moment.epoch()).abs() <= bounds.for_one_row
  require record.is_overdue(now, policy), policy.is_fresh(at, now)

  claim judge(record, is_trusted, at, policy) == judge(none, is_trusted, at, policy)

  // Nor does it count toward its network's trust.
  claim not record.has_live_retry(at, policy)
}

// Nor does any miss a retry that a sweep forgets.
pub proof fn overdue_retry_is_not_needed(
  record: Record,
  is_trusted: Bool,
  at: Moment,
  now: Moment,
  policy: Policy,
) {
  require record.retried_at() is some(retry)
    and (retry - Moment.epoch()).abs() <= bounds.for_one_row
  require record.has_overdue_retry(now, policy), policy.is_fresh(at, now)

  claim judge(record, is_trusted, at, policy)
    == judge(record.without_retry(), is_trusted, at, policy)
  claim not record.has_live_retry(at, policy)
}

// What can happen to a record. It's removed when it expires, or is erased.
pub data Arrival { at: Moment, now: Moment, is_trusted: Bool }
pub type Event = arrival(Arrival) | removal

spec fn record_after_event(record: Record?, event: Event, policy: Policy) -> Record? {
  match event {
    :arrival(Arrival { at, now, is_trusted }) => if policy.is_fresh(at, now) {
      judge(record, is_trusted, at, policy).record_after(record, at, policy)
    } else {
      record
    }
    :removal => none
  }
}

spec fn record_after_events(record: Record?, events: [Event], policy: Policy) -> Record? {
  last = events.last() else return record
  record_after_event(record_after_events(record, events[..events.size - 1], policy), last, policy)
}

// Once a request has been answered, no copy of it counts as a retry, whatever happens in between.
// It takes for granted that the clock isn't set back to before that answer.
pub proof fn duplicate_never_counts(
  record: Record?,
  original: Arrival,
  events: [Event],
  is_trusted: Bool,
  policy: Policy,
) {
  require policy.is_fresh(original.at, original.now)
  require every event in events {
    if event is :arrival(later) { later.now >= original.now }
  }

  spec answered = record_after_event(record, :arrival(original), policy)
  claim judge(record_after_events(answered, events, policy), is_trusted, original.at, policy)
    is not :proper_retry

  if not events.is_empty() {
    duplicate_never_counts(record, original, events[..events.size - 1], is_trusted, policy)
  }
}
