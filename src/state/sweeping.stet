// Removes what has expired: first records, then the retries of renewed ones, and then exemptions.
part of state

// Removes up to `limit` expired records, retries and exemptions, and returns how many. Each
// outlasts its lifetime by the tolerance, because a request that was made in time may still be on
// its way.
pub fn State.remove_expired(edit self, now: Moment, policy: Policy, limit: Size) -> Int {
  // Only overdue records and retries are removed, and none of those is left after a short batch.
  claim every key: Relationship {
    @records.row(key) == (old @records).row(key)
      or (@records.row(key) is none and (old self).has_overdue_record(key, now, policy))
      or (@has_lost_retry(key, old self) and (old self).has_overdue_retry(key, now, policy))
  }

  claim result >= limit or every key: Relationship { not @has_overdue_record(key, now, policy) }
  claim result >= limit or every key: Relationship { not @has_overdue_retry(key, now, policy) }

  // The same goes for exemptions.
  claim @has_only_lost_overdue_exemptions(old self, now, policy)
  claim result >= limit or every scope: Scope { not @has_overdue_exemption(scope, now, policy) }

  claim if result > 0 {
    @has_lost_a_row(old self) or any key: Relationship { @has_lost_retry(key, old self) }
  }

  var removed: Int = @remove_records(@find_overdue_records(:waiting, now, policy, limit))
  removed += @remove_records(@find_overdue_records(:known, now, policy, limit - removed))
  removed += @remove_overdue_retries(now, policy, limit - removed)
  removed + @remove_overdue_exemptions(now, policy, limit - removed)
}

// Each kind of record has its own lifetime, and so its own index of dates.
type RecordKind = waiting | known

// Finds records that are too old, and then those that are dated too far ahead.
fn State.find_overdue_records(
  self,
  kind: RecordKind,
  now: Moment,
  policy: Policy,
  limit: Size,
) -> List<Relationship> {
  claim result.size <= limit
  claim every key in result { @has_overdue_record(key, now, policy) }
  claim result.size == limit or every key: Relationship {
    if @records.row(key) is some(record)
        and record.is_overdue(now, policy)
        and (record.stage is :waiting) == (kind is :waiting) {
      result.has(key)
    }
  }

  (by_date, lifetime) = match kind {
    :waiting => (@records.all_by(it => it.waiting), policy.retry_window)
    :known => (@records.all_by(it => it.known), policy.retention)
  }

  span = lifetime + policy.tolerance
  too_old = by_date.through(now - span).limit(limit).keys()
  too_old + by_date.from(now + span).limit(limit - too_old.size).keys()
}

spec fn State.has_overdue_record(self, key: Relationship, now: Moment, policy: Policy) -> Bool {
  @records.row(key) is some(record) and record.is_overdue(now, policy)
}

// A sender may go on writing for years, but its retry is forgotten on schedule.
fn State.remove_overdue_retries(edit self, now: Moment, policy: Policy, limit: Size) -> Size {
  claim result <= limit
  claim every key: Relationship {
    @records.row(key) == (old @records).row(key)
      or (@has_lost_retry(key, old self) and (old self).has_overdue_retry(key, now, policy))
  }

  claim result == limit or every key: Relationship { not @has_overdue_retry(key, now, policy) }
  claim if result > 0 {
    any key: Relationship { @has_lost_retry(key, old self) }
  }

  cutoff = now - (policy.retention + policy.tolerance)
  overdue = @records.all_by(it => it.kept_retries).through(cutoff).limit(limit).keys()
  for done, relationship in overdue {
    invariant every key: Relationship {
      if overdue[..done].has(key) {
        @has_lost_retry(key, old self)
      } else {
        @records.row(key) == (old @records).row(key)
      }
    }

    record = @records.get(relationship) else panic("an index only has records that exist")
    @records.put(relationship, record.without_retry())
  }

  overdue.size
}

spec fn State.has_overdue_retry(self, key: Relationship, now: Moment, policy: Policy) -> Bool {
  @records.row(key) is some(record) and record.has_overdue_retry(now, policy)
}

spec fn State.has_lost_retry(self, key: Relationship, before: State) -> Bool {
  before.records.row(key) is some(Record { stage: :renewed(some(_)), since })
    and @records.row(key) == Record { stage: :renewed(none), since }
}

// The ways for an exemption to be overdue. An index can't depend on the policy, so those that are
// overdue by their own length are found apart from those that are by a lowered retention.
type Lapse = ended | past_retention | misdated | misdated_by_retention

fn Lapse.cutoff(self, now: Moment, policy: Policy) -> Moment {
  earliest = now - policy.tolerance
  latest = now + policy.tolerance + policy.tolerance + policy.tolerance
  match self {
    :ended => earliest
    :past_retention => earliest - policy.retention
    :misdated => latest
    :misdated_by_retention => latest + policy.retention
  }
}

spec fn State.has_lapsed(self, scope: Scope, lapse: Lapse, cutoff: Moment) -> Bool {
  @exemptions.row(scope) is some(exemption) and match lapse {
    :ended => exemption.since + exemption.length < cutoff
    :past_retention => exemption.since < cutoff
    :misdated => exemption.since - exemption.length > cutoff
    :misdated_by_retention => exemption.since > cutoff
  }
}

fn State.find_lapsed(self, lapse: Lapse, cutoff: Moment, limit: Size) -> List<Scope> {
  claim result.size <= limit
  claim every scope in result { @has_lapsed(scope, lapse, cutoff) }
  claim result.size == limit or every scope: Scope {
    if @has_lapsed(scope, lapse, cutoff) { result.has(scope) }
  }

  lapsed = match lapse {
    :ended => @exemptions.all_by(it => it.ends).before(cutoff)
    :past_retention => @exemptions.all_by(it => it.dates).before(cutoff)
    :misdated => @exemptions.all_by(it => it.leads).after(cutoff)
    :misdated_by_retention => @exemptions.all_by(it => it.dates).after(cutoff)
  }

  lapsed.limit(limit).keys()
}

fn State.remove_overdue_exemptions(edit self, now: Moment, policy: Policy, limit: Size) -> Int {
  claim @has_only_lost_overdue_exemptions(old self, now, policy)
  claim result >= limit or every scope: Scope { not @has_overdue_exemption(scope, now, policy) }
  claim if result > 0 { @has_lost_a_row(old self) }

  var removed = 0
  for done, lapse in Lapse.all {
    // Every lapse makes an exemption overdue, and each overdue one has at least one of them.
    invariant @has_only_lost_overdue_exemptions(old self, now, policy)
    invariant if removed > 0 { @has_lost_a_row(old self) }
    invariant removed >= limit or every earlier in Lapse.all[..done] {
      every scope: Scope { not @has_lapsed(scope, earlier, earlier.cutoff(now, policy)) }
    }

    removed += @remove_exemptions(@find_lapsed(lapse, lapse.cutoff(now, policy), limit - removed))
  }

  removed
}

spec fn State.has_overdue_exemption(self, scope: Scope, now: Moment, policy: Policy) -> Bool {
  @exemptions.row(scope) is some(exemption) and exemption.is_overdue(now, policy)
}

spec fn State.has_only_lost_overdue_exemptions(
  self,
  before: State,
  now: Moment,
  policy: Policy,
) -> Bool {
  every scope: Scope {
    @exemptions.row(scope) == before.exemptions.row(scope)
      or (@exemptions.row(scope) is none and before.has_overdue_exemption(scope, now, policy))
  }
}
