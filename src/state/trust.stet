// Decides whether a network is trusted, by counting its successful retries.
part of state

// The store counts any number of retries at once, but a proof can only follow a walk through them.
// Up to this many, the walk costs much less than saving a verdict.
const max_walked_retries = 20

// Whether this relationship is one of the network's successful retries, and is still remembered.
spec fn State.vouches(
  self,
  key: Relationship,
  network: Pseudonym,
  at: Moment,
  policy: Policy,
) -> Bool {
  key.network == network
    and @records.row(key) is some(record)
    and -policy.retention < at - record.since < policy.retention
    and (record.stage is :passed
      or (record.stage is :renewed(some(retry))
        and -policy.retention < at - retry < policy.retention))
}

spec fn State.retries_of(self, network: Pseudonym, at: Moment, policy: Policy) -> [Relationship] {
  claim result.all_distinct(key => key)
  claim every key: Relationship { result.has(key) == @vouches(key, network, at, policy) }

  @records.contents().keys().filter(key => @vouches(key, network, at, policy))
}

// Trust isn't saved, but is counted from the records. So a relationship can't count twice, and
// trust ends with its evidence.
fn State.is_trusted(self, network: Pseudonym, at: Moment, policy: Policy) -> Bool {
  spec retries = @retries_of(network, at, policy)
  claim if policy.trust_after <= 20 { result == (retries.size >= policy.trust_after) }

  if policy.trust_after > max_walked_retries and @can_count_retries(at, policy) {
    return @count_retries(network, at, policy) >= policy.trust_after
  }

  found = @find_retries(network, at, policy)
  proof {
    pigeonhole(found.keys(), key => key, retries)
    if found.size < policy.trust_after { pigeonhole(retries, key => key, found.keys()) }
  }

  found.size == policy.trust_after
}

// A record that was renewed by clocks that were far ahead doesn't count, though its retry may be
// recent. Only a walk can see that, since a count doesn't read the records. The index of dates
// isn't divided by network, so while any network has a known record that far ahead, every network's
// retries are walked.
fn State.can_count_retries(self, at: Moment, policy: Policy) -> Bool {
  @records.all_by(it => it.known).from(at + policy.retention).count() == 0
}

// Counts in the index alone, which is quick however many there are.
fn State.count_retries(self, network: Pseudonym, at: Moment, policy: Policy) -> Int {
  @records
    .all_by(it => it.retries)
    .after((short_id(network), at - policy.retention))
    .before((short_id(network), at + policy.retention))
    .count()
}

// Walks through the records, and stops as soon as it has enough for the network to be trusted.
fn State.find_retries(self, network: Pseudonym, at: Moment, policy: Policy) -> Set<Relationship> {
  claim result.size <= policy.trust_after
  claim every key in result { @vouches(key, network, at, policy) }
  claim result.size == policy.trust_after or every key: Relationship {
    if @vouches(key, network, at, policy) { result.has(key) }
  }

  candidates = @records
    .all_by(it => it.retries)
    .from((short_id(network), at - policy.retention))
    .through((short_id(network), at + policy.retention))
  var found = Set<Relationship>()
  for row in candidates {
    invariant found.size < policy.trust_after
    invariant every key in found { @vouches(key, network, at, policy) }
    invariant every key: Relationship {
      if @vouches(key, network, at, policy) { found.has(key) or _rest.rows_left().has(key) }
    }

    (relationship, record) = (row.key(), row.value())
    if relationship.network == network and record.has_live_retry(at, policy) {
      found.add(relationship)
    }

    if found.size == policy.trust_after { break }
  }

  found
}
