// The saved state, which has one record for each relationship, and one for each exemption.
part state/trust, state/exempting, proofs/state

import server/saved_state
import server/store
import ./exemptions { Exemption }
import ./greylist { Record, Verdict }
import ./policy { Policy }
import ./pseudonyms { Pseudonym, anything }

pub data Relationship { network: Pseudonym, sender: Pseudonym, recipient: Pseudonym }
pub Relationship is Ordered

// What an exemption is saved under. Each field is the hash of what it matches, or else
// `pseudonyms.anything`.
pub data Scope { network: Pseudonym, sender: Pseudonym, recipient: Pseudonym }
pub Scope is Ordered

// What else an exemption may know an attempt's addresses by: the domains that each is in or under,
// and the recipient's name.
pub data Groups { of_sender: List<Pseudonym> = [], of_recipient: List<Pseudonym> = [] }

// What one address is saved as on each side of a relationship. The two differ if the address looks
// like a bounce address.
pub data Person { as_sender: Pseudonym, as_recipient: Pseudonym }

// A proof can follow a range of an index whose keys are numbers, but not bytes. Without the key,
// nobody can make two networks share this number.
fn short_id(network: Pseudonym) -> u64 { network.be64(0) else panic("a pseudonym has 16 bytes") }

data RecordIndexes {
  retries: store.Index<(u64, Moment)>,  // each network's successful retries
  senders: store.Index<Pseudonym>,
  recipients: store.Index<Pseudonym>,
  waiting: store.Index<Moment>,  // the records of each kind, oldest first
  known: store.Index<Moment>,
  kept_retries: store.Index<Moment>,  // the retries of renewed records, which expire before them
}

RecordIndexes is store.Indexes<Relationship, Record> {
  fn add_keys(edit self, relationship: Relationship, record: Record) {
    @senders.add(relationship.sender)
    @recipients.add(relationship.recipient)
    if record.stage is :waiting { @waiting.add(record.since) } else { @known.add(record.since) }
    if record.retried_at() is some(retry) { @retries.add((short_id(relationship.network), retry)) }
    if record.stage is :renewed(some(retry)) { @kept_retries.add(retry) }
  }
}

data ExemptionIndexes {
  senders: store.Index<Pseudonym>,
  recipients: store.Index<Pseudonym>,
  dates: store.Index<Moment>,
  ends: store.Index<Moment>,   // one length after the date
  leads: store.Index<Moment>,  // one length before it, to find those from clocks that were fast
}

ExemptionIndexes is store.Indexes<Scope, Exemption> {
  fn add_keys(edit self, scope: Scope, exemption: Exemption) {
    @senders.add(scope.sender)
    @recipients.add(scope.recipient)
    @dates.add(exemption.since)
    @ends.add(exemption.since + exemption.length)
    @leads.add(exemption.since - exemption.length)
  }
}

pub type State {
  key_fingerprint: Pseudonym? = none,
  records: store.Table<Relationship, Record, store.InMemory, RecordIndexes> = store.Table(),
  exemptions: store.Table<Scope, Exemption, store.InMemory, ExemptionIndexes> = store.Table(),
}

pub State is store.Tables

pub State is saved_state.Stored {
  fn rules(_before: State, _after: State, edit _tx: saved_state.Tx) {}
}

pub const database = saved_state.Database<State>.new()

// Returns false if there are records that were made with another key, which an erasure would miss.
pub fn State.adopt_key(edit self, fingerprint: Pseudonym) -> Bool {
  if @records.size() == 0 and @exemptions.size() == 0 { @key_fingerprint = fingerprint }
  @key_fingerprint == fingerprint
}

pub fn State.record_of(self, relationship: Relationship) -> Record? { @records.get(relationship) }

pub fn State.exemption_of(self, scope: Scope) -> Exemption? { @exemptions.get(scope) }

// Decides on a delivery attempt that was made at `at`, and remembers what it has to. Returns none
// if the request is stale.
pub fn State.attempt(
  edit self,
  relationship: Relationship,
  groups: Groups,
  at: Moment,
  now: Moment,
  policy: Policy,
) -> Verdict? {
  claim (result is not none) == policy.is_fresh(at, now)
  claim @records.differs_only_at(old @records, relationship)

  spec before = (old @records).row(relationship)

  // Unless it would defer mail that's covered, the verdict and the record are just as `judge` says,
  // so what's proved of that holds here.
  claim if result is some(verdict) {
    judged =
      greylist.judge(before, (old self).is_trusted(relationship.network, at, policy), at, policy)
    is_let_in = judged.wait() is not none and (old self).covers(relationship, groups, at, policy)
    verdict == (if is_let_in { :exempt } else { judged })
      and @records.row(relationship) == verdict.record_after(before, at, policy)
  } else {
    @records.row(relationship) == before
  }

  // **Only a proper retry earns trust.** A renewal doesn't make a record count at any new time.
  claim if result is not some(:proper_retry) {
    every asked_at: Moment {
      if @vouches(relationship, relationship.network, asked_at, policy) {
        (old self).vouches(relationship, relationship.network, asked_at, policy)
      }
    }
  }

  // **Exempt mail leaves no trace,** so it earns no trust.
  claim if result is some(:exempt) { identical(self, old self) }

  if not policy.is_fresh(at, now) { return none }
  is_trusted = @is_trusted(relationship.network, at, policy)
  saved = @records.get(relationship)
  verdict = greylist.judge(saved, is_trusted, at, policy)
  if verdict.is_deferral() and @is_exempt(relationship, groups, at, policy) { return :exempt }
  if verdict.new_record(saved, at, policy) is some(record) { @records.put(relationship, record) }
  verdict
}

// Removes up to `limit` expired records, retries and exemptions, and returns how many. Each
// outlasts its lifetime by the tolerance, because a request that was made in time may still be on
// its way.
pub fn State.remove_expired(edit self, now: Moment, policy: Policy, limit: Size) -> Int {
  // Only overdue records and retries are removed, and none of those is left after a short batch.
  claim every key: Relationship {
    @records.row(key) == (old @records).row(key)
      or (@records.row(key) is none and (old self).is_overdue(key, now, policy))
      or (@has_lost_retry(key, old self) and (old self).has_overdue_retry(key, now, policy))
  }

  claim result >= limit or every key: Relationship { not @is_overdue(key, now, policy) }
  claim result >= limit or every key: Relationship { not @has_overdue_retry(key, now, policy) }

  // The same goes for exemptions.
  claim @has_only_lost_overdue_exemptions(old self, now, policy)
  claim result >= limit or every scope: Scope { not @has_overdue_exemption(scope, now, policy) }

  claim if result > 0 {
    @has_lost_a_record(old self) or any key: Relationship { @has_lost_retry(key, old self) }
  }

  var removed: Int = @remove(@find_overdue_waits(now, policy, limit))
  removed += @remove(@find_overdue_known(now, policy, limit - removed))
  removed += @remove_overdue_retries(now, policy, limit - removed)
  removed + @remove_overdue_exemptions(now, policy, limit - removed)
}

// A sender may go on writing for years, but its retry is forgotten on schedule.
fn State.remove_overdue_retries(edit self, now: Moment, policy: Policy, limit: Size) -> Size {
  claim result <= limit
  claim every key: Relationship {
    @records.row(key) == (old @records).row(key)
      or (@has_lost_retry(key, old self) and (old self).has_overdue_retry(key, now, policy))
  }

  claim result == limit or every key: Relationship { not @has_overdue_retry(key, now, policy) }
  claim if result > 0 {
    any key: Relationship { @has_lost_retry(key, old self) }
  }

  cutoff = now - (policy.retention + policy.tolerance)
  overdue = @records.all_by(it => it.kept_retries).through(cutoff).limit(limit).keys()
  for done, relationship in overdue {
    invariant every key: Relationship {
      if overdue[..done].has(key) {
        @has_lost_retry(key, old self)
      } else {
        @records.row(key) == (old @records).row(key)
      }
    }

    record = @records.get(relationship) else panic("an index only has records that exist")
    @records.put(relationship, record.without_retry())
  }

  overdue.size
}

spec fn State.has_overdue_retry(self, key: Relationship, now: Moment, policy: Policy) -> Bool {
  @records.row(key) is some(record) and record.has_overdue_retry(now, policy)
}

spec fn State.has_lost_retry(self, key: Relationship, before: State) -> Bool {
  before.records.row(key) is some(Record { stage: :renewed(some(_)), since })
    and @records.row(key) == Record { stage: :renewed(none), since }
}

// The ways for an exemption to be overdue. An index can't depend on the policy, so those that are
// overdue by their own length are found apart from those that are by a lowered retention.
type Lapse = ended | past_retention | misdated | misdated_by_retention

fn Lapse.cutoff(self, now: Moment, policy: Policy) -> Moment {
  earliest = now - policy.tolerance
  latest = now + policy.tolerance + policy.tolerance + policy.tolerance
  match self {
    :ended => earliest
    :past_retention => earliest - policy.retention
    :misdated => latest
    :misdated_by_retention => latest + policy.retention
  }
}

spec fn State.has_lapsed(self, scope: Scope, lapse: Lapse, cutoff: Moment) -> Bool {
  @exemptions.row(scope) is some(exemption) and match lapse {
    :ended => exemption.since + exemption.length < cutoff
    :past_retention => exemption.since < cutoff
    :misdated => exemption.since - exemption.length > cutoff
    :misdated_by_retention => exemption.since > cutoff
  }
}

fn State.find_lapsed(self, lapse: Lapse, cutoff: Moment, limit: Size) -> List<Scope> {
  claim result.size <= limit
  claim every scope in result { @has_lapsed(scope, lapse, cutoff) }
  claim result.size == limit or every scope: Scope {
    if @has_lapsed(scope, lapse, cutoff) { result.has(scope) }
  }

  lapsed = match lapse {
    :ended => @exemptions.all_by(it => it.ends).before(cutoff)
    :past_retention => @exemptions.all_by(it => it.dates).before(cutoff)
    :misdated => @exemptions.all_by(it => it.leads).after(cutoff)
    :misdated_by_retention => @exemptions.all_by(it => it.dates).after(cutoff)
  }

  lapsed.limit(limit).keys()
}

fn State.remove_overdue_exemptions(edit self, now: Moment, policy: Policy, limit: Size) -> Int {
  claim @has_only_lost_overdue_exemptions(old self, now, policy)
  claim result >= limit or every scope: Scope { not @has_overdue_exemption(scope, now, policy) }
  claim if result > 0 { @has_lost_a_record(old self) }

  var removed = 0
  for done, lapse in Lapse.all {
    // Every lapse makes an exemption overdue, and each overdue one has at least one of them.
    invariant @has_only_lost_overdue_exemptions(old self, now, policy)
    invariant if removed > 0 { @has_lost_a_record(old self) }
    invariant removed >= limit or every earlier in Lapse.all[..done] {
      every scope: Scope { not @has_lapsed(scope, earlier, earlier.cutoff(now, policy)) }
    }

    removed += @remove_exemptions(@find_lapsed(lapse, lapse.cutoff(now, policy), limit - removed))
  }

  removed
}

spec fn State.has_overdue_exemption(self, scope: Scope, now: Moment, policy: Policy) -> Bool {
  @exemptions.row(scope) is some(exemption) and exemption.is_overdue(now, policy)
}

spec fn State.has_only_lost_overdue_exemptions(
  self,
  before: State,
  now: Moment,
  policy: Policy,
) -> Bool {
  every scope: Scope {
    @exemptions.row(scope) == before.exemptions.row(scope)
      or (@exemptions.row(scope) is none and before.has_overdue_exemption(scope, now, policy))
  }
}

fn State.find_overdue_waits(self, now: Moment, policy: Policy, limit: Size) -> List<Relationship> {
  claim @lists_overdue(result, is_waiting: true, now, policy, limit)

  span = policy.retry_window + policy.tolerance
  too_old = @records.all_by(it => it.waiting).through(now - span).limit(limit).keys()
  too_old + @records.all_by(it => it.waiting).from(now + span).limit(limit - too_old.size).keys()
}

fn State.find_overdue_known(self, now: Moment, policy: Policy, limit: Size) -> List<Relationship> {
  claim @lists_overdue(result, is_waiting: false, now, policy, limit)

  span = policy.retention + policy.tolerance
  too_old = @records.all_by(it => it.known).through(now - span).limit(limit).keys()
  too_old + @records.all_by(it => it.known).from(now + span).limit(limit - too_old.size).keys()
}

spec fn State.lists_overdue(
  self,
  keys: [Relationship],
  is_waiting: Bool,
  now: Moment,
  policy: Policy,
  limit: Int,
) -> Bool {
  keys.size <= limit
    and (every key in keys { @is_overdue(key, now, policy) })
    and (keys.size == limit or every key: Relationship {
      if @records.row(key) is some(record)
          and record.is_overdue(now, policy)
          and (record.stage is :waiting) == is_waiting {
        keys.has(key)
      }
    })
}

spec fn State.is_overdue(self, key: Relationship, now: Moment, policy: Policy) -> Bool {
  @records.row(key) is some(record) and record.is_overdue(now, policy)
}

// Removes up to `limit` of the records and exemptions that have this recipient or sender, and
// returns how many.
pub fn State.remove_person(edit self, person: Person, limit: Size) -> Int {
  // Nobody else's record is touched, and none of this person's is left after a short batch.
  claim every key: Relationship {
    if key.recipient != person.as_recipient and key.sender != person.as_sender {
      @records.row(key) == (old @records).row(key)
    } else {
      result == limit or @records.row(key) is none
    }
  }

  // The same goes for exemptions.
  claim every scope: Scope {
    if scope.recipient != person.as_recipient and scope.sender != person.as_sender {
      @exemptions.row(scope) == (old @exemptions).row(scope)
    } else {
      result == limit or @exemptions.row(scope) is none
    }
  }

  claim if result > 0 { @has_lost_a_record(old self) }

  received = @records.all_with_key(it => it.recipients, person.as_recipient)
  var removed: Int = @remove(received.limit(limit).keys())
  sent = @records.all_with_key(it => it.senders, person.as_sender)
  removed += @remove(sent.limit(limit - removed).keys())

  as_recipient = @exemptions.all_with_key(it => it.recipients, person.as_recipient)
  removed += @remove_exemptions(as_recipient.limit(limit - removed).keys())
  as_sender = @exemptions.all_with_key(it => it.senders, person.as_sender)
  removed + @remove_exemptions(as_sender.limit(limit - removed).keys())
}

// A batch that counts a record has removed one, so repeating it can't go on forever with no effect.
spec fn State.has_lost_a_record(self, before: State) -> Bool {
  (any key: Relationship {
    before.records.row(key) is not none and @records.row(key) is none
  })
    or any scope: Scope {
      before.exemptions.row(scope) is not none and @exemptions.row(scope) is none
    }
}

fn State.remove(edit self, relationships: [Relationship]) -> Size {
  claim if relationships.first() is some(key) and (old @records).row(key) is not none {
    @has_lost_a_record(old self)
  }

  claim result == relationships.size
  claim every key: Relationship {
    @records.row(key) == if relationships.has(key) { none } else { (old @records).row(key) }
  }

  for relationship in relationships { @records.remove(relationship) }
  relationships.size
}

fn State.remove_exemptions(edit self, scopes: [Scope]) -> Size {
  claim if scopes.first() is some(scope) and (old @exemptions).row(scope) is not none {
    @has_lost_a_record(old self)
  }

  claim result == scopes.size
  claim every scope: Scope {
    @exemptions.row(scope) == if scopes.has(scope) { none } else { (old @exemptions).row(scope) }
  }

  for scope in scopes { @exemptions.remove(scope) }
  scopes.size
}
