// The saved state, which has a record for each relationship, and an exemption for each scope. This
// file has the tables and decides on attempts, and each other job has a part of its own.
part state/trust, state/exempting, state/sweeping, state/erasure, proofs/state

import server/saved_state
import server/store
import ./exemptions { Exemption }
import ./greylist { Record, Verdict }
import ./policy { Policy }
import ./proofs/bounds
import ./pseudonyms { Pseudonym, anything }

pub data Relationship { network: Pseudonym, sender: Pseudonym, recipient: Pseudonym }
pub Relationship is Ordered

// What an exemption is saved under. Each field is the hash of what it matches, or else
// `pseudonyms.anything`.
pub data Scope { network: Pseudonym, sender: Pseudonym, recipient: Pseudonym }
pub Scope is Ordered

// What else an exemption may know an attempt's addresses by: the domains that each is in or under,
// and the recipient's name.
pub data Groups { of_sender: List<Pseudonym> = [], of_recipient: List<Pseudonym> = [] }

// What one address is saved as on each side of a relationship. The two differ if the address looks
// like a bounce address.
pub data Person { as_sender: Pseudonym, as_recipient: Pseudonym }

// A proof can follow a range of an index whose keys are numbers, but not bytes. Without the key,
// nobody can make two networks share this number.
fn short_id(network: Pseudonym) -> u64 { network.be64(0) else panic("a pseudonym has 16 bytes") }

data RecordIndexes {
  retries: store.Index<(u64, Moment)>,  // each network's successful retries
  senders: store.Index<Pseudonym>,
  recipients: store.Index<Pseudonym>,
  waiting: store.Index<Moment>,  // the records of each kind, oldest first
  known: store.Index<Moment>,
  kept_retries: store.Index<Moment>,  // the retries of renewed records, which expire before them
}

RecordIndexes is store.Indexes<Relationship, Record> {
  fn add_keys(edit self, relationship: Relationship, record: Record) {
    @senders.add(relationship.sender)
    @recipients.add(relationship.recipient)
    if record.stage is :waiting { @waiting.add(record.since) } else { @known.add(record.since) }
    if record.retried_at() is some(retry) { @retries.add((short_id(relationship.network), retry)) }
    if record.stage is :renewed(some(retry)) { @kept_retries.add(retry) }
  }
}

data ExemptionIndexes {
  senders: store.Index<Pseudonym>,
  recipients: store.Index<Pseudonym>,
  dates: store.Index<Moment>,
  ends: store.Index<Moment>,   // one length after the date
  leads: store.Index<Moment>,  // one length before it, to find those from clocks that were fast
}

ExemptionIndexes is store.Indexes<Scope, Exemption> {
  fn add_keys(edit self, scope: Scope, exemption: Exemption) {
    @senders.add(scope.sender)
    @recipients.add(scope.recipient)
    @dates.add(exemption.since)
    @ends.add(exemption.since + exemption.length)
    @leads.add(exemption.since - exemption.length)
  }
}

pub type State {
  key_fingerprint: Pseudonym? = none,
  records: store.Table<Relationship, Record, store.InMemory, RecordIndexes> = store.Table(),
  exemptions: store.Table<Scope, Exemption, store.InMemory, ExemptionIndexes> = store.Table(),
}

pub State is store.Tables

pub State is saved_state.Stored {
  fn rules(_before: State, _after: State, edit _tx: saved_state.Tx) {}
}

pub const database = saved_state.Database<State>.new()

// Returns false if there are records that were made with another key, which an erasure would miss.
pub fn State.adopt_key(edit self, fingerprint: Pseudonym) -> Bool {
  if @records.size() == 0 and @exemptions.size() == 0 { @key_fingerprint = fingerprint }
  @key_fingerprint == fingerprint
}

pub fn State.record_of(self, relationship: Relationship) -> Record? { @records.get(relationship) }

pub fn State.exemption_of(self, scope: Scope) -> Exemption? { @exemptions.get(scope) }

// Decides on a delivery attempt that was made at `at`, and remembers what it has to. Returns none
// if the request is stale.
pub fn State.attempt(
  edit self,
  relationship: Relationship,
  groups: Groups,
  at: Moment,
  now: Moment,
  policy: Policy,
) -> Verdict? {
  claim (result is not none) == policy.is_fresh(at, now)
  claim @records.differs_only_at(old @records, relationship)

  spec before = (old @records).row(relationship)

  // Unless it would defer mail that's covered, the verdict and the record are just as `judge` says,
  // so what's proved of that holds here.
  claim if result is some(verdict) {
    judged =
      greylist.judge(before, (old self).is_trusted(relationship.network, at, policy), at, policy)
    is_let_in = judged.wait() is not none and (old self).covers(relationship, groups, at, policy)
    verdict == (if is_let_in { :exempt } else { judged })
      and @records.row(relationship) == verdict.record_after(before, at, policy)
  } else {
    @records.row(relationship) == before
  }

  // **Only a proper retry earns trust.** A renewal doesn't make a record count at any new time.
  claim if result is not some(:proper_retry) {
    every asked_at: Moment {
      if @vouches(relationship, relationship.network, asked_at, policy) {
        (old self).vouches(relationship, relationship.network, asked_at, policy)
      }
    }
  }

  // **Exempt mail leaves no trace,** so it earns no trust.
  claim if result is some(:exempt) { identical(self, old self) }

  if not policy.is_fresh(at, now) { return none }
  is_trusted = @is_trusted(relationship.network, at, policy)
  saved = @records.get(relationship)
  verdict = greylist.judge(saved, is_trusted, at, policy)
  if verdict.is_deferral() and @is_exempt(relationship, groups, at, policy) { return :exempt }
  if verdict.new_record(saved, at, policy) is some(record) { @records.put(relationship, record) }
  verdict
}

// Whether a record or an exemption is gone. A batch that counts one has removed one, so repeating
// it can't go on forever with no effect.
spec fn State.has_lost_a_row(self, before: State) -> Bool {
  (any key: Relationship {
    before.records.row(key) is not none and @records.row(key) is none
  })
    or any scope: Scope {
      before.exemptions.row(scope) is not none and @exemptions.row(scope) is none
    }
}

fn State.remove_records(edit self, relationships: [Relationship]) -> Size {
  claim if relationships.first() is some(key) and (old @records).row(key) is not none {
    @has_lost_a_row(old self)
  }

  claim result == relationships.size
  claim every key: Relationship {
    @records.row(key) == if relationships.has(key) { none } else { (old @records).row(key) }
  }

  for relationship in relationships { @records.remove(relationship) }
  relationships.size
}

fn State.remove_exemptions(edit self, scopes: [Scope]) -> Size {
  claim if scopes.first() is some(scope) and (old @exemptions).row(scope) is not none {
    @has_lost_a_row(old self)
  }

  claim result == scopes.size
  claim every scope: Scope {
    @exemptions.row(scope) == if scopes.has(scope) { none } else { (old @exemptions).row(scope) }
  }

  for scope in scopes { @exemptions.remove(scope) }
  scopes.size
}
