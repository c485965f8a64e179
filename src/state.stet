// The saved state, which has one record for each relationship.
import server/saved_state
import server/store
import ./greylist { Record, Verdict }
import ./policy { Policy }
import ./pseudonyms { Pseudonym }

pub data Relationship { network: Pseudonym, sender: Pseudonym, recipient: Pseudonym }
pub Relationship is Ordered

data RecordIndexes {
  retries: store.Index<(Pseudonym, Moment)>,  // each network's successful retries
}

RecordIndexes is store.Indexes<Relationship, Record> {
  fn add_keys(edit self, relationship: Relationship, record: Record) {
    if record.stage is :passed { @retries.add((relationship.network, record.since)) }
  }
}

pub type State {
  key_fingerprint: Pseudonym? = none,
  records: store.Table<Relationship, Record, store.InMemory, RecordIndexes> = store.Table(),
}

pub State is store.Tables

pub State is saved_state.Stored {
  fn rules(_before: State, _after: State, edit _tx: saved_state.Tx) {}
}

pub const database = saved_state.Database<State>.new()

// Returns false if there are records that were made with another key, which an erasure would miss.
pub fn State.adopt_key(edit self, fingerprint: Pseudonym) -> Bool {
  if @records.size() == 0 { @key_fingerprint = fingerprint }
  @key_fingerprint == fingerprint
}

// Trust isn't saved, but is counted from the records. So a relationship can't count twice, and
// trust ends with its evidence.
fn State.is_trusted(self, network: Pseudonym, at: Moment, policy: Policy) -> Bool {
  retries = @records
    .all_by(it => it.retries)
    .after((network, at - policy.retention))
    .before((network, at + policy.retention))
  retries.limit(policy.trust_after).count() == policy.trust_after
}

// Decides on a delivery attempt that was made at `at`, and remembers what it has to. Returns none
// if the request is stale.
pub fn State.attempt(
  edit self,
  relationship: Relationship,
  at: Moment,
  now: Moment,
  policy: Policy,
) -> Verdict? {
  if not policy.is_fresh(at, now) { return none }
  is_trusted = @is_trusted(relationship.network, at, policy)
  verdict = greylist.judge(@records.get(relationship), is_trusted, at, policy)
  if verdict.new_record(at) is some(record) { @records.put(relationship, record) }
  verdict
}
