// Rules about whole histories of the State. Nothing calls these functions. Each acts out a history,
// and is proved to return true for every starting state and all arguments.
part of state

// The changes that a running server makes to its records.
pub type Change =
  | attempt(Relationship, at: Moment, now: Moment)
  | sweep(now: Moment, limit: Size)
  | erasure(Person, limit: Size)

fn State.apply(edit self, change: Change, policy: Policy) {
  match change {
    :attempt(relationship, at, now) => _ = @attempt(relationship, at, now, policy)
    :sweep(now, limit) => _ = @remove_expired(now, policy, limit)
    :erasure(person, limit) => _ = @remove_person(person, limit)
  }
}

// Once a request has been answered, no copy of it adds to any network's trust, whatever happens in
// between. It takes for granted that the clock isn't set back to before that answer.
pub fn duplicate_never_earns_trust(
  edit state: State,
  relationship: Relationship,
  at: Moment,
  answered_at: Moment,
  changes: [Change],
  copy_arrives_at: Moment,
  network: Pseudonym,
  asked_at: Moment,
  policy: Policy,
) -> ProofOnly<Bool> {
  require policy.is_fresh(at, answered_at)
  require changes.all(change => if change is :attempt(_, _, now) {
    now >= answered_at
  } else {
    true
  })

  claim result

  _ = state.attempt(relationship, at, answered_at, policy)
  for change in changes {
    invariant not greylist.is_proper_retry(state.records.row(relationship), at, policy)

    state.apply(change, policy)
  }

  spec retries_before = state.retries_of(network, asked_at, policy)
  was_trusted = state.is_trusted(network, asked_at, policy)
  _ = state.attempt(relationship, at, copy_arrives_at, policy)
  spec retries = state.retries_of(network, asked_at, policy)
  is_trusted = state.is_trusted(network, asked_at, policy)
  proof pigeonhole(retries, key => key, retries_before)
  proof_only(
    (every key in retries { retries_before.has(key) })
      and if is_trusted and policy.trust_after <= 20 { was_trusted }
  )
}
