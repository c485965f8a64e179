// Rules about whole histories of the State. Nothing calls these functions. Each acts out a history,
// and is proved to return true for every starting state and all arguments.
part of state

// The changes that a running server makes to its records.
pub type Change =
  | attempt(Relationship, Groups, at: Moment, now: Moment)
  | exemption(Scope, at: Moment, length: Duration, now: Moment)
  | sweep(now: Moment, limit: Size)
  | erasure(Person, limit: Size)

fn State.apply(edit self, change: Change, policy: Policy) {
  match change {
    :attempt(relationship, groups, at, now) => _ = @attempt(relationship, groups, at, now, policy)
    :exemption(scope, at, length, now) => _ = @exempt(scope, at, length, now, policy)
    :sweep(now, limit) => _ = @remove_expired(now, policy, limit)
    :erasure(person, limit) => _ = @remove_person(person, limit)
  }
}

// Once a request has been answered, no copy of it adds to any network's trust, whatever happens in
// between. It takes for granted that the clock isn't set back to before that answer.
pub fn duplicate_never_earns_trust(
  edit state: State,
  relationship: Relationship,
  groups: Groups,
  at: Moment,
  answered_at: Moment,
  changes: [Change],
  copy_arrives_at: Moment,
  network: Pseudonym,
  asked_at: Moment,
  policy: Policy,
) -> ProofOnly<Bool> {
  require policy.is_fresh(at, answered_at)
  require changes.all(change => if change is :attempt(_, _, _, now) {
    now >= answered_at
  } else {
    true
  })

  claim result

  _ = state.attempt(relationship, groups, at, answered_at, policy)
  for change in changes {
    invariant not greylist.is_proper_retry(state.records.row(relationship), at, policy)

    state.apply(change, policy)
  }

  spec retries_before = state.retries_of(network, asked_at, policy)
  was_trusted = state.is_trusted(network, asked_at, policy)
  _ = state.attempt(relationship, groups, at, copy_arrives_at, policy)
  spec retries = state.retries_of(network, asked_at, policy)
  is_trusted = state.is_trusted(network, asked_at, policy)
  proof pigeonhole(retries, key => key, retries_before)
  proof_only(
    (every key in retries { retries_before.has(key) })
      and if is_trusted and policy.trust_after <= 20 { was_trusted }
  )
}

// A retry after the delay and within the window is accepted, whatever early retries, duplicates,
// sweeps, exemptions and other people's mail and erasures come in between. The early returns are
// the histories that this leaves out.
pub fn proper_retry_is_accepted(
  edit state: State,
  relationship: Relationship,
  groups: Groups,
  at: Moment,
  answered_at: Moment,
  changes: [Change],
  retry_at: Moment,
  retry_arrives_at: Moment,
  policy: Policy,
) -> Bool {
  require (at - Moment.epoch()).abs() <= bounds.for_history,
    policy.retry_window <= bounds.for_history
  require policy.delay <= retry_at - at < policy.retry_window
  require policy.is_fresh(retry_at, retry_arrives_at)
  claim result

  verdict = state.attempt(relationship, groups, at, answered_at, policy)
  if verdict is not some(:first_attempt(_)) { return true }
  var clock = answered_at
  for change in changes {
    invariant answered_at <= clock <= retry_arrives_at
    invariant state.records.row(relationship) is some(record) and match record.stage {
      :waiting => record.since == at
      :passed | :renewed(_) => at - record.since < policy.retry_window
        and at - record.since <= policy.retention - policy.retry_window
        and record.since - clock <= policy.tolerance
    }

    if change is :attempt(_, _, _, now) | :sweep(now, _) {
      if not (clock <= now <= retry_arrives_at) { return true }
      clock = now
    }

    if change.may_end_wait(relationship, at + policy.retry_window) { return true }
    state.apply(change, policy)
  }

  state.attempt(relationship, groups, retry_at, retry_arrives_at, policy)
    is some(:proper_retry | :known)
}

// An attempt after the window begins a new wait, even if it overtakes one that was made in time.
fn Change.may_end_wait(self, relationship: Relationship, window_end: Moment) -> Bool {
  match self {
    :attempt(other, _, at, _) => other == relationship and at >= window_end
    :exemption(_, _, _, _) | :sweep(_, _) => false
    :erasure(person, _) => relationship.names(person)
  }
}

fn Relationship.names(self, person: Person) -> Bool {
  @sender == person.as_sender or @recipient == person.as_recipient
}

// A known sender's mail is accepted as known for as long as each is dated less than the retention
// after the latest so far, and the first that's later isn't. That holds whatever order and copies
// they come in, and whatever else comes in between. The early returns of true are the histories
// that this leaves out.
pub fn sender_is_known_while_it_writes(
  edit state: State,
  relationship: Relationship,
  began_at: Moment,
  changes: [Change],
  policy: Policy,
) -> Bool {
  require (began_at - Moment.epoch()).abs() <= bounds.for_history
  require policy.retention <= bounds.for_history
  claim result

  initial = state.records.get(relationship) else return true
  if not initial.is_known() or initial.since > began_at + policy.tolerance { return true }
  var clock = began_at, latest = initial.since
  for change in changes {
    invariant clock >= began_at and latest - clock <= policy.tolerance
    invariant match state.records.row(relationship) {
      some(record) => record.is_known() and record.since == latest
      none => clock - latest >= policy.retention + policy.tolerance
    }

    if change is :attempt(_, _, _, now) | :sweep(now, _) {
      if not (clock <= now <= Moment.epoch() + bounds.for_history) { return true }
      clock = now
    }

    if change is :erasure(person, _) and relationship.names(person) { return true }
    if change is :attempt(other, groups, at, now)
        and other == relationship
        and policy.is_fresh(at, now) {
      is_known = state.attempt(relationship, groups, at, now, policy) is some(:known)
      if at - latest >= policy.retention { return not is_known }
      if not is_known { return false }
      latest = max(latest, at)
    } else {
      state.apply(change, policy)
    }
  }

  true
}

// A request for an exemption. Its ranking shares no code with the one that it checks.
data Decision { at: Moment, end: Moment }

fn Decision.outranks(self, other: Decision) -> Bool {
  @at > other.at or (@at == other.at and @end < other.end)
}

// Each reply gives the end of the latest request so far, and that request alone says whether the
// exemption is in force, whatever order and copies they come in, and whatever sweeps and other
// requests come in between. The early returns of true are the histories that this leaves out.
pub fn latest_request_decides(
  edit state: State,
  scope: Scope,
  began_at: Moment,
  changes: [Change],
  attempt_at: Moment,
  attempt_arrives_at: Moment,
  policy: Policy,
) -> Bool {
  require (began_at - Moment.epoch()).abs() <= bounds.for_history
  require (attempt_arrives_at - Moment.epoch()).abs() <= bounds.for_history
  require policy.retention <= bounds.for_history
  require began_at <= attempt_arrives_at, policy.is_fresh(attempt_at, attempt_arrives_at)
  require not state.exemptions.has(scope)
  claim result

  var clock = began_at, latest: Decision? = none
  for change in changes {
    invariant began_at <= clock <= attempt_arrives_at
    invariant match latest {
      none => state.exemptions.row(scope) is none
      some(Decision { at, end }) => began_at - policy.tolerance <= at <= clock + policy.tolerance
        and at <= end <= at + policy.retention
        and match state.exemptions.row(scope) {
          some(saved) => saved.since == at and saved.length == end - at
          none => end < clock - policy.tolerance
        }
    }

    if change is :exemption(_, _, _, now) | :sweep(now, _) {
      if not (clock <= now <= attempt_arrives_at) { return true }
      clock = now
    }

    if change is :erasure(person, _) and scope.names(person) { return true }
    if change is :exemption(other, at, length, now)
        and other == scope
        and policy.is_fresh(at, now) {
      if length < 0s { return true }
      requested = Decision { at, end: at + min(length, policy.retention) }
      if latest is not some(best) or requested.outranks(best) { latest = requested }
      if state.exempt(scope, at, length, now, policy) != latest?.end { return false }
    } else {
      state.apply(change, policy)
    }
  }

  is_in_force = latest is some(Decision { at, end }) and at != end and attempt_at < end
  state.has_live_exemption(scope, attempt_at, policy) == is_in_force
}

fn Scope.names(self, person: Person) -> Bool {
  @sender == person.as_sender or @recipient == person.as_recipient
}
