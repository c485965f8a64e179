// Saves exemptions, and finds whether one covers an attempt.
part of state

// Takes a request for an exemption that was made at `at`, and returns the end of the one that
// decides. Returns none if the request is stale.
pub fn State.exempt(
  edit self,
  scope: Scope,
  at: Moment,
  length: Duration,
  now: Moment,
  policy: Policy,
) -> Moment? {
  claim (result is not none) == policy.is_fresh(at, now)
  claim @exemptions.differs_only_at(old @exemptions, scope)

  spec before = (old @exemptions).row(scope)

  // The end that's given is that of the one that's saved.
  claim if result is some(end) {
    decided = exemptions.deciding(before, Exemption(at, length, policy), policy)
    @exemptions.row(scope) == decided and end == decided.end(policy)
  } else {
    @exemptions.row(scope) == before
  }

  if not policy.is_fresh(at, now) { return none }
  saved = @exemptions.get(scope)
  deciding = exemptions.deciding(saved, Exemption(at, length, policy), policy)
  if saved != deciding { @exemptions.put(scope, deciding) }
  deciding.end(policy)
}

spec fn Scope.matches(self, relationship: Relationship, groups: Groups) -> Bool {
  (@network == anything or @network == relationship.network)
    and (@sender == anything or @sender == relationship.sender or groups.of_sender.has(@sender))
    and (@recipient == anything
      or @recipient == relationship.recipient
      or groups.of_recipient.has(@recipient))
}

spec fn State.covers(
  self,
  relationship: Relationship,
  groups: Groups,
  at: Moment,
  policy: Policy,
) -> Bool {
  any scope: Scope {
    scope.matches(relationship, groups) and @has_live_exemption(scope, at, policy)
  }
}

// Looks up each scope that could match, so its work doesn't grow with the number of exemptions.
fn State.is_exempt(
  self,
  relationship: Relationship,
  groups: Groups,
  at: Moment,
  policy: Policy,
) -> Bool {
  claim result == @covers(relationship, groups, at, policy)

  senders = groups.of_sender + [anything, relationship.sender]
  recipients = groups.of_recipient + [anything, relationship.recipient]
  [anything, relationship.network].any(network => senders.any(sender => {
    recipients.any(
      recipient => @has_live_exemption(Scope { network, sender, recipient }, at, policy)
    )
  }))
}

fn State.has_live_exemption(self, scope: Scope, at: Moment, policy: Policy) -> Bool {
  @exemptions.get(scope) is some(exemption) and exemption.is_live(at, policy)
}
