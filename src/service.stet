// Carries out requests. A reply is only given once what it promises is on disk.
import keys
import tasks
import server/rules
import server/saved_state
import ./addresses
import ./forgetting
import ./greylist { Verdict }
import ./memory
import ./networks { Networks }
import ./patterns { Pattern }
import ./policy { Policy }
import ./protocol { Attempt, Envelope, Reply, Request, Selection }
import ./pseudonyms { Pseudonym, Pseudonymizer }
import ./state { Groups, Person, Relationship, Scope, State, database }

// How long a verdict or an exemption may wait for its turn to be saved. A sync that has begun isn't
// cut short.
const save_time_limit = 5s

pub data Service {
  policy: Policy,
  networks: Networks,
  request_key: keys.Key,
  pseudonyms: Pseudonymizer,
}

spec fn Service.was_verified(self, datagram: [u8]) -> Bool {
  any protocol.open_envelope(_) returned some(envelope) {
    envelope.is_verified(datagram, @request_key)
  }
}

spec fn Service.was_signed(self, datagram: [u8], request: Request) -> Bool {
  any protocol.open_envelope(_) returned some(envelope) {
    envelope.is_verified(datagram, @request_key) and envelope.request() == request
  }
}

// Returns the reply to a datagram, or none if it isn't signed. Its sender's address may be forged,
// so a reply could be used to flood someone else.
pub fn Service.respond(self, datagram: [u8]) -> Text? {
  // **The signature** is checked before anything is saved, and before any reply.
  claim before saved_state.Database.change(_, _, _) { keys.verify returned some(_) }
  claim if succeeds and result is not none { @was_verified(datagram) }

  // **What's carried out** is just what was signed with the provider's key, including its time.
  claim before Service.check_attempt(_, attempt, at) {
    @was_signed(datagram, Request { at, command: :check(attempt) })
  }

  claim before Service.exempt(_, selection, length, at) {
    @was_signed(datagram, Request { at, command: :exempt(selection, length) })
  }

  claim before Service.erase(_, address, at) {
    @was_signed(datagram, Request { at, command: :erase(address) })
  }

  // **The reply** words what came of the request, and only one that can't be read is malformed.
  claim if succeeds and result is some(text) { Reply.to_datagram returned text }
  claim before Reply.to_datagram(worded, _) {
    Service.check_attempt returned worded
      or Service.exempt returned worded
      or Service.erase returned worded
      or (worded is :malformed and Envelope.request returned none)
  }

  // **No erasure** is for the empty sender, which everyone's bounces have, or is called malformed.
  claim before Service.erase(_, address, _) { addresses.sender(address) != addresses.sender("") }
  claim before Reply.to_datagram(worded, _) {
    if worded is :malformed { Service.erase never called }
  }

  envelope = try protocol.open_envelope(datagram, @request_key)
  reply: Reply = match envelope.request() {
    some(Request { at, command: :check(attempt) }) => @check_attempt(attempt, at)
    some(Request { at, command: :exempt(selection, length) }) => @exempt(selection, length, at)
    some(Request { at, command: :erase(address) }) => @erase(address, at)
    none => :malformed
  }

  reply.to_datagram(envelope.signature)
}

// A verdict and an erasure both have to name an address by these, so that one finds what the other
// saved.
spec fn is_sender_hash(pseudonym: Pseudonym, address: Str) -> Bool {
  Pseudonymizer.of_address(address: addresses.sender(address)) returned pseudonym
}

spec fn is_recipient_hash(pseudonym: Pseudonym, address: Str) -> Bool {
  Pseudonymizer.of_address(address: addresses.mailbox(address)) returned pseudonym
}

// Saves a change to one row, and returns its result. While memory is full, this fails and saves
// nothing if the row would change. It can't simply refuse first, since a request that changes
// nothing, such as an early retry or exempt mail, still has to get its usual answer, and only
// carrying it out shows whether it's one of those.
fn save<Row: Equal + Copy + Owned, T: Copy + Owned>(
  row: pure fn(State) -> Row uses nothing,
  change: pure fn(edit State, Moment) -> T uses nothing,
) -> T {
  has_room = memory.has_room_to_save()

  // A shutdown waits for this, so that it isn't taken for a failure of the disk.
  tasks.uncanceled(save_time_limit, () => {
    database.change(rules.no_caller(), (state, tx) => {
      before = row(state)
      outcome = change(edit state, tx.now)
      if not has_room and row(state) != before { fail memory.full() }
      outcome
    })
  })
}

fn Service.check_attempt(self, attempt: Attempt, at: Moment) -> Reply {
  // The record is this attempt's, and it's judged at the request's time, by the server's policy.
  claim before State.attempt(_, relationship, _, judged_at, _, policy) {
    is_sender_hash(relationship.sender, attempt.sender)
      and is_recipient_hash(relationship.recipient, attempt.recipient)
      and Pseudonymizer.of_network(
        name: @networks.name_of(attempt.client)
      ) returned relationship.network
      and judged_at == at
      and policy == @policy
  }

  // The verdict that's given is one that was saved, and only a failure to save lets mail through
  // without one.
  claim if succeeds {
    match result {
      :verdict(verdict) => saved_state.Database<State>.change<Verdict?> returned some(verdict)
        and State.attempt returned some(verdict)
      :stale => State.attempt returned none
      :accepted_unsaved => saved_state.Database.change failed _
      :exempted(_) | :not_exempted | :erased | :not_erased | :malformed => false
    }
  }

  (sender, recipient) = (addresses.sender(attempt.sender), addresses.mailbox(attempt.recipient))
  relationship = Relationship {
    network: @pseudonyms.of_network(@networks.name_of(attempt.client)),
    sender: @pseudonyms.of_address(sender),
    recipient: @pseudonyms.of_address(recipient),
  }

  groups = Groups {
    of_sender: @domains_of(sender),
    of_recipient: @domains_of(recipient) + [@pseudonyms.of_name(patterns.name_of(recipient))],
  }

  verdict = save(
    row: state => state.record_of(relationship),
    change: (state, now) => state.attempt(relationship, groups, at, now, @policy),
  ) catch e {
    // To defer a sender who can't be remembered would defer each of its retries too.
    Log.line("can't save a verdict, so the mail is accepted: {e}")
    return :accepted_unsaved
  }

  :verdict(verdict else return :stale)
}

fn Service.domains_of(self, spelling: Str) -> List<Pseudonym> {
  patterns.domains_of(spelling).map(domain => @pseudonyms.of_domain(domain))
}

fn Service.exempt(self, selection: Selection, length: Duration, at: Moment) -> Reply {
  // It's taken as it was asked for, by the server's policy. A whole address is saved as the hash
  // that a verdict and an erasure look for.
  claim before State.exempt(_, scope, dated, asked, _, policy) {
    (if selection.sender is :address(spelling) {
      Pseudonymizer.of_address(address: spelling) returned scope.sender
    })
      and (if selection.recipient is :address(spelling) {
        Pseudonymizer.of_address(address: spelling) returned scope.recipient
      })
      and dated == at
      and asked == length
      and policy == @policy
  }

  // The end that's given is one that was saved, and it's only refused if it's old or can't be.
  claim if succeeds {
    match result {
      :exempted(end) => saved_state.Database<State>.change<Moment?> returned some(end)
        and State.exempt returned some(end)
      :stale => State.exempt returned none
      :not_exempted => saved_state.Database.change failed _
      :verdict(_) | :accepted_unsaved | :erased | :not_erased | :malformed => false
    }
  }

  scope = Scope {
    network: match selection.client {
      some(client) => @pseudonyms.of_network(@networks.name_of(client))
      none => pseudonyms.anything
    },
    sender: @pseudonym_of(selection.sender),
    recipient: @pseudonym_of(selection.recipient),
  }

  end = save(
    row: state => state.exemption_of(scope),
    change: (state, now) => state.exempt(scope, at, length, now, @policy),
  ) catch e {
    Log.line("can't save an exemption: {e}")
    return :not_exempted
  }

  :exempted(end else return :stale)
}

fn Service.pseudonym_of(self, pattern: Pattern) -> Pseudonym {
  match pattern {
    :anything => pseudonyms.anything
    :address(address) => @pseudonyms.of_address(address)
    :domain(domain) => @pseudonyms.of_domain(domain)
    :name(name) => @pseudonyms.of_name(name)
  }
}

fn Service.erase(self, address: Str, at: Moment) -> Reply {
  claim if succeeds and result is :erased { forgetting.erase returned _ }

  // It's only refused if it's old, or couldn't be finished.
  claim if succeeds and result is not :erased {
    forgetting.erase failed _ or any Clock.now() returned now { not @policy.is_fresh(at, now) }
  }

  // It looks for just what a verdict would have saved for this address, on each side.
  claim before forgetting.erase(person) {
    is_sender_hash(person.as_sender, address) and is_recipient_hash(person.as_recipient, address)
  }

  // An old request erases nothing.
  claim before forgetting.erase(_) {
    any Clock.now() returned now { @policy.is_fresh(at, now) }
  }

  if not @policy.is_fresh(at, Clock.now()) { return :stale }
  person = Person {
    as_sender: @pseudonyms.of_address(addresses.sender(address)),
    as_recipient: @pseudonyms.of_address(addresses.mailbox(address)),
  }

  forgetting.erase(person) catch e {
    Log.line("can't finish an erasure: {e}")
    return :not_erased
  }

  :erased
}
