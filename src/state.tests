// Compares the State with a plain model, which never sweeps, and counts in seconds.
import random

const short_policy = Policy {
  tolerance: 1s,
  delay: 3s,
  retry_window: 6s,
  retention: 12s,
  trust_after: 2,
}

type Name = Int where 0 <= it <= 1
type Skew = Int where -2 <= it <= 2
type Pause = Int where 1 <= it <= 4

data Mail { network: Name, sender: Name, recipient: Name }

// Only the address named 0 is in the domain.
type Field = star | domain | address(Name)
type Seconds = Int where 0 <= it <= 14

data Wish { network: Name?, sender: Field, recipient: Field }
data WishRequest { wish: Wish, at: Int, seconds: Seconds }

type Step =
  | send(Mail, Skew)
  | retry(earlier: u8, Skew)
  | duplicate(earlier: u8)
  | exempt(Wish, Seconds, Skew)
  | exempt_again(earlier: u8, Seconds, Skew)
  | duplicate_exemption(earlier: u8)
  | pause(Pause)
  | sweep
  | erase(as_sender: Name, as_recipient: Name)

fn pseudonym(name: Name) -> Pseudonym { [u8(name + 1); 16] }

const domain_pseudonym: Pseudonym = [9; 16]

fn Mail.relationship(self) -> Relationship {
  Relationship {
    network: pseudonym(@network),
    sender: pseudonym(@sender),
    recipient: pseudonym(@recipient),
  }
}

fn Mail.groups(self) -> Groups {
  Groups {
    of_sender: if @sender == 0 { [domain_pseudonym] } else { [] },
    of_recipient: if @recipient == 0 { [domain_pseudonym] } else { [] },
  }
}

fn Field.pseudonym(self) -> Pseudonym {
  match self {
    :star => anything
    :domain => domain_pseudonym
    :address(name) => pseudonym(name)
  }
}

fn Wish.scope(self) -> Scope {
  Scope {
    network: @network.map(pseudonym) else anything,
    sender: @sender.pseudonym(),
    recipient: @recipient.pseudonym(),
  }
}

fn Field.has(self, name: Name) -> Bool {
  self == :star or self == :address(name) or (self == :domain and name == 0)
}

fn WishRequest.end(self) -> Int { @at + min(@seconds, 12) }

type Model {
  first_tried: Map<Mail, Int> = Map(),
  retried: Map<Mail, Int> = Map(),
  accepted: Map<Mail, List<Int>> = Map(),          // every mail since its sender became known
  requests: Map<Wish, List<WishRequest>> = Map(),  // every one since the last erasure
}

fn deciding_request(requests: [WishRequest]) -> WishRequest {
  requests.min_by(request => (-request.at, request.end())) else panic("a wish was requested")
}

fn Model.exempt(edit self, request: WishRequest, now: Int) -> Int? {
  if request.at < now - 1 or request.at > now + 1 { return none }
  edit requests = @requests.get_or_insert(request.wish, [])
  requests.push(request)
  deciding_request(requests).end()
}

fn Model.covers(self, mail: Mail, at: Int) -> Bool {
  @requests.any((wish, requests) => {
    request = deciding_request(requests)
    (wish.network is none or wish.network == mail.network)
      and wish.sender.has(mail.sender)
      and wish.recipient.has(mail.recipient)
      and request.seconds != 0
      and at < request.end()
  })
}

fn Model.attempt(edit self, mail: Mail, at: Int, now: Int) -> Verdict? {
  if at < now - 1 or at > now + 1 { return none }
  if edit @accepted.get(mail) is some(times) and times.any(then => at < then + 12) {
    times.push(at)
    return :known
  }

  is_trusted =
    @retried.count((other, then) => other.network == mail.network and at < then + 12) >= 2
  if @first_tried.get(mail) is some(first) and at < first + 6 {
    if at < first + 3 and not is_trusted {
      return if @covers(mail, at) { :exempt } else { :early_retry((first + 3 - at) * 1s) }
    }

    _ = @first_tried.swap_remove(mail)
    @accepted[mail] = [at]
    if at < first + 3 { return :trusted }
    @retried[mail] = at
    return :proper_retry
  }

  if is_trusted { return :trusted }
  if @covers(mail, at) { return :exempt }
  _ = @retried.swap_remove(mail)
  _ = @accepted.swap_remove(mail)
  @first_tried[mail] = at
  :first_attempt(3s)
}

fn Model.erase(edit self, sender: Name, recipient: Name) {
  @first_tried.retain((mail, _) => mail.sender != sender and mail.recipient != recipient)
  @retried.retain((mail, _) => mail.sender != sender and mail.recipient != recipient)
  @accepted.retain((mail, _) => mail.sender != sender and mail.recipient != recipient)
  @requests.retain(
    (wish, _) => wish.sender != :address(sender) and wish.recipient != :address(recipient)
  )
}

// How many records a request that's still fresh could need.
fn Model.needed_count(self, now: Int) -> Int {
  @first_tried.count((_, first) => now - 1 < first + 6)
    + @accepted.count((_, times) => times.any(then => now - 1 < then + 12))
}

fn Model.needed_retry_count(self, now: Int) -> Int {
  @retried.count((_, then) => now - 1 < then + 12)
}

fn Model.needed_exemption_count(self, now: Int) -> Int {
  @requests.count((_, requests) => now - 1 <= deciding_request(requests).end())
}

fn moment(seconds: Int) -> Moment { Moment.epoch() + seconds * 1s }

type Run {
  state: State = State {},
  model: Model = Model {},
  now: Int = 0,
  answered: List<(Mail, Int)> = [],
  confirmed: List<WishRequest> = [],
}

fn Run.send(edit self, mail: Mail, at: Int) -> Verdict? {
  verdict =
    @state.attempt(mail.relationship(), mail.groups(), moment(at), moment(@now), short_policy)
  expect verdict == @model.attempt(mail, at, @now)
  if verdict is not none { @answered.push((mail, at)) }
  verdict
}

fn Run.earlier_request(self, back: u8) -> (Mail, Int)? {
  if @answered.is_empty() { return none }
  @answered[@answered.size - 1 - back % @answered.size]
}

fn Run.exempt(edit self, request: WishRequest) {
  WishRequest { wish, at, seconds } = request
  end = @state.exempt(wish.scope(), moment(at), seconds * 1s, moment(@now), short_policy)
  expect end == @model.exempt(request, @now).map(moment)
  if end is not none { @confirmed.push(request) }
}

fn Run.earlier_exemption(self, back: u8) -> WishRequest? {
  if @confirmed.is_empty() { return none }
  @confirmed[@confirmed.size - 1 - back % @confirmed.size]
}

// Batches of one record are removed, so that a removal takes several.
fn Run.step(edit self, step: Step) {
  match step {
    :send(mail, skew) => _ = @send(mail, @now + skew)
    :retry(back, skew) => if @earlier_request(back) is some((mail, _)) {
      _ = @send(mail, @now + skew)
    }
    :duplicate(back) => if @earlier_request(back) is some((mail, at)) {
      expect @send(mail, at) != :proper_retry
    }
    :exempt(wish, seconds, skew) => @exempt(WishRequest { wish, at: @now + skew, seconds })
    :exempt_again(back, seconds, skew) => if @earlier_exemption(back) is some(earlier) {
      @exempt(WishRequest { ..earlier, at: @now + skew, seconds })
    }
    :duplicate_exemption(back) => if @earlier_exemption(back) is some(earlier) { @exempt(earlier) }
    :pause(seconds) => @now += seconds
    :sweep => {
      while @state.remove_expired(moment(@now), short_policy, 1) == 1 {}
      expect @state.records.size() == @model.needed_count(@now)
      expect @state.records.all_by(it => it.retries).count() == @model.needed_retry_count(@now)
      expect @state.exemptions.size() == @model.needed_exemption_count(@now)
    }
    :erase(sender, recipient) => {
      person = Person { as_sender: pseudonym(sender), as_recipient: pseudonym(recipient) }
      while @state.remove_person(person, 1) == 1 {}
      @model.erase(sender, recipient)
    }
  }
}

test "the state agrees with the model" (steps: List<Step>) {
  var run = Run {}
  for step in steps { run.step(step) }
}

// A short run seldom gets as far as trust, or its end.
test "the state agrees with the model over a long, busy run" {
  var run = Run {}, rng = random.new(2027), trusted_count = 0
  for _ in 0..5_000 {
    mail = Mail { network: rng.below(2), sender: rng.below(2), recipient: rng.below(2) }
    if run.send(mail, run.now + rng.below(3) - 1) == :trusted { trusted_count += 1 }
    run.step(match rng.below(20) {
      0 => :erase(rng.below(2), rng.below(2))
      1..=4 => :sweep
      5..=10 => :pause(1)
      else => :duplicate(u8(rng.below(20)))
    })
  }

  expect trusted_count > 100
}

test "the state agrees with the model over a long run with exemptions" {
  fields: List<Field> = [:star, :domain, :address(0), :address(1)]
  networks: List<Name?> = [none, 0, 1]
  var run = Run {}, rng = random.new(2028), exempt_count = 0, retry_count = 0
  for _ in 0..5_000 {
    mail = Mail { network: rng.below(2), sender: rng.below(2), recipient: rng.below(2) }
    verdict = run.send(mail, run.now + rng.below(3) - 1)
    if verdict == :exempt { exempt_count += 1 }
    if verdict == :proper_retry { retry_count += 1 }

    wish = Wish {
      network: networks[rng.below(3)],
      sender: fields[rng.below(4)],
      recipient: fields[rng.below(4)],
    }

    run.step(match rng.below(20) {
      0 => :erase(rng.below(2), rng.below(2))
      1..=4 => :sweep
      5..=9 => :pause(1)
      10..=11 => :exempt(wish, rng.below(15), rng.below(5) - 2)
      12..=15 => :exempt_again(u8(rng.below(3)), rng.below(3), rng.below(3) - 1)
      else => :duplicate_exemption(u8(rng.below(4)))
    })
  }

  expect exempt_count > 100 and retry_count > 100
}

test "a withdrawal outlasts the very last moment at which a copy of its rival is fresh" {
  wish = Wish { network: none, sender: :star, recipient: :star }
  var run = Run {}
  for step in [Step.exempt(wish, 9, 0), :exempt(wish, 0, 0), :pause(1), :sweep] { run.step(step) }
  expect run.state.exempt(wish.scope(), moment(0), 9s, moment(1), short_policy) == moment(0)
}

// Takes a relationship through a first attempt at 0 s and a proper retry at `retry_at`.
fn State.pass(edit self, relationship: Relationship, retry_at: Int, policy: Policy) {
  expect @attempt(relationship, Groups {}, moment(0), moment(0), policy) == :first_attempt(3s)
  expect @attempt(relationship, Groups {}, moment(retry_at), moment(retry_at), policy)
    == :proper_retry
}

fn numbered(network: Pseudonym, number: Int) -> Relationship {
  var sender = pseudonym(0)
  sender[..8].copy_from(u64(number).be_bytes())
  Relationship { network, sender, recipient: pseudonym(0) }
}

// Above 20, trust is counted in a way that isn't proved.
test "trust takes just as many remembered retries as the policy says, however many that is" {
  needed = each(1, 20, 21, 300)
  policy = Policy { ..short_policy, trust_after: needed }
  (network, other) = (pseudonym(0), pseudonym(1))
  var state = State {}
  state.pass(numbered(other, 0), 5, policy)
  expect state.attempt(numbered(network, needed), Groups {}, moment(4), moment(4), policy)
    == :first_attempt(3s)
  for i in 1..needed { state.pass(numbered(network, i), 5, policy) }
  expect not state.is_trusted(network, moment(5), policy)

  state.pass(numbered(network, 0), 3, policy)
  expect state.is_trusted(network, moment(each(-6, 5, 14)), policy)
  expect not state.is_trusted(network, moment(each(-9, 15)), policy)
  expect state.is_trusted(other, moment(5), policy) == (needed == 1)

  state.records.put(numbered(network, needed), Record { stage: :passed, since: moment(5) })
  expect state.is_trusted(network, moment(each(5, 15)), policy)
}

test "a renewed record counts toward trust by its retry, and only while it's live" {
  needed = each(1, 20, 21, 300)
  (policy, network) = (Policy { ..short_policy, trust_after: needed }, pseudonym(0))
  var state = State {}
  for i in 0..needed {
    expect state.send(numbered(network, i), 0, policy) == :first_attempt(3s)
  }

  for i in 0..needed {
    expect state.send(numbered(network, i), 3, policy) == :proper_retry
  }

  for i in 0..needed {
    expect state.send(numbered(network, i), 14, policy) == :known
  }

  expect state.is_trusted(network, moment(each(3, 14)), policy)
  expect not state.is_trusted(network, moment(each(2, 15)), policy)
}

fn State.send(edit self, relationship: Relationship, at: Int, policy: Policy) -> Verdict? {
  @attempt(relationship, Groups {}, moment(at), moment(at), policy)
}
