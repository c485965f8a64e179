// Compares the State with a plain model, which never sweeps, and counts in seconds.
import random

const short_policy = Policy {
  tolerance: 1s,
  delay: 3s,
  retry_window: 6s,
  retention: 12s,
  trust_after: 2,
}

type Name = Int where 0 <= it <= 1
type Skew = Int where -2 <= it <= 2
type Pause = Int where 1 <= it <= 4

data Mail { network: Name, sender: Name, recipient: Name }

type Step =
  | send(Mail, Skew)
  | retry(earlier: u8, Skew)
  | duplicate(earlier: u8)
  | pause(Pause)
  | sweep
  | erase(as_sender: Name, as_recipient: Name)

fn pseudonym(name: Name) -> Pseudonym { [u8(name); 16] }

fn Mail.relationship(self) -> Relationship {
  Relationship {
    network: pseudonym(@network),
    sender: pseudonym(@sender),
    recipient: pseudonym(@recipient),
  }
}

type Model { first_tried: Map<Mail, Int> = Map(), retried: Map<Mail, Int> = Map() }

fn Model.attempt(edit self, mail: Mail, at: Int, now: Int) -> Verdict? {
  if at < now - 1 or at > now + 1 { return none }
  if @retried.get(mail) is some(then) and at < then + 12 { return :known }
  is_trusted =
    @retried.count((other, then) => other.network == mail.network and at < then + 12) >= 2
  if @first_tried.get(mail) is some(first) and at < first + 6 {
    if at < first + 3 {
      return if is_trusted { :trusted } else { :early_retry((first + 3 - at) * 1s) }
    }

    _ = @first_tried.swap_remove(mail)
    @retried[mail] = at
    return :proper_retry
  }

  if is_trusted { return :trusted }
  _ = @retried.swap_remove(mail)
  @first_tried[mail] = at
  :first_attempt(3s)
}

fn Model.erase(edit self, sender: Name, recipient: Name) {
  @first_tried.retain((mail, _) => mail.sender != sender and mail.recipient != recipient)
  @retried.retain((mail, _) => mail.sender != sender and mail.recipient != recipient)
}

// How many records a request that's still fresh could need.
fn Model.needed_count(self, now: Int) -> Int {
  @first_tried.count((_, first) => now - 1 < first + 6)
    + @retried.count((_, then) => now - 1 < then + 12)
}

fn moment(seconds: Int) -> Moment { Moment.epoch() + seconds * 1s }

type Run {
  state: State = State {},
  model: Model = Model {},
  now: Int = 0,
  answered: List<(Mail, Int)> = [],
}

fn Run.send(edit self, mail: Mail, at: Int) -> Verdict? {
  verdict = @state.attempt(mail.relationship(), Groups {}, moment(at), moment(@now), short_policy)
  expect verdict == @model.attempt(mail, at, @now)
  if verdict is not none { @answered.push((mail, at)) }
  verdict
}

fn Run.earlier_request(self, back: u8) -> (Mail, Int)? {
  if @answered.is_empty() { return none }
  @answered[@answered.size - 1 - back % @answered.size]
}

// Batches of one record are removed, so that a removal takes several.
fn Run.step(edit self, step: Step) {
  match step {
    :send(mail, skew) => _ = @send(mail, @now + skew)
    :retry(back, skew) => if @earlier_request(back) is some((mail, _)) {
      _ = @send(mail, @now + skew)
    }
    :duplicate(back) => if @earlier_request(back) is some((mail, at)) {
      expect @send(mail, at) != :proper_retry
    }
    :pause(seconds) => @now += seconds
    :sweep => {
      while @state.remove_expired(moment(@now), short_policy, 1) == 1 {}
      expect @state.records.size() == @model.needed_count(@now)
    }
    :erase(sender, recipient) => {
      person = Person { as_sender: pseudonym(sender), as_recipient: pseudonym(recipient) }
      while @state.remove_person(person, 1) == 1 {}
      @model.erase(sender, recipient)
    }
  }
}

test "the state agrees with the model" (steps: List<Step>) {
  var run = Run {}
  for step in steps { run.step(step) }
}

// A short run seldom gets as far as trust, or its end.
test "the state agrees with the model over a long, busy run" {
  var run = Run {}, rng = random.new(2027), trusted_count = 0
  for _ in 0..5_000 {
    mail = Mail { network: rng.below(2), sender: rng.below(2), recipient: rng.below(2) }
    if run.send(mail, run.now + rng.below(3) - 1) == :trusted { trusted_count += 1 }
    run.step(match rng.below(20) {
      0 => :erase(rng.below(2), rng.below(2))
      1..=4 => :sweep
      5..=10 => :pause(1)
      else => :duplicate(u8(rng.below(20)))
    })
  }

  expect trusted_count > 100
}

// Takes a relationship through a first attempt at 0 s and a proper retry at `retry_at`.
fn State.pass(edit self, relationship: Relationship, retry_at: Int, policy: Policy) {
  expect @attempt(relationship, Groups {}, moment(0), moment(0), policy) == :first_attempt(3s)
  expect @attempt(relationship, Groups {}, moment(retry_at), moment(retry_at), policy)
    == :proper_retry
}

fn numbered(network: Pseudonym, number: Int) -> Relationship {
  var sender = pseudonym(0)
  sender[..8].copy_from(u64(number).be_bytes())
  Relationship { network, sender, recipient: pseudonym(0) }
}

// Above 20, trust is counted in a way that isn't proved.
test "trust takes just as many remembered retries as the policy says, however many that is" {
  needed = each(1, 20, 21, 300)
  policy = Policy { ..short_policy, trust_after: needed }
  (network, other) = (pseudonym(0), pseudonym(1))
  var state = State {}
  state.pass(numbered(other, 0), 5, policy)
  expect state.attempt(numbered(network, needed), Groups {}, moment(4), moment(4), policy)
    == :first_attempt(3s)
  for i in 1..needed { state.pass(numbered(network, i), 5, policy) }
  expect not state.is_trusted(network, moment(5), policy)

  state.pass(numbered(network, 0), 3, policy)
  expect state.is_trusted(network, moment(each(-6, 5, 14)), policy)
  expect not state.is_trusted(network, moment(each(-9, 15)), policy)
  expect state.is_trusted(other, moment(5), policy) == (needed == 1)

  state.records.put(numbered(network, needed), Record { stage: :passed, since: moment(5) })
  expect state.is_trusted(network, moment(each(5, 15)), policy)
}
