// Carries out requests. A reply is only given once what it promises is on disk.
import server/rules
import ./policy { Policy }
import ./protocol { Attempt, Reply, Request }
import ./state { Relationship, database }

pub data Service { policy: Policy }

// Returns the reply to a datagram, or none if it shouldn't get one.
pub fn Service.respond(self, datagram: [u8]) -> Text? {
  envelope = try protocol.open_envelope(datagram)
  reply: Reply = match protocol.parse(envelope.body) {
    some(Request { at, command: :check(attempt) }) => @check_attempt(attempt, at)
    none => :malformed
  }

  reply.to_datagram(envelope.tag)
}

fn Service.check_attempt(self, attempt: Attempt, at: Moment) -> Reply {
  relationship = Relationship {
    network: "{attempt.client}",
    sender: attempt.sender,
    recipient: attempt.recipient,
  }

  verdict = database.change(rules.no_caller(), (state, tx) => {
    state.attempt(relationship, at, tx.now, @policy)
  }) catch e {
    Log.line("can't save a verdict: {e}")
    return :unsaved
  }

  :verdict(verdict else return :stale)
}
