// Removes all that names one person.
part of state

// Removes up to `limit` of the records and exemptions that have this recipient or sender, and
// returns how many.
pub fn State.remove_person(edit self, person: Person, limit: Size) -> Int {
  // Nobody else's record is touched, and none of this person's is left after a short batch.
  claim every key: Relationship {
    if key.recipient != person.as_recipient and key.sender != person.as_sender {
      @records.row(key) == (old @records).row(key)
    } else {
      result == limit or @records.row(key) is none
    }
  }

  // The same goes for exemptions.
  claim every scope: Scope {
    if scope.recipient != person.as_recipient and scope.sender != person.as_sender {
      @exemptions.row(scope) == (old @exemptions).row(scope)
    } else {
      result == limit or @exemptions.row(scope) is none
    }
  }

  claim if result > 0 { @has_lost_a_row(old self) }

  received = @records.all_with_key(it => it.recipients, person.as_recipient)
  var removed: Int = @remove_records(received.limit(limit).keys())
  sent = @records.all_with_key(it => it.senders, person.as_sender)
  removed += @remove_records(sent.limit(limit - removed).keys())

  as_recipient = @exemptions.all_with_key(it => it.recipients, person.as_recipient)
  removed += @remove_exemptions(as_recipient.limit(limit - removed).keys())
  as_sender = @exemptions.all_with_key(it => it.senders, person.as_sender)
  removed + @remove_exemptions(as_sender.limit(limit - removed).keys())
}
