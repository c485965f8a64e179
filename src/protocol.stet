// Reads requests and words replies. Each is one datagram, whose fields are separated by tabs,
// because a mail address may have any printable character in it.
import addr
import ./greylist { Verdict }

pub const max_datagram_size = 8_192

// The reply repeats `tag`, so that a client can match it to its request.
pub data Envelope { tag: Text, body: List<u8> }

pub data Attempt { client: addr.Addr, sender: Text, recipient: Text }
pub type Command = check(Attempt)

// `at` is when the client first made the request, which stays the same if it's sent again.
pub data Request { at: Moment, command: Command }

pub type Reply = verdict(Verdict) | malformed | stale | unsaved

pub fn open_envelope(datagram: [u8]) -> Envelope? {
  line = datagram.strip_suffix("\n") else datagram
  (tag, body) = line.cut('\t')
  Envelope { tag: try tag.utf8(), body: try body }
}

pub fn parse(body: [u8]) -> Request? {
  (seconds, rest) = body.cut('\t')
  at = try Moment.checked_from_seconds(try seconds.to_int())

  // Strangers choose the addresses, so one that isn't UTF-8 still gets a verdict.
  Request { at, command: try parse_command((try rest).utf8_lossy()) }
}

fn parse_command(text: Str) -> Command? {
  match text.split('\t').list() {
    ["CHECK", client, sender, recipient] if not recipient.is_empty() =>
      :check(Attempt { client: try addr.parse(client), sender, recipient })
    else => none
  }
}

pub fn Reply.to_datagram(self, tag: Str) -> Text {
  fields: Text = match self {
    :verdict(:first_attempt(wait) | :early_retry(wait)) => "DEFER\t{wait.round_up(1s).seconds()}"
    :verdict(:proper_retry) => "ACCEPT\tretried"
    :verdict(:known) => "ACCEPT\tknown"
    :malformed => "ERROR\tmalformed"
    :stale => "ERROR\tstale"
    :unsaved => "ERROR\tunsaved"
  }

  "{tag}\t{fields}\n"
}
