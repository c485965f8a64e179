// Reads requests and words replies. Each is one datagram, whose fields are separated by tabs,
// because a mail address may have any printable character in it.
import addr
import codec
import keys
import ./addresses
import ./erasable
import ./greylist { Verdict }
import ./patterns { Pattern }

pub const max_datagram_size = 8_192
const max_seconds_digits = 9

// A datagram whose signature is right. The reply repeats the signature, which matches it to its
// request, and which nobody can guess who hasn't seen that request.
pub type Envelope { pub readonly signature: Text, body: List<u8> }

pub data Attempt { client: addr.Addr, sender: Text, recipient: Text }

// The mail that an exemption is for. With no client, it's for any.
pub data Selection { client: addr.Addr?, sender: Pattern, recipient: Pattern }

pub type Command = check(Attempt) | exempt(Selection, length: Duration) | erase(address: Text)

// `at` is when the client first made the request, which stays the same if it's sent again.
pub data Request { at: Moment, command: Command }

pub type Reply =
  | verdict(Verdict)
  | accepted_unsaved
  | exempted(end: Moment)
  | not_exempted
  | erased
  | not_erased
  | malformed
  | stale

// Whether this envelope is the whole of the datagram, and its signature has been found to be the
// HMAC of its body under this key.
pub spec fn Envelope.is_verified(self, datagram: [u8], key: keys.Key) -> Bool {
  line = @signature.bytes + ['\t'] + @body
  (datagram == line or datagram == line + ['\n'])
    and any keys.verify(used_key, message, given) returned some(_) {
      identical(used_key, key) and message == @body and codec.from_hex(@signature) == given
    }
}

// Returns none unless the first field is the HMAC of the others.
pub fn open_envelope(datagram: [u8], key: keys.Key) -> Envelope? {
  claim if succeeds and result is some(envelope) { envelope.is_verified(datagram, key) }

  line = datagram.strip_suffix("\n") else datagram
  (signature, some(body)) = line.cut('\t') else return none
  _ = try keys.verify(key, body, try codec.from_hex(signature))
  Envelope { signature: try signature.utf8(), body }
}

pub fn Envelope.request(self) -> Request? {
  claim if result?.command is some(:erase(address)) { not addresses.is_empty_sender(address) }

  (seconds, rest) = @body.cut('\t')
  at = try Moment.checked_from_seconds(try seconds.to_int())
  Request { at, command: try parse_command(try rest) }
}

fn parse_command(bytes: [u8]) -> Command? {
  claim if result is some(:erase(address)) { not addresses.is_empty_sender(address) }

  // Strangers choose the addresses, so one that isn't UTF-8 still gets a verdict. Only an erasure
  // goes by the bytes that were sent.
  text = bytes.utf8_lossy()
  match text.split('\t').list() {
    ["CHECK", client, sender, recipient] if not addresses.bare(recipient).is_empty() =>
      :check(Attempt { client: try addr.parse(client), sender, recipient })
    ["EXEMPT", client, sender, recipient, seconds] if seconds.size <= max_seconds_digits => :exempt(
      try parse_selection(client, sender, recipient),
      Duration.from_seconds(try seconds.parse_digits(10)),
    )
    ["ERASE", _] => :erase(try erasable.parse_address(try bytes.cut('\t').1))
    else => none
  }
}

fn parse_selection(client: Str, sender: Str, recipient: Str) -> Selection? {
  Selection {
    client: if client == "*" { none } else { try addr.parse(client) },
    sender: try patterns.parse_sender(sender),
    recipient: try patterns.parse_recipient(recipient),
  }
}

pub fn Reply.to_datagram(self, signature: Str) -> Text {
  fields: Text = match self {
    :verdict(:first_attempt(wait) | :early_retry(wait)) => "DEFER\t{wait.round_up(1s).seconds()}"
    :verdict(:proper_retry) => "ACCEPT\tretried"
    :verdict(:known) => "ACCEPT\tknown"
    :verdict(:trusted) => "ACCEPT\ttrusted"
    :verdict(:exempt) => "ACCEPT\texempt"
    :accepted_unsaved => "ACCEPT\tunsaved"
    :exempted(end) => "EXEMPTED\t{end.seconds()}"
    :erased => "ERASED"
    :not_exempted | :not_erased => "ERROR\tunsaved"
    :malformed => "ERROR\tmalformed"
    :stale => "ERROR\tstale"
  }

  "{signature}\t{fields}\n"
}
