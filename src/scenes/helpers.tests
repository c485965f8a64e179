// What the scenes share. A scene is a test that runs the real main on a simulated network, disk and
// clock.
import codec
import sha256
import server/scenarios {
  checkpoint, main_host, move_clock, stored_rows, udp_connect_to, write_bytes,
}
import ../main

with scenarios

pub const places: List<Text> = [
  "--listen", "127.0.0.1:8090", "--data", "data", "--pools", "pools.json",
]

pub const request_key = "a key that the mail servers share"
pub const pseudonym_key: Text = "p".repeat(32)
const secrets: List<Text> = ["REQUEST_KEY={request_key}", "PSEUDONYM_KEY={pseudonym_key}"]

const pools = `{"bigmail": ["203.0.113.0/24", "198.18.0.0/15", "2001:db8:b16::/48"]}`

pub fn with_server(flags: Str = "", scenario: fn()) {
  all_settings = places + flags.words().map<Text>(word => word) + secrets
  scenarios.run(
    main.main,
    settings: all_settings.map(it => it[..]),
    files: [("pools.json", pools)],
    scenario,
  )
}

pub fn with_no_server(pools_json: Str = pools, scenario: fn()) {
  scenarios.run(
    main.main,
    autostart: false,
    settings: secrets.map(it => it[..]),
    files: [("pools.json", pools_json)],
    scenario,
  )
}

// The server's date, in whole seconds as a request has it.
pub fn now() -> Moment { Moment.from_ms(checkpoint().at).round_down(1s) }

// Moves the clock on to this time, unless it's there already.
pub fn move_clock_to(time: Moment) {
  if time > now() { move_clock(time - Moment.from_ms(checkpoint().at)) }
}

pub fn sign(body: [u8], key: Str = request_key) -> List<u8> {
  concat([codec.hex(sha256.hmac(key, body).to_send()), "\t", body, "\n"])
}

// Makes a datagram that's dated `at`, or else now.
pub fn request(command: [u8], at: Moment? = none, key: Str = request_key) -> List<u8> {
  sign(concat(["{(at else now()).seconds()}\t", command]), key)
}

pub fn attempt(
  client: Str = "192.0.2.1",
  from: Str = "bo@far.test",
  to: Str = "ann@example.ch",
  at: Moment? = none,
) -> List<u8> {
  request("CHECK\t{client}\t{from}\t{to}", at)
}

// Spaces in `fields` stand for tabs.
pub fn exemption(fields: Str, at: Moment) -> List<u8> {
  request("EXEMPT\t{fields.replace(" ", "\t")}", at)
}

// A socket for a request that meets faults. A late or second reply may be left in it, so nothing
// else is sent from it.
pub const unlucky_client = "unlucky"

// Returns the fields of the reply after its signature, with spaces between them.
pub fn send(datagram: [u8], mail_server: Str = "mx") -> Text {
  udp_connect_to(mail_server, 8090)
  reply = write_bytes(mail_server, datagram, 5s).bytes().utf8_lossy()
  if reply.is_empty() { return "no reply" }
  signature = datagram.cut('\t').0.utf8_lossy()
  fields = reply.strip_prefix("{signature}\t") else panic("a reply to another request")
  fields.trim_end().replace("\t", " ")
}

// Sends mail now, or at its own time if that's still to come.
pub fn ask(
  client: Str = "192.0.2.1",
  from: Str = "bo@far.test",
  to: Str = "ann@example.ch",
  at: Moment? = none,
) -> Text {
  if at is some(time) { move_clock_to(time) }
  send(attempt(client, from, to, at))
}

// Takes each sender's mail to each recipient, on the usual network, through a first attempt and a
// proper retry. Returns the time of the retries.
pub fn become_known(
  senders: [Str] = ["bo@far.test"],
  recipients: [Str] = ["ann@example.ch"],
) -> Moment {
  retried_at = now() + 5m
  for (at, reply) in [(retried_at - 5m, "DEFER 300"), (retried_at, "ACCEPT retried")] {
    for from in senders {
      for to in recipients { expect ask(from: from, to: to, at: at) == reply }
    }
  }

  retried_at
}

pub fn exempt(fields: Str, at: Moment) -> Text {
  move_clock_to(at)
  send(exemption(fields, at), "operator")
}

pub fn exempted(end: Moment) -> Text { "EXEMPTED {end.seconds()}" }

pub fn erase(address: Str) -> Text { send(request("ERASE\t{address}"), "operator") }

pub fn record_count() -> Size { stored_rows("records").size }

pub fn exemption_count() -> Size { stored_rows("exemptions").size }

// Whether any file has an address's pseudonym, or would after a power failure. The store keeps its
// bytes together in sevens, and escapes some, so expect to find it before you expect it to be gone.
pub fn files_have_pseudonym(address: Str) -> Bool {
  pseudonym = sha256.hmac(pseudonym_key, "address \{{address.size}:{address}}").to_send()
  files = main_host().edit_disk(disk => {
    var after_power_loss = disk.at_snapshot()
    after_power_loss.restart(0)  // With this seed, all that wasn't synced is lost.
    disk.files.values() + after_power_loss.files.values()
  })

  files.any(file => file.contains(pseudonym[..7]) or file.contains(pseudonym[7..14]))
}
