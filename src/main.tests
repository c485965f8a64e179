// These tests run the real main on a simulated network, disk and clock.
import codec
import file_details
import io
import server/scenarios {
  checkpoint, count_writes_containing, main_host, move_clock, run_command, send_sigterm,
  set_disk_fault, start, wait,
}
import ./surroundings { Route, Surrounding, routed, surrounded }
import ./scenes/helpers {
  ask, attempt, erase, exempt, exempted, exemption, exemption_count, now, places, pseudonym_key,
  record_count, request, request_key, send, sign, with_no_server, with_server,
}

with scenarios

// Returns the exit code of a server that's started with these variables and flags.
fn exit_code_with(variables: Str = "", flags: Str = "") -> Int {
  run_command("{variables} {places.join(" ")} {flags}").exit_code
}

test "a retry is recognized though its bounce address has changed" {
  with_server(() => {
    expect ask(from: "prvs=0001aaaaaa=bo@far.test") == "DEFER 300"
    expect ask(from: "") == "DEFER 300"
    expect ask(from: "news-return-41@list.test") == "DEFER 300"
    expect ask(from: "0100018d2f3a4b5c-1a2b@esp.test") == "DEFER 300"
    wait(5m)
    expect ask(from: "prvs=0002bbbbbb=Bo@far.test", to: "Ann@Example.ch") == "ACCEPT retried"
    expect ask(from: "") == "ACCEPT retried"
    expect ask(from: "news-return-5200@list.test") == "ACCEPT retried"
    expect ask(from: "0100018d2f3a4fff-abcd@esp.test") == "ACCEPT retried"
  })
}

test "mail for another recipient isn't a retry, though both look like bounce addresses" {
  with_server(() => {
    expect ask(to: "return-1@example.ch") == "DEFER 300"
    wait(5m)
    expect ask(to: "return-2@example.ch") == "DEFER 300"
    expect ask(to: "return-1@example.ch") == "ACCEPT retried"
  })
}

test "a mail server whose clock is wrong is told so" {
  with_server(() => {
    expect send(attempt(at: now() + each(-62s, 62s))) == "ERROR stale"
    expect send(attempt(at: now() + each(-58s, 58s))) == "DEFER 300"
  })
}

test "a request that can't be read gets an error" {
  with_server(() => {
    expect send(request("HELLO")) == "ERROR malformed"
    beyond_any_date = now().seconds() + 200_000_000h.seconds()
    expect send(sign("{beyond_any_date}\tCHECK\t192.0.2.1\tbo@far.test\tann@example.ch"))
      == "ERROR malformed"
    expect ask(client: "192.0.2") == "ERROR malformed"
    expect erase("") == "ERROR malformed"
    expect ask(to: "") == "ERROR malformed"
    expect ask(from: "bo@far.test\turs@example.ch") == "ERROR malformed"
  })
}

test "a datagram that isn't properly signed gets no reply, and leaves no record" {
  with_server(() => {
    t = now().seconds()
    body = "{t}\tCHECK\t192.0.2.1\tbo@far.test\tann@example.ch"
    forgeries: List<List<u8>> = [
      body.bytes,
      concat(["\t", body]),
      sign(body, key: "another key, which is long enough"),
      sign(body, key: pseudonym_key),
      sign(body)[2..],
      concat([sign(body)[..32], "\t", body]),
      concat([sign(body).trim_end(), ".evil.test"]),
      sign(body).replace("{t}", "{t + 1}"),
      sign(body).replace("192.0.2.1", "192.0.2.2"),
    ]
    for forgery in forgeries { expect send(forgery) == "no reply" }
    expect record_count() == 0
    expect send(sign(body)) == "DEFER 300"
    expect record_count() == 1
  })
}

test "an erasure that isn't properly signed gets no reply, and removes nothing" {
  with_server(() => {
    expect ask() == "DEFER 300"
    genuine = request("ERASE\turs@example.ch")
    wrongly_signed = request("ERASE\tann@example.ch", key: pseudonym_key)
    expect send(each(genuine.replace("urs@", "ann@"), wrongly_signed)) == "no reply"
    expect record_count() == 1
  })
}

fn attempt_of_size(size: Int) -> List<u8> {
  attempt(from: "x".repeat(size - attempt(from: "").size))
}

test "a datagram of over 8,192 bytes gets no reply, even if it begins with a request" {
  with_server(() => {
    expect send(each(attempt_of_size(8_193), concat([attempt_of_size(8_192), "x"]))) == "no reply"
    expect send(attempt_of_size(8_192)) == "DEFER 300"
  })
}

test "a retry is recognized with brackets or without" {
  with_server(() => {
    expect ask(from: "<prvs=0001aaaaaa=bo@far.test>", to: "<ann@example.ch>") == "DEFER 300"
    move_clock(100s)
    expect ask(from: "bo@far.test", to: "ann@example.ch") == "DEFER 200"
    move_clock(200s)
    expect ask(from: "<prvs=0002bbbbbb=bo@far.test>", to: "<ann@example.ch>") == "ACCEPT retried"
  })
}

test "empty brackets are the empty sender, and can't be a recipient or be erased" {
  with_server(() => {
    expect ask(from: "<>", to: "urs@example.ch") == "DEFER 300"
    expect erase("<>") == "ERROR malformed"
    expect erase(" ") == "ERROR malformed"
    expect ask(to: "< >") == "ERROR malformed"
    expect record_count() == 1
    move_clock(5m)
    expect ask(from: "", to: "urs@example.ch") == "ACCEPT retried"
  })
}

test "a lone bracket, or a space within an address, makes it another address" {
  with_server(() => {
    expect ask(from: "cy@far.test", to: `"a b"@example.ch`) == "DEFER 300"
    expect erase("ab@example.ch") == "ERASED"
    expect erase(`<"a b"@example.ch`) == "ERASED"
    move_clock(5m)
    expect ask(from: "cy@far.test", to: `<"a b"@example.ch>`) == "ACCEPT retried"
  })
}

// Puts these around an address. A mail server has to replace each tab, since those separate the
// fields.
fn as_field(address: Str, surroundings: [Surrounding] = [], routes: [Route] = []) -> Text {
  routed(surrounded(address, surroundings), routes).replace("\t", " ")
}

test "nothing around an address changes a verdict, or what an erasure removes" (
  around_sender: List<Surrounding>,
  around_recipient: List<Surrounding>,
  around_erased: List<Surrounding>,
) {
  with_server(() => {
    for from in ["return-1@far.test", ""] {
      expect ask(from: as_field(from, around_sender), to: as_field("ann@x.ch", around_recipient))
        == "DEFER 300"
      move_clock(5m)
      expect ask(from: from, to: "ann@x.ch") == "ACCEPT retried"
    }

    expect ask(to: as_field("", around_recipient)) == "ERROR malformed"
    expect erase(as_field("", around_erased)) == "ERROR malformed"
    expect record_count() == 2
    expect erase(as_field("return-1@far.test", around_erased)) == "ERASED" and record_count() == 1
    expect erase(as_field("ann@x.ch", around_erased)) == "ERASED" and record_count() == 0
  })
}

test "the signature covers what's around an address" {
  with_server(() => {
    expect send(attempt().replace("ann@example.ch", each("<ann@example.ch>", "ann@example.ch ")))
      == "no reply"
  })
}

test "no address is ever written to the disk or the log" {
  with_server(() => {
    since = checkpoint()
    expect ask() == "DEFER 300"
    wait(5m)
    expect ask() == "ACCEPT retried"
    expect count_writes_containing("records") > 0
    for text in ["192.0.2", "far.test", "example.ch"] {
      expect count_writes_containing(text) == 0 and since.places_reached(text).is_empty()
    }
  })
}

test "no address or key is written when a request is refused or fails" {
  with_server(() => {
    since = checkpoint()
    expect ask() == "DEFER 300"
    expect send(attempt(at: now() + 1h)) == "ERROR stale"
    expect ask(from: "bo@far.test\textra") == "ERROR malformed"
    expect send(attempt()[2..]) == "no reply"
    set_disk_fault(:error)
    expect ask(from: "cy@far.test") == "ACCEPT unsaved"
    expect erase("ann@example.ch") == "ERROR unsaved"
    expect since.was_logged("can't save a verdict") and since.was_logged("can't finish an erasure")
    for text in ["192.0.2", "far.test", "example.ch", request_key, pseudonym_key[..]] {
      expect count_writes_containing(text) == 0 and since.places_reached(text).is_empty()
    }
  })
}

// The store makes its own files private, which test/run.py checks. This is for any other file.
test "a file that the server's process creates is private" {
  with_no_server(() => {
    mode = main_host().run_function(() => {
      expect main() fails  // It has no flags, so it stops soon after it has begun.
      io.save("other.txt", "")
      file_details.metadata("other.txt", follow: false)?.mode
    })

    expect mode == 0o600
  })
}

test "the server won't start with a key that can't find its records" {
  with_server(() => {
    expect ask() == "DEFER 300"
    send_sigterm()
    since = checkpoint()
    expect exit_code_with(variables: "PSEUDONYM_KEY={"q".repeat(32)}") == 2
    expect since.was_logged("isn't the key")
    start([])
    wait(5m)
    expect ask() == "ACCEPT retried"
  })
}

test "a key that's missing or short is refused" {
  with_no_server(() => {
    expect exit_code_with(
      variables: "{each("REQUEST", "PSEUDONYM")}_KEY={each("", "k".repeat(31))}"
    ) == 2
  })
}

test "one secret for both keys is refused, before the data folder is made" {
  secret = "0123456789abcdef".repeat(4)

  // A scene begins with a folder named data.
  flags: List<Text> = ["--listen", "127.0.0.1:8090", "--data", "new"]
  with_no_server(() => {
    since = checkpoint()
    refused = run_command("REQUEST_KEY={secret} PSEUDONYM_KEY={secret} {flags.join(" ")}")
    expect refused.exit_code == 2 and refused.stdout.is_empty()
    expect since.was_logged("PSEUDONYM_KEY: can't be the same secret as REQUEST_KEY")
    expect since.places_reached(secret).is_empty() and not refused.stderr.contains(secret)
    expect not main_host().run_function(() => io.exists("new"))

    start(flags + ["REQUEST_KEY={secret}", "PSEUDONYM_KEY={secret[..63]}e"])
    mail = "CHECK\t192.0.2.1\tbo@far.test\tann@example.ch"
    expect send(request(mail, key: secret)) == "DEFER 300"
    expect main_host().run_function(() => io.exists("new"))
  })
}

test "one secret is refused however each key is written" {
  forms = [request_key, "hex:{codec.hex(request_key)}", "base64:{codec.base64(request_key)}"]
  variables = "REQUEST_KEY='{each(forms)}' PSEUDONYM_KEY='{each(forms)}'"
  with_no_server(() => { expect exit_code_with(variables: variables) == 2 })
}

test "a request's time may be as far off as --tolerance says" {
  (tolerance, direction) = (each(5s, 2m), each(-1, 1))
  with_server("--tolerance {tolerance}", () => {
    (too_far, near) = ((tolerance + 2s) * direction, (tolerance - 2s) * direction)
    expect send(attempt(at: now() + too_far)) == "ERROR stale"
    expect send(attempt(at: now() + near)) == "DEFER 300"
    expect send(request("ERASE\tann@example.ch", now() + too_far)) == "ERROR stale"
    expect send(request("ERASE\tann@example.ch", now() + near)) == "ERASED"
  })
}

test "a policy that nobody could meet is refused" {
  with_no_server(() => {
    flags = each("--tolerance 0s", "--delay 2m", "--delay 2d", "--retention 1d", "--trust-after 0")
    expect exit_code_with(flags: flags) == 2
  })
}

test "a mistake in the pools is refused" {
  mistake = each(
    `{"a": ["10.1.2.3/8"]}`,
    `{"a": ["10.0.0.0/8"], "b": ["10.0.0.0/8"]}`,
    `{"a": ["10.0.0.0/8"], "b": ["::ffff:10.0.0.0/104"]}`,
    `{"a": ["64:ff9b::203.0.113.0/120", "198.51.100.0/24"], "b": ["203.0.113.0/24"]}`,
    "[",
  )
  with_no_server(mistake, () => {
    since = checkpoint()
    expect exit_code_with() == 2 and since.was_logged("pools")
  })
}

test "an exemption that can't be read gets an error" {
  with_server(() => {
    for fields in [
      "* *@bank.test * 60",
      "* bank.test * 60",
      "* noreply@ * 60",
      "* @bank..test * 60",
      "* * @ 60",
      "* * <> 60",
      "192.0.2.0/24 * * 60",
      "<*> * * 60",
      " * * 60",
      "* * * -1",
      "* * * +1",
      "* * * 1.5",
      "* * * 1000000000",
      "* * * 0000000001",
      "* * * ",
      "* * *",
      "* * * 60 60",
    ] {
      expect exempt(fields, now()) == "ERROR malformed"
    }

    expect exemption_count() == 0
  })
}

test "an exemption's addresses, names, domains and networks are never written" {
  with_server(() => {
    (t, since) = (now(), checkpoint())
    expect exempt("* @bank.test ann@example.ch 600", t) == exempted(t + 600s)
    expect exempt("192.0.2.1 bo@far.test postmaster@ 600", t) == exempted(t + 600s)
    set_disk_fault(each(:error, :full))
    expect exempt("192.0.2.1 @bank.test postmaster@ 600", t) == "ERROR unsaved"
    expect since.was_logged("can't save an exemption")
    for text in ["192.0.2", "bank.test", "far.test", "example.ch", "postmaster"] {
      expect count_writes_containing(text) == 0 and since.places_reached(text).is_empty()
    }
  })
}

test "the server won't start with a key that can't find its exemptions" {
  with_server(() => {
    t = now()
    expect exempt("* @bank.test ann@example.ch 600", t) == exempted(t + 600s)
    send_sigterm()
    since = checkpoint()
    expect exit_code_with(variables: "PSEUDONYM_KEY={"q".repeat(32)}") == 2
    expect since.was_logged("isn't the key")
  })
}

test "an exemption that's stale or wrongly signed does nothing" {
  with_server(() => {
    t = now()
    expect send(exemption("* * * 600", t + each(-61s, 62s))) == "ERROR stale"
    expect send(request("EXEMPT\t*\t*\t*\t600", t, key: pseudonym_key)) == "no reply"
    expect send(exemption("* * * 600", t).replace("\t600", "\t900")) == "no reply"
    expect ask() == "DEFER 300"
    expect exempt("* * * 600", t) == exempted(t + 600s)
    expect ask() == "ACCEPT exempt"
  })
}

test "a source route or a byte order mark doesn't hide an address from a retry or an erasure" {
  routed = "<@a.test,@b.test:eva@example.ch>"
  erased = each("eva@example.ch", "\u{feff}eva@example.ch", "<@relay.test:eva@example.ch>")
  with_server(() => {
    t = now()
    expect ask(to: routed, at: t) == "DEFER 300"
    expect ask(from: "@relay.test:bo@far.test", to: "eva@example.ch", at: t + 10s) == "DEFER 290"
    expect erase(erased) == "ERASED"
    expect ask(to: routed, at: t + 20s) == "DEFER 300"
  })
}

test "an exemption with a source route is for the address, and not the relay" {
  with_server(() => {
    t = now()
    expect exempt("* * @relay.test:eva@example.ch 900", t) == exempted(t + 900s)
    expect ask(to: "eva@example.ch") == "ACCEPT exempt"
    expect ask(to: "urs@relay.test") == "DEFER 300"
  })
}

// Two of these fit in a datagram.
type ShortRoute = Route where routed("", [it]).size <= 4_000

test "no source route changes a verdict, what an exemption covers, or what an erasure removes" (
  in_mail: ShortRoute,
  in_exemption: ShortRoute,
  in_erasure: ShortRoute,
) {
  (bo, ann) = ("bo@far.test", "ann@example.ch")
  (from, to) = (as_field(bo, routes: [in_mail]), as_field(ann, routes: [in_mail]))
  (sender, recipient) =
    (as_field(bo, routes: [in_exemption]), as_field(ann, routes: [in_exemption]))
  with_server(() => {
    for erased in [bo, ann] {
      t = now()
      expect ask(from: from, to: to, at: t) == "DEFER 300"
      expect ask(at: t + 10s) == "DEFER 290"
      expect send(request("EXEMPT\t*\t{sender}\t{recipient}\t900", t)) == exempted(t + 900s)
      expect ask() == "ACCEPT exempt"
      expect erase(as_field(erased, routes: [in_erasure])) == "ERASED"
      expect record_count() == 0 and exemption_count() == 0
    }
  })
}
