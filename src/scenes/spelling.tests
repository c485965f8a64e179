// Every command takes an address's spellings for one address.
import server/scenarios { move_clock, wait }
import ../surroundings { Route, Surrounding, routed, surrounded }
import ./helpers {
  ask, erase, exempt, exempted, exemption_count, now, record_count, request, send, with_server,
}

with scenarios

test "a retry is recognized though its bounce address has changed" {
  with_server(() => {
    expect ask(from: "prvs=0001aaaaaa=bo@far.test") == "DEFER 300"
    expect ask(from: "") == "DEFER 300"
    expect ask(from: "news-return-41@list.test") == "DEFER 300"
    expect ask(from: "0100018d2f3a4b5c-1a2b@esp.test") == "DEFER 300"
    wait(5m)
    expect ask(from: "prvs=0002bbbbbb=Bo@far.test", to: "Ann@Example.ch") == "ACCEPT retried"
    expect ask(from: "") == "ACCEPT retried"
    expect ask(from: "news-return-5200@list.test") == "ACCEPT retried"
    expect ask(from: "0100018d2f3a4fff-abcd@esp.test") == "ACCEPT retried"
  })
}

test "mail for another recipient isn't a retry, though both look like bounce addresses" {
  with_server(() => {
    expect ask(to: "return-1@example.ch") == "DEFER 300"
    wait(5m)
    expect ask(to: "return-2@example.ch") == "DEFER 300"
    expect ask(to: "return-1@example.ch") == "ACCEPT retried"
  })
}

test "a retry is recognized with brackets or without" {
  with_server(() => {
    expect ask(from: "<prvs=0001aaaaaa=bo@far.test>", to: "<ann@example.ch>") == "DEFER 300"
    move_clock(100s)
    expect ask(from: "bo@far.test", to: "ann@example.ch") == "DEFER 200"
    move_clock(200s)
    expect ask(from: "<prvs=0002bbbbbb=bo@far.test>", to: "<ann@example.ch>") == "ACCEPT retried"
  })
}

test "empty brackets are the empty sender, and can't be a recipient or be erased" {
  with_server(() => {
    expect ask(from: "<>", to: "urs@example.ch") == "DEFER 300"
    expect erase("<>") == "ERROR malformed"
    expect erase(" ") == "ERROR malformed"
    expect ask(to: "< >") == "ERROR malformed"
    expect record_count() == 1
    move_clock(5m)
    expect ask(from: "", to: "urs@example.ch") == "ACCEPT retried"
  })
}

test "a lone bracket, or a space within an address, makes it another address" {
  with_server(() => {
    expect ask(from: "cy@far.test", to: `"a b"@example.ch`) == "DEFER 300"
    expect erase("ab@example.ch") == "ERASED"
    expect erase(`<"a b"@example.ch`) == "ERASED"
    move_clock(5m)
    expect ask(from: "cy@far.test", to: `<"a b"@example.ch>`) == "ACCEPT retried"
  })
}

// Puts these around an address. A mail server has to replace each tab, since those separate the
// fields.
fn as_field(address: Str, surroundings: [Surrounding] = [], routes: [Route] = []) -> Text {
  routed(surrounded(address, surroundings), routes).replace("\t", " ")
}

test "nothing around an address changes a verdict, or what an erasure removes" (
  around_sender: List<Surrounding>,
  around_recipient: List<Surrounding>,
  around_erased: List<Surrounding>,
) {
  with_server(() => {
    for from in ["return-1@far.test", ""] {
      expect ask(from: as_field(from, around_sender), to: as_field("ann@x.ch", around_recipient))
        == "DEFER 300"
      move_clock(5m)
      expect ask(from: from, to: "ann@x.ch") == "ACCEPT retried"
    }

    expect ask(to: as_field("", around_recipient)) == "ERROR malformed"
    expect erase(as_field("", around_erased)) == "ERROR malformed"
    expect record_count() == 2
    expect erase(as_field("return-1@far.test", around_erased)) == "ERASED" and record_count() == 1
    expect erase(as_field("ann@x.ch", around_erased)) == "ERASED" and record_count() == 0
  })
}

test "a source route or a byte order mark doesn't hide an address from a retry or an erasure" {
  routed = "<@a.test,@b.test:eva@example.ch>"
  erased = each("eva@example.ch", "\u{feff}eva@example.ch", "<@relay.test:eva@example.ch>")
  with_server(() => {
    t = now()
    expect ask(to: routed, at: t) == "DEFER 300"
    expect ask(from: "@relay.test:bo@far.test", to: "eva@example.ch", at: t + 10s) == "DEFER 290"
    expect erase(erased) == "ERASED"
    expect ask(to: routed, at: t + 20s) == "DEFER 300"
  })
}

test "an exemption with a source route is for the address, and not the relay" {
  with_server(() => {
    t = now()
    expect exempt("* * @relay.test:eva@example.ch 900", t) == exempted(t + 900s)
    expect ask(to: "eva@example.ch") == "ACCEPT exempt"
    expect ask(to: "urs@relay.test") == "DEFER 300"
  })
}

// Two of these fit in a datagram.
type ShortRoute = Route where routed("", [it]).size <= 4_000

test "no source route changes a verdict, what an exemption covers, or what an erasure removes" (
  in_mail: ShortRoute,
  in_exemption: ShortRoute,
  in_erasure: ShortRoute,
) {
  (bo, ann) = ("bo@far.test", "ann@example.ch")
  (from, to) = (as_field(bo, routes: [in_mail]), as_field(ann, routes: [in_mail]))
  (sender, recipient) =
    (as_field(bo, routes: [in_exemption]), as_field(ann, routes: [in_exemption]))
  with_server(() => {
    for erased in [bo, ann] {
      t = now()
      expect ask(from: from, to: to, at: t) == "DEFER 300"
      expect ask(at: t + 10s) == "DEFER 290"
      expect send(request("EXEMPT\t*\t{sender}\t{recipient}\t900", t)) == exempted(t + 900s)
      expect ask() == "ACCEPT exempt"
      expect erase(as_field(erased, routes: [in_erasure])) == "ERASED"
      expect record_count() == 0 and exemption_count() == 0
    }
  })
}
