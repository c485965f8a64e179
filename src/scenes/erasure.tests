// What an erasure removes, which ones are refused, and that a confirmed one is complete.
import tasks
import server/scenarios {
  count_writes_containing, day, move_clock, send_sigterm, set_disk_fault, start, wait,
}
import ./helpers {
  ask, become_known, erase, exempt, exempted, exemption_count, files_have_pseudonym, move_clock_to,
  now, record_count, request, send, unlucky_client, with_server,
}

with scenarios

test "an erasure removes all of a person's records, under any spelling, and nobody else's" {
  with_server(() => {
    _ = become_known(["a@far.test"], ["eva@example.ch"])
    _ = become_known(["a@far.test"], ["urs@example.ch"])
    expect ask(client: "203.0.113.5", to: "eva+shop@example.ch") == "DEFER 300"
    expect ask(from: "", to: "prvs=0001aaaaaa=eva@example.ch") == "DEFER 300"
    expect ask(from: "eva@example.ch", to: "urs@example.ch") == "DEFER 300"
    expect ask(from: "eva@example.ch", to: "eva@example.ch") == "DEFER 300"
    expect files_have_pseudonym("eva@example.ch")

    expect erase("EVA@EXAMPLE.CH") == "ERASED"
    expect not files_have_pseudonym("eva@example.ch")
    expect count_writes_containing("example.ch") == 0
    expect record_count() == 1
    expect ask(from: "a@far.test", to: "urs@example.ch") == "ACCEPT known"
    expect ask(from: "a@far.test", to: "eva@example.ch") == "DEFER 300"
  })
}

// A sender's spelling differs from the mailbox's in all but the first of these.
const erasable_addresses: List<Text> = [
  "ann.1984@example.ch",
  "return-1@example.ch",
  "ann.return@example.ch",
  "ann1@bounce.example.ch",
  "0123456789abcdef@example.ch",
]

test "an erasure finds what any address left, as a recipient or as a sender" {
  with_server(() => {
    expect ask() == "DEFER 300"
    for address in erasable_addresses {
      expect ask(to: address) == "DEFER 300" and ask(from: address) == "DEFER 300"
      expect record_count() == 3
      expect erase(address) == "ERASED"
      expect record_count() == 1
    }
  })
}

test "an erasure finds a recipient's records, however the mail spelled the address" {
  (in_mail, in_erasure) = each(
    ("+41790000001+shop@example.ch", "+41790000001@example.ch"),
    (`prvs=0123abcdef="ann"@example.ch`, "ann@example.ch"),
    (`"a\\b"@example.ch`, `a\b@example.ch`),
    ("ΝΙΚΟΣ.ΠΑΠΑΣ@example.ch", "νικος.παπας@example.ch"),
  )
  with_server(() => {
    expect ask(to: in_mail) == "DEFER 300"
    expect erase(in_erasure) == "ERASED"
    expect record_count() == 0
  })
}

test "an erasure finds the mail that came for an address in brackets" {
  with_server(() => {
    expect ask(from: "cy@far.test", to: "<eva@example.ch>") == "DEFER 300"
    expect files_have_pseudonym("eva@example.ch")
    expect erase("eva@example.ch") == "ERASED"
    expect not files_have_pseudonym("eva@example.ch")
    move_clock(5m)
    expect ask(from: "cy@far.test", to: "<eva@example.ch>") == "DEFER 300"
  })
}

test "an erasure finds an address that was pasted with white space or brackets" {
  pasted =
    each("hal@example.ch ", "hal@example.ch\r", "\u{a0}hal@example.ch", "< <Hal+x@Example.ch> >")
  with_server(() => {
    expect ask(from: "cy@far.test", to: "hal@example.ch") == "DEFER 300"
    expect erase(pasted) == "ERASED"
    move_clock(5m)
    expect ask(from: "cy@far.test", to: "hal@example.ch") == "DEFER 300"
  })
}

test "an erasure in a form that isn't understood is confirmed, but leaves the records" {
  with_server(() => {
    t = now()
    expect ask(to: "eva@example.ch") == "DEFER 300"
    for address in [
      `"eva@example.ch"`,
      `"eva@example.ch","urs@example.ch"`,
      "Eva <eva@example.ch>",
      "prvs=eva=0001aaaaaa@example.ch",
    ] {
      expect erase(address) == "ERASED"
    }

    expect ask(to: "eva@example.ch", at: t + 10s) == "DEFER 290"
  })
}

test "an erasure spares a recipient whose address would be the same sender" {
  with_server(() => {
    expect ask(to: "ann-return@example.ch") == "DEFER 300"
    expect ask(to: "return-2@example.ch") == "DEFER 300"
    expect erase(each("ann.return@example.ch", "return-1@example.ch")) == "ERASED"
    expect record_count() == 2
  })
}

test "an erasure removes a renewed record" {
  address = each("ann@example.ch", "bo@far.test")
  with_server(() => {
    p = become_known()
    expect ask(at: p + day * 20) == "ACCEPT known"
    move_clock_to(p + day * 40)
    expect files_have_pseudonym(address)
    expect erase(address) == "ERASED"
    expect not files_have_pseudonym(address)
    expect ask() == "DEFER 300"
  })
}

test "an erasure removes the exemptions that name an address, on either side" {
  with_server(() => {
    t = now()
    for fields in ["* * ann@example.ch", "* ann@example.ch urs@example.ch", "* <> urs@example.ch"] {
      expect exempt("{fields} 600", t) == exempted(t + 600s)
    }

    expect files_have_pseudonym("ann@example.ch")
    expect erase("ann@example.ch") == "ERASED"
    expect not files_have_pseudonym("ann@example.ch")
    expect ask() == "DEFER 300"
    expect ask(from: "ann@example.ch", to: "urs@example.ch") == "DEFER 300"
    expect ask(from: "", to: "urs@example.ch") == "ACCEPT exempt"
  })
}

test "neither a narrow withdrawal nor an erasure makes a hole in a wide exemption" {
  wide = each("@example.ch", "ann@", "*")
  with_server(() => {
    t = now()
    expect exempt("* * {wide} 600", t) == exempted(t + 600s)
    expect exempt("* * ann@example.ch 0", t) == exempted(t)
    expect ask() == "ACCEPT exempt"
    for address in ["*", "@example.ch", "example.ch", "ann@", "ann", "ann@example.ch"] {
      expect erase(address) == "ERASED" and ask() == "ACCEPT exempt"
    }
  })
}

test "an erasure finds any address's exemptions, withdrawn or not, and then a copy may be taken" {
  with_server(() => {
    t = now()
    for address in erasable_addresses {
      expect exempt("* {address} * 0", t + 1s) == exempted(t + 1s)
      expect exempt("192.0.2.1 @far.test <{address.upper_ascii()}> 600", t) == exempted(t + 600s)
      expect erase(address) == "ERASED" and exemption_count() == 0
    }

    expect exempt("* {erasable_addresses[0]} * 600", t) == exempted(t + 600s)
  })
}

test "one erasure, or one sweep, removes more records than fit in a batch" {
  with_server(() => {
    for i in 0..60 {
      expect ask(from: "sender{i}@far.test") == "DEFER 300"
      expect ask(from: "ann@example.ch", to: "user{i}@example.ch") == "DEFER 300"
    }

    if each(false, true) {
      expect erase("ann@example.ch") == "ERASED"
    } else {
      send_sigterm()
      move_clock(day * 3)
      start([])
      wait(1s)
    }

    expect record_count() == 0
  })
}

test "one erasure removes more records and exemptions than fit in a batch" {
  with_server(() => {
    for i in 0..70 {
      t = now()
      expect ask(from: "sender{i}@far.test") == "DEFER 300"
      expect exempt("* @bank{i}.test ann@example.ch 600", t) == exempted(t + 600s)
      expect exempt("* ann@example.ch user{i}@ 600", t) == exempted(t + 600s)
    }

    expect erase("ann@example.ch") == "ERASED"
    expect record_count() == 0 and exemption_count() == 0
  })
}

test "a copy of an erasure that's still fresh is carried out again" {
  with_server(() => {
    t = now()
    erasure = request("ERASE\teva@example.ch")
    expect send(erasure) == "ERASED"
    expect ask(to: "eva@example.ch", at: t + 10s) == "DEFER 300"
    move_clock_to(t + 20s)
    expect send(erasure) == "ERASED"
    expect ask(to: "eva@example.ch", at: t + 30s) == "DEFER 300"
  })
}

test "an old request can't erase newer records" {
  with_server(() => {
    erasure = request("ERASE\tann@example.ch")
    expect send(erasure) == "ERASED"
    move_clock(2m)
    expect ask() == "DEFER 300"
    expect send(erasure) == "ERROR stale"
    expect record_count() == 1
  })
}

test "the empty sender can't be erased under another spelling" {
  with_server(() => {
    t = now()
    expect ask(from: "", to: "eva@example.ch", at: t) == "DEFER 300"
    expect exempt("* <> urs@example.ch 900", t) == exempted(t + 900s)
    for address in ["@", "<@>", `""`, "@.", "prvs=0001aaaaaa=@"] {
      expect erase(address) == "ERROR malformed"
    }

    expect ask(from: "", to: "eva@example.ch", at: t + 10s) == "DEFER 290"
    expect ask(from: "", to: "urs@example.ch", at: t + 10s) == "ACCEPT exempt"
  })
}

fn in_latin_1(text: Str) -> List<u8> { text.char_list().map(char => u8(Int(char))) }

test "an erasure in Latin-1, or of two addresses, is refused" {
  with_server(() => {
    t = now()
    expect ask(to: "eva@zürich.ch", at: t) == "DEFER 300"
    expect send(request(in_latin_1("ERASE\teva@zürich.ch"))) == "ERROR malformed"
    for separator in [",", "\n", " "] {
      expect erase("eva@zürich.ch{separator}urs@example.ch") == "ERROR malformed"
    }

    expect ask(to: "eva@zürich.ch", at: t + 10s) == "DEFER 290"
  })
}

test "an address that can't be erased still gets a verdict, and can be exempt" {
  address = each("eva@zürich.ch", "eva@example.ch,urs@example.ch")
  mail = "CHECK\t192.0.2.1\tbo@far.test\t{address}"
  with_server(() => {
    t = now()
    expect send(request(in_latin_1(mail))) == "DEFER 300"
    expect send(request(in_latin_1("EXEMPT\t*\t*\t{address}\t900"))) == exempted(t + 900s)
    expect send(request(in_latin_1(mail))) == "ACCEPT exempt"
  })
}

test "an address can be erased if its other @ is in quotes, or it has none" {
  address = each(`"a@b"@example.ch`, "postmaster")
  with_server(() => {
    t = now()
    expect ask(to: address, at: t) == "DEFER 300"
    expect erase(address) == "ERASED"
    expect ask(to: address, at: t + 10s) == "DEFER 300"
  })
}

test "the server's first erasure rewrites the files" {
  with_server(() => {
    expect ask() == "DEFER 300"
    expect files_have_pseudonym("ann@example.ch")
    expect erase("ann@example.ch") == "ERASED"
    expect not files_have_pseudonym("ann@example.ch")
  })
}

test "an erasure also clears the files of records that had expired" {
  with_server(() => {
    expect ask(to: "eva@example.ch") == "DEFER 300"
    move_clock(day * 3)
    wait(1m)
    expect record_count() == 0 and files_have_pseudonym("eva@example.ch")
    expect erase("eva@example.ch") == "ERASED"
    expect not files_have_pseudonym("eva@example.ch")
  })
}

test "an erasure is complete when it's confirmed, though other requests overlap it" {
  with_server(() => {
    expect ask(to: "eva@example.ch") == "DEFER 300"
    expect ask() == "DEFER 300"
    replies = simulate(
      only: [],
      () => tasks.all(
        () => send(request("ERASE\tann@example.ch"), "other-operator"),
        () => (erase("eva@example.ch"), files_have_pseudonym("eva@example.ch")),
        () => ask(to: "urs@example.ch"),
      ),
    )
    expect replies == ("ERASED", ("ERASED", false), "DEFER 300")
    expect record_count() == 1
  })
}

test "a renewal that overlaps an erasure doesn't bring the record back" {
  with_server(() => {
    move_clock_to(become_known() + day)
    (reply, erased) = simulate(only: [], () => tasks.all(() => ask(), () => erase("bo@far.test")))
    expect ["ACCEPT known", "DEFER 300"].has(reply) and erased == "ERASED"
    expect record_count() == if reply == "DEFER 300" { 1 } else { 0 }
    expect ask().starts_with("DEFER")
  })
}

test "an erasure that arrives during a rewrite of the files waits for another" {
  pause = each(0..12) * 100ms
  with_server(() => {
    for to in ["eva@example.ch", "ann@example.ch", "urs@example.ch"] {
      expect ask(to: to) == "DEFER 300"
    }

    set_disk_fault(:slow(200ms))
    replies = tasks.all(
      () => send(request("ERASE\tann@example.ch"), "first-operator"),
      () => send(request("ERASE\turs@example.ch"), "second-operator"),
      () => {
        wait(pause)
        (erase("eva@example.ch"), files_have_pseudonym("eva@example.ch"))
      },
    )
    expect replies == ("ERASED", "ERASED", ("ERASED", false))
  })
}

test "whatever fails, erasures that share a rewrite are complete when they're confirmed" {
  with_server(() => {
    expect ask(to: "eva@example.ch") == "DEFER 300"
    _ = simulate(() => tasks.map_index(3, i => {
      reply = send(request("ERASE\teva@example.ch"), "operator-{i}")
      if reply == "ERASED" { expect not files_have_pseudonym("eva@example.ch") }
    }))

    expect erase("eva@example.ch") == "ERASED"
    expect not files_have_pseudonym("eva@example.ch")
  })
}

test "whatever fails, a confirmed erasure is complete, and another can be repeated" {
  with_server(() => {
    expect ask(to: "eva@example.ch") == "DEFER 300"
    expect ask() == "DEFER 300"
    reply = simulate(() => send(request("ERASE\teva@example.ch"), unlucky_client))
    if reply != "ERASED" { expect erase("eva@example.ch") == "ERASED" }
    expect not files_have_pseudonym("eva@example.ch")
    expect record_count() == 1
  })
}
