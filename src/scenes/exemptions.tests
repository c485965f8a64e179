// What an exemption covers, which request for it decides, and how it's saved.
import tasks
import server/scenarios {
  day, kill, power_loss, send_sigterm, set_disk_fault, start, wait, write_bytes,
}
import ./helpers {
  ask, attempt, become_known, exempt, exempted, exemption, exemption_count, files_have_pseudonym,
  move_clock_to, now, record_count, send, unlucky_client, with_server,
}

with scenarios

test "mail for an exempt recipient is accepted until the end, even after a crash" {
  with_server(() => {
    t = now()
    expect exempt("* * ann@example.ch 600", t) == exempted(t + 600s)
    if each(false, true) { kill() } else { power_loss() }
    start([])
    move_clock_to(t + 599s)
    expect ask(to: "<Ann+x@Example.ch>") == "ACCEPT exempt"
    expect ask(to: "urs@example.ch") == "DEFER 300"
    move_clock_to(t + 600s)
    expect ask() == "DEFER 300"
  })
}

test "an exemption lets a waiting sender in, and its proper retry still counts" {
  with_server(() => {
    t = now()
    expect ask(from: "bounces+71@em.bank.test") == "DEFER 300"
    expect exempt("192.0.2.200 @Bank.test ann@example.ch 900", t + 10s) == exempted(t + 910s)
    move_clock_to(t + 20s)
    expect ask(from: "bounces+71@em.bank.test") == "ACCEPT exempt"
    expect ask(from: "x@notbank.test") == "DEFER 300"
    expect ask(client: "192.0.3.1", from: "x@bank.test") == "DEFER 300"
    expect ask(from: "x@bank.test", to: "urs@example.ch") == "DEFER 300"
    move_clock_to(t + 300s)
    expect ask(from: "bounces+71@em.bank.test") == "ACCEPT retried"
  })
}

test "postmaster can be exempt at every domain, and that mail earns no trust" {
  with_server(() => {
    t = now()
    expect exempt("* * postmaster@ 999999999", t) == exempted(t + day * 30)
    for to in ["POSTMASTER@other.test", "postmaster"] { expect ask(to: to) == "ACCEPT exempt" }
    for time in [t, t + 300s] {
      move_clock_to(time)
      for i in 0..5 {
        expect ask(from: "sender{i}@far.test", to: "postmaster@example.ch") == "ACCEPT exempt"
      }
    }

    expect record_count() == 0 and not files_have_pseudonym("postmaster@example.ch")
    expect ask() == "DEFER 300"
    expect ask(from: "postmaster@far.test", to: "ann@postmaster") == "DEFER 300"
  })
}

test "a known sender and a trusted network get their usual verdicts under an exemption" {
  with_server("--trust-after 1", () => {
    _ = become_known()
    t = now()
    expect exempt("* * * 600", t) == exempted(t + 600s)
    expect ask() == "ACCEPT known" and ask(from: "new@far.test") == "ACCEPT trusted"
    expect ask(client: "192.0.3.1") == "ACCEPT exempt"
  })
}

test "an exemption covers just the mail that matches all three of its fields" {
  clients = [("*", true), ("198.18.0.1", true), ("192.0.2.1", false)]
  senders = [
    ("*", true),
    ("return-2@em.bank.test", true),
    ("@bank.test", true),
    ("<>", false),
    ("@x.em.bank.test", false),
    ("@xn--zrich-kva.ch", false),
  ]
  recipients = [
    ("*", true),
    ("return-1@zürich.ch", true),
    ("@ZÜRICH.ch", true),
    ("return-1@", true),
    ("return-2@zürich.ch", false),
    ("return-2@", false),
    ("@bank.test", false),
  ]
  with_server(() => {
    var t = now()
    for (client, has_client) in clients {
      for (sender, has_sender) in senders {
        for (recipient, has_recipient) in recipients {
          expect exempt("{client} {sender} {recipient} 1", t) == exempted(t + 1s)
          reply =
            ask("203.0.113.5", "SRS0=a=b=em.bank.test=return-1@relay.test", "return-1@zürich.ch")
          expect (reply == "ACCEPT exempt") == (has_client and has_sender and has_recipient)
          t += 1s
        }
      }
    }
  })
}

test "an exemption's forms mean nothing special in a CHECK" {
  with_server(() => {
    t = now()
    expect exempt("* bo@far.test ann@example.ch 600", t) == exempted(t + 600s)
    for to in ["*", "@example.ch", "ann@"] { expect ask(to: to) == "DEFER 300" }
    for from in ["*", "@far.test"] { expect ask(from: from) == "DEFER 300" }
  })
}

test "an exemption covers a CHECK that's dated before it, but a withdrawal doesn't" {
  with_server(() => {
    t = now()
    expect send(exemption("* * ann@example.ch 1", t + 58s)) == exempted(t + 59s)
    expect send(attempt(at: now() - 58s)) == "ACCEPT exempt"
    expect send(exemption("* * ann@example.ch 0", t + 59s)) == exempted(t + 59s)
    expect send(attempt(at: now() - 58s)) == "DEFER 300"
  })
}

test "requests whose fields mean the same are about one exemption, and no others are" {
  with_server(() => {
    t = now()
    for i, (one, same) in [
      ("* * ann@example.ch", "* <*> <Ann+x@Example.ch.>"),
      ("* ann@example.ch *", "* prvs=0001aaaaaa=ann@example.ch *"),
      ("* return-1@far.test *", "* return-2@far.test *"),
      ("*  *", "* <> *"),
      ("192.0.2.1 * *", "::ffff:192.0.2.200 * *"),
      ("203.0.113.5 * *", "2001:db8:b16::25 * *"),
      ("* * @zürich.ch", "* * @XN--zrich-kva.ch."),
      ("* * @ann", "* * @Ann"),
      ("* * ann@", "* * ANN+x@"),
      ("* * ann@.", "* * Ann@."),
    ] {
      expect exempt("{one} {100 + i}", t) == exempted(t + 1s * (100 + i))
      expect exempt("{same} 600", t) == exempted(t + 1s * (100 + i))
      expect exemption_count() == i + 1
    }
  })
}

test "a short exemption for a tagged address replaces its mailbox's lasting one" {
  with_server(() => {
    t = now()
    expect exempt("* * eva@example.ch 999999999", t) == exempted(t + day * 30)
    expect exempt("* * eva+bank@example.ch 10", t + 5s) == exempted(t + 15s)
    expect ask(to: "eva@example.ch", at: t + 14s) == "ACCEPT exempt"
    expect ask(to: "eva@example.ch", at: t + 15s) == "DEFER 300"
  })
}

test "of the requests for an exemption that arrive together, the latest decides" {
  with_server(() => {
    t = now()
    requests = [(t + 1s, 900), (t + 2s, 200), (t + 2s, 100), (t, 0)]
    _ = simulate(only: [], () => tasks.map_index(4, i => {
      send(exemption("* * ann@example.ch {requests[i].1}", requests[i].0), "operator-{i}")
    }))

    expect exempt("* * ann@example.ch 600", t) == exempted(t + 102s)
  })
}

test "a late copy can't undo a withdrawal, and in a tie the shorter request decides" {
  (first, second) = each((100, 200), (200, 100))
  with_server(() => {
    t = now()
    original = exemption("* * ann@example.ch 600", t)
    expect send(original) == exempted(t + 600s)
    expect exempt("* * <ANN@example.ch> 0", t + 5s) == exempted(t + 5s)
    send_sigterm()
    move_clock_to(t + 48s)
    start([])
    wait(1s)
    move_clock_to(t + 50s)
    expect send(original) == exempted(t + 5s)
    expect ask() == "DEFER 300"
    expect exempt("* * ann@example.ch {first}", t + 55s) == exempted(t + 1s * (55 + first))
    expect exempt("* * ann@example.ch {second}", t + 55s) == exempted(t + 155s)
  })
}

test "neither an exemption nor its copy is confirmed until it's on the disk" {
  with_server(() => {
    t = now()
    set_disk_fault(:slow(20s))
    for sender in ["first", "second"] {
      expect send(exemption("* * * 600", t), sender) == "no reply"
    }

    for sender in ["first", "second"] {
      expect write_bytes(sender, "", 1m).bytes().ends_with("\tEXEMPTED\t{(t + 600s).seconds()}\n")
    }
  })
}

test "on a full disk, a saved exemption still covers mail, and an unsaved one doesn't" {
  with_server(() => {
    t = now()
    expect exempt("* * ann@example.ch 600", t) == exempted(t + 600s)
    set_disk_fault(:full)
    expect exempt("* * urs@example.ch 600", t) == "ERROR unsaved"
    expect ask() == "ACCEPT exempt"

    set_disk_fault(:ok)
    wait(10s)
    expect ask(to: "urs@example.ch") == "DEFER 300"
  })
}

test "whatever fails, an exemption or a withdrawal that was confirmed holds" {
  (earlier, later, verdict) = each((0, 600, "ACCEPT exempt"), (600, 0, "DEFER 300"))
  with_server(() => {
    t = now()
    expect exempt("* * ann@example.ch {earlier}", t) == exempted(t + 1s * earlier)
    reply = simulate(() => send(exemption("* * ann@example.ch {later}", t + 1s), unlucky_client))
    confirmation = exempted(t + 1s * (1 + later))
    expect [confirmation, "ERROR unsaved", "no reply"].has(reply)
    power_loss()
    start([])
    if reply == confirmation { expect ask() == verdict }
  })
}
