// How a network earns trust, and what mustn't earn it any.
import tasks
import server/scenarios { day, move_clock, power_loss, send_sigterm, start, wait }
import ./helpers { ask, attempt, become_known, erase, move_clock_to, places, send, with_server }

with scenarios

test "five successful retries make a network trusted, until the first of them expires" {
  with_server(() => {
    _ = become_known(["a@far.test"])
    move_clock(day)
    _ = become_known(["b@far.test", "c@far.test", "d@far.test", "e@far.test"])
    expect ask(client: "192.0.2.200", from: "new@far.test") == "ACCEPT trusted"
    expect ask(client: "192.0.3.1", from: "new@far.test") == "DEFER 300"
    move_clock(day * 29 - 10m)
    expect ask(from: "new@far.test") == "ACCEPT trusted"
    move_clock(10m)
    _ = become_known(["new@far.test"])
    expect ask(from: "newer@far.test") == "ACCEPT trusted"
  })
}

test "a network is trusted after just as many retries as --trust-after says" {
  needed = each(1, 2, 4, 7)
  with_server("--trust-after {needed}", () => {
    for i in 0..needed { _ = become_known(["sender{i}@far.test"]) }
    expect ask(from: "new@far.test") == "ACCEPT trusted"
  })
}

test "a sender is known, and its network trusted, for as long as --retention says" {
  retention = each(day * 3, day * 90)
  with_server("--retention {retention} --trust-after 1", () => {
    expect ask(from: "quiet@far.test") == "DEFER 300"
    _ = become_known()
    expect ask(from: "quiet@far.test") == "ACCEPT retried"
    move_clock(retention - 2s)
    expect ask() == "ACCEPT known" and ask(from: "new@far.test") == "ACCEPT trusted"
    move_clock(2s)
    expect ask(from: "quiet@far.test") == "DEFER 300" and ask(from: "new@far.test") == "DEFER 300"
    move_clock(retention - 2s)
    expect ask() == "DEFER 300"
  })
}

test "duplicates and further mail don't add to a network's trust" {
  with_server(() => {
    _ = become_known(["a@far.test", "b@far.test", "c@far.test"])
    expect ask() == "DEFER 300"
    move_clock(5m)
    retry = attempt()
    expect send(retry) == "ACCEPT retried"
    for _ in 0..5 { expect send(retry) == "ACCEPT known" }
    move_clock(1h)
    expect ask() == "ACCEPT known"
    expect ask(from: "new@far.test") == "DEFER 300"
  })
}

test "copies earn no trust, even after a power failure or an erasure" {
  with_server("--trust-after 1", () => {
    first = attempt()
    expect send(first) == "DEFER 300"
    move_clock(5m)
    expect send(first) == "ERROR stale"
    retry = attempt()
    expect send(retry) == "ACCEPT retried"
    expect erase("ann@example.ch") == "ERASED"
    power_loss()
    start(places + ["--trust-after", "1"])

    expect send(first) == "ERROR stale"
    for _ in 0..2 { expect send(retry) == "DEFER 300" }
    move_clock(5m)
    expect send(retry) == "ERROR stale"
    expect ask(from: "new@far.test") == "DEFER 300"
  })
}

test "of the copies of a retry that arrive together, only one counts" {
  with_server(() => {
    expect ask() == "DEFER 300"
    wait(5m, jumps: 1)
    retry = attempt()
    replies = simulate(only: [], () => tasks.map_index(3, i => send(retry, "mx-{i}")))
    expect replies.sorted() == ["ACCEPT known", "ACCEPT known", "ACCEPT retried"]
  })
}

test "a copy of a first attempt earns no trust, though it's accepted as trusted" {
  with_server("--trust-after 1", () => {
    expect ask(to: "urs@example.ch") == "DEFER 300"
    move_clock(5m)
    first = attempt()
    expect send(first) == "DEFER 300"
    expect ask(to: "urs@example.ch") == "ACCEPT retried"
    expect send(first) == "ACCEPT trusted" and send(first) == "ACCEPT known"
    expect erase("urs@example.ch") == "ERASED"
    move_clock(5m)
    expect ask() == "ACCEPT known"
    expect ask(from: "new@far.test") == "DEFER 300"
  })
}

test "a renewal neither ends a network's trust nor lengthens it" {
  with_server("--trust-after 1", () => {
    p = become_known()
    for days in [10, 20] { expect ask(at: p + day * days) == "ACCEPT known" }
    expect ask(from: "new@far.test", at: p + day * 30 - 1s) == "ACCEPT trusted"
    expect ask(from: "new@far.test", at: p + day * 30) == "DEFER 300"
    expect ask(at: p + day * 30) == "ACCEPT known"
  })
}

test "a renewed record's retry is swept, so a longer retention can't bring its trust back" {
  (swept_after, reply) = each((0s, "ACCEPT trusted"), (60s, "DEFER 300"))
  with_server("--trust-after 1", () => {
    p = become_known()
    expect ask(at: p + day * 20) == "ACCEPT known"
    send_sigterm()
    move_clock_to(p + day * 30 + swept_after)
    for retention in ["30d", "90d"] {
      start(places + ["--trust-after", "1", "--retention", retention])
      wait(1s)
      if retention == "30d" { send_sigterm() }
    }

    expect ask(from: "new@far.test") == reply and ask() == "ACCEPT known"
  })
}
