// Which clients count as one network.
import server/scenarios { start, wait, write_file }
import ./helpers { ask, become_known, exempt, exempted, now, places, with_no_server, with_server }

with scenarios

test "any server of a pool may retry for another" {
  with_server(() => {
    expect ask(client: "203.0.113.5") == "DEFER 300"
    wait(4m)
    expect ask(client: "2001:db8:b16:7::25") == "DEFER 60"
    wait(1m)
    expect ask(client: "198.20.0.1") == "DEFER 300"
    expect ask(client: "198.19.255.1") == "ACCEPT retried"
  })
}

test "behind a translator, trust and exemptions are for the client's own IPv4 network" {
  with_server(() => {
    t = now()
    for (time, reply) in [(t, "DEFER 300"), (t + 300s, "ACCEPT retried")] {
      for i in 0..5 {
        expect ask("64:ff9b::192.0.2.1", to: "u{i}@example.ch", at: time) == reply
      }
    }

    expect ask("64:ff9b::203.0.113.9", "cy@far.test") == "DEFER 300"
    expect ask("192.0.2.77", "cy@far.test") == "ACCEPT trusted"
    expect exempt("64:ff9b::198.51.100.1 * * 900", t + 300s) == exempted(t + 1_200s)
    expect ask("198.51.100.2", "cy@far.test") == "ACCEPT exempt"
    expect ask("64:ff9b::10.0.0.1", "cy@far.test") == "DEFER 300"
  })
}

test "a pool's ranges and its clients may each be in their translated form" {
  with_no_server(`{"a": ["64:ff9b::203.0.113.0/120", "198.51.100.0/24"]}`, () => {
    start(places)
    t = now()
    expect ask("203.0.113.5", at: t) == "DEFER 300"
    expect ask("64:ff9b::198.51.100.7", at: t + 300s) == "ACCEPT retried"
  })
}

test "a pool that's added or renamed is a new network, and the old one is back once it's gone" {
  with_no_server(() => {
    no_pools: List<Text> = ["--listen", "127.0.0.1:8090", "--data", "data"]
    start(no_pools)
    t = now()
    expect become_known(recipients: ["eva@example.ch"]) == t + 300s
    expect exempt("192.0.2.1 * urs@example.ch 9000", t + 300s) == exempted(t + 9_300s)
    for (name, at) in [("a", t + 400s), ("b", t + 500s)] {
      write_file("pools.json", "\{\"{name}\": [\"192.0.2.0/24\"]}")
      start(places)
      for to in ["eva@example.ch", "urs@example.ch"] { expect ask(to: to, at: at) == "DEFER 300" }
    }

    start(no_pools)
    expect ask(to: "eva@example.ch", at: t + 600s) == "ACCEPT known"
    expect ask(to: "urs@example.ch", at: t + 600s) == "ACCEPT exempt"
  })
}
