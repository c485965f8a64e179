// A sender stays known for as long as it keeps writing.
import tasks
import server/scenarios {
  day, kill, move_clock, power_loss, send_sigterm, set_disk_fault, start, wait, write_bytes,
  write_file,
}
import ./helpers {
  ask, attempt, become_known, exempt, exempted, files_have_pseudonym, move_clock_to, now, places,
  record_count, send, unlucky_client, with_no_server, with_server,
}

with scenarios

test "a weekly newsletter never waits again" {
  with_server(() => {
    p = become_known()
    for days in 7..=182 by 7 { expect ask(at: p + day * days) == "ACCEPT known" }
  })
}

test "a sender is known for the retention after its latest mail, even after a crash" {
  with_server(() => {
    p = become_known()
    expect ask(at: p + day * 20) == "ACCEPT known"
    if each(false, true) { kill() } else { power_loss() }
    start([])
    if each(false, true) {
      expect ask(at: p + day * 50 - 1s) == "ACCEPT known"
    } else {
      expect ask(at: p + day * 50) == "DEFER 300"
      expect ask(at: p + day * 50 + 300s) == "ACCEPT retried"
    }
  })
}

test "mail that was overtaken doesn't shorten a renewal" {
  with_server(() => {
    p = become_known()
    expect ask(at: p + day * 20) == "ACCEPT known"
    move_clock(10s)
    expect ask(at: p + day * 20 - 30s) == "ACCEPT known"
    expect ask(at: p + day * 50 - 1s) == "ACCEPT known"
  })
}

test "mail renews its own record, under any spelling, and no other" {
  with_server(() => {
    p = become_known(recipients: ["ann@example.ch", "urs@example.ch"])
    expect ask("192.0.2.77", "prvs=0002bbbbbb=Bo@far.test", at: p + day * 20) == "ACCEPT known"
    expect ask(at: p + day * 40) == "ACCEPT known"
    expect ask(to: "urs@example.ch", at: p + day * 40) == "DEFER 300"
  })
}

test "trusted mail makes a waiting sender known, and leaves no record of a new one" {
  with_server("--trust-after 1", () => {
    p = now() + 300s
    expect ask(at: p - 300s) == "DEFER 300"
    expect ask(from: "cy@far.test", at: p - 100s) == "DEFER 300"
    expect ask(at: p) == "ACCEPT retried"
    for (time, reply) in [(p + 10s, "ACCEPT trusted"), (p + 20s, "ACCEPT known")] {
      expect ask(from: "cy@far.test", at: time) == reply
      expect ask(from: "di@far.test", at: time) == "ACCEPT trusted"
    }

    expect files_have_pseudonym("cy@far.test") and not files_have_pseudonym("di@far.test")
    expect record_count() == 2
  })
}

test "exempt mail doesn't make a waiting sender known, but a known sender's mail still renews" {
  with_server(() => {
    p = become_known()
    expect ask(from: "cy@far.test", at: p) == "DEFER 300"
    expect exempt("* * * 100", p) == exempted(p + 100s)
    for time in [p + 10s, p + 20s] { expect ask(from: "cy@far.test", at: time) == "ACCEPT exempt" }
    expect ask(at: p + 20s) == "ACCEPT known"
    expect ask(from: "cy@far.test", at: p + 100s) == "DEFER 200"
    expect ask(at: p + day * 30 + 19s) == "ACCEPT known"
  })
}

test "of the mail that arrives together, the latest renews the record" {
  (quiet_for, reply) = each((day * 30 - 1s, "ACCEPT known"), (day * 30, "DEFER 300"))
  with_server(() => {
    t = become_known() + day * 20
    move_clock_to(t)
    times = [t - 30s, t + 30s, t, t + 30s]
    replies =
      simulate(only: [], () => tasks.map_index(4, i => send(attempt(at: times[i]), "mx-{i}")))

    expect replies.all(it => it == "ACCEPT known")
    expect ask(at: t + 30s + quiet_for) == reply
  })
}

test "neither a renewal nor its copy is answered until it's on the disk" {
  with_server(() => {
    move_clock_to(become_known() + day)
    mail = attempt()
    set_disk_fault(:slow(20s))
    for sender in ["first", "second"] { expect send(mail, sender) == "no reply" }
    for sender in ["first", "second"] {
      expect write_bytes(sender, "", 1m).bytes().ends_with("\tACCEPT\tknown\n")
    }
  })
}

test "a renewal that can't be saved leaves the record as it was" {
  (days, reply) = each((29, "ACCEPT known"), (30, "DEFER 300"))
  with_server("--trust-after 1", () => {
    p = now() + 300s
    expect ask(from: "cy@far.test", at: p - 300s) == "DEFER 300"
    expect become_known() == p
    set_disk_fault(:full)
    expect ask(from: "cy@far.test", at: p - 10s) == "ACCEPT unsaved"
    expect ask(at: p + 10s) == "ACCEPT unsaved"

    set_disk_fault(:ok)
    wait(10s)
    expect ask(from: "cy@far.test", at: p - 10s) == "ACCEPT trusted"
    expect ask(at: p + day * days) == reply
  })
}

test "whatever fails, a sender who was accepted as known has been renewed" {
  with_server(() => {
    p = become_known()
    move_clock_to(p + day * 20)
    reply = simulate(() => send(attempt(), unlucky_client))
    expect ["ACCEPT known", "ACCEPT unsaved", "no reply"].has(reply)
    power_loss()
    start([])
    days = if reply == "ACCEPT known" { 49 } else { 29 }
    expect ask(at: p + day * days) == "ACCEPT known"
  })
}

// The last version without renewals saved these files, for the usual mail and its retry at this
// time. Most of the log's padding is left out.
const files_before_renewals = embed "../../test/before_renewals/"
const retried_before_renewals = Moment.from_seconds(1_799_353_423)

test "a sender who was known before there were renewals can be renewed" {
  p = retried_before_renewals
  with_no_server(() => {
    move_clock(p - now())
    for (name, contents) in files_before_renewals { write_file("data/{name}", contents) }
    start(places + ["--trust-after", "1"])
    expect ask(at: p + day * 20) == "ACCEPT known"
    expect ask(from: "new@far.test", at: p + day * 20) == "ACCEPT trusted"
    send_sigterm()
    start([])
    expect ask(at: p + day * 40) == "ACCEPT known"
    expect ask(from: "new@far.test", at: p + day * 40) == "DEFER 300"
  })
}
