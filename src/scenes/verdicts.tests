// First attempts and retries, also when the disk or the network fails.
import tasks
import server/scenarios {
  checkpoint, day, move_clock, power_loss, send_sigterm, set_disk_fault, start, wait, write_bytes,
}
import ./helpers { ask, attempt, record_count, send, unlucky_client, with_server }

with scenarios

test "an unfamiliar sender is deferred, and is accepted after a proper retry" {
  with_server(() => {
    expect ask() == "DEFER 300"
    wait(5m)
    expect ask() == "ACCEPT retried"
    expect ask() == "ACCEPT known"
    expect ask(client: "198.51.100.1") == "DEFER 300"
    expect ask(from: "cy@far.test") == "DEFER 300"
    expect ask(to: "urs@example.ch") == "DEFER 300"
  })
}

test "retrying early doesn't restart the wait, and nor does a power failure" {
  with_server(() => {
    expect ask() == "DEFER 300"
    wait(4m)
    expect ask() == "DEFER 60"
    power_loss()
    start([])
    wait(1m)
    expect ask() == "ACCEPT retried"
  })
}

test "the window opens after --delay, and closes after --retry-window" {
  (delay, window) = each((3m, 20m), (1h, day * 3))
  with_server("--delay {delay} --retry-window {window}", () => {
    deferral = "DEFER {delay.seconds()}"
    for name in ["prompt", "slow", "late"] { expect ask(from: "{name}@far.test") == deferral }
    move_clock(delay - 2s)
    expect ask(from: "prompt@far.test") == "DEFER 2"
    move_clock(2s)
    expect ask(from: "prompt@far.test") == "ACCEPT retried"
    move_clock(window - delay - 2s)
    expect ask(from: "slow@far.test") == "ACCEPT retried"
    move_clock(2s)
    expect ask(from: "late@far.test") == deferral
  })
}

test "a duplicate that arrives after the delay doesn't pass for a retry" {
  with_server(() => {
    first = attempt()
    expect send(first) == "DEFER 300"
    expect send(first) == "DEFER 300"
    wait(290s)
    early = attempt()
    expect send(early) == "DEFER 10"
    wait(30s)
    expect send(early) == "DEFER 10"
    expect send(first) == "ERROR stale"
    expect ask() == "ACCEPT retried"
  })
}

test "on a full disk, mail that can't be remembered is accepted" {
  with_server(() => {
    expect ask() == "DEFER 300"
    set_disk_fault(:full)
    move_clock(4m)
    expect ask() == "DEFER 60"
    expect ask(from: "new@far.test") == "ACCEPT unsaved"
    move_clock(1m)
    expect ask() == "ACCEPT unsaved"

    set_disk_fault(:ok)
    wait(10s)
    expect ask() == "ACCEPT retried"
    expect ask(from: "new@far.test") == "DEFER 300"
  })
}

test "a deferral isn't sent until it's on the disk" {
  with_server(() => {
    set_disk_fault(:slow(20s))
    expect ask() == "no reply"
    expect write_bytes("mx", "", 1m).bytes().ends_with("\tDEFER\t300\n")
  })
}

test "whatever fails, a sender who was deferred is accepted after the wait" {
  with_server(() => {
    reply = simulate(() => send(attempt(), unlucky_client))
    expect ["DEFER 300", "ACCEPT unsaved", "no reply"].has(reply)
    expect ask(from: "other@far.test") == "DEFER 300"
    power_loss()
    start([])
    move_clock(5m)
    if reply == "DEFER 300" { expect ask() == "ACCEPT retried" }
  })
}

test "a datagram that the network repeats leaves one record" {
  with_server(() => {
    reply = simulate(
      replay: "repeated(datagram, 1), error(Disk.open, 1, failed(other))",
      () => send(attempt(), unlucky_client),
    )
    expect reply == "DEFER 300" and ask(from: "other@far.test") == "DEFER 300"
    expect record_count() == 2
  })
}

test "a shutdown waits for a verdict that's being saved" {
  with_server(() => {
    since = checkpoint()
    set_disk_fault(:slow(500ms))
    (reply, _) = tasks.all(
      () => ask(),
      () => {
        wait(100ms)
        send_sigterm()
      },
    )
    expect reply == "DEFER 300" and since.exit_codes() == [0]
  })
}
