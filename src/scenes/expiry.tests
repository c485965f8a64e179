// Records and exemptions are swept on schedule, and then leave the files.
import server/scenarios { day, kill, move_clock, send_sigterm, start, wait }
import ./helpers {
  ask, become_known, exempt, exempted, exemption, exemption_count, files_have_pseudonym,
  move_clock_to, now, places, record_count, send, with_server,
}

with scenarios

test "records expire on schedule, though no request comes" {
  with_server(() => {
    _ = become_known(["a@far.test"])
    expect ask() == "DEFER 300"
    move_clock(day * 2 - 2m)
    wait(2m)
    expect record_count() == 2
    wait(2m)
    expect record_count() == 1
    move_clock(day * 28 - 4m)
    wait(2m)
    expect record_count() == 1
    wait(2m)
    expect record_count() == 0
  })
}

test "an expired record is gone from the files within an hour" {
  with_server(() => {
    expect ask(to: "eva@example.ch") == "DEFER 300"
    move_clock(day * 2)
    expect files_have_pseudonym("eva@example.ch")
    if each(false, true) {
      wait(3m)
      kill()
      start([])
    }

    wait(1h)
    expect not files_have_pseudonym("eva@example.ch")
  })
}

test "a renewed record is swept once it has expired" {
  with_server(() => {
    p = become_known()
    expect ask(at: p + day * 20) == "ACCEPT known"
    move_clock_to(p + day * 50 - 120s)
    wait(2m)
    expect record_count() == 1 and files_have_pseudonym("ann@example.ch")
    wait(2m)
    expect record_count() == 0
    wait(1h)
    expect not files_have_pseudonym("ann@example.ch")
  })
}

test "a shorter retention applies to the records that are already there" {
  with_server(() => {
    _ = become_known(["a@far.test"])
    send_sigterm()
    move_clock(day * 8)
    start(places + ["--retention", "7d"])
    wait(1s)
    expect record_count() == 0
  })
}

test "records aren't kept for years because the clocks were once wrong" {
  with_server(() => {
    move_clock(day * 3650)
    _ = become_known(["a@far.test"])
    move_clock(day * -3650)
    wait(1m)
    expect record_count() == 0
  })
}

test "an exemption that has ended is swept on schedule, and leaves the files within an hour" {
  with_server(() => {
    t = now()
    expect exempt("* @bank.test ann@example.ch 600", t) == exempted(t + 600s)
    wait(659s)
    expect exemption_count() == 1 and files_have_pseudonym("ann@example.ch")
    wait(62s)
    expect exemption_count() == 0
    wait(1h)
    expect not files_have_pseudonym("ann@example.ch")
  })
}

test "a shorter retention ends an exemption that's already there, and a longer one adds nothing" {
  (retention, lasts) = each((day * 7, day * 7), (day * 90, day * 30))
  with_server(() => {
    t = now()
    original = exemption("* * ann@example.ch 999999999", t)
    expect send(original) == exempted(t + day * 30)
    send_sigterm()
    start(places + ["--retention", "{retention}"])
    end = t + lasts
    expect exempt("* * ann@example.ch 0", t - 1s) == exempted(end)
    move_clock_to(end - 1s)
    expect ask() == "ACCEPT exempt"
    move_clock_to(end)
    expect ask() == "DEFER 300"
    wait(121s)
    expect exemption_count() == 0
  })
}

test "an exemption isn't kept, and covers nothing, because the clocks were once wrong" {
  (seconds, error) = each((0, 1h), (600, 1h), (999_999_999, day * 3650))
  with_server(() => {
    move_clock(error)
    expect exempt("* * * {seconds}", now()).starts_with("EXEMPTED")
    move_clock(-error)
    expect ask() == "DEFER 300"
    wait(1m)
    expect exemption_count() == 0
  })
}

test "an exemption that's dated further ahead than a lowered retention is swept" {
  with_server(() => {
    move_clock(day * 20)
    expect exempt("* * * 999999999", now()).starts_with("EXEMPTED")
    move_clock(day * -20)
    wait(1m)
    expect exemption_count() == 1
    send_sigterm()
    start(places + ["--retention", "7d"])
    wait(1s)
    expect exemption_count() == 0
  })
}
