const usual = Policy {
  tolerance: 1m,
  delay: 5m,
  retry_window: 48h,
  retention: 720h,
  trust_after: 5,
}

const start = Moment.from_seconds(1_800_000_000)

fn dated(offset: Duration, length: Duration) -> Exemption {
  Exemption(start + offset, length, usual)
}

test "an exemption is in force until just before its end" {
  exemption = dated(0s, 10m)
  expect exemption.end(usual) == start + 10m
  expect exemption.is_live(start + each(0s, 10m - 1s), usual)
  expect not exemption.is_live(start + each(10m, 9000h), usual)
}

test "however short it is, it covers a fresh attempt that's dated before it" {
  expect dated(1m, each(1s, 10m)).is_live(start - 1m, usual)
}

test "a withdrawal covers nothing, even what's dated before it" {
  expect not dated(0s, 0s).is_live(start + each(-2m, -1s, 0s), usual)
}

test "a lower retention shortens an exemption, and a higher one doesn't lengthen it" {
  exemption = dated(0s, 9000h)
  (retention, lasts) = each((720h, 720h), (168h, 168h), (2000h, 720h))
  changed = Policy { ..usual, retention }
  expect exemption.end(changed) == start + lasts
  expect exemption.is_live(start + lasts - 1s, changed)
  expect not exemption.is_live(start + lasts, changed)
}

test "the later request decides, or in a tie the shorter, in either order" {
  (winner, loser) = each(
    (dated(1s, 0s), dated(0s, 10m)),
    (dated(1s, 10m), dated(0s, 0s)),
    (dated(1m, 0s), dated(-1m, 720h)),
    (dated(0s, 100s), dated(0s, 200s)),
    (dated(0s, 0s), dated(0s, 1s)),
  )
  expect deciding(none, loser, usual) == loser
  expect deciding(loser, winner, usual) == winner and deciding(winner, loser, usual) == winner
}

test "one from the far future covers nothing, and gives way to a new request" {
  (ahead, is_misdated) = each((12m, false), (12m + 1s, true), (9000h, true))
  (saved, withdrawal) = (dated(ahead, 10m), dated(0s, 0s))
  expect saved.is_live(start, usual) == not is_misdated
  expect deciding(saved, withdrawal, usual) == if is_misdated { withdrawal } else { saved }
}
