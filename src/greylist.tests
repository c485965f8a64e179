const usual = Policy {
  tolerance: 1m,
  delay: 5m,
  retry_window: 48h,
  retention: 720h,
  trust_after: 5,
}

fn judge_after(elapsed: Duration, stage: Stage, is_trusted: Bool = false) -> Verdict {
  since = Moment.from_seconds(1_800_000_000)
  judge(Record { stage, since }, is_trusted, since + elapsed, usual)
}

test "the window opens when the delay ends, and closes on time" {
  expect judge_after(0s, :waiting) == :early_retry(5m)
  expect judge_after(5m - 1s, :waiting) == :early_retry(1s)
  expect judge_after(5m, :waiting) == :proper_retry
  expect judge_after(48h - 1s, :waiting) == :proper_retry
  expect judge_after(48h, :waiting) == :first_attempt(5m)
}

test "a sender who retried is known until the retention ends" {
  expect judge_after(0s, :passed) == :known
  expect judge_after(720h - 1s, :passed) == :known
  expect judge_after(720h, :passed) == :first_attempt(5m)
}

test "an attempt that's overtaken by a later one waits for the same moment" {
  expect judge_after(-20s, :waiting) == :early_retry(5m + 20s)
}

test "a record from the far future doesn't count" {
  expect judge_after(-9000h, each(:waiting, :passed)) == :first_attempt(5m)
}

test "a trusted network never waits" {
  expect judge_after(each(0s, 48h), :waiting, is_trusted: true) == :trusted
  expect judge_after(5m, :waiting, is_trusted: true) == :proper_retry
}
