const usual = Policy {
  tolerance: 1m,
  delay: 5m,
  retry_window: 48h,
  retention: 720h,
  trust_after: 5,
}

fn judge_after(elapsed: Duration, stage: Stage, is_trusted: Bool = false) -> Verdict {
  since = Moment.from_seconds(1_800_000_000)
  judge(Record { stage, since }, is_trusted, since + elapsed, usual)
}

test "the window opens when the delay ends, and closes on time" {
  expect judge_after(0s, :waiting) == :early_retry(5m)
  expect judge_after(5m - 1s, :waiting) == :early_retry(1s)
  expect judge_after(5m, :waiting) == :proper_retry
  expect judge_after(48h - 1s, :waiting) == :proper_retry
  expect judge_after(48h, :waiting) == :first_attempt(5m)
}

test "a sender who retried is known until the retention ends" {
  expect judge_after(0s, :passed) == :known
  expect judge_after(720h - 1s, :passed) == :known
  expect judge_after(720h, :passed) == :first_attempt(5m)
}

test "an attempt that's overtaken by a later one waits for the same moment" {
  expect judge_after(-20s, :waiting) == :early_retry(5m + 20s)
}

test "a record from the far future doesn't count" {
  expect judge_after(-9000h, each(:waiting, :passed, :renewed(none))) == :first_attempt(5m)
}

test "a trusted network never waits" {
  expect judge_after(each(0s, 48h), :waiting, is_trusted: true) == :trusted
  expect judge_after(5m, :waiting, is_trusted: true) == :proper_retry
}

// The record that's left by mail on a trusted network, `elapsed` after the epoch.
fn after_trusted_mail(stage: Stage, elapsed: Duration, policy: Policy = usual) -> Record? {
  (record, at) = (Record { stage, since: Moment.epoch() }, Moment.epoch() + elapsed)
  judge(record, true, at, policy).new_record(record, at, policy)
}

test "trusted mail doesn't bring back a record that has expired" {
  expect after_trusted_mail(:waiting, each(48h, -48h)) is none
  expect after_trusted_mail(each(:passed, :renewed(none)), each(720h, -720h)) is none
}

test "trusted mail that's dated before the first attempt doesn't cut the window short" {
  (retention, known_for) = each((48h, 48h), (48h + 10s, 48h), (720h, 720h - 30s))
  policy = Policy { ..usual, retention }
  record = after_trusted_mail(:waiting, -30s, policy)
  expect judge(record, false, Moment.epoch() + known_for - 1s, policy) == :known
  expect judge(record, false, Moment.epoch() + known_for, policy) == :first_attempt(5m)
}
