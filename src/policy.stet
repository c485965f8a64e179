// The provider's rules for waiting, trusting and forgetting.
pub type RetryCount = Int where it >= 1

pub data Policy {
  tolerance: Duration,      // how far the time in a request may be from this server's clock
  delay: Duration,          // how long after its first attempt a sender may retry
  retry_window: Duration,   // how long after its first attempt a retry is still recognized
  retention: Duration,      // how long a sender is known after its latest mail, and a retry counts
  trust_after: RetryCount,  // how many remembered retries make a network trusted
}
  // With a shorter delay, an attempt and its retry could both be fresh at once, and copies of the
  // two could be played again after their record had been erased.
  where 0s < tolerance and tolerance + tolerance < delay < retry_window <= retention

// Whether a request that was made at `at` may still be carried out.
pub fn Policy.is_fresh(self, at: Moment, now: Moment) -> Bool {
  claim result == (-@tolerance <= now - at <= @tolerance)

  (now - at).abs() <= @tolerance
}
