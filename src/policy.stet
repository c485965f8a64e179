// The provider's timing rules.
pub data Policy {
  delay: Duration,         // how long after its first attempt a sender may retry
  retry_window: Duration,  // how long after its first attempt a retry is still recognized
  retention: Duration,     // how long a sender is known after a successful retry
} where 0s < delay < retry_window <= retention
