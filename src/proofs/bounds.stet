// How far the proofs reach in time. Moments stop at 18,000 years from 1970, and Durations at 36,000
// years. Arithmetic is clamped there, so a proof has to keep its sums short of that.
const year = 24h * 365

// A proof about one record or one exemption only has to bound a single time or length.
pub const for_one_row = year * 10_000

// A proof about a history has to bound both its times and the policy's lengths, since it adds them
// together. Two bounds of 10,000 years wouldn't fit, so each gets half.
pub const for_history = year * 5_000
