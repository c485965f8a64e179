# Notes

## Open questions
SPEC.md is a brief, so these were decided without the owner.
- **What is the retention policy?** It's set by flags. By default a sender waits 5 minutes, has 2 days to retry, and is then remembered for 30 days.
- **Does further mail renew a relationship?** No, or a regular correspondent would never expire. So each is deferred again once in every retention period, unless its network is trusted.
- **What if a verdict can't be saved,** as when the disk or memory is full? The mail is accepted, since a retry couldn't be recognized.

## Rules that must always hold
1. Mail from an unfamiliar sender on an untrusted network is deferred.
2. Retrying early never restarts the waiting period.
3. A proper retry within the allowed window is accepted, even from another server of the same pool, with a changed bounce address, or after a crash.
4. A duplicated datagram never earns trust, however late it arrives.
5. Everything that's remembered, including a network's trust, is forgotten when the retention policy says.
6. Once a recipient's records are erased, their address appears nowhere in the saved state.
7. Only the provider's own machines can ask for a verdict or an erasure.
