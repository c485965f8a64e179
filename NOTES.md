# Notes

## Open questions
SPEC.md is a brief, so these were decided without the owner.
- **What is the retention policy?** It's set by flags. By default a sender waits 5 minutes, has 2 days to retry, and is then remembered for 30 days.
- **Does further mail renew a relationship?** No, or a regular correspondent would never expire. So each is deferred again once in every retention period, unless its network is trusted.
- **What if a verdict can't be saved,** as when the disk or memory is full? The mail is accepted, since a retry couldn't be recognized.
- **Which protocol do the mail servers speak?** None is given, so it has its own (README.md). Each mail server needs a small adapter, and a clock that's right to within a minute.

## Rules that must always hold
1. Mail from an unfamiliar sender on an untrusted network is deferred, if that can be saved.
2. Retrying early never restarts the waiting period.
3. A proper retry within the allowed window is accepted, even from another server of the same pool, with a changed bounce address, or after a crash.
4. A duplicated datagram never earns trust, however late it arrives.
5. Everything that's remembered, including a network's trust, is forgotten when the retention policy says.
6. Once a recipient's records are erased, their address appears nowhere in the saved state.
7. Only the provider's own machines can ask for a verdict or an erasure.

## Other rules
- Case, Unicode form, quotes, a `+tag`, a final dot, and BATV or SRS wrapping don't make an address a different one. Aliases do, so each has to be erased separately.
- A sender's words that have digits are ignored if `bounce`, `bounces` or `return` is a word of its local part or the first label of its domain. A local part with a word of 16 or more hex digits is ignored altogether.
- Where pools overlap, the narrowest range wins. The same range in two pools is refused. Renaming a pool makes it a new network.
- Mail that's accepted as `trusted` or `known` leaves no trace.
- An erasure also removes the records that have the address as their sender, and the trust that any of those records gave. If it looks like a bounce address, that includes the records of the other addresses that count as the same sender, but not the mail that those received.
- An erasure isn't a ban. A later `CHECK` makes a new hashed record, even if it's a copy that was delayed by less than the tolerance.
- An expired record stops counting at once. It's removed within the tolerance and a minute, and leaves the files within another hour. Nothing is removed while the server is stopped.
- The data folder and its files are created private to the server's user, whatever the umask.
- Backups and freed disk blocks are beyond an erasure's reach, so don't back the data up, and encrypt the disk.
- A changed policy applies to the records that are already saved.
- A record that's dated further ahead than its lifetime, by clocks that were wrong, counts as expired.
- The server won't start with a new PSEUDONYM_KEY while it has records. To change the key, delete the data folder.
- No network has a quota, since that could defer proper retries. A flood that fills memory lets unfamiliar mail through until records expire.
