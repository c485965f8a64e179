# Notes

## Open questions
1. Should an erasure of `"eva@example.ch"`, with quotes around the whole address as in a CSV file, be refused? It has no `@` outside its quotes, and nor has a list of those. So it gets `ERASED`, and Eva's records stay. README.md warns of it.

## Rules that must always hold
1. Mail from an unfamiliar sender on an untrusted network is deferred, if that can be saved and no exemption covers it.
2. Retrying early never restarts the waiting period.
3. A proper retry within the allowed window is accepted, even from another server of the same pool, with a changed bounce address, or after a crash.
4. A duplicated datagram never earns trust, however late it arrives.
5. Everything that's remembered, including a network's trust, is forgotten when the retention policy says.
6. Once a recipient's records are erased, their address appears nowhere in the saved state.
7. Only the provider's own machines can ask for a verdict, an exemption or an erasure.
8. Brackets, white space, a byte order mark or a source route around an address never change a verdict, what an exemption covers, or what an erasure removes.
9. The server never runs with one secret for both keys.
10. `ERASED` is only given once the address's records have left the files.
11. The latest request for an exemption decides, in whatever order and however often requests arrive, unless an erasure comes between them.
12. Mail that's accepted as exempt leaves no trace, and never earns trust.
13. No exemption outlasts the retention, or the erasure of an address that it names.
14. A known sender whose mail is always less than the retention apart never waits again, unless its record is erased. Only mail whose renewal was saved counts.
15. A known sender who stops writing is forgotten one retention period after its latest mail.
16. A server that says it's listening answers, erases and forgets, with any memory limit of `64M` or more.
17. An erasure that's refused as malformed removes nothing, and no erasure removes a record or an exemption just because its sender is empty.
18. A client's translated form never changes a verdict, what an exemption covers, or what an erasure removes.
19. Exempt mail doesn't renew a waiting record.
20. A renewal doesn't keep a network trusted.

## Other rules
- The policy is set by flags. By default a sender waits 5 minutes, has 2 days to retry, and is then remembered for 30 days after its latest mail.
- A waiting sender whose mail is accepted as `trusted` is known from then on. So its retry gets `ACCEPT known`, and adds no trust. If that mail is dated before the first attempt, the sender is still known until the retry window closes, for rule 3.
- A retry counts toward trust for the retention after its own TIME, and is then swept, even if its record has been renewed.
- A `CHECK` that's dated after its record's end is deferred, even if it has overtaken one that would have renewed the record.
- Mail whose verdict can't be saved, as when the disk or memory is full, is accepted.
- The protocol is the server's own (README.md). Each mail server needs a small adapter, and a clock that's right to within the tolerance.
- Nothing remembers who was erased. So a `CHECK` that arrives after an erasure may make a new record, even if it's a late copy of an earlier one, and a late copy of an `EXEMPT` may be carried out again.
- A late copy of an `ERASE` is carried out again, so a sender who was deferred since the first one has to wait again.
- An erasure reaches every record whose sender counts as that address. If it looks like a bounce address, that includes other addresses' records, and those senders have to wait again.
- The clocks are trusted. If they were all an hour fast and are put right, a sender who was deferred then waits an hour longer, and a record is kept an hour longer. If the server's clock is wrong by more than a record's lifetime, either way and even briefly, the record is removed. If it's set back by the delay or more, copies of an erased attempt and its retry can count again.
- A network has no quota, so one can fill the memory. Unfamiliar mail is then let through, and so is known mail without being renewed, with a line in the log for each message, until records expire.
- Past 80% of the memory limit, nothing is saved but removals. So a renewal gets `ACCEPT unsaved`, and a request that would change an exemption gets `ERROR unsaved`, even a withdrawal.
- BATV is only understood with its tag first.
- Case, Unicode form, quotes, a `+tag`, a final dot, and BATV or SRS wrapping don't make an address a different one. Aliases do, so each has to be erased separately. So do ß for ss, Turkish ı for i, and in a domain ς for σ.
- Brackets, white space, byte order marks and source routes are only taken off the address as it was sent, before those rules apply. So any inside its quotes or its wrapping stay. What follows a route is read as if it had been sent alone, so it loses its own brackets, or a second route.
- A record or an exemption that an earlier version saved with any of those as part of an address can't be matched or erased by that address, and is left to expire.
- When an ADDRESS's `@` signs are counted, a backslash inside double quotes escapes the next character, and a quote that's never closed hides nothing.
- A sender's words that have digits are ignored if `bounce`, `bounces` or `return` is a word of its local part or the first label of its domain. A local part with a word of 16 or more hex digits is ignored altogether.
- Where pools overlap, the narrowest range wins. The same range in two pools is refused, even if one has its IPv4-mapped or translated form. Renaming a pool makes it a new network.
- A translated client is only in the pools that its IPv4 address is in, so not in `64:ff9b::/32`. What an earlier version saved under its IPv6 network is left to expire.
- An erasure removes the trust that its records gave. It doesn't remove the mail received by other addresses that count as the same sender.
- Erasures that overlap share rewrites of the files, and verdicts go on meanwhile. But if more are waiting than the server has workers, which is usually at least 512, new requests wait for a rewrite to end.
- A rewrite needs room for a second copy of the files. On a full disk an erasure gets `ERROR unsaved`, and expired records stay in the files.
- An expired record stops counting at once. A sweep for it begins within the tolerance and a minute, and it leaves the files within an hour of being removed. A backlog of a million takes a minute or two to sweep. Nothing is removed while the server is stopped.
- If the clock is set back by up to a minute, a `CHECK` or an `EXEMPT` goes by the old time until the clock has caught up. So with a short tolerance, it may get `ERROR stale` meanwhile.
- The data folder and its files are created private to the server's user, whatever the umask.
- Backups and freed disk blocks are beyond an erasure's reach, so don't back the data up, and encrypt the disk.
- A changed policy applies to the records that are already saved, but raising the retention doesn't lengthen an exemption.
- A record that's dated further ahead than its lifetime, by clocks that were wrong, counts as expired. An exemption's lifetime is its length and twice the tolerance, and a new request replaces one that's further ahead. One that's dated less far ahead still decides against requests with an earlier TIME.
- The server won't start with a new PSEUDONYM_KEY while it has records or exemptions. To change the key, delete the data folder.
- An exemption is a record, and is swept and erased like one. One that has ended or was withdrawn is kept for the tolerance, so that no late copy of an earlier request can undo that. A copy still could if the tolerance were then raised, or the clock set back.
- An exemption's SENDER or RECIPIENT is cut at its last `@`, as an address is. It's `@DOMAIN` if nothing comes before that, `NAME@` if nothing comes after it, and otherwise an address.
- A domain's labels are counted and compared once it has its usual spelling, so a final dot isn't an empty label. A domain that isn't a valid host name keeps its Unicode form, so it doesn't lie under one that's spelled with `xn--`.
- An exemption for a sender that looks like a bounce address covers every address that counts as that sender, and an erasure of any of them removes it.
- An exemption for a client is for the network or pool that it's in when the request comes, and doesn't follow it if the pools are changed.
