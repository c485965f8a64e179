# Notes

## Rules that must always hold
1. Mail from an unfamiliar sender on an untrusted network is deferred, if that can be saved and no exemption covers it.
2. Retrying early never restarts the waiting period.
3. A proper retry within the allowed window is accepted, even from another server of the same pool, with a changed bounce address, or after a crash.
4. A duplicated datagram never earns trust, however late it arrives.
5. A known sender whose mail is always less than the retention apart never waits again, unless its record is erased. Only mail whose renewal was saved counts.
6. Everything that's remembered is forgotten when the retention policy says. A known sender is forgotten one retention period after its latest mail, a renewal doesn't keep a network trusted, and no exemption outlasts the retention.
7. `ERASED` is only given once the address's records, and the exemptions that name it, have left the files, so that it appears nowhere in the saved state.
8. An erasure that's refused as malformed removes nothing, and no erasure removes a record or an exemption just because its sender is empty.
9. The latest request for an exemption decides, in whatever order and however often requests arrive, unless an erasure comes between them.
10. Mail that's accepted as exempt leaves no trace, so it never earns trust or renews a waiting record.
11. Neither a client's translated form, nor brackets, white space, a byte order mark or a source route around an address, ever changes a verdict, what an exemption covers, or what an erasure removes.
12. Only the provider's own machines can ask for a verdict, an exemption or an erasure.
13. The server never runs with one secret for both keys.
14. A server that says it's listening answers, erases and forgets, with any memory limit of `64M` or more.

## Other rules
These are the ones that neither SPEC.md nor README.md gives.

### Requests
- A signature's hex digits may be in either case, and the reply repeats them as they were sent.

### Verdicts
- Once a waiting sender's mail has been accepted as `trusted`, its retry gets `ACCEPT known`, and adds no trust. If that mail is dated before the first attempt, the sender is still known until the retry window closes, for rule 3.
- A changed policy applies to the records that are already saved.

### Networks
- Where pools overlap, the narrowest range wins. The same range in two pools is refused, even if one has its IPv4-mapped or translated form.
- A record or an exemption is for the network or pool that its client is in when the request comes, and renaming a pool makes it a new network. Neither follows the client if the pools are changed, and both count again if the change is undone.
- A translated client is only in the pools that its IPv4 address is in, so not in `64:ff9b::/32`.

### Addresses
- White space is as Unicode defines it. A source route runs from a leading `@` to the first colon, if what follows has something on each side of its last `@`. A RECIPIENT that has nothing but white space, byte order marks and pairs of brackets is malformed.
- Case, Unicode form, quotes around the local part, a `+tag`, a final dot, and BATV or SRS wrapping don't make an address a different one. Aliases do, so each has to be erased separately. So do ß for ss, Turkish ı for i, and in a domain ς for σ.
- Brackets, white space, byte order marks and source routes are only taken off the address as it was sent, before those rules apply. So any inside its quotes or its wrapping stay. What follows a route is read as if it had been sent alone, so it loses its own brackets, or a second route.
- A sender's words that have digits are ignored if `bounce`, `bounces` or `return` is a word of its local part or the first label of its domain. A local part with a word of 16 or more hex digits is ignored altogether.

### Exemptions
- SECONDS has one to nine digits, and a DOMAIN has one to ten labels, none empty. A form or a use of `*` that README.md doesn't list is malformed.
- An exemption's SENDER or RECIPIENT is cut at its last `@`, as an address is. It's `@DOMAIN` if nothing comes before that, `NAME@` if nothing comes after it, and otherwise an address.
- A domain's labels are counted and compared once it has its usual spelling, so a final dot isn't an empty label. A domain that isn't a valid host name keeps its Unicode form, so it doesn't lie under one that's spelled with `xn--`.
- An exemption for a sender that looks like a bounce address covers every address that counts as that sender.
- An exemption that has ended or was withdrawn is only kept for the tolerance. So a late copy of an earlier request could undo it if the tolerance were then raised, or the clock set back.

### Erasure
- An erasure removes the trust that its records gave. It doesn't remove the mail received by other addresses that count as the same sender.
- An erasure doesn't reach an address that only has the person's inside it, such as a mailing list's `news-zoe=example.ch@list.test`.
- A late copy of an `ERASE` is carried out again, so a sender who was deferred since the first one has to wait again.
- When an ADDRESS's `@` signs are counted, a backslash inside double quotes escapes the next character, and a quote that's never closed hides nothing.
- If more erasures are waiting than the server has workers, which is usually at least 512, new requests wait for a rewrite of the files to end.

### Expiry and clocks
- An expired record or exemption stops counting at once, and so does a renewed record's retry once it's as old as the retention. Each is kept for the tolerance, a sweep for it then begins within a minute, and it leaves the files within an hour of being removed. A backlog of a million takes a minute or two to sweep. Nothing is removed while the server is stopped.
- The clocks are trusted. If they were all an hour fast and are put right, a sender who was deferred then waits an hour longer, and a record is kept an hour longer.
- A record's lifetime is the retry window while it's waiting, and then the retention. One that's dated further ahead than its lifetime counts as expired. So if the server's clock is wrong by more than that, either way and even briefly, the record is removed.
- For that rule, an exemption's lifetime is its length and twice the tolerance, and a new request replaces one that's further ahead. One that's dated less far ahead still decides against requests with an earlier TIME.
- If the clock is set back by up to a minute, a `CHECK` or an `EXEMPT` goes by the old time until the clock has caught up. So with a short tolerance, it may get `ERROR stale` meanwhile.
- If the clock is set back by the delay or more, copies of an erased attempt and its retry can count again.

### Memory and disk
- The data folder and its files are created private to the server's user, whatever the umask.
- Past 80% of the memory limit, nothing is saved but removals. So a request that would change an exemption gets `ERROR unsaved`, even a withdrawal. A request that changes nothing is answered as usual.
- A network has no quota, so one can fill the memory. Unfamiliar mail is then let through, and so is known mail without being renewed, with a line in the log for each message, until records expire. If that lasts until a known sender's record has expired, the sender has to wait again.
- A rewrite needs room for a second copy of the files. On a full disk an erasure gets `ERROR unsaved`, and expired records stay in the files.
