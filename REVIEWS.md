# Reviews

## 2027-01-07, of 886021f (renewals)
**No bug found.**

### What was tried
On the built server, with short policies:
- README.md's example, extreme times, odd clients, lengths and pools files, real kinds of bounce address, erasures under other Unicode spellings, 8 KB addresses, and about 100,000 random requests.
- A million records, each renewed four times in random order, then a kill and an erasure. Memory settled at about 640 MB, and the files stopped growing.
- 25 kills during erasures, failing writes, a restart with full memory, and a second server on the same data or port.
- Data that was cut short, deleted, replaced while in use, or reached through a link.

On a simulated clock and disk: two years of mail at one second under the retention, renewals on a slow or failing disk, expiry with a kill every ten minutes, and the expiry of a hash in a torn write.

### For the owner to decide
Each of these was seen, and could hurt a user. The worst comes first.
1. **A flood can make regular correspondents wait again.** With `STET_MEMORY=64M` and `--retention 60s`, one network filled the memory while 20,000 known senders wrote every nine seconds. Most got `ACCEPT unsaved`, and 15,673 were deferred once the retention had passed. Rule 14 allows that, but the ticket's "never waits again" has no such exception. By default the memory would have to stay full for up to 30 days. Should renewals have room kept for them?
2. **Exempt mail doesn't renew a waiting record.** Mail at T gets `DEFER 300`, and an exemption is given at T+10 for 60 seconds. Mail at T+20 gets `ACCEPT exempt`, and at T+100 `DEFER 200`. The ticket's words give `ACCEPT known`, and rule 12 forbids it. This is question 1 in NOTES.md.
3. **A network loses its trust while its senders keep writing,** so its new senders wait again one retention after its retries. This is question 2.
4. **`ERASE @` reaches every customer's bounces.** It gets `ERASED`, and removes all the records and exemptions of the empty sender, though `ERASE <>` gets `ERROR malformed`. A script that sends `$name@$domain` with both unset would do that. `""` and `@.` count as the empty sender too. Should they be refused?
5. **Two more spellings get `ERASED` and leave the records,** and README.md warns of neither. Mail to `<@relay.test:eva@example.ch>`, a source route that SMTP still allows, outlasts an erasure of `eva@example.ch`. And an address with a byte order mark before it, as on the first line of an exported list, erases nothing.
6. **Order matters at the very end of the retention.** After a retry at P, mail dated P+30d+5 overtakes mail dated P+30d-5. They get `DEFER 300` and `DEFER 310`, where the other order keeps the sender known. NOTES.md allows it, but the ticket says "in whatever order".
7. **A swapped data folder goes unnoticed for a moment.** An erasure sent straight after `mv data old && cp -a old data` got `ERASED`, and the record was back after a restart. Sent 50 ms later, it got `ERROR unsaved`. That's in effect a restored backup, which NOTES.md excludes. Should README.md say to stop the server before moving its data?

These gaps are already settled as rules, and behave as described:
- A late copy of a `CHECK` puts a record back after `ERASED`. One of an `EXEMPT` does too, even if it had been withdrawn, and one of an `ERASE` restarts a wait.
- Erasing `Ann <ann@example.ch>` gets `ERASED` and leaves Ann's records. An erasure also misses BATV with its tag last.
- All of a domain's senders with 16 hex digits are one, so one retry makes them all known, and one erasure removes them all. With renewals, any one of them now keeps the rest known.
- A server clock that's 31 days fast for two minutes removes the records.

## 2027-01-07, of 01b42eb (a second look)
**One bug found.** It takes an operator's change of the memory limit.

### The bug
**With a memory limit that's below its saved data, the server runs, but answers nothing and forgets nothing.**
- **Input:** Start with `--delay 5s --tolerance 2s --retry-window 30s --retention 60s`. Send `CHECK 192.0.2.1 sN@far.test uN@example.ch` for 200,000 values of N. Kill the server, and start it with `STET_MEMORY=64M`, as an operator might after a flood. Send a `CHECK`, an `EXEMPT` and `ERASE u1@example.ch`.
- **Right answer:** `ACCEPT unsaved` while memory is full, as NOTES.md says. The erasure should work, and the expired records should be swept (rule 5), since README.md gives 64M as enough for removing records once it's full. A server that can't do that should refuse to start.
- **What it did:** It printed `listening on`, and stayed up. None of the three got a reply. That was still so after 20 minutes, and the hashes were still in the files, though every record had expired after 30 seconds. Only the log told of it, with `can't remove the expired records: "the work ran out of memory"`. A restart with no limit cleared it. With the default policy it's just as silent for 200,000 records in 64M, and for a million in 256M. With 160,000 in 64M it answers.

### What was tried
On the built server:
- Upgrades from three earlier versions, with full memory and kills during startup, and going back and forward again.
- Five minutes of filling, renewing and expiring in 64M. Floods of erasures, 8 KB requests and unsigned datagrams at the memory limit, and 20,000 erasures at once among a million records.
- Expiry from a store that's too large to be rewritten at startup, across a stop or a kill. The hash was gone within 12 minutes.
- IPv6, empty and 65 KB datagrams, shortened signatures, callers that leave before the reply, a log that nobody reads, extreme flags, `--trust-after 25`, and 65,536 pools.

On a simulated disk: failing and very slow syncs, a start on a full disk, expiry after a disk has recovered, and whether an `unsaved` renewal or exemption can show up after a crash.

### For the owner to decide
Each of these was seen, and isn't in the review above. The worst comes first.
1. **A sign-in code's exemption can end a customer's opt-out.** After `EXEMPT * * urs@example.ch 999999999` and a later `EXEMPT * * urs+bank@example.ch 2`, Urs's mail is deferred two seconds on. The two are one exemption, since tags are dropped. Likewise, an exemption for `eva+codes@example.ch` lets in all of Eva's mail, and one for the sender `bounces+123-ann=example.ch@esp.test` lets in `bounces+999@esp.test`. Should README.md warn of that?
2. **An erasure in Latin-1 gets `ERASED` and erases nothing,** as for `eva@zürich.ch` from an exported list. So does one of two addresses with a comma or a newline between them. Should they be refused?
3. **Adding a pool makes its known senders wait again,** and restarts the waits that are under way, though the client is the same. Rule 14 has no such exception, and NOTES.md only warns of renaming a pool. An exemption for that client stops too. If it's withdrawn then, it's back in force once the pool is removed.
4. **A spammer can earn trust with five made-up recipients.** One sender retried to `nobody0@nowhere.invalid` and four like it, and its whole /24 was trusted for every customer. Should README.md tell mail servers to ask only about recipients that exist?
5. **Behind an IPv4-to-IPv6 translator, all of IPv4 is one network.** After retries from `64:ff9b::192.0.2.1`, a stranger at `64:ff9b::203.0.113.9` got `ACCEPT trusted`.
6. **An erasure misses addresses that have the person's inside them.** After `ERASE zoe@example.ch`, the hash of a list's `news-zoe=example.ch@list.test` stays, if that mail was for another recipient.
7. **A PSEUDONYM_KEY that's just REQUEST_KEY and a newline is accepted,** though any mail server could guess it (rule 9).

These gaps are already settled as rules, and behave as described:
- A sender such as `3aBcDZQwJB@calendar.bounces.far.test`, whose name changes with each message, waits every time, since `bounces` isn't its first label.
- `STRAUSS@` doesn't erase `strauß@`, nor `IŞIK@` `ışık@`. Nor can a record be erased that an early version saved in brackets. Each gets `ERASED`.
- After a restart with a higher tolerance, a copy of an `EXEMPT` undid its withdrawal.
- On a full disk, an expired record's hash was still in the files after five hours.
