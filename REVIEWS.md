# Reviews

## 2027-01-07, of 886021f (renewals)
**No bug found.**

### What was tried
On the built server, with short policies:
- README.md's example, extreme times, odd clients, lengths and pools files, real kinds of bounce address, erasures under other Unicode spellings, 8 KB addresses, and about 100,000 random requests.
- A million records, each renewed four times in random order, then a kill and an erasure. Memory settled at about 640 MB, and the files stopped growing.
- 25 kills during erasures, failing writes, a restart with full memory, and a second server on the same data or port.
- Data that was cut short, deleted, replaced while in use, or reached through a link.

On a simulated clock and disk: two years of mail at one second under the retention, renewals on a slow or failing disk, expiry with a kill every ten minutes, and the expiry of a hash in a torn write.

### For the owner to decide
Each of these was seen, and could hurt a user. The worst comes first.
1. **A flood can make regular correspondents wait again.** With `STET_MEMORY=64M` and `--retention 60s`, one network filled the memory while 20,000 known senders wrote every nine seconds. Most got `ACCEPT unsaved`, and 15,673 were deferred once the retention had passed. Rule 14 allows that, but the ticket's "never waits again" has no such exception. By default the memory would have to stay full for up to 30 days. Should renewals have room kept for them?
2. **Exempt mail doesn't renew a waiting record.** Mail at T gets `DEFER 300`, and an exemption is given at T+10 for 60 seconds. Mail at T+20 gets `ACCEPT exempt`, and at T+100 `DEFER 200`. The ticket's words give `ACCEPT known`, and rule 12 forbids it. This is question 1 in NOTES.md.
3. **A network loses its trust while its senders keep writing,** so its new senders wait again one retention after its retries. This is question 2.
4. **`ERASE @` reaches every customer's bounces.** It gets `ERASED`, and removes all the records and exemptions of the empty sender, though `ERASE <>` gets `ERROR malformed`. A script that sends `$name@$domain` with both unset would do that. `""` and `@.` count as the empty sender too. Should they be refused?
5. **Two more spellings get `ERASED` and leave the records,** and README.md warns of neither. Mail to `<@relay.test:eva@example.ch>`, a source route that SMTP still allows, outlasts an erasure of `eva@example.ch`. And an address with a byte order mark before it, as on the first line of an exported list, erases nothing.
6. **Order matters at the very end of the retention.** After a retry at P, mail dated P+30d+5 overtakes mail dated P+30d-5. They get `DEFER 300` and `DEFER 310`, where the other order keeps the sender known. NOTES.md allows it, but the ticket says "in whatever order".
7. **A swapped data folder goes unnoticed for a moment.** An erasure sent straight after `mv data old && cp -a old data` got `ERASED`, and the record was back after a restart. Sent 50 ms later, it got `ERROR unsaved`. That's in effect a restored backup, which NOTES.md excludes. Should README.md say to stop the server before moving its data?

These gaps are already settled as rules, and behave as described:
- A late copy of a `CHECK` puts a record back after `ERASED`. One of an `EXEMPT` does too, even if it had been withdrawn, and one of an `ERASE` restarts a wait.
- Erasing `Ann <ann@example.ch>` gets `ERASED` and leaves Ann's records. An erasure also misses BATV with its tag last.
- All of a domain's senders with 16 hex digits are one, so one retry makes them all known, and one erasure removes them all. With renewals, any one of them now keeps the rest known.
- A server clock that's 31 days fast for two minutes removes the records.
