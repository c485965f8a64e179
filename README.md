# Forgetful greylisting verdicts
A UDP policy server for mail servers. It's given a connecting address, a sender and a recipient, and answers "accept" or "try later". An unfamiliar sender waits five minutes, and is then remembered for as long as it keeps writing. A network whose senders keep retrying properly stops waiting, chosen mail can be exempted for a while, and everything is forgotten on schedule. It saves no addresses, only keyed hashes of them.

## Running it
Build it with `stet release`. Then, in bash:

```bash
export REQUEST_KEY=$(openssl rand -hex 32)    # shared with the mail servers
export PSEUDONYM_KEY=$(openssl rand -hex 32)  # known to this server alone, and kept across restarts
export BACKUP_SENT=none                       # this data needs no backup, so don't warn about one
echo '{"bigmail": ["203.0.113.0/24", "2001:db8:b16::/48"]}' > pools.json
out/main --listen 127.0.0.1:10023 --data data --pools pools.json --delay 10s --tolerance 4s &
sleep 1

ask() {
  local IFS=$'\t'
  local body="$(date +%s)$IFS$*"
  local signature=$(printf %s "$body" | openssl dgst -sha256 -hmac "$REQUEST_KEY" -r | cut -c -64)
  { printf '%s\t%s' "$signature" "$body" >&3; timeout 5 head -n 1 <&3; } 3<> /dev/udp/127.0.0.1/10023 | cut -f 2-
}

ask CHECK 203.0.113.5 prvs=0001aaaaaa=bo@far.test ann@example.ch       # DEFER 10
sleep 10
ask CHECK 2001:db8:b16::25 prvs=0002bbbbbb=bo@far.test ann@example.ch  # ACCEPT retried
ask ERASE ann@example.ch                                               # ERASED
kill %%
```

The two keys have to be different secrets, or every mail server could tell whose a saved record is. With one secret in both, the server exits with code 2 before it listens or touches the data folder.

| Flag | Default | Meaning |
|-|-|-|
| `--pools FILE` | none | Each pool's name and ranges. Any server of a pool may retry for another. Outside a pool, a network is an IPv4 /24 or an IPv6 /64 |
| `--delay` | 5m | How long after its first attempt a sender may retry |
| `--retry-window` | 2d | How long after its first attempt a retry is recognized |
| `--retention` | 30d | How long a sender is known after its latest mail, how long a successful retry counts toward trust, and the longest that an exemption lasts |
| `--trust-after` | 5 | How many remembered retries, each for a different sender and recipient pair, make a network trusted |
| `--tolerance` | 1m | How far a request's time may be from this machine's clock. It has to be under half the delay |

A million records take about 500 MB of memory, or up to 650 MB once they've been renewed, and 100,000 exemptions about 25 MB. If you limit that with `STET_MEMORY`, allow at least `64M`, since with less there may be no room to remove records once it's full. On a development machine it saved about 30,000 verdicts a second, with 100,000 exemptions or none.

If the saved data takes more than 82% of the memory limit, the server says that the limit is too low for it, and exits with code 2 before it listens. No record is lost, but none is swept either, so start it again with a higher limit. Data that was saved under a limit still starts under that limit.

Take care with these:
- **Draw each key separately.** Two that differ only by a newline pass as different.
- **Mail servers should only ask about recipients that exist.** Otherwise a network can earn trust by retrying to made-up ones.
- **Adding a pool makes its senders wait again,** even those that were known.
- **Stop the server before you move its data.** Otherwise an erasure may be confirmed, and yet miss the copy.

## The protocol
A request is one datagram of up to 8,192 bytes, and its fields are separated by tabs. Datagrams aren't encrypted, so keep them on a private network.

    SIGNATURE  TIME  CHECK  CLIENT_IP  SENDER  RECIPIENT
    SIGNATURE  TIME  EXEMPT  CLIENT  SENDER  RECIPIENT  SECONDS
    SIGNATURE  TIME  ERASE  ADDRESS

- SIGNATURE is the HMAC-SHA-256, in hex, of all that follows the first tab, apart from an optional final newline. A datagram that's too long or wrongly signed gets no reply.
- TIME is when the mail server saw the attempt, in Unix seconds. **If no reply comes, send the same bytes again.** A copy is told from a retry by its time.
- A CLIENT_IP in `64:ff9b::/96`, from an IPv4-to-IPv6 translator, counts as the IPv4 address in its last 32 bits, just as an IPv4-mapped one does. So does an exemption's CLIENT, and a pool's range within that prefix counts as its IPv4 range. **No other translator's prefix is recognized,** so behind one, all of IPv4 may be one network.
- White space, as Unicode defines it, and byte order marks (U+FEFF) at either end of an address are ignored, and so are pairs of `<>` around the whole of it. The signature still covers them. A tab always ends a field, so replace any in or beside an address with a space.
- A source route is then ignored too, as in `<@relay.test:eva@example.ch>`. It runs from a leading `@` to the first colon, and is only a route if what follows has something on each side of its last `@`.
- SENDER is empty, or `<>`, for a bounce. A RECIPIENT with nothing left gets `ERROR malformed`, and so does any ADDRESS that counts as the empty sender, such as `<>`, `@` or `""`.
- An ADDRESS also gets `ERROR malformed` if it isn't UTF-8, or has more than one `@` outside double quotes and any source route. A `CHECK` or an `EXEMPT` with such an address is still carried out, so **its record may have to be left to expire.**
- Quotes around a whole address, as in a CSV file, aren't understood. So an erasure of `"eva@example.ch"`, or of a list of those, gets `ERASED` but leaves Eva's records.
- A lone bracket stays, and so do spaces and brackets within an address. So `Eva <eva@example.ch>` isn't understood: it counts as another address, and its erasure gets `ERASED` but leaves Eva's records.
- BATV is only understood with its tag first, as in `prvs=TAG=ann@example.ch`. So `prvs=ann=TAG@example.ch` isn't taken for Ann's address, by a retry or by an erasure.

The reply is the request's signature, a tab, one of these and a newline:

| Reply | Meaning |
|-|-|
| `DEFER` `SECONDS` | Try later: that long after TIME |
| `ACCEPT` `retried`, `known` or `trusted` | This is a proper retry, or the sender is still known, or the network is trusted |
| `ACCEPT` `exempt` | The mail would have been deferred, but an exemption covers it. Nothing is saved for it |
| `ACCEPT` `unsaved` | The verdict or its renewal couldn't be saved, so the mail is let through, and the record stays as it was |
| `EXEMPTED` `END` | The request that decides this exemption is saved, and ends then, in Unix seconds |
| `ERASED` | The address's records and exemptions are gone, from the files too. That can take seconds |
| `ERROR` `stale` | TIME is further from this machine's clock than the tolerance |
| `ERROR` `malformed` | The request can't be read, or its ADDRESS can't be erased. Nothing is changed |
| `ERROR` `unsaved` | The exemption wasn't saved, or the erasure didn't finish, so ask again |

A mail server that gets an error or no reply should accept the mail.

Nothing remembers who was erased, so a late copy of a `CHECK` or an `EXEMPT` may make a new record after `ERASED`. **To be sure that someone is forgotten,** close the mailbox, stop sending exemptions that name it, wait twice the tolerance (two minutes by default), and then erase.

## Regular correspondents
**A sender is remembered for as long as it keeps writing.** Each mail that's accepted as `known` or `trusted` renews the record for its network, sender and recipient, if there's one that hasn't expired, even one that's still waiting. The sender is then known for the retention after the latest TIME of such mail. So a weekly newsletter only waits once, and a sender who stops writing is forgotten 30 days later.

- A renewal is saved before the reply. So on a full disk, or with full memory, a known sender may get `ACCEPT unsaved`, and that mail doesn't count.
- Deferred and exempt mail renews nothing, and trusted mail with no record makes none.
- A renewal neither earns trust nor lengthens it. A network is only trusted for its recent retries.

Data from before renewals still opens, and its senders can be renewed. An earlier version won't open it once one has been.

## Exemptions
With `ask` from above:

```bash
ask EXEMPT '*' '*' postmaster@ 999999999      # postmaster at any domain, for the whole retention
ask EXEMPT '*' '*' urs@example.ch 999999999   # a customer who wants no greylisting
ask EXEMPT '*' @bank.test ann@example.ch 900  # Ann's sign-in code, for 15 minutes
ask EXEMPT '*' '*' urs@example.ch 0           # withdraws Urs's exemption
```

**A lasting exemption has to be sent again before it ends,** with a new TIME, since none outlasts the retention. A daily job will do.

**Senders can be forged.** An exemption for `@bank.test` lets in anyone who claims to be the bank. So keep one like that short, name its recipient, and give a CLIENT if you know it.

**An exemption for a tagged address is the whole mailbox's.** One for `urs+bank@example.ch` covers all of Urs's mail, and a short one can replace his lasting opt-out.

An exemption covers the mail that matches all three fields:

| Form | Field | It matches |
|-|-|-|
| `*` | any | Anything |
| An IP address | CLIENT | Its whole network or pool |
| An address | SENDER, RECIPIENT | That address, by the usual rules of spelling for that side |
| Nothing, or `<>` | SENDER | The empty sender |
| `@DOMAIN` | SENDER, RECIPIENT | Any address at that domain or under it. It has one to ten labels, none empty |
| `NAME@` | RECIPIENT | That mailbox name at any domain, or with none |

- What's ignored around an address is ignored around SENDER and RECIPIENT. Any other form, or use of `*`, gets `ERROR malformed`. These forms mean nothing special in a `CHECK` or an `ERASE`.
- SECONDS has one to nine digits. The exemption ends that long after TIME, or the retention after it if that's sooner. It covers each `CHECK` that's dated before its end, but with a SECONDS of 0 it covers nothing.
- Requests whose three fields mean the same are about one exemption. The latest TIME decides, and in a tie the one that ends first. So to bring back or lengthen one, use a later TIME, and look at the END that you get.
- Any one exemption is enough, so withdrawing a narrow one makes no hole in a wide one.
- An erasure removes the exemptions that have that whole address as their SENDER or RECIPIENT, and no others.

Data from before exemptions still opens, but an earlier version won't open it again.

## What's proved
These limits apply throughout:
- The proofs take the libraries on trust: the store's tables, indexes and saving, and the HMAC. They're about calls that don't panic, times within 5,000 years of 1970, and a retention of up to 5,000 years.
- Which spellings are one address, and which clients are one network, is only tested.
- A rule about a series of requests assumes that their changes are saved, the policy stays the same, and the clock isn't set back. Restarts are only tested.
- "Can't be saved" includes the server's own finding that memory is too full. When it finds that is only tested.
- Whether a network is trusted is only proved for a `--trust-after` of up to 20.

**Verdicts,** for a request that isn't stale:
- An early retry leaves the waiting period as it is, unless it's accepted as `trusted`, which ends the wait.
- A retry after the delay and within the window is accepted, and so is a sender who waits just as long as it was told to.
- Early retries, copies of a `CHECK`, sweeps, exemptions and other people's mail can't spoil that retry. Only two things can: an erasure of its record, or an attempt from after the window that overtakes it.
- Mail is only accepted if it's such a retry, its sender is still known, its network is trusted, an exemption covers it, or saving has failed (`ACCEPT unsaved`).
- A trusted network is never deferred.
- A request is judged at its own time, by the policy in the flags.

**Renewals:**
- Mail that's accepted as `known` or `trusted` makes its sender known if its record hasn't expired, and otherwise changes nothing. No other record is changed, and deferred mail makes nobody known.
- A known sender gets `ACCEPT known` while each mail is dated less than the retention after the latest that has arrived. Copies, sweeps and other requests can't change that, apart from an erasure of its record. This leaves out a record that's dated ahead of the clock by more than the tolerance.
- The first mail that's dated any later isn't `known`, even if it has overtaken one that would have renewed the record.

**Trust:**
- A network is trusted exactly when `--trust-after` of its sender and recipient pairs have a successful retry within the retention period, in a record that hasn't expired.
- Only a proper retry earns trust. A renewal neither earns it nor lengthens it.
- Once a verdict is saved, no copy of its request earns trust, whatever requests, sweeps and erasures come in between.

**Exemptions:**
- A verdict is `exempt` exactly when the mail would have been deferred and a saved exemption that's in force matches it. No other verdict is changed. Finding the domains and the name that an address may be matched by is only tested.
- An `exempt` verdict changes nothing in the state, so it earns no trust.
- No exemption outlasts its own length, or the current retention, counting from its TIME to the mail's.
- The request with the latest TIME decides an exemption, or in a tie the one that ends first, and each `EXEMPTED` gives its end. A withdrawal covers nothing. That holds in any order, with any copies, sweeps and other requests in between, apart from an erasure of an address that it names.
- `EXEMPTED` is only given once that's saved. A stale request changes no exemption, and a fresh one is only refused if it can't be saved.

**Expiry:**
- A sweep only removes a record whose date is at least its lifetime plus the tolerance from the clock, either way. Its lifetime is the retry window while it's waiting, and then the retention.
- It only drops a renewed record's retry once that's as old as the retention plus the tolerance.
- It only removes an exemption that ended more than the tolerance ago, or is dated further ahead than it lasts plus three times the tolerance.
- Any request that's fresh at that time gets the same answer without them.
- A sweep that succeeds has gone on until none of those was left. That they then leave the files is only tested.

**Erasure:**
- It removes the records and exemptions that have that address as their recipient or their sender, and no others. Bounce addresses that count as one sender are erased together.
- `ERASED` is only given once all of them are removed, that's saved, and a rewrite of the files has succeeded. A `CHECK` or an `EXEMPT` that overlaps the erasure, or a late copy of one, may make a new record.
- Erasures may share a rewrite, but each only relies on one that began after its own removal.
- No erasure is carried out for an address that counts as the empty sender.
- An erasure that's stale or malformed removes nothing, and any other is only refused if it can't be finished.

**Signatures:**
- A datagram gets a reply, a verdict, an exemption or an erasure only if its first field is the HMAC, under REQUEST_KEY, of all that follows the first tab, apart from a final newline. What's carried out is what was read from those bytes, and the reply is worded from what came of it.

**Starting:**
- The server doesn't open its data or listen if REQUEST_KEY and PSEUDONYM_KEY are one secret.
- It only listens once it has opened its data and then passed its check of the memory. That this leaves enough room is only tested.

**Addresses:**
- Ignoring a bounce address's numbers never changes its domain, and leaves alone any sender with no bounce word and no word of 16 or more hex digits. Such a sender can still be merged with others: `#@far.test` counts as the same sender as `0100018d2f3a4b5c@far.test`.

## What's only tested
- Reading a request's fields, refusing an ADDRESS that's a list or isn't UTF-8, accepting every right signature, and wording the reply.
- Finding a client's pool, and giving each address one spelling: that brackets, white space, byte order marks and source routes around it are ignored, which other spellings are one mailbox, and which bounce addresses are one sender. The proofs take those answers as they come, and take it that each name has one hash of its own.
- Which form an exemption's fields have, and which client, domain or name it's saved under. That a longer retention doesn't lengthen it. That verdicts stay quick with 100,000 exemptions and the longest addresses.
- Trust with a `--trust-after` of over 20. That's counted in a faster way, which tells networks apart by 64 bits of their hashes.
- Overlapping erasures in the running server. The proofs cover every order of their steps, but take it that the steps happen one at a time. That erasures don't hold verdicts up is tested by slow/erasures.py, which has to be run by hand.
- That a sweep runs every minute, and that verdicts, exemptions and sweeps are given the machine's time.
- That records and exemptions are hashed with PSEUDONYM_KEY, that another key is refused while there are any, that two different secrets are accepted, and the exit code and message for one.
- That no address or key reaches the disk or the log, that the files are private, and that an erased or expired record's hash leaves them.
- That a server that listens has the memory to answer, erase and sweep, and that data starts under the limit that it filled. slow/memory.py tries the tightest limits, and has to be run by hand.
- That data from before renewals opens.
- Restarts, crashes, power failures, a full disk, full memory and requests that overlap.

The state is also compared with a plain model, on generated and long runs.
