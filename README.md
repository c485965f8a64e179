# Forgetful greylisting verdicts
This server helps a mail provider turn away junk without reading messages or keeping long histories. A mail server sends it the connecting address, the sender and the recipient of each mail, over UDP. It answers `ACCEPT`, or else `DEFER`, which means that the sender should be told to try again later. Genuine senders do try again, and junk senders often don't.

An unfamiliar sender waits five minutes, and is then *known* for as long as it keeps writing. A network whose senders keep retrying properly becomes *trusted*, and its mail doesn't wait. The server keeps one *record* for each network, sender and recipient, and forgets it on schedule. It saves no addresses, only keyed hashes of them.

## Trying it
Run these examples in order, in one bash shell. First build the server and start it, with a delay of only ten seconds:

```bash
stet release
export REQUEST_KEY=$(openssl rand -hex 32)    # shared with the mail servers
export PSEUDONYM_KEY=$(openssl rand -hex 32)  # known to this server alone, and kept across restarts
export BACKUP_SENT=none                       # this data needs no backup, so don't warn about one
echo '{"bigmail": ["203.0.113.0/24", "2001:db8:b16::/48"]}' > pools.json
out/main --listen 127.0.0.1:10023 --data data --pools pools.json --delay 10s --tolerance 4s &
server=$!
sleep 1
```

The protocol is the server's own, so each mail server needs a small adapter. This one signs a request and prints the reply:

```bash
ask() {
  local IFS=$'\t'
  local body="$(date +%s)$IFS$*"
  local signature=$(printf %s "$body" | openssl dgst -sha256 -hmac "$REQUEST_KEY" -r | cut -c -64)
  { printf '%s\t%s' "$signature" "$body" >&3; timeout 5 head -n 1 <&3; } 3<> /dev/udp/127.0.0.1/10023 | cut -f 2-
}
```

Bo's first mail to Ann is deferred. His retry is accepted, though it comes from another server of his provider's *pool*:

```bash
ask CHECK 203.0.113.5 bo@far.test ann@example.ch       # DEFER 10
sleep 10
ask CHECK 2001:db8:b16::25 bo@far.test ann@example.ch  # ACCEPT retried
ask CHECK 203.0.113.5 bo@far.test ann@example.ch       # ACCEPT known
```

An *exemption* lets chosen mail in without a wait. Each is confirmed with `EXEMPTED` and its end:

```bash
ask EXEMPT '*' '*' postmaster@ 999999999           # postmaster at any domain, for as long as possible
ask EXEMPT '*' '*' urs@example.ch 999999999        # a customer who wants no greylisting
ask EXEMPT '*' '*' urs@example.ch 0                # withdraws Urs's exemption
ask EXEMPT '*' @bank.test ann@example.ch 900       # Ann's sign-in code, for 15 minutes
ask CHECK 192.0.2.1 code@bank.test ann@example.ch  # ACCEPT exempt
```

Finally, erase what's remembered of Ann, and stop the server:

```bash
ask ERASE ann@example.ch  # ERASED
kill $server
```

## Running it
| Flag | Default | Meaning |
|-|-|-|
| `--listen` | required | Where mail servers send their requests |
| `--data` | required | The folder for the saved state |
| `--pools` | none | A file with each pool's name and ranges. A pool is one network, and any other network is an IPv4 /24 or an IPv6 /64 |
| `--delay` | 5m | How long after its first attempt a sender may retry |
| `--retry-window` | 2d | How long after its first attempt a retry is recognized |
| `--retention` | 30d | How long a sender is known after its latest mail, how long a successful retry counts toward trust, and the longest that an exemption lasts |
| `--trust-after` | 5 | How many remembered retries, each for a different sender and recipient pair, make a network trusted |
| `--tolerance` | 1m | How far a request's time may be from this machine's clock. It has to be under half the delay |

The server exits with code 2 for a bad setting, and with code 3 if another server is using its data. Take care with these:
- **Draw each key separately.** With one secret in both, every mail server could tell whose a record is, so the server exits before it touches its data. But two that differ only by a newline pass as different.
- **Keep PSEUDONYM_KEY.** Another is refused while there are records or exemptions, so to change it, delete the data folder.
- **Use a private network,** since datagrams aren't encrypted.
- **Only ask about recipients that exist.** Otherwise a network can earn trust by retrying to made-up ones.
- **Adding a pool makes its senders wait again,** even those that were known.
- **Don't back the data up, and encrypt the disk.** An erasure can't reach backups or freed disk blocks.
- **Stop the server before you move its data.** Otherwise an erasure may be confirmed, and yet miss the copy.

## The protocol
A request is one datagram of up to 8,192 bytes, and its fields are separated by tabs.

    SIGNATURE  TIME  CHECK  CLIENT_IP  SENDER  RECIPIENT
    SIGNATURE  TIME  EXEMPT  CLIENT  SENDER  RECIPIENT  SECONDS
    SIGNATURE  TIME  ERASE  ADDRESS

- SIGNATURE is the HMAC-SHA-256 under REQUEST_KEY, in hex, of every byte after the first tab, apart from an optional final newline. A datagram that's too long or wrongly signed gets no reply.
- TIME is when the mail server saw the attempt, in Unix seconds. **If no reply comes, send the same bytes again.** A copy is told from a retry by its time.
- SENDER is empty, or `<>`, for a bounce. A tab always ends a field, so replace any in or beside an address with a space.

The reply is the request's signature, a tab, one of these and a newline. **A mail server that gets an error or no reply should accept the mail.**

| Reply | Meaning |
|-|-|
| `DEFER` `SECONDS` | The sender should try again, that long after TIME |
| `ACCEPT` `retried`, `known` or `trusted` | This is a proper retry, or the sender is still known, or the network is trusted |
| `ACCEPT` `exempt` | The mail would have been deferred, but an exemption covers it |
| `ACCEPT` `unsaved` | The verdict or its renewal couldn't be saved, as when the disk or memory is full, so the record stays as it was |
| `EXEMPTED` `END` | The request that decides this exemption is saved, and ends then, in Unix seconds |
| `ERASED` | The address's records and exemptions are gone, from the files too. That can take seconds |
| `ERROR` `stale` | TIME is further from this machine's clock than the tolerance |
| `ERROR` `malformed` | The request can't be read, or its ADDRESS can't be erased. Nothing is changed |
| `ERROR` `unsaved` | The exemption wasn't saved, or the erasure didn't finish, so ask again |

### Renewals
Mail that's accepted as `known` or `trusted` *renews* its record before the reply, if it has one that hasn't expired, even one that's still waiting. The sender is then known for the retention after the latest TIME of such mail. So a weekly newsletter only waits once, and a sender who stops writing is forgotten 30 days later.

### Exemptions
An exemption covers the mail that matches all three of its fields:

| Form | Field | It matches |
|-|-|-|
| `*` | any | Anything |
| An IP address | CLIENT | Its whole network or pool |
| An address | SENDER, RECIPIENT | That address, by the usual rules of spelling for that side |
| Nothing, or `<>` | SENDER | The empty sender |
| `@DOMAIN` | SENDER, RECIPIENT | Any address at that domain or under it |
| `NAME@` | RECIPIENT | That mailbox name at any domain, or with none |

These forms mean nothing special in a `CHECK` or an `ERASE`.

An exemption lasts for SECONDS from its TIME, but no longer than the retention. It covers each `CHECK` that's dated before its end, but a SECONDS of 0 withdraws it. Withdrawing a narrow exemption makes no hole in a wide one.

Requests whose three fields mean the same are about one exemption. The latest TIME decides, and in a tie the one that ends first. So to bring one back or lengthen it, use a later TIME, and look at the END that you get.

- **Send a lasting exemption again before it ends,** with a new TIME. A daily job will do.
- **Senders can be forged.** An exemption for `@bank.test` lets in anyone who claims to be the bank. So keep it short, name its recipient, and give a CLIENT if you know it.
- **An exemption for a tagged address is the whole mailbox's.** One for `urs+bank@example.ch` covers all of Urs's mail, and a short one can replace his lasting opt-out.

### Erasure
An erasure removes the records and exemptions that have that whole address as their sender or recipient. Bounce addresses that count as one sender are erased together.

Nothing remembers who was erased, so a `CHECK` or an `EXEMPT` that overlaps the erasure, or a late copy of one, may save the address again. **To be sure that someone is forgotten,** close the mailbox, stop sending exemptions that name it, wait twice the tolerance, and then erase.

**Send the plain address.** These forms aren't understood, so each gets `ERASED` but leaves Eva's records:
- Quotes around a whole address, as in a CSV file: `"eva@example.ch"`, or a list of those.
- A name or a lone bracket, as in `Eva <eva@example.ch>`. Spaces and brackets within an address are part of it.
- A signed bounce address (BATV) with its tag last: `prvs=eva=TAG@example.ch`. Retries, too, only understand `prvs=TAG=eva@example.ch`.

## Rare cases and limits
### Spellings
White space, byte order marks and pairs of `<>` around an address are ignored, and so is a source route, as in `<@relay.test:eva@example.ch>`. NOTES.md has the full rules of spelling.

An ADDRESS can't be erased if it counts as the empty sender, as `<>`, `@` and `""` do. Nor can it if it isn't UTF-8, or has more than one `@` outside double quotes and any source route. A `CHECK` or an `EXEMPT` with one of those last two is still carried out, so **its record may have to be left to expire.**

### Translators
A client or a pool's range within `64:ff9b::/96`, from an IPv4-to-IPv6 translator, counts as the IPv4 address or range in its last 32 bits, just as an IPv4-mapped one does. **No other translator's prefix is recognized,** so behind one, all of IPv4 may be one network.

### Memory and speed
A million records take about 500 MB, or up to 650 MB once they've been renewed, and 100,000 exemptions take about 25 MB. A development machine saved about 30,000 verdicts a second, with those exemptions or without.

**If you set `STET_MEMORY`, allow at least `64M`,** or there may be no room to remove records once it's full. If the saved data takes more than 82% of that limit, the server says so, and exits with code 2 before it listens. No record is lost, but expired ones aren't removed either, so start it again with a higher limit. Data that was saved under a limit still starts under it.

### Data from earlier versions
Data from before exemptions or renewals still opens, and its senders can be renewed. But a version from before exemptions won't open it again, and nor will one from before renewals once a sender has been renewed.

An earlier version may have saved brackets, white space, a byte order mark or a source route as part of an address. That address doesn't match or erase such a record or exemption, which is left to expire. So is what was saved under a translated client's IPv6 network.

## What's proved
`stet prove --thorough` proves the rules below, within these limits:
- The proofs take the libraries on trust, including the store and the HMAC. They're about calls that don't panic, times within 5,000 years of 1970, and a retention of up to 5,000 years.
- They take addresses' spellings and clients' networks as they come, and assume that each name has one hash of its own.
- A rule about a series of requests assumes that their changes are saved, the policy stays the same, and the clock isn't set back. Restarts are only tested.
- "Can't be saved" includes the server's own finding that memory is too full. When it finds that is only tested.
- Whether a network is trusted is only proved for a `--trust-after` of up to 20.

**Verdicts.** A request that isn't stale is judged at its own time, by the policy in the flags.
- An early retry leaves the wait as it is, unless it's accepted as `trusted`, which ends the wait.
- A retry after the delay and within the window is accepted, and so is a sender who waits just as long as it was told to. Only an erasure of its record, or an attempt from after the window that overtakes it, can spoil that retry.
- Other mail is only accepted if its sender is known, its network is trusted, an exemption covers it, or its verdict can't be saved. A trusted network is never deferred.

**Renewals.** Mail that's `known` or `trusted` renews its own unexpired record, and changes nothing else. Deferred mail makes nobody known.
- Unless it's erased, a sender stays known while each mail is dated less than the retention after the latest that has arrived. This leaves out a record that's dated ahead of the clock by more than the tolerance.
- The first mail that's dated any later isn't `known`, even if it has overtaken one that would have renewed the record.

**Trust.** A network is trusted exactly when `--trust-after` of its unexpired records have a successful retry within the retention.
- Only a proper retry earns trust, and a renewal doesn't lengthen it.
- Once a verdict is saved, no copy of its request earns trust, whatever comes in between.

**Exemptions.** A verdict is `exempt` exactly when the mail would have been deferred and an exemption in force matches it. Finding the domains and the name that an address may be matched by is only tested.
- Exempt mail changes nothing that's saved, and no other verdict is affected.
- No exemption outlasts its length or the current retention, counting from its TIME to the mail's. A withdrawal covers nothing.
- The latest request decides, or in a tie the one that ends first, and `EXEMPTED` gives its end once it's saved. That holds in any order and with any copies, unless an address that it names is erased.
- A stale request changes no exemption, and a fresh one is only refused if it can't be saved.

**Expiry.** A *sweep* that succeeds removes just the records, retries and exemptions that have expired or are dated too far ahead, allowing for the tolerance. Any request that's still fresh gets the same answer without them. That they then leave the files is only tested.

**Erasure.** An erasure removes that address's records and exemptions, and no others.
- `ERASED` is only given once that's saved, and a rewrite of the files that began afterward has succeeded. An overlapping or late request may still save the address again.
- An erasure that's stale, malformed or for the empty sender removes nothing. Any other is only refused if it can't be finished.

**Signatures.** Only a rightly signed datagram is answered or carried out. What's carried out is what was read from the signed bytes, and the reply is worded from what came of it.

**Starting.** The server doesn't open its data or listen if its two keys are one secret. It only listens once its opened data has passed the check of the memory. That this leaves enough room is only tested.

**Bounce addresses.** Ignoring a bounce address's numbers never changes its domain, and leaves alone any sender with no bounce word and no word of 16 or more hex digits. Others can still be merged with such a sender, as `0100018d2f3a4b5c@far.test` is with `#@far.test`.

## What's only tested
`stet test --thorough --scripts` runs the tests, which also compare the state with a plain model.
- **Requests.** Tests cover reading the fields, accepting every right signature, refusing an ADDRESS that's a list or isn't UTF-8, and wording the reply.
- **Names.** They cover which spellings are one address, which bounce addresses are one sender, and which clients are one network.
- **Exemptions.** They cover what form each field has and is saved under. They show that a longer retention doesn't lengthen an exemption, and that verdicts stay quick with 100,000 of them and the longest addresses.
- **Trust.** They cover a `--trust-after` of over 20, which is usually counted in a faster way that tells networks apart by 64 bits of their hashes.
- **Time.** They show that a sweep runs every minute, and that requests and sweeps are given the machine's time.
- **Keys.** They show that the hashes use PSEUDONYM_KEY, which keys are accepted, and how the others are refused.
- **Privacy.** They show that no address or key reaches the disk or the log, that the files are private, and that erased and expired hashes leave them.
- **Failures.** They cover restarts, crashes, power failures, a full disk, overlapping requests and data from before renewals.
- **Memory.** They show that a server that listens can answer, erase and sweep when it's full, and that data starts under the limit that it filled. slow/memory.py tries the tightest limits.
- **Overlapping erasures.** These share rewrites. The proofs cover every order of their steps, but assume that the steps happen one at a time. slow/erasures.py shows that they don't hold verdicts up.

The two scripts in slow/ have to be run by hand.
