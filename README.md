# Forgetful greylisting verdicts
A UDP policy server for mail servers. It's given a connecting address, a sender and a recipient, and answers "accept" or "try later". An unfamiliar sender waits five minutes, a network whose senders keep retrying properly stops waiting, and everything is forgotten on schedule. It saves no addresses, only keyed hashes of them.

## Running it
Build it with `stet release`. Then, in bash:

```bash
export REQUEST_KEY=$(openssl rand -hex 32)    # shared with the mail servers
export PSEUDONYM_KEY=$(openssl rand -hex 32)  # known to this server alone, and kept across restarts
export BACKUP_SENT=none                       # this data needs no backup, so don't warn about one
echo '{"bigmail": ["203.0.113.0/24", "2001:db8:b16::/48"]}' > pools.json
out/main --listen 127.0.0.1:10023 --data data --pools pools.json --delay 10s --tolerance 4s &
sleep 1

ask() {
  local IFS=$'\t'
  local body="$(date +%s)$IFS$*"
  local signature=$(printf %s "$body" | openssl dgst -sha256 -hmac "$REQUEST_KEY" -r | cut -c -64)
  { printf '%s\t%s' "$signature" "$body" >&3; timeout 5 head -n 1 <&3; } 3<> /dev/udp/127.0.0.1/10023 | cut -f 2-
}

ask CHECK 203.0.113.5 prvs=0001aaaaaa=bo@far.test ann@example.ch       # DEFER 10
sleep 10
ask CHECK 2001:db8:b16::25 prvs=0002bbbbbb=bo@far.test ann@example.ch  # ACCEPT retried
ask ERASE ann@example.ch                                               # ERASED
kill %%
```

| Flag | Default | Meaning |
|-|-|-|
| `--pools FILE` | none | Each pool's name and ranges. Any server of a pool may retry for another. Outside a pool, a network is an IPv4 /24 or an IPv6 /64 |
| `--delay` | 5m | How long after its first attempt a sender may retry |
| `--retry-window` | 2d | How long after its first attempt a retry is recognized |
| `--retention` | 30d | How long a successful retry is remembered |
| `--trust-after` | 5 | How many remembered retries, each for a different sender and recipient pair, make a network trusted |
| `--tolerance` | 1m | How far a request's time may be from this machine's clock. It has to be under half the delay |

A million records take about 500 MB of memory. If you limit that with `STET_MEMORY`, allow at least `64M`, since with less there may be no room to remove records once it's full. On a development machine it saved 30,000 verdicts a second.

## The protocol
A request is one datagram of up to 8,192 bytes, and its fields are separated by tabs. Datagrams aren't encrypted, so keep them on a private network.

    SIGNATURE  TIME  CHECK  CLIENT_IP  SENDER  RECIPIENT
    SIGNATURE  TIME  ERASE  ADDRESS

- SIGNATURE is the HMAC-SHA-256, in hex, of all that follows the first tab, apart from an optional final newline. A datagram that's too long or wrongly signed gets no reply.
- TIME is when the mail server saw the attempt, in Unix seconds. **If no reply comes, send the same bytes again.** A copy is told from a retry by its time.
- SENDER is empty for a bounce. Replace any tab in an address with a space.

The reply is the request's signature, a tab, one of these and a newline:

| Reply | Meaning |
|-|-|
| `DEFER` `SECONDS` | Try later: that long after TIME |
| `ACCEPT` `retried`, `known` or `trusted` | This is a proper retry, or there was one earlier, or the network is trusted |
| `ACCEPT` `unsaved` | The verdict couldn't be saved, so the mail is let through |
| `ERASED` | The address's records are gone, from the files too. That can take seconds |
| `ERROR` `stale` | TIME is further from this machine's clock than the tolerance |
| `ERROR` `malformed` | The request can't be read |
| `ERROR` `unsaved` | The erasure didn't finish, so ask again |

A mail server that gets an error or no reply should accept the mail.

## What's proved
These take the store's tables on trust. The first four are about a request that isn't stale, once its record has been found.
- An early retry leaves the waiting period as it is, and further mail doesn't renew a known sender's record.
- A retry after the delay and within the window is accepted, and so is a sender who waits just as long as it was told to.
- Unless its network is trusted, nobody is accepted without such a retry within the retention period. The exception is `ACCEPT unsaved`.
- Once a verdict is saved, no copy of its request counts as a successful retry, whatever requests, expiries and erasures come in between. That assumes that the policy stays the same and the clock isn't set back.
- An erasure's batch touches only the records that have that address's hash, and one that isn't full leaves none of them. `ERASED` comes only after the removal and then a rewrite of the files have succeeded.
- No datagram gets a reply or changes the state unless a signature check has passed.

## What's only tested
- Counting a network's trust from its successful retries, and removing expired records on schedule. Both are compared with a plain model.
- Matching a request to its record: reading it, finding its pool, and normalizing and hashing its addresses.
- That an erasure goes on until a batch isn't full.
- That no address reaches the disk or the log, and that an erased or expired record's hash leaves the files.
- Crashes, power failures, a full disk, full memory and requests that overlap.
