// Says which network a connecting address belongs to. Its servers may retry for each other.
import addr

// A large sender often retries from a neighboring address, even if it has no configured pool.
const ipv4_prefix_length = 24
const ipv6_prefix_length = 64

// The bits that come before an IPv4 address in its mapped or translated form.
const embedding_prefix_length = 96

// A NAT64 translator puts this before an IPv4 client's address.
const translator_prefix = addr.parse_net("64:ff9b::/96") else panic("it's a valid range")

// Each pool's name, with its ranges.
pub type Pools = Map<Text, List<addr.Net>>

pub type Networks { pool_names: addr.Table<Text> }

pub data InTwoPools { range: addr.Net }

pub fn Networks.new(pools: Pools) -> Networks fails InTwoPools {
  var pool_names = addr.Table<Text>.new()
  for name, ranges in pools {
    for range in ranges {
      if pool_names.put(plain_range(range), name) is some(other) and other != name {
        fail InTwoPools { range }
      }
    }
  }

  Networks { pool_names }
}

// Writes ::ffff:10.0.0.1 or 64:ff9b::10.0.0.1 as 10.0.0.1.
fn plain_address(address: addr.Addr) -> addr.Addr {
  if translator_prefix.contains(address) { address.destination() } else { address.unmapped() }
}

// Writes ::ffff:10.0.0.0/104 or 64:ff9b::10.0.0.0/104 as 10.0.0.0/8, which has the same servers.
// One that's wider than the prefix, such as 64:ff9b::/32, stays an IPv6 range.
fn plain_range(range: addr.Net) -> addr.Net {
  first = plain_address(range.first)
  if first == range.first or range.prefix_length < embedding_prefix_length { return range }
  addr.Net.new(first, range.prefix_length - embedding_prefix_length)
    else panic("at most 32 bits come after that prefix")
}

// Where pools overlap, the narrowest range wins.
pub fn Networks.name_of(self, client: addr.Addr) -> Text {
  address = plain_address(client)
  if @pool_names.longest_match(address) is some(name) { return "pool {name}" }
  prefix_length = match address {
    :v4(_) => ipv4_prefix_length
    :v6(_, _) => ipv6_prefix_length
  }

  subnet = addr.Net.new(address, prefix_length) else panic("the prefix suits the address")
  "subnet {subnet}"
}
