// Says which network a connecting address belongs to. Its servers may retry for each other.
import addr

// A large sender often retries from a neighboring address, even if it has no configured pool.
const ipv4_prefix_length = 24
const ipv6_prefix_length = 64

// The bits that come before an IPv4 address in its IPv6 form.
const mapped_prefix_length = 96

// Each pool's name, with its ranges.
pub type Pools = Map<Text, List<addr.Net>>

pub type Networks { pool_names: addr.Table<Text> }

pub data InTwoPools { range: addr.Net }

pub fn Networks.new(pools: Pools) -> Networks fails InTwoPools {
  var pool_names = addr.Table<Text>.new()
  for name, ranges in pools {
    for range in ranges {
      if pool_names.put(unmapped(range), name) is some(other) and other != name {
        fail InTwoPools { range }
      }
    }
  }

  Networks { pool_names }
}

// Writes ::ffff:10.0.0.0/104 as 10.0.0.0/8, which has the same servers.
fn unmapped(range: addr.Net) -> addr.Net {
  first = range.first.unmapped()
  if first == range.first { return range }
  addr.Net.new(first, range.prefix_length - mapped_prefix_length)
    else panic("a range that begins at a mapped address has all of that prefix")
}

// Where pools overlap, the narrowest range wins.
pub fn Networks.name_of(self, client: addr.Addr) -> Text {
  address = client.unmapped()
  if @pool_names.longest_match(address) is some(name) { return "pool {name}" }
  prefix_length = match address {
    :v4(_) => ipv4_prefix_length
    :v6(_, _) => ipv6_prefix_length
  }

  subnet = addr.Net.new(address, prefix_length) else panic("the prefix suits the address")
  "subnet {subnet}"
}
