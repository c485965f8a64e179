import json

fn networks_of(pools_json: Str) -> Networks { Networks(json.decode<Pools>(pools_json)) }

fn one_pool(range: Str) -> Networks { networks_of("\{\"a\": [\"{range}\"]}") }

fn Networks.name_of_text(self, client: Str) -> Text {
  @name_of(addr.parse(client) else panic("a test's address is valid"))
}

test "an address outside every pool belongs to its subnet" {
  networks = networks_of(`{}`)
  expect networks.name_of_text(each("192.0.2.0", "192.0.2.255", "::ffff:192.0.2.9"))
    == "subnet 192.0.2.0/24"
  expect networks.name_of_text("2001:DB8:0:1:ffff::7") == "subnet 2001:db8:0:1::/64"
}

test "the narrowest range decides the pool, in whatever order they're listed" {
  (wide, narrow) = (`"wide": ["10.0.0.0/8", "2001:db8::/32"]`, `"narrow": ["10.1.1.0/25"]`)
  networks = networks_of(each("\{{wide}, {narrow}}", "\{{narrow}, {wide}}"))
  expect networks.name_of_text(each("10.1.1.128", "2001:db8:5::1")) == "pool wide"
  expect networks.name_of_text(each("10.1.1.127", "::ffff:10.1.1.1")) == "pool narrow"
  expect networks.name_of_text("11.0.0.0") == "subnet 11.0.0.0/24"
}

test "a range can't be in two pools" {
  expect networks_of(`{"a": ["10.0.0.0/8"], "b": ["10.0.0.0/8"]}`) fails InTwoPools { .. }
}

// The ways to write an IPv4 address, with the text and the number of bits that come before it.
table Form   | prefix: Str | bits: Int {
  plain      | ""          | 0
  mapped     | "::ffff:"   | 96
  translated | "64:ff9b::" | 96
}

test "any IPv4 client is in its own /24, or in a pool of all IPv4, in any form" (
  bytes: [u8; 4],
  form: Form,
  form_of_range: Form,
) {
  subnet = "{bytes[0]}.{bytes[1]}.{bytes[2]}"
  client = "{form.prefix}{subnet}.{bytes[3]}"
  expect networks_of(`{}`).name_of_text(client) == "subnet {subnet}.0/24"
  expect one_pool("{form_of_range.prefix}0.0.0.0/{form_of_range.bits}").name_of_text(client)
    == "pool a"
}

test "a range that's wider than the translator's prefix has only its IPv6 clients" {
  networks = one_pool("64:ff9b::/{each(32..96)}")
  expect networks.name_of_text("64:ff9b::192.0.2.1") == "subnet 192.0.2.0/24"
  expect networks.name_of_text("64:ff9b::1:c000:201") == "pool a"
}

test "no other prefix makes a client an IPv4 one" {
  (client, subnet) = each(
    ("64:ff9b::1:192.0.2.1", "64:ff9b::/64"),
    ("64:ff9b:1::192.0.2.1", "64:ff9b:1::/64"),
    ("64:ff9a::192.0.2.1", "64:ff9a::/64"),
    ("2002:c000:201::1", "2002:c000:201::/64"),
    ("::192.0.2.1", "::/64"),
  )
  expect networks_of(`{}`).name_of_text(client) == "subnet {subnet}"
}

type PrefixLength = Int where 22 <= it <= 24
data Listing { is_in_a: Bool, prefix_length: PrefixLength, form: Form }

fn Listing.pool(self) -> Text {
  if @is_in_a { "a" } else { "b" }
}

// Every one of these ranges has 10.0.0.1 in it.
fn Listing.range(self) -> addr.Net {
  text = "{@form.prefix}10.0.0.0/{@form.bits + @prefix_length}"
  addr.parse_net(text) else panic("a test's range is valid")
}

test "pools are refused if they disagree, and otherwise obeyed" (listings: List<Listing>) {
  var pools = Pools()
  for listing in listings {
    pools.get_or_insert(listing.pool(), []).push(listing.range())
  }

  if listings.any(
    x => listings.any(y => x.prefix_length == y.prefix_length and x.pool() != y.pool())
  ) {
    expect Networks(pools) fails InTwoPools { .. }
  } else if listings.max_by(it => it.prefix_length) is some(narrowest) {
    expect Networks(pools).name_of_text(each("10.0.0.1", "::ffff:10.0.0.1"))
      == "pool {narrowest.pool()}"
  }
}
