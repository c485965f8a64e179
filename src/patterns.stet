// Reads the SENDER and RECIPIENT of an exemption, and lists what an address could be matched by.
import ./addresses

const max_labels = 10

// Each text has its usual spelling, so patterns that mean the same are equal.
pub type Pattern = anything | address(Text) | domain(Text) | name(Text)

// Returns none if this can't be an exemption's SENDER.
pub fn parse_sender(text: Str) -> Pattern? {
  claim if result is some(:address(spelling)) { spelling == addresses.sender(text) }

  if addresses.bare(text).is_empty() { return :address(addresses.sender(text)) }
  match try parse_recipient(text) {
    :anything => :anything
    :address(_) => :address(addresses.sender(text))
    :domain(domain) => :domain(domain)
    :name(_) => none
  }
}

// Returns none if this can't be an exemption's RECIPIENT.
pub fn parse_recipient(text: Str) -> Pattern? {
  claim if result is some(:address(spelling)) { spelling == addresses.mailbox(text) }

  // The form goes by the text as it was sent, since spelling may drop a `*` or add an `@`.
  bare = addresses.bare(text)
  if bare == "*" { return :anything }
  if bare.has('*') { return none }
  (before, some(after)) = bare.cut_last('@') else return none

  spelling = addresses.mailbox(text)
  if before.is_empty() { return parse_domain(domain_of(spelling)) }
  if after.is_empty() { :name(name_of(spelling)) } else { :address(spelling) }
}

fn parse_domain(domain: Str) -> Pattern? {
  labels = domain.split('.').list()
  if labels.size > max_labels or labels.any(label => label.is_empty()) { return none }
  :domain(domain)
}

// `spelling` comes from `addresses.mailbox` or `addresses.sender`, here and below.
pub fn name_of(spelling: Str) -> Str { spelling.cut_last('@').0 }

fn domain_of(spelling: Str) -> Str { spelling.cut_last('@').1 else panic("a spelling has an @") }

// Returns the address's domain and those that it lies under, shortest first. It leaves out any with
// more labels than a pattern may have, so an address with thousands costs little more to look up.
pub fn domains_of(spelling: Str) -> List<Text> {
  domain = domain_of(spelling)
  var domains = List<Text>(), end = domain.size
  while domains.size < max_labels {
    dot = domain[..end].find_last('.') else return domains + [domain]
    domains.push(domain[dot + 1..])
    end = dot
  }

  domains
}
