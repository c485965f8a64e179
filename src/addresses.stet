// Gives each mail address one spelling, so that a retry or an erasure finds its records. Any text
// is accepted, since a sender's address may be empty or invalid and still needs a verdict.
import smtp
import unicode

const bounce_words: List<Text> = ["bounce", "bounces", "return"]
const byte_order_mark = "\u{feff}"
const min_message_id_size = 16
const srs_separators = ascii_set("=+-")
const word_separators = ascii_set("-._=/")

data Address { local: Text, domain: Text }

// Returns an address without what's around it: white space, byte order marks, pairs of angle
// brackets and source routes.
pub fn bare(text: Str) -> Str {
  var address = unicode.trim(text)
  while peeled(address) is some(inner) { address = unicode.trim(inner) }

  address
}

// Takes off one mark, pair of brackets or route, or returns none if there isn't one.
fn peeled(text: Str) -> Str? {
  text.strip_prefix(byte_order_mark)
    else text.strip_suffix(byte_order_mark)
    else text.strip_prefix("<")?.strip_suffix(">")
    else after_route(text)
}

// A source route lists relays, as in @a.test,@b.test:ann@example.ch.
fn after_route(text: Str) -> Str? {
  address = try (try text.strip_prefix("@")).cut(':').1
  (local, some(domain)) = address.cut_last('@') else return none
  if local.is_empty() or domain.is_empty() { none } else { address }
}

// Returns the mailbox behind an address, bare and with no case, quotes, +tag, BATV or SRS.
pub fn mailbox(text: Str) -> Text { mailbox_of(text).text() }

// The same, but also without the numbers that a bounce address gets for each message.
pub fn sender(text: Str) -> Text {
  // Ordinary senders aren't merged: each is just its mailbox.
  claim if not mailbox_of(text).may_have_ids() { result == mailbox(text) }

  // Ignoring its ids never changes a sender's domain.
  claim result.ends_with("@{mailbox_of(text).domain}")

  address = mailbox_of(text)
  Address { ..address, local: address.local_without_ids() }.text()
}

pub fn is_empty_sender(text: Str) -> Bool { sender(text) == sender("") }

// The rule in NOTES.md, written out so that it doesn't share the code's words or its size of an id.
spec fn Address.may_have_ids(self) -> Bool {
  (@domain.cut('.').0 is "bounce" | "bounces" | "return")
    or any word in @local.split_in(word_separators).list() {
      (word is "bounce" | "bounces" | "return")
        or (word.size >= 16 and every byte in word { byte is '0'..='9' | 'a'..='f' | 'A'..='F' })
    }
}

fn Address.text(self) -> Text { "{@local}@{@domain}" }

fn mailbox_of(text: Str) -> Address {
  lowered = unicode.nfc(unicode.lower(bare(text)))
  (local, domain) = lowered.cut_last('@')
  var address = Address { local, domain: domain else "" }
  while address.unwrapped() is some(inner) { address = inner }

  Address { local: case_folded(without_tag(address.local)), domain: ascii_domain(address.domain) }
}

// A plus sign at the start is part of a phone number, and not a tag.
fn without_tag(local: Str) -> Str {
  name_start = if local.starts_with("+") { 1 } else { 0 }
  local[..name_start + local[name_start..].find_or_end('+')]
}

// Lowercasing isn't enough for a letter that has two small forms, such as σ and ς. Saved hashes
// have ς at the end of a word, as Greek is written, so that's put back.
fn case_folded(local: Str) -> Text {
  chars = unicode.nfc(unicode.fold_simple(unicode.nfd(local))).char_list()
  var folded = ""
  for i, char in chars {
    is_final_sigma = char == 'σ' and has_letter_at(chars, i - 1) and not has_letter_at(chars, i + 1)
    folded.push_char(if is_final_sigma { 'ς' } else { char })
  }

  folded
}

fn has_letter_at(chars: [Char], index: Int) -> Bool {
  chars.get(index) is some(char) and unicode.is_letter(char)
}

// Writes zürich.ch as xn--zrich-kva.ch, since mail may arrive under either.
fn ascii_domain(domain: Str) -> Text {
  name = domain.trim_suffix(".")
  if name.is_ascii() { return name }
  address = smtp.Address.parse_international("x@{name}") else return name
  address.with_ascii_domain().as_str().trim_prefix("x@")
}

// Takes off the outermost wrapping, or returns none if there isn't one.
fn Address.unwrapped(self) -> Address? { @inside_quotes() else @inside_batv() else @inside_srs() }

// A backslash escapes the next character, which may be another backslash.
fn Address.inside_quotes(self) -> Address? {
  escaped = try @local.strip_prefix(`"`)?.strip_suffix(`"`)
  local = escaped.split_text(`\\`).map(part => part.replace(`\`, "")).join(`\`)
  Address { local, domain: @domain }
}

// Bounce Address Tag Validation signs an address, as in prvs=TAG=ann@example.ch.
fn Address.inside_batv(self) -> Address? {
  if @local.strip_prefix("btv1==") is some(tagged) {
    return Address { local: try tagged.cut_text("==").1, domain: @domain }
  }

  tagged = try (@local.strip_prefix("prvs=") else @local.strip_prefix("msprvs1="))
  Address { local: try after_fields(tagged, 1), domain: @domain }
}

// The Sender Rewriting Scheme wraps an address in a forwarder's, as in
// SRS0=HASH=DAY=example.ch=ann@forwarder.test. A second forwarder replaces the SRS0 with
// SRS1=HASH=forwarder.test=.
fn Address.inside_srs(self) -> Address? {
  wrapped = @local.strip_prefix("srs0") else try after_srs1(@local)
  (domain, local) = (try after_fields(try after_srs_separator(wrapped), 2)).cut('=')
  Address { local: try local, domain }
}

fn after_srs1(local: Str) -> Str? {
  after_fields(try after_srs_separator(try local.strip_prefix("srs1")), 2)
}

fn after_srs_separator(text: Str) -> Str? {
  if srs_separators.has(try text.get(0)) { text[1..] } else { none }
}

// Skips `count` fields, each of which ends with an equals sign.
fn after_fields(text: Str, count: Int) -> Str? {
  var rest = text
  for _ in 0..count { rest = try rest.cut('=').1 }
  rest
}

// Other addresses keep their numbers, since 1001@ and 1002@ are often two people.
fn Address.local_without_ids(self) -> Text {
  words = @local.split_in(word_separators).list()
  if words.any(is_message_id) { return "#" }
  is_for_bounces = is_bounce_word(@domain.cut('.').0) or words.any(is_bounce_word)
  if not is_for_bounces { return @local }
  words.map(word => if word.bytes.any(byte => byte.is_digit()) { "#" } else { word }).join("-")
}

fn is_bounce_word(word: Str) -> Bool { bounce_words.any(each => each == word) }

fn is_message_id(word: Str) -> Bool {
  word.size >= min_message_id_size and word.bytes.all(byte => byte.to_digit(16) is not none)
}
