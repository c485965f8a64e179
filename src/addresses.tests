import ./surroundings { Route, Surrounding, routed, surrounded, padding }

test "every spelling of a mailbox is the same mailbox, and the same sender" {
  spelling = each(
    "Ann@Example.CH",
    "ann@example.ch.",
    `"a\nn"@example.ch`,
    "ann+shop+2027@example.ch",
    "prvs=0123abcdef=ann@example.ch",
    "msprvs1=19876AbC=ann@example.ch",
    "btv1==0123abcdef0==ann@example.ch",
    "SRS0=a+/b=XY=example.ch=ann@forwarder.test",
    "SRS0++a/b=XY=example.ch=ann+shop@forwarder.test",
    "SRS1=Zz9q=forwarder.test==a+/b=XY=example.ch=ann@second.test",
    "SRS0=abcd=XY=example.ch=prvs=0123abcdef=ann@forwarder.test",
    "prvs=0123abcdef=SRS0=abcd=XY=example.ch=ann@forwarder.test",
  )
  expect mailbox(spelling) == "ann@example.ch" and sender(spelling) == "ann@example.ch"
}

test "accents don't depend on how they're encoded" {
  expect mailbox(each("ZOË@ZÜRICH.ch", "zoe\u{308}@zu\u{308}rich.ch", "zoë@xn--zrich-kva.ch"))
    == "zoë@xn--zrich-kva.ch"
}

// Records are saved under these spellings, so an erasure would miss them if they changed.
test "a name that's written in small letters is its own spelling" {
  address = "{each("νικος.παπας", "σ.οδυσσεας", "straße", "ışık", "иван", "山田")}@example.ch"
  expect mailbox(address) == address
}

test "a bounce address that changes with each message is one sender" {
  expect sender("news-return-41-ann=example.ch@list.test")
    == sender("news-return-5200-ann=example.ch@list.test")
  expect sender("bounces+77-9f2c-ann=example.ch@esp.test") == sender("bounces+78-a01d@esp.test")
  expect sender("m7x2.k9@bounce.shop.test") == sender("q1.55z@bounce.shop.test")
  expect sender("0100018d2f3a4b5c-1a2b-000000@esp.test")
    == sender("0100018d2f3a4fff-abcd-000001@esp.test")
}

test "different senders stay different" {
  senders = [
    "",
    "postmaster",
    "ann@example.ch",
    "ann@example.de",
    "a.nn@example.ch",
    "ann.1984@example.ch",
    "ann.1985@example.ch",
    "1001@example.ch",
    "1002@example.ch",
    "+41790000001@example.ch",
    "+41790000002@example.ch",
    "news-bounces-1@example.ch",
    "sales-bounces-1@example.ch",
    "prvs=ann@example.ch",
    "srs0=ann@example.ch",
  ]
  expect Set.of(senders.map(sender)).size == senders.size
}

test "it takes a word of 16 hex digits to make a message id" {
  size = each(1..=40)
  (one, other) = ("0123456789abcdef".repeat(3)[..size], "f".repeat(size))
  (before, after) = each(("", ""), ("ann.", ""), ("", "-ann"))
  expect (sender("{before}{one}{after}@far.test") == sender("{before}{other}{after}@far.test"))
    == (size >= 16)
}

test "a long word that isn't all hex digits is no message id" {
  address =
    each("0123456789abcdeg@far.test", "g0123456789abcdef@far.test", "01234567.89abcdef@x.ch")
  expect sender(address) == address
}

test "any bounce word, between any separators, makes a sender's numbers ignored" {
  (word, mark) = (each("bounce", "bounces", "return"), each("-", ".", "_", "=", "/"))
  expect sender("news{mark}{word}{mark}41@list.test")
    == sender("news{mark}{word}{mark}x7@list.test")
  expect sender("news{mark}41@{word}.list.test") == sender("news{mark}x7@{word}.list.test")
}

test "a word that only resembles a bounce word doesn't" {
  address = each(
    "returns-41@shop.test",
    "bouncer.41@club.test",
    "noreturn-41@shop.test",
    "bounce41@shop.test",
    "ann.41@bounceback.test",
    "ann.41@mail.bounce.test",
  )
  expect sender(address) == address
}

test "senders of different domains are never one" {
  local = each("ann", "return-41", "0123456789abcdef", "prvs=0123abcdef=ann", "")
  expect sender("{local}@mx1.far.test") != sender("{local}@mx2.far.test")
}

test "two mailboxes that look like bounce addresses are still two mailboxes" {
  expect mailbox("return-1@example.ch") != mailbox("return-2@example.ch")
}

type Piece =
  | prefix(u8)
  | equals
  | at
  | colon
  | plus
  | quote
  | backslash
  | open
  | close
  | space
  | other(Text)

fn Piece.text(self) -> Text {
  match self {
    :prefix(choice) => ["srs0", "srs1", "prvs=", "btv1==", "bounce"][choice % 5]
    :equals => "="
    :at => "@"
    :colon => ":"
    :plus => "+"
    :quote => `"`
    :backslash => `\`
    :open => "<"
    :close => ">"
    :space => " "
    :other(text) => text
  }
}

test "any text has a spelling, which BATV doesn't change" (pieces: List<Piece>) {
  text = pieces.map(piece => piece.text()).join("")
  expect mailbox(text).has('@') and sender(text).has('@')
  expect sender("prvs=0123abcdef=a{text}@x.test") == sender("a{text}@x.test")
}

// A character that a mailbox's name may have without quotes.
type NameChar = plus | mark(u8) | digit(u8) | letter(u8)

fn NameChar.text(self) -> Text {
  match self {
    :plus => "+"
    :mark(choice) => [".", "-", "_", "=", "/"][choice % 5]
    :digit(choice) => "{choice % 10}"
    :letter(choice) => ["a", "z", "ë", "ß"][choice % 4]
  }
}

fn name_of(chars: [NameChar]) -> Text { chars.map(char => char.text()).join("") }

test "no tag makes any mailbox another" (first: NameChar, rest: List<NameChar>, tag: List<Piece>) {
  name = first.text() + name_of(rest)
  tagged = "{name}+{tag.map(piece => piece.text()).join("")}@example.ch"
  expect mailbox(tagged) == mailbox("{name}@example.ch")
  expect sender(tagged) == sender("{name}@example.ch")
}

type Wrapping = quotes | batv | srs

fn Wrapping.around(self, address: Address) -> Address {
  match self {
    :quotes => {
      escaped = address.local.replace(`\`, `\\`).replace(`"`, `\"`)
      Address { ..address, local: "\"{escaped}\"" }
    }
    :batv => Address { ..address, local: "prvs=0123abcdef={address.local}" }
    :srs => Address { local: "SRS0=abcd=XY={address.domain}={address.local}", domain: "relay.test" }
  }
}

// Each pair of quotes doubles the backslashes inside it.
type Wrappings = List<Wrapping> where it.size <= 6

test "no wrappings, in any order, make any mailbox another" (
  name: List<Piece>,
  wrappings: Wrappings,
) {
  plain = Address { local: name.map(piece => piece.text()).join(""), domain: "example.ch" }
  var wrapped = plain
  for wrapping in wrappings { wrapped = wrapping.around(wrapped) }

  // A name only keeps the padding or the route that it begins with while it's wrapped.
  has_padding = padding.any(it => plain.local.starts_with("{it}"))
  has_route = plain.local.starts_with("@") and plain.local.cut(':').1 is some(rest) and rest != ""
  keeps_start = not wrappings.is_empty() and (has_padding or has_route)
  simplest = if keeps_start { Wrapping.quotes.around(plain) } else { plain }
  expect mailbox(wrapped.text()) == mailbox(simplest.text())
  expect sender(wrapped.text()) == sender(simplest.text())
}

test "no brackets or white space around any address make it another" (
  pieces: List<Piece>,
  surroundings: List<Surrounding>,
) {
  address = pieces.map(piece => piece.text()).join("")
  expect mailbox(surrounded(address, surroundings)) == mailbox(address)
  expect sender(surrounded(address, surroundings)) == sender(address)
}

test "no source routes before any address make it another" (
  name: List<Piece>,
  surroundings: List<Surrounding>,
  routes: List<Route>,
) {
  address = "{name.map(piece => piece.text()).join("")}a@example.ch"
  text = routed(surrounded(address, surroundings), routes)
  expect mailbox(text) == mailbox(address) and sender(text) == sender(address)
}

test "what only resembles a source route stays" {
  text = each(
    "@relay.test:",
    "@relay.test:eva",
    "@relay.test:eva@",
    "@relay.test:@example.ch",
    "@relay.test:eva@example.ch@",
    "@relay.test,eva@example.ch",
    "relay.test:eva@example.ch",
    `"@relay.test:eva"@example.ch`,
    "eva@[IPv6:2001:db8::1]",
  )
  expect bare(text) == text
}

test "a source route ends at the first colon" {
  expect bare("@relay.test:a:b@example.ch") == "a:b@example.ch"
}

test "a character beside an address is only ignored if it's white space or a byte order mark" {
  for code in 0..=0xffff {
    char = Char.of(u32(code)) else continue
    is_padding = padding.has(char)
    expect (mailbox("{char}ann@example.ch") == "ann@example.ch") == is_padding
    expect (mailbox("ann@example.ch{char}") == "ann@example.ch") == (is_padding or char == '.')
  }
}

// Records are saved under these spellings too.
test "a lone bracket stays, and so do brackets and spaces within an address" (
  surroundings: List<Surrounding>,
) {
  for address in [
    "<ann@example.ch",
    "ann@example.ch>",
    ">ann@example.ch<",
    "eva <eva@example.ch>",
    "<ann>@example.ch",
    "ann@<example.ch>",
    "a b @ example.ch",
  ] {
    expect mailbox(surrounded(address, surroundings)) == address
  }

  expect mailbox(surrounded(`" a b "@example.ch`, surroundings)) == " a b @example.ch"
}

test "no letter's case or encoding makes any mailbox another, wherever the letter is" {
  (before, after) = (each("", "a"), each("", "a", ".a", "+tag"))
  for pair in unicode.case_pairs().chunks(2) {
    [one, other] = pair.map(code => Char.of(u32(code)) else panic("it's a character")) else {
      panic("they come in pairs")
    }

    expect mailbox("{before}{one}{after}@example.ch")
      == mailbox(unicode.nfd("{before}{other}{after}@example.ch"))
  }
}
