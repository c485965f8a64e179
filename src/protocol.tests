import ./surroundings { Route, Surrounding, routed, surrounded }

fn can_read(command: [u8]) -> Bool {
  Envelope { signature: "", body: concat(["0\t", command]) }.request() is not none
}

// Tabs separate the fields, so a mail server has to replace them.
fn can_erase(address: [u8]) -> Bool { can_read(concat(["ERASE\t", address.replace("\t", " ")])) }

fn can_check(address: [u8]) -> Bool {
  field = address.replace("\t", " ")
  can_read(concat(["CHECK\t192.0.2.1\t", field, "\t", field]))
}

// One mailbox, whose name may be anything if it's in quotes.
type Mailbox = plain(u8) | quoted(List<NamePart>)
type NamePart = at | quote | backslash | other(Text)

fn Mailbox.address(self) -> Text {
  match self {
    :plain(number) => "user{number}@zürich.ch"
    :quoted(parts) => {
      name = parts.map(part => part.text()).join("")
      escaped = name.replace(`\`, `\\`).replace(`"`, `\"`)
      "\"{escaped}\"@example.ch"
    }
  }
}

fn NamePart.text(self) -> Text {
  match self {
    :at => "@"
    :quote => `"`
    :backslash => `\`
    :other(text) => text
  }
}

test "an erasure may name any one mailbox, but no list of them" (
  first: Mailbox,
  others: List<Mailbox>,
  surroundings: List<Surrounding>,
  routes: List<Route>,
) {
  entries = ([first] + others).map(it => surrounded(it.address(), surroundings))
  expect can_erase(routed(entries[0], routes))
  for separator in [",", ", ", ";", " ", "\n", "\r\n", "\u{0}", ""] {
    list = routed(entries.join(separator), routes)
    expect can_erase(list) == others.is_empty()
    expect can_check(list)
  }
}

test "an erasure has to be in UTF-8, but a verdict needn't be" (bytes: List<u8>) {
  address = concat(["eva", bytes.replace("@", ""), "@example.ch"])
  expect can_erase(address) == (address.utf8() is not none)
  expect can_check(address)
}

test "a replacement character that was sent as such is UTF-8" {
  expect can_erase("eva@z\u{fffd}rich.ch")
}

test "a quote that's never closed doesn't hide a second address" {
  list = each(
    `"eva@example.ch,urs@example.ch`,
    `eva@example.ch",urs@example.ch`,
    `eva@example.ch,"urs@example.ch\"`,
    `"eva"@example.ch,"urs@example.ch\`,
  )
  expect not can_erase(list)
}
