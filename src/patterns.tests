import ./surroundings { Surrounding, surrounded }

test "a pattern has the usual spelling for its side, whatever is around it" (
  surroundings: List<Surrounding>,
) {
  forms: List<(Text, Pattern?, Pattern?)> = [
    ("*", :anything, :anything),
    ("", :address("@"), none),
    ("prvs=0123abcdef=Ann+x@Example.ch.", :address("ann@example.ch"), :address("ann@example.ch")),
    ("return-41@list.test", :address("return-#@list.test"), :address("return-41@list.test")),
    (`""@example.ch`, :address("@example.ch"), :address("@example.ch")),
    ("@Bank.test.", :domain("bank.test"), :domain("bank.test")),
    ("@ZÜRICH.ch", :domain("xn--zrich-kva.ch"), :domain("xn--zrich-kva.ch")),
    ("@ch", :domain("ch"), :domain("ch")),
    ("Postmaster+x@", none, :name("postmaster")),
    (`"a@b"@`, none, :name("a@b")),
    ("return-41@", none, :name("return-41")),
  ]
  for (form, as_sender, as_recipient) in forms {
    text = surrounded(form, surroundings)
    expect parse_sender(text) == as_sender and parse_recipient(text) == as_recipient
  }
}

test "a star within a pattern, text with no @, or an empty label is refused on both sides" {
  text = each(
    "**",
    "*@bank.test",
    "ann@*",
    "@*.bank.test",
    "*@",
    "ann+*@example.ch",
    "prvs=*=ann@example.ch",
    "<*",
    "bank.test",
    "SRS0=abcd=XY=example.ch=ann",
    "@",
    "@.",
    "@.bank.test",
    "@bank..test",
    "@bank.test..",
  )
  expect parse_sender(text) is none and parse_recipient(text) is none
}

test "a domain has up to ten labels, and any that's allowed is found above a deeper one" {
  labels = each(1..=12)
  domain = "{"a.".repeat(labels - 1)}test"
  expect (parse_recipient("@{domain}") == :domain(domain)) == (labels <= 10)
  expect domains_of("bo@{"b.".repeat(each(0, 1, 3_000))}{domain}").has(domain) == (labels <= 10)
}

test "an address lies under a domain only at a dot" {
  expect domains_of("a.b@em.notbank.test") == ["test", "notbank.test", "em.notbank.test"]
  expect domains_of("x@bank.test@far.test") == ["test", "far.test"]
  expect domains_of("bo@{"a.".repeat(3_000)}test").size == 10
}

test "any text is read or refused, and any address has domains to look up" (text: Text) {
  _ = (parse_sender(text), parse_recipient("@{text}"), parse_recipient("{text}@"))
  expect 1 <= domains_of(addresses.sender(text)).size <= 10
}
