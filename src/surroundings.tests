// What a mail server or an operator may put around an address.

// Unicode's White_Space and the byte order mark, written out so that the tests don't share the
// code's list.
pub const padding: List<Char> = (
  "\t\n\u{b}\u{c}\r \u{85}\u{a0}\u{1680}\u{2000}\u{2001}\u{2002}\u{2003}\u{2004}\u{2005}\u{2006}"
    + "\u{2007}\u{2008}\u{2009}\u{200a}\u{2028}\u{2029}\u{202f}\u{205f}\u{3000}\u{feff}"
).char_list()

pub type Surrounding = brackets | padding_before(u8) | padding_after(u8)

// The first of the surroundings is the innermost.
pub fn surrounded(address: Str, surroundings: [Surrounding]) -> Text {
  var text: Text = address
  for surrounding in surroundings {
    text = match surrounding {
      :brackets => "<{text}>"
      :padding_before(choice) => "{padding[choice % padding.size]}{text}"
      :padding_after(choice) => "{text}{padding[choice % padding.size]}"
    }
  }

  text
}

// A source route through these relays, and what's put around the address that has it.
pub data Route { relays: List<Text>, surroundings: List<Surrounding> }

// `address` needs something on each side of its last @. The first of the routes is the innermost.
pub fn routed(address: Str, routes: [Route]) -> Text {
  var text: Text = address
  for route in routes {
    text = surrounded("@{route.relays.join(",@").replace(":", "")}:{text}", route.surroundings)
  }

  text
}
