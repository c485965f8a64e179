// Decides which addresses an erasure may name.
import ./addresses

// Returns an erasure's ADDRESS, or none if it has to be refused. One that isn't UTF-8, or is a
// list, would be confirmed without reaching the records that were meant. And the empty sender's
// records are everyone's bounces.
pub fn parse_address(field: [u8]) -> Text? {
  claim if result is some(address) { not addresses.is_empty_sender(address) }

  text = try field.utf8()
  if is_list(text) or addresses.is_empty_sender(text) { none } else { text }
}

// Whether it has more than one @ outside double quotes and any source route. A quote that's never
// closed hides nothing.
fn is_list(text: Str) -> Bool {
  var rest = addresses.bare(text), at_signs = 0
  while rest.cut('"') is (before, some(quoted)) and after_closing_quote(quoted) is some(after) {
    at_signs += before.count("@")
    rest = after
  }

  at_signs + rest.count("@") > 1
}

fn after_closing_quote(text: Str) -> Str? {
  var is_escaped = false
  for i, byte in text.bytes {
    if byte == '"' and not is_escaped { return text[i + 1..] }
    is_escaped = byte == '\\' and not is_escaped
  }

  none
}
