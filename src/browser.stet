// What a browser sends for a path. The server doesn't decode it, so that's what a rule has to
// match.
part proofs/browser

pub spec fn is_escaped(byte: u8) -> Bool {
  byte >= 128 or byte is '"' | '<' | '>' | '{' | '}' | '`'
}

spec fn escape(byte: u8) -> [u8] {
  digits = "0123456789ABCDEF".bytes
  ['%', digits[byte / 16], digits[byte % 16]]
}

pub spec fn as_sent(path: [u8]) -> [u8] {
  // A browser that's redirected to the result asks for just that.
  claim every byte in result { not is_escaped(byte) }

  path.flat_map(byte => if is_escaped(byte) { escape(byte) } else { [byte] })
}

const sent_as_typed = ascii_set_where(_ => true).without("\"<>\{}`")

pub fn request_for(path: Str) -> Text {
  claim result.bytes == as_sent(path.bytes)

  proof encodes_as_sent(path.bytes)
  path.percent_encode(keep: sent_as_typed)
}
