// What the service knows about one machine.

const name_bytes = ascii_set_where(c => c is 'a'..='z' | 'A'..='Z' | '0'..='9' | '.' | '-' | '_')

// A name goes in a URL's path as it is, so it can't be "." or "..".
pub type Name = Text
  where 1 <= it.size <= 253 and it.bytes.all(c => name_bytes.has(c)) and not it.starts_with("."),
    "must be 1 to 253 letters, digits, dots, dashes or underscores, and not start with a dot"

pub data Machine {
  key_hash: Text,  // of the key that its agent signs in with
}
