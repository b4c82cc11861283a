// What engineers register, as plain values that know nothing of HTTP or the store.

// The name of a region or a server. It appears in paths, and has only one spelling.
pub type Name = Text
  where is_name(it),
    "must be 1 to 253 of a-z, 0-9, '.', '_' and '-', and begin with a letter or a digit"

fn is_name(text: Str) -> Bool {
  1 <= text.size <= 253
    and text[0] is 'a'..='z' | '0'..='9'
    and text.bytes.all(byte => byte is 'a'..='z' | '0'..='9' | '.' | '_' | '-')
}

// Capacity is in whatever unit a region's servers share, such as streams or Gbit/s.
pub type RequiredCapacity = Int where 0 <= it <= 10_000_000_000_000

pub data Region { required_capacity: RequiredCapacity }
