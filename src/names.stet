// The name of a team, a package or a release. Names are compared exactly, so they have no spaces or
// other characters that can't be seen.
pub type Name = Text
  where is_name(it), "must be 1 to 200 printable ASCII characters, with no spaces"

pub fn is_name(text: Str) -> Bool {
  1 <= text.size <= 200 and text.bytes.all(byte => byte is '!'..='~')
}
