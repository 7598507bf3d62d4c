// The name of a team, a package or a release. Names are compared exactly, so they're kept to
// characters that can't be mistaken for each other or hide at the end.
pub type Name = Text
  where 1 <= it.size <= 200 and it.bytes.all(byte => byte is '!'..='~'),
    "must be 1 to 200 printable ASCII characters, with no spaces"
