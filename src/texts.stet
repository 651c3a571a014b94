// Text that callers send to several routes.

// A remark or a reason, in the caller's own words.
pub type Note = Text where it.char_count() <= 1000

// The name of a kiosk, a terminal or a part. It has one spelling, so "k-1" can't become a second
// "K-1".
pub type Code = Text
  where 1 <= it.size <= 40 and it.bytes.all(byte => byte is 'A'..='Z' | '0'..='9' | '-'),
    "must be 1 to 40 capital letters, digits or hyphens"
