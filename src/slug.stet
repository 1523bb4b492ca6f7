// A name that becomes part of a table's file name. It has no capitals, since some disks would take
// two spellings for the same file, and it's short enough for any disk.
pub type Slug = Text where is_slug(it), "must be 1 to 100 of a-z, 0-9, - and _"

pub fn is_slug(text: Str) -> Bool {
  1 <= text.size <= 100 and text.bytes.all(byte => byte is 'a'..='z' | '0'..='9' | '-' | '_')
}

expect is_slug("us-house_12") and is_slug("a".repeat(100))
expect not is_slug(each("", "..", "a/b", "Mayor", "a b", "é"))
expect not is_slug("a".repeat(101))
