// Which addresses are the same page, for --merge-pages.

const path_ends = ascii_set("?#")

// All that comes before a page's first ? or #, just as it's written.
pub fn path_of(page: Str) -> Str {
  claim result.bytes
    == page.bytes[..page.bytes.find_where(byte => byte is '?' | '#') else page.size]

  page.cut_in(path_ends).0
}

// What a merged row is called if this page is its first. An empty path is the home page's.
pub fn name_of(page: Str) -> Str {
  claim result == if path_of(page) == "" { "/" } else { path_of(page) }
  claim key_of(result) == key_of(path_of(page))

  path = path_of(page)
  if path.is_empty() { "/" } else { path }
}

// What all the spellings of a path have in common. It's only compared, and never shown.
pub fn key_of(path: Str) -> Text { path.trim_end_chars("/").lower_ascii() }

// A path's byte, as if it had no capitals from A to Z, and its end were followed by slashes.
spec fn plain_byte(path: Str, at: Int) -> Int {
  byte = path.get(at) else '/'
  if byte is 'A'..='Z' { Int(byte) + 32 } else { Int(byte) }
}

// Two paths have one key exactly when they differ only in the case of A to Z, or in final slashes.
pub proof fn only_spelling_is_ignored(a: Str, b: Str) {
  claim (key_of(a) == key_of(b))
    == every at in 0..max(a.size, b.size) { plain_byte(a, at) == plain_byte(b, at) }
}
