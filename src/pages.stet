// Which addresses are the same page, for --merge-pages.

const path_ends = ascii_set("?#")

// All that comes before a page's first ? or #, just as it's written.
pub fn path_of(page: Str) -> Str { page.cut_in(path_ends).0 }

// What all the spellings of a path have in common. It's only compared, and never shown.
pub fn key_of(path: Str) -> Text { path.trim_end_chars("/").lower_ascii() }
