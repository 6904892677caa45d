test "a path ends at the first ? or #, and keeps its spelling" {
  (page, path) = each(
    ("", ""),
    ("?ad=1", ""),
    ("#top", ""),
    ("/Sale/WinterBoots/", "/Sale/WinterBoots/"),
    ("/A/#top?x", "/A/"),
    ("/É//?next=/a?b#c", "/É//"),
    ("/a%3Fb;c&d", "/a%3Fb;c&d"),
  )
  expect path_of(page) == path
}

test "the case of A to Z and slashes at the end make no difference" {
  (a, b) = each(("/", ""), ("///", "/"), ("/AZ", "/az"), ("/Éa//", "/ÉA"))
  expect key_of(a) == key_of(b)
}

test "nothing else is merged or decoded" {
  (a, b) = each(
    ("/é", "/É"),
    ("/k", "/\u{212a}"),  // The Kelvin sign, whose lower case is k.
    ("/@", "/`"),
    ("/[", "/\{"),
    ("/a", "/%61"),
    ("/a", "/a%2F"),
    ("/a", "/a "),
    ("/a", "/a\\"),
    ("/a", "/a/."),
    ("/a", "a"),
    ("/a", "//a"),
    ("/a/b", "/a//b"),
  )
  expect key_of(a) != key_of(b)
}
