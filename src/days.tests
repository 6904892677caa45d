import tzdata

fn day(text: Str, name: Str) -> Text {
  moment = time.parse(text) else panic("a time")
  clocks = tzdata.load(name) else panic("a zone")
  if has_date(moment, clocks) { "{date_of(moment, clocks)}" } else { "none" }
}

test "a day begins at the zone's midnight, to the microsecond" {
  (name, before, at, days) = each(
    ("UTC", "1969-12-31T23:59", "1970-01-01T00:00", "1969-12-31 1970-01-01"),
    ("Europe/Berlin", "2027-01-04T22:59", "2027-01-04T23:00", "2027-01-04 2027-01-05"),
    ("Europe/Berlin", "2027-07-04T21:59", "2027-07-04T22:00", "2027-07-04 2027-07-05"),
    ("Europe/Berlin", "9000-07-04T21:59", "9000-07-04T22:00", "9000-07-04 9000-07-05"),
    ("Asia/Kathmandu", "2027-01-04T18:14", "2027-01-04T18:15", "2027-01-04 2027-01-05"),
    ("Pacific/Apia", "2011-12-30T09:59", "2011-12-30T10:00", "2011-12-29 2011-12-31"),
    ("Asia/Tokyo", "9999-12-31T14:59", "9999-12-31T15:00", "9999-12-31 none"),
    ("Etc/GMT+5", "0000-01-01T04:59", "0000-01-01T05:00", "none 0000-01-01"),
  )
  expect "{day("{before}:59.999999Z", name)} {day("{at}:00Z", name)}" == days
}

expect day("0000-01-01T00:00:00Z", "UTC") == "0000-01-01"
expect day("9999-12-31T23:59:59.999999Z", "UTC") == "9999-12-31"
