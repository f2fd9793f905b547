test "a time reads back as it was written" (stamp: Stamp) { expect Stamp.read("{stamp}") == stamp }

test "a time with an offset is converted to UTC" {
  expect Stamp.read("1970-01-01T03:00:00+01:00") == Stamp { minute: 120 }
  expect "{Stamp { minute: -1 }}" == "1969-12-31T23:59:00Z"
}

test "a time needs an offset, a whole minute and a year that can be printed" {
  text = each(
    "2027-03-01T08:00:00",
    "2027-03-01T08:00:30Z",
    "2027-03-01T08:00:00.000000001Z",
    "9999-12-31T23:59:00-01:00",
    "tomorrow",
  )
  expect Stamp.read(text) is none
}

test "a leap second, or a fraction under a nanosecond, counts as a whole minute" {
  text = each("1972-06-30T23:59:60Z", "1972-07-01T00:00:00.0000000001Z")
  expect Stamp.read(text) == Stamp { minute: 912 * 1440 }
}
