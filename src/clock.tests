test "the range runs from a Monday in the year 1 to the end of 9999" {
  expect "{Time { minute: 0 }}" == "0001-01-01 00:00"
  expect time.Date.of(1, 1, 1)?.weekday() == 1
  expect "{Time { minute: last_minute }}" == "9999-12-31 23:59"
}

test "a time reads back from its text" (original: Time) {
  expect Time.read("{original}") == original
}

test "other ways to write a time" {
  expect Time.read("2027-03-01T08:30")?.text() == "2027-03-01 08:30"
  expect Time.read("2028-02-28 24:00")?.text() == "2028-02-29 00:00"
}

test "anything but one minute on the site's clock is refused" {
  text = each(
    "",
    "2027-03-01",
    "2027-02-29 08:00",
    "2027-03-01 24:01",
    "2027-03-01 08:00:30",
    "2027-03-01T08:00Z",
    "0000-12-31 08:00",
    "9999-12-31 24:00",
  )

  expect Time.read(text) is none
}
