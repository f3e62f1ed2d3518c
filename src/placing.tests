import ./samples { at, every_minute, painters, shift, span }

// 2027-03-05 is a Friday.
test "work skips the weekend, and doesn't start or finish in it" {
  saturday = at("2027-03-06 10:00")
  expect first_span(painters(), 120, :start, at("2027-03-05 16:00"))
    == span("2027-03-05 16:00", "2027-03-08 09:00")
  expect first_span(painters(), 60, :start, saturday)
    == span("2027-03-08 08:00", "2027-03-08 09:00")
  expect first_span(painters(), 60, :finish, saturday)
    == span("2027-03-05 16:01", "2027-03-08 08:01")
  expect last_span(painters(), 60, :finish, saturday)
    == span("2027-03-05 16:00", "2027-03-05 17:00")
  expect last_span(painters(), 60, :start, saturday) == span("2027-03-05 16:59", "2027-03-08 08:59")
}

test "work may finish as the day ends, and start as it begins" {
  friday = span("2027-03-05 08:00", "2027-03-05 17:00")
  expect first_span(painters(), 480, :finish, friday.finish) == friday
  expect last_span(painters(), 480, :start, friday.start) == friday
}

test "a milestone needs no working time" {
  saturday = span("2027-03-06 10:00", "2027-03-06 10:00")
  expect first_span(painters(), 0, each(End.all), saturday.start) == saturday
  expect last_span(painters(), 0, each(End.all), saturday.start) == saturday
}

test "a wait ends as soon as it can, and begins as late as it can" {
  expect first_after(painters(), at("2027-03-05 16:00"), 60) == at("2027-03-05 17:00")
  expect last_before(painters(), at("2027-03-08 09:00"), 60) == at("2027-03-08 08:00")
  expect first_after(painters(), at("2027-03-08 09:00"), -120) == at("2027-03-05 16:00")
  expect last_before(painters(), at("2027-03-05 16:00"), -60) == at("2027-03-08 08:00")
  expect first_after(painters(), at("2027-03-07 10:00"), 0) == at("2027-03-07 10:00")
  expect not has_waited(painters(), at("2027-03-07 10:00"), 0, at("2027-03-06 10:00"))
}

test "work that stops at midnight stops on the date that it ends" {
  evenings = Calendar.new([shift([:fri], "20:00-24:00")])
  when = at(each("2027-03-06 00:00", "2027-03-06 00:01", "2027-03-06 24:00"))
  expect last_stop(evenings, when) == when

  nights = Calendar.new([shift([:sat], "00:00-00:01")])
  expect last_stop(nights, at("2027-03-06 24:00")) == at("2027-03-06 00:01")
}

test "at the ends of time" {
  always = Calendar.new([every_minute()])
  (first, last) = (Time { minute: 0 }, Time { minute: last_minute })
  expect first_span(always, 5, :finish, first) == span("0001-01-01 00:00", "0001-01-01 00:05")
  expect last_span(always, 5, :start, last) == span("9999-12-31 23:54", "9999-12-31 23:59")
  expect first_span(always, 5, :start, last) is none
  expect last_span(always, 5, :finish, first) is none
  expect first_after(always, first, -5) == first and first_after(always, last, 5) is none
  expect last_before(always, last, -5) == last and last_before(always, first, 5) is none
  expect last_stop(always, first) == first and last_stop(always, last) == last
}
