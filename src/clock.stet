// Times on the site's clock, to the minute. There are no time zones: every day has 1,440 minutes.

import time

pub const minutes_per_day = 1440

// Minutes are numbered from the start of the year 1, which was a Monday, to the end of 9999.
pub const last_minute = 5_258_964_959
const first_day_number = -719_162

pub type Minute = Int where 0 <= it <= last_minute

// An amount of working time.
pub type Minutes = Int where 0 <= it <= last_minute

// The instant at which a minute begins, written as 2027-03-01 08:00.
pub data Time { minute: Minute }

pub Time is Ordered

// The date that a minute falls on, as a count of days since 1970.
pub spec fn day_number(minute: Int) -> Int { minute / minutes_per_day + first_day_number }

// Shifts find their weekday by counting days from the first, and that agrees with the real one.
pub proof fn weeks_begin_on_monday(minute: Minute, date: time.Date) {
  require time.epoch_day(date) == day_number(minute)
  claim time.weekday_of(date) == minute / minutes_per_day % 7 + 1
}

// Returns the time at which a date begins, or none for a date in the year 0.
pub fn Time.start_of(date: time.Date) -> Time? {
  Time { minute: try Minute.of((date.day_number() - first_day_number) * minutes_per_day) }
}

pub Time is Shown {
  fn text(self) -> Text {
    date = time.Date.from_day_number(@minute / minutes_per_day + first_day_number)
    "{date} {time_of_day_text(@minute % minutes_per_day)}"
  }
}

pub Time is FromText {
  misfit = "must be a date and a time, such as 2027-03-01 08:00"

  // A T may stand for the space, and 24:00 is the end of the day.
  fn read(text: Str) -> Time? {
    (date, time_of_day) = text.cut(if text.has('T') { 'T' } else { ' ' })
    midnight = try Time.start_of(try time.Date.parse(date))
    Time { minute: try Minute.of(midnight.minute + try read_time_of_day(try time_of_day)) }
  }
}

// Minutes after midnight, from 00:00 to 24:00.
pub type TimeOfDay = Int where 0 <= it <= minutes_per_day

pub fn read_time_of_day(text: Str) -> TimeOfDay? {
  if text == "24:00" { return minutes_per_day }
  if text.size != "00:00".size { return none }
  parsed = try time.TimeOfDay.parse(text)
  parsed.hour * 60 + parsed.minute
}

pub fn time_of_day_text(minute: TimeOfDay) -> Text {
  "{(minute / 60).zero_pad(2)}:{(minute % 60).zero_pad(2)}"
}
