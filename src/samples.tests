// Values that the tests of several modules use.
import time
import ./calendar { Calendar }
import ./clock { Time }
import ./week { Hours, Shift, Weekday }

pub fn at(text: Str) -> Time { Time.read(text) else panic("that's a time") }
pub fn date(text: Str) -> time.Date { time.Date.parse(text) else panic("that's a date") }

pub fn shift(days: [Weekday], hours: Str) -> Shift {
  Shift { days, hours: hours.words().map(word => Hours.read(word) else panic("those are hours")) }
}

pub fn five_days() -> Shift {
  shift([:mon, :tue, :wed, :thu, :fri], "08:00-12:00 13:00-17:00")
}

pub fn every_minute() -> Shift { shift(Weekday.all, "00:00-24:00") }
pub fn painters() -> Calendar { Calendar.new([five_days()]) }
