// The office's calendar.
import time

// Vietnam keeps UTC+7 all year.
pub fn today(now: Moment) -> time.Date { time.date(now + 7h) }

// As in "2027-03-01 16:00:05, Vietnam time", wherever the reader is. Keep the comma: a
// download's rows are known by it, in site/src/result_columns.stet.
pub fn in_words(now: Moment) -> Text {
  time.TimeOfDay { hour, minute, second, .. } = time.time_of_day(now + 7h)
  "{today(now)} {hour.zero_pad(2)}:{minute.zero_pad(2)}:{second.zero_pad(2)}, Vietnam time"
}

expect time.parse("2027-03-01T17:30:05.900Z").map(in_words) == "2027-03-02 00:30:05, Vietnam time"
