// The office's calendar.
import time

// Vietnam keeps UTC+7 all year.
pub fn today(now: Moment) -> time.Date { time.date(now + 7h) }
