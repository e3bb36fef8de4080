// Who a candidate is. A form shows the message that follows each `where`.
import email { Email }
import time

pub type FullName = Text
  where not it.is_blank() and it.char_count() <= 100, "Enter a name of up to 100 characters."

// The số báo danh. It's text, since it may begin with a zero.
pub type CandidateNumber = Text
  where it.size == 8 and it.bytes.all(byte => byte.is_digit()), "A candidate number has 8 digits."

// Whoever has confirmed `email` as their account's address holds the record.
pub data Details { name: FullName, number: CandidateNumber, born: time.Date, email: Email }
