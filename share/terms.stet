// All that a candidate chooses for a code, and all that its recipient is then told.
import text_search
import time
import unicode
import ./question { Answer, Question }

pub type Recipient = Text
  where not it.is_blank() and it.char_count() <= 120, "Say who it's for, in up to 120 characters."

// Names that differ only in case, accents, spaces or punctuation are the same recipient.
pub fn recipient_key(name: Str) -> Text {
  var key = ""
  for char in text_search.fold(name).chars {
    if unicode.is_letter(char) or unicode.is_digit(char) { key.push_char(char) }
  }

  key
}

expect recipient_key("Đại học Kinh tế – Cơ sở 2") == "daihockinhtecoso2"

// Some keyboards type each accent as a character of its own.
expect recipient_key("Hue\u{302}\u{301}") == recipient_key("Huế")
expect recipient_key("東京大学") != recipient_key("京都大学")

pub type Detail = name | born | number

pub data Terms {
  recipient: Recipient,
  question: Question,
  details: Set<Detail>,
  last_day: time.Date?,  // by the office's calendar
}

pub fn Terms.has_expired(self, today: time.Date) -> Bool {
  @last_day is some(last) and last < today
}

// A detail is none if the candidate didn't choose it. Nothing here says when or how often marks
// were regraded or details corrected, or what they were before.
pub data Statement {
  recipient: Text,
  name: Text?,
  born: time.Date?,
  number: Text?,
  question: Question,
  answer: Answer,
  is_changed: Bool,
  corrected: List<Detail>,  // those that it shows, and that have been corrected since it was made
  made_on: time.Date,
  last_day: time.Date?,
}
