// The columns that a download adds after the sheet's own. "Check:" keeps them apart from a college's
// own Name or Score, and from the Number that it gave.

pub table ResultColumn | heading: Str {
  verdict      | "Verdict"
  score        | "Check: score"
  reason       | "Check: reason"
  confirmation | "Check: confirmation"
  repeated     | "Check: repeated"
  name         | "Check: name"
  born         | "Check: date of birth"
  number       | "Check: candidate number"
  corrected    | "Check: corrected details"
  answer       | "Check: answer"
  regrade      | "Check: regrade"
  made_on      | "Check: code made on"
  last_day     | "Check: code's last day"
  recipient    | "Check: who it's for (the candidate's own words)"
  line         | "Check: line"
  criteria     | "Check: against"
  moment       | "Check: as of"
  to_mend      | "Check: row to mend"
}
