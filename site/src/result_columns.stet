// The columns that a download adds after the sheet's own. "Check:" keeps them apart from a
// college's own Name or Score, and from the Number that it gave.
import csv
import ../../share/sheet_text
import ./verdicts { Verdict }

pub table ResultColumn | heading: Str {
  verdict              | "Verdict"
  was                  | "Check: was"
  score                | "Check: score"
  reason               | "Check: reason"
  confirmation         | "Check: confirmation"
  repeated             | "Check: repeated"
  name                 | "Check: name"
  born                 | "Check: date of birth"
  number               | "Check: candidate number"
  corrected            | "Check: corrected details"
  answer               | "Check: answer"
  regrade              | "Check: regrade"
  made_on              | "Check: code made on"
  last_day             | "Check: code's last day"
  recipient            | "Check: who it's for (the candidate's own words)"
  line                 | "Check: line"
  criteria             | "Check: against"
  moment               | "Check: as of"
  to_mend              | "Check: row to mend"
}

// Finds the columns that an earlier download added, by their positions. A college may have a
// Verdict of its own, so one only counts if our columns follow it, or it has nothing but our
// verdicts.
pub fn find(headings: [Text], rows: [List<Text>]) -> Map<Int, ResultColumn> {
  var found = Map<Int, ResultColumn>(), verdicts_at = List<Int>()
  for at, heading in headings {
    column =
      ResultColumn.all.first_where(it => it.heading == sheet_text.unwrapped(heading)) else continue
    if column is :verdict { verdicts_at.push(at) } else { found[at] = column }
  }

  ours = verdicts_at.last_where(at => found.has(at + 1))
    else verdicts_at.last_where(at => has_only_verdicts(rows, at))
  if ours is some(at) { found[at] = :verdict }
  found
}

fn has_only_verdicts(rows: [List<Text>], at: Int) -> Bool {
  rows.all(row => if row.get(at) is some(cell) {
    cell.is_blank() or Verdict.read(cell) is not none
  } else {
    true
  })
}

// Whether a row, which may be the headings, has the shape that a download gives it. Its line breaks
// are then its cells' own. Each such row's moment has a comma, and so quotation marks of its own,
// which a ditto mark can't run past.
pub fn is_as_downloaded(row: [Text], separator: csv.Separator, headings: [Text]) -> Bool {
  ours = ResultColumn.all.map(column => Text(column.heading))
  first = headings.size - ours.size
  if separator != ',' or first < 0 or headings[first..] != ours { return false }
  if row.size != headings.size { return false }
  moment = row[first + Int(ResultColumn.moment)]
  row == headings or (moment.has(',') and not moment.has('\n') and not moment.has('\r'))
}
