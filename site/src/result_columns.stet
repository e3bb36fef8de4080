// The columns that a download adds after the sheet's own. "Check:" keeps them apart from a
// college's own Name or Score, and from the Number that it gave.
import csv
import ../../share/office_time
import ../../share/sheet_text
import ./sheet_lines { Line }
import ./verdicts { Verdict }

pub table ResultColumn | heading: Str {
  verdict              | "Verdict"
  was                  | "Check: was"
  score                | "Check: score"
  reason               | "Check: reason"
  confirmation         | "Check: confirmation"
  repeated             | "Check: repeated"
  name                 | "Check: name"
  born                 | "Check: date of birth"
  number               | "Check: candidate number"
  corrected            | "Check: corrected details"
  answer               | "Check: answer"
  regrade              | "Check: regrade"
  made_on              | "Check: code made on"
  last_day             | "Check: code's last day"
  recipient            | "Check: who it's for (the candidate's own words)"
  line                 | "Check: line"
  criteria             | "Check: against"
  moment               | "Check: as of"
  to_mend              | "Check: row to mend"
}

// ## Checking a download again

// What a sheet has of an earlier download, which the college may have edited or cut down.
pub data Download {
  added: Map<Int, ResultColumn>,   // by position
  unedited_headings: List<Text>?,  // all of the sheet's, if they and the separator are as we wrote
}

// It's none if the sheet has none of our columns. A college may have a Verdict of its own, so one
// only counts if our columns follow it, or it has nothing but our verdicts.
pub fn Download.find(headings: [Text], rows: [Line], separator: csv.Separator) -> Download? {
  var added = Map<Int, ResultColumn>(), verdicts_at = List<Int>()
  for at, heading in headings {
    unwrapped = sheet_text.unwrapped(heading)
    column = ResultColumn.all.first_where(it => it.heading == unwrapped) else continue
    if column is :verdict { verdicts_at.push(at) } else { added[at] = column }
  }

  ours = verdicts_at.last_where(at => added.has(at + 1))
    else verdicts_at.last_where(at => has_only_verdicts(rows, at))
  if ours is some(at) { added[at] = :verdict }
  if added.size == 0 { return none }

  last_headings = headings[max(0, headings.size - ResultColumn.all.size)..]
  is_unedited = separator == ',' and last_headings == all_headings()
  Download { added, unedited_headings: if is_unedited { headings } else { none } }
}

pub fn all_headings() -> List<Text> { ResultColumn.all.map(column => Text(column.heading)) }

fn has_only_verdicts(rows: [Line], at: Int) -> Bool {
  rows.all(row => if row.written.get(at) is some(cell) {
    cell.is_blank() or Verdict.read(cell) is not none
  } else {
    true
  })
}

// Whether a row, which may be the headings, has the shape that a download gives it. Its line breaks
// are then its cells' own.
pub fn Download.could_have_written(self, row: [Text]) -> Bool {
  headings = @unedited_headings else return false
  if row.size != headings.size { return false }
  first_added = row.size - ResultColumn.all.size
  row == headings or could_be_moment(row[first_added + Int(ResultColumn.moment)])
}

// `office_time.in_words` puts a comma in each row's moment. That cell therefore has quotation marks
// of its own, which a ditto mark can't run past.
fn could_be_moment(cell: Str) -> Bool {
  cell.has(',') and not cell.has('\n') and not cell.has('\r')
}

test "a download's moment has the comma that its rows are known by" (at: Moment) {
  expect could_be_moment(office_time.in_words(at))
}
