// Reads a college's sheet of applicants, from a CSV file or from cells that were copied.
import csv
import unicode
import ../../share/code_list { max_rows }
import ../../share/code_text
import ../../share/details { CandidateNumber }
import ../../share/marks { Mark }
import ../../share/sheet_text
import ./cut_off { Refusal }
import ./result_columns { ResultColumn }
import ./sheet_lines { Line, Sheet }
import ./verdicts { Verdict }

// If the sheet is an earlier download, these leave out the columns that it added.
pub data Applicants { headings: List<Text>, rows: List<Applicant> }

pub data Applicant {
  line: Int,
  cells: List<Text>,  // one for each heading
  code: Text,         // normalized
  number: CandidateNumber?,
  reading: Reading,
  to_mend: Text?,     // all of the row as it was given, if it has the wrong count of cells
  earlier: Verdict?,  // in that download
}

pub type Reading = readable(bonus: Mark) | unreadable(reason: Text)

pub type Column = code | number | bonus

// Any other column is the college's own.
pub fn column_for(heading: Str) -> Column? {
  plain = sheet_text.plain_heading(heading)
  if sheet_text.is_number_heading(plain) { return :number }
  match plain {
    "code" | "ma" => :code
    "bonus" | "diem uu tien" => :bonus
    else => none
  }
}

pub fn read(text: Str) -> Applicants {
  sheet = sheet_lines.split(text, separator_of(text), max_rows + 1)
  headings = sheet.cells(sheet.headings)
  layout = Layout {
    width: headings.size,
    columns: find_columns(headings),
    added: sheet.download?.added else Map(),
  }

  if sheet.rows.size > max_rows {
    fail Refusal { message: "Check up to {max_rows.with_commas()} rows at a time." }
  }

  Applicants {
    headings: layout.own_cells(headings),
    rows: sheet.rows.map(line => read_row(sheet, line, layout)),
  }
}

// Rows with the wrong count of cells can mislead the guess, so the headings have the last word.
fn separator_of(text: Str) -> csv.Separator {
  guess = csv.guess_separator(text)
  for separator in [guess, '\t', ';', ','] {
    top = sheet_lines.split(text, separator, 0) catch _ { continue }
    if top.headings.unescaped.any(it => column_for(it) == :code) { return separator }
  }

  guess
}

fn find_columns(headings: [Text]) -> Map<Column, Int> {
  var columns = Map<Column, Int>()
  for at, heading in headings {
    column = column_for(heading) else continue
    if columns.get(column) is some(earlier) {
      fail Refusal { message: "“{heading}” repeats the column “{headings[earlier]}”." }
    }

    columns[column] = at
  }

  if not columns.has(:code) {
    fail Refusal { message: "The headings have to include Code (or Mã)." }
  }

  columns
}

// Where a sheet's columns are. `added` has those that an earlier download added.
data Layout { width: Size, columns: Map<Column, Int>, added: Map<Int, ResultColumn> }

// A row that stops short is filled out with blanks.
fn Layout.own_cells(self, row: [Text]) -> List<Text> {
  var cells = List<Text>()
  for at in 0..@width {
    if not @added.has(at) { cells.push(row.get(at) else "") }
  }

  cells
}

// A column that's left out is like one that's blank.
fn Layout.cell(self, row: [Text], column: Column) -> Text {
  at = @columns.get(column) else return ""
  unicode.trim(row.get(at) else "")
}

fn Layout.old_result(self, row: [Text], wanted: ResultColumn) -> Text? {
  for at, column in @added {
    if column == wanted and row.get(at) is some(cell) and not cell.is_blank() { return cell }
  }

  none
}

// A row whose cells aren't in their places. `whole` is all of it, as it was first given.
data Misfit { whole: Text, reason: Text }

fn Layout.misfit(self, row: [Text], written: [Text]) -> Misfit? {
  if row.size != @width {
    return Misfit {
      whole: written.join(" | "),
      reason: "This has {row.size.with_noun("cell", "cells")}, and should have {@width}.",
    }
  }

  // A download squares a row up, which doesn't put its cells in the right places.
  Misfit {
    whole: try @old_result(row, :to_mend),
    reason: "This had the wrong count of cells. Mend it, and clear “{ResultColumn.to_mend.heading}”.",
  }
}

fn read_row(sheet: Sheet, line: Line, layout: Layout) -> Applicant {
  row = sheet.cells(line)
  misfit = layout.misfit(row, line.written)
  (typed_number, typed_bonus) = (layout.cell(row, :number), layout.cell(row, :bonus))
  number = CandidateNumber.of(if typed_number.size == 7 { "0{typed_number}" } else { typed_number })
  bonus: Mark? = if typed_bonus.is_empty() { 0 } else { marks.read_mark(typed_bonus) }

  reading: Reading = if misfit is some(found) {
    :unreadable(found.reason)
  } else if bonus is none {
    :unreadable("A bonus is from 0 to 10, with at most two decimals.")
  } else if number is none and not typed_number.is_empty() {
    :unreadable("A Number has 8 digits, or 7 if it has lost its leading zero.")
  } else {
    :readable(bonus else never)
  }

  Applicant {
    line: line.number,
    cells: layout.own_cells(row),
    code: code_text.normalize(layout.cell(row, :code)),
    number,
    reading,
    to_mend: misfit?.whole,
    earlier: if layout.old_result(row, :verdict) is some(cell) { Verdict.read(cell) } else { none },
  }
}
