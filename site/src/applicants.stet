// Reads a college's sheet of applicants, from a CSV file or from cells that were copied.
import csv
import text_search
import unicode
import ../../share/code_list { max_rows }
import ../../share/code_text
import ../../share/details { CandidateNumber }
import ../../share/marks { Mark }
import ../../share/sheet_text
import ./cut_off { Refusal }
import ./result_columns { ResultColumn }
import ./verdicts { Verdict }

// If the sheet is an earlier download, these leave out the columns that it added.
pub data Applicants { headings: List<Text>, rows: List<Applicant> }

pub data Applicant {
  line: Int,
  cells: List<Text>,  // one for each heading
  code: Text,         // normalized
  number: CandidateNumber?,
  reading: Reading,
  to_mend: Text?,     // all of the row as it was given, if it has the wrong count of cells
  earlier: Verdict?,  // in that download
}

pub type Reading = readable(bonus: Mark) | unreadable(reason: Text)

pub type Column = code | number | bonus

// Any other column is the college's own.
pub fn column_for(heading: Str) -> Column? {
  match text_search.fold(sheet_text.unwrapped(heading)) {
    "code" | "ma" => :code
    "number" | "so bao danh" | "sbd" => :number
    "bonus" | "diem uu tien" => :bonus
    else => none
  }
}

pub fn read(text: Str) -> Applicants {
  lines = split(text, separator_of(text), max_rows + 2)
  headings = if lines.is_empty() { List<Text>() } else { copy lines[0].cells }
  rows = lines[min(1, lines.size)..]
  old_results = result_columns.find(headings, rows.map(line => copy line.cells))
  columns = find_columns(headings.map(heading => as_given(heading, old_results)))
  if rows.size > max_rows {
    fail Refusal { message: "Check up to {max_rows.with_commas()} rows at a time." }
  }

  layout = Layout { width: headings.size, columns, old_results }
  Applicants {
    headings: layout.own_cells(headings),
    rows: rows.map(line => read_row(line, layout)),
  }
}

data Line { number: Int, cells: List<Text> }

// Gives up to `most` lines that aren't blank. A college's own cell may well have a quotation mark.
fn split(text: Str, separator: csv.Separator, most: Int) -> List<Line> {
  repaired = csv.repair(text, separator, csv.Leniency { quotes: :allow_stray })
  var reader = csv.reader(repaired, separator), lines = List<Line>()
  while lines.size < most {
    has_row = reader.next() catch problem { fail unclear_quotes(problem.line) }
    if not has_row { break }
    headings = lines.first()?.cells else reader.row
    if sheet_text.joins_rows(reader.row, separator, headings.size)
        and not result_columns.is_as_downloaded(reader.row, separator, headings) {
      fail unclear_quotes(reader.line)
    }

    if reader.row.all(cell => unicode.trim(cell).is_empty()) { continue }
    lines.push(Line { number: reader.line, cells: reader.row })
  }

  lines
}

fn unclear_quotes(line: Int) -> Refusal {
  Refusal { message: "Line {line} can't be split into cells. Check its quotation marks." }
}

// Rows with the wrong count of cells can mislead the guess, so the headings have the last word.
fn separator_of(text: Str) -> csv.Separator {
  guess = csv.guess_separator(text)
  for separator in [guess, '\t', ';', ','] {
    top = split(text, separator, 1) catch _ { continue }
    headings = top.first()?.cells else continue
    if headings.any(it => column_for(csv.unescape_formula(it)) == :code) { return separator }
  }

  guess
}

fn find_columns(headings: [Text]) -> Map<Column, Int> {
  var columns = Map<Column, Int>()
  for at, heading in headings {
    column = column_for(heading) else continue
    if columns.get(column) is some(earlier) {
      fail Refusal { message: "“{heading}” repeats the column “{headings[earlier]}”." }
    }

    columns[column] = at
  }

  if not columns.has(:code) {
    fail Refusal { message: "The headings have to include Code (or Mã)." }
  }

  columns
}

data Layout { width: Size, columns: Map<Column, Int>, old_results: Map<Int, ResultColumn> }

// A download marks what could run as a formula, even a heading that begins with a line break.
fn as_given(cell: Str, old_results: Map<Int, ResultColumn>) -> Text {
  if old_results.size > 0 { csv.unescape_formula(cell) } else { cell }
}

// It's blank if the row stops short.
fn Layout.cell_at(self, row: [Text], at: Int) -> Text {
  as_given(row.get(at) else "", @old_results)
}

fn Layout.own_cells(self, row: [Text]) -> List<Text> {
  var cells = List<Text>()
  for at in 0..@width {
    if not @old_results.has(at) { cells.push(@cell_at(row, at)) }
  }

  cells
}

// A column that's left out is like one that's blank.
fn Layout.cell(self, row: [Text], column: Column) -> Text {
  at = @columns.get(column) else return ""
  unicode.trim(@cell_at(row, at))
}

fn Layout.old_result(self, row: [Text], wanted: ResultColumn) -> Text? {
  for at, column in @old_results {
    cell = @cell_at(row, at)
    if column == wanted and not cell.is_blank() { return cell }
  }

  none
}

fn read_row(line: Line, layout: Layout) -> Applicant {
  row = line.cells
  (typed_number, typed_bonus) = (layout.cell(row, :number), layout.cell(row, :bonus))
  number = CandidateNumber.of(if typed_number.size == 7 { "0{typed_number}" } else { typed_number })
  bonus: Mark? = if typed_bonus.is_empty() { 0 } else { marks.read_mark(typed_bonus) }

  // A download squares a row up, which doesn't put its cells in the right places.
  to_mend = if row.size != layout.width {
    some(row.join(" | "))
  } else {
    layout.old_result(row, :to_mend)
  }

  reading: Reading = if row.size != layout.width {
    :unreadable("This has {row.size.with_noun("cell", "cells")}, and should have {layout.width}.")
  } else if to_mend is not none {
    :unreadable(
      "This had the wrong count of cells. Mend it, and clear “{ResultColumn.to_mend.heading}”."
    )
  } else if bonus is none {
    :unreadable("A bonus is from 0 to 10, with at most two decimals.")
  } else if number is none and not typed_number.is_empty() {
    :unreadable("A Number has 8 digits, or 7 if it has lost its leading zero.")
  } else {
    :readable(bonus else never)
  }

  Applicant {
    line: line.number,
    cells: layout.own_cells(row),
    code: code_text.normalize(layout.cell(row, :code)),
    number,
    reading,
    to_mend,
    earlier: if layout.old_result(row, :verdict) is some(cell) { Verdict.read(cell) } else { none },
  }
}
