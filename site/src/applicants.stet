// Reads a college's sheet of applicants, from a CSV file or from cells that were copied.
import csv
import text_search
import unicode
import ../../share/code_list { max_rows }
import ../../share/code_text
import ../../share/details { CandidateNumber }
import ../../share/marks { Mark }
import ./cut_off { Refusal }

pub data Applicants { headings: List<Text>, rows: List<Applicant> }

pub data Applicant {
  line: Int,
  cells: List<Text>,  // one for each heading
  code: Text,         // normalized
  number: CandidateNumber?,
  reading: Reading,
  to_mend: Text?,  // all of the row as it was given, if it has the wrong count of cells
}

pub type Reading = readable(bonus: Mark) | unreadable(reason: Text)

pub type Column = code | number | bonus

// Any other column is the college's own.
pub fn column_for(heading: Str) -> Column? {
  match text_search.fold(unicode.trim(heading)) {
    "code" | "ma" => :code
    "number" | "sbd" => :number
    "bonus" | "diem uu tien" => :bonus
    else => none
  }
}

pub fn read(text: Str) -> Applicants {
  lines = split(text, separator_of(text), max_rows + 2)
  headings = if lines.is_empty() { List<Text>() } else { copy lines[0].cells }
  columns = find_columns(headings)
  if lines.size - 1 > max_rows {
    fail Refusal { message: "Check up to {max_rows.with_commas()} rows at a time." }
  }

  Applicants { headings, rows: lines[1..].map(line => read_row(line, headings.size, columns)) }
}

data Line { number: Int, cells: List<Text> }

// Gives up to `most` lines that aren't blank. A college's own cell may well have a quotation mark.
fn split(text: Str, separator: csv.Separator, most: Int) -> List<Line> {
  repaired = csv.repair(text, separator, csv.Leniency { quotes: :allow_stray })
  var reader = csv.reader(repaired, separator), lines = List<Line>()
  while lines.size < most {
    has_row = reader.next() catch problem {
      fail Refusal {
        message: "Line {problem.line} can't be split into cells. Check its quotation marks.",
      }
    }

    if not has_row { break }
    if reader.row.all(cell => unicode.trim(cell).is_empty()) { continue }
    lines.push(Line { number: reader.line, cells: reader.row })
  }

  lines
}

// Rows with the wrong count of cells can mislead the guess, so the headings have the last word.
fn separator_of(text: Str) -> csv.Separator {
  guess = csv.guess_separator(text)
  for separator in [guess, '\t', ';', ','] {
    top = split(text, separator, 1) catch _ { continue }
    if top.any(line => line.cells.any(heading => column_for(heading) == :code)) { return separator }
  }

  guess
}

fn find_columns(headings: [Text]) -> Map<Column, Int> {
  var columns = Map<Column, Int>()
  for at, heading in headings {
    column = column_for(heading) else continue
    if columns.get(column) is some(earlier) {
      fail Refusal { message: "“{heading}” repeats the column “{headings[earlier]}”." }
    }

    columns[column] = at
  }

  if not columns.has(:code) {
    fail Refusal { message: "The headings have to include Code (or Mã)." }
  }

  columns
}

fn read_row(line: Line, width: Size, columns: Map<Column, Int>) -> Applicant {
  cells = List.filled_by(width, at => Text(line.cells.get(at) else ""))
  (typed_number, typed_bonus) = (cell(cells, columns, :number), cell(cells, columns, :bonus))
  number = CandidateNumber.of(if typed_number.size == 7 { "0{typed_number}" } else { typed_number })
  bonus: Mark? = if typed_bonus.is_empty() { 0 } else { marks.read_mark(typed_bonus) }
  reading: Reading = if line.cells.size != width {
    :unreadable("This has {line.cells.size.with_noun("cell", "cells")}, and should have {width}.")
  } else if bonus is none {
    :unreadable("A bonus is from 0 to 10, with at most two decimals.")
  } else if number is none and not typed_number.is_empty() {
    :unreadable("A Number has 8 digits, or 7 if it has lost its leading zero.")
  } else {
    :readable(bonus else never)
  }

  code = code_text.normalize(cell(cells, columns, :code))
  to_mend = if line.cells.size != width { some(line.cells.join(" | ")) } else { none }
  Applicant { line: line.number, cells, code, number, reading, to_mend }
}

// A column that's left out is like one that's blank.
fn cell(cells: [Text], columns: Map<Column, Int>, column: Column) -> Text {
  at = columns.get(column) else return ""
  unicode.trim(cells[at])
}
