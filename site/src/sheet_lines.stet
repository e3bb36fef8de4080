// Splits a college's sheet into lines of cells, and tells whether it's an earlier download.
import csv
import unicode
import ../../share/sheet_text
import ./cut_off { Refusal }
import ./result_columns { Download }

// A download puts an apostrophe before what could run as a formula, even before a heading that
// begins with a line break. `unescaped` has the cells without those, in case the sheet is one.
pub data Line { number: Int, written: List<Text>, unescaped: List<Text> }

fn Line.new(number: Int, written: [Text]) -> Line {
  Line { number, written, unescaped: written.map(cell => csv.unescape_formula(cell)) }
}

pub data Sheet { headings: Line, rows: List<Line>, download: Download? }

// A line's cells as the college first gave them.
pub fn Sheet.cells(self, line: Line) -> [Text] {
  from line

  if @download is none { line.written } else { line.unescaped }
}

// Reads the headings and up to `most` rows, leaving out blank lines. A college's own cell may well
// have a stray quotation mark, so this only refuses those that leave it unclear where a row ends.
pub fn split(text: Str, separator: csv.Separator, most: Int) -> Sheet {
  repaired = csv.repair(text, separator, csv.Leniency { quotes: :allow_stray })
  var reader = csv.reader(repaired, separator), lines = List<Line>(), joined = List<Line>()
  var left_open: Int? = none
  while lines.size <= most {
    has_row = reader.next() catch problem {
      left_open = problem.line
      false
    }

    if not has_row { break }
    line = Line(reader.line, reader.row)
    width = (lines.first() else line).written.size
    if sheet_text.joins_rows(line.written, separator, width) { joined.push(line) }
    if not line.written.all(cell => unicode.trim(cell).is_empty()) { lines.push(line) }
  }

  headings = if lines.is_empty() { Line(1, []) } else { lines.remove(0) }
  download = Download.find(headings.written, lines, separator)
  unclear = joined.first_where(line => download?.could_have_written(line.written) != true)?.number
  if (unclear else left_open) is some(number) {
    fail Refusal { message: "Line {number} can't be split into cells. Check its quotation marks." }
  }

  Sheet { headings, rows: lines, download }
}
