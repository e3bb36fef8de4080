// Reads candidates from a CSV file, or from cells that were copied out of a spreadsheet.
import csv
import email { Email }
import text_search
import time
import ../share/details { CandidateNumber, Details, FullName }
import ../share/marks { Marks, Subject }
import ../share/sheet_text

const max_rows = 2_000

pub data Row { line: Int, details: Details, marks: Marks }
pub data Problem { line: Int, message: Text }
pub data Reading { rows: List<Row> = [], problems: List<Problem> = [] }

type Column = name | number | born | email | mark(Subject)

pub fn read(text: Str) -> Reading {
  read_rows(text) catch failure {
    problem = match failure {
      Problem(found) => found
      csv.ParseError(found) => unclear_quotes(found.line)
    }

    Reading { problems: [problem] }
  }
}

fn unclear_quotes(line: Int) -> Problem {
  Problem { line, message: "This line can't be split into cells. Check its quotation marks." }
}

fn read_rows(text: Str) -> Reading {
  separator = csv.guess_separator(text)
  var reader = csv.reader(text, separator), reading = Reading {}
  if not reader.next() { return reading }
  columns = read_header(reader.line, reader.row)
  while reader.next() {
    if sheet_text.joins_rows(reader.row, separator, columns.size) {
      fail unclear_quotes(reader.line)
    }

    if reader.row.all(cell => cell.is_blank()) { continue }
    if reading.rows.size + reading.problems.size == max_rows {
      fail Problem {
        line: reader.line,
        message: "Import up to {max_rows.with_commas()} candidates at a time.",
      }
    }

    row = read_row(reader.line, columns, reader.row) catch problem {
      reading.problems.push(problem)
      continue
    }

    reading.rows.push(row)
  }

  reading
}

// An unknown heading is refused, since skipping it could drop a whole subject unnoticed.
fn read_header(line: Int, headings: [Text]) -> List<Column> {
  var columns = List<Column>()
  for heading in headings {
    column = column_for(heading)
      else fail Problem { line, message: "“{heading}” isn't a known heading." }
    if columns.has(column) {
      fail Problem { line, message: "“{heading}” repeats another column." }
    }

    columns.push(column)
  }

  if not [Column.name, :number, :born, :email].all(needed => columns.has(needed)) {
    fail Problem { line, message: "The headings have to include Name, Number, Born and Email." }
  }

  columns
}

fn column_for(heading: Str) -> Column? {
  plain = sheet_text.plain_heading(heading)
  if sheet_text.is_number_heading(plain) { return :number }
  match plain {
    "name" | "ho va ten" | "ho ten" => :name
    "born" | "ngay sinh" => :born
    "email" => :email
    "vat ly" => :mark(:physics)
    "dia ly" => :mark(:geography)
    else => :mark(try Subject.all.first_where(subject => {
      [subject.title, subject.short_title, subject.vietnamese].any(
        it => text_search.fold(it) == plain
      )
    }))
  }
}

fn read_row(line: Int, columns: [Column], row: [Text]) -> Row {
  if row.size != columns.size {
    fail Problem {
      line,
      message: "This has {row.size} cells, but there are {columns.size} headings.",
    }
  }

  var cells = Map<Column, Text>()
  for i, column in columns { cells[column] = row[i].trim() }
  Row { line, details: read_details(line, cells), marks: read_marks(line, cells) }
}

fn read_details(line: Int, cells: Map<Column, Text>) -> Details {
  name = FullName.of(cells[:name])
    else fail Problem { line, message: "Enter a name of up to 100 characters." }
  number = CandidateNumber.of(cells[:number])
    else fail Problem { line, message: "A candidate number has 8 digits." }
  born = read_date(cells[:born])
    else fail Problem { line, message: "Write the date of birth as 31/05/2008 or 2008-05-31." }
  email = Email.read(cells[:email])
    else fail Problem { line, message: "That isn't an email address." }
  Details { name, number, born, email }
}

// Vietnam puts the day first.
fn read_date(cell: Str) -> time.Date? {
  [day, month, year] = cell.split('/').list() else return time.Date.parse(cell)
  time.Date.parse("{year}-{month.pad_start(2, '0')}-{day.pad_start(2, '0')}")
}

fn read_marks(line: Int, cells: Map<Column, Text>) -> Marks {
  var found: Marks = Map()
  for column, cell in cells {
    if column is :mark(subject) and not cell.is_empty() {
      found[subject] = marks.read_mark(cell) else fail Problem {
        line,
        message: "{subject.title} has to be 0 to 10, with at most two decimals.",
      }
    }
  }

  if found.size == 0 {
    fail Problem { line, message: "Enter a mark for at least one subject." }
  }

  found
}
