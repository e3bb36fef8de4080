// What a college's list and an officer's import have in common.
import csv
import unicode

// A spreadsheet wraps a long heading, so any run of spaces and line breaks counts as one space.
pub fn unwrapped(heading: Str) -> Text { unicode.words(heading).join(" ") }

// Whether two of the lines that these cells were read from each have enough separators for a row of
// `width` cells. Ditto marks do that, since the first opens a quoted cell and the next closes it.
pub fn joins_rows(cells: [Text], separator: csv.Separator, width: Int) -> Bool {
  lines = cells.join("{Char(separator)}").replace("\r", "\n").split('\n').list()
  lines.count(line => line.bytes.count(byte => byte == separator) >= width - 1) >= 2
}
