// What a college's list and an officer's import have in common.
import csv
import text_search
import unicode

// A spreadsheet wraps a long heading, so any run of spaces and line breaks counts as one space.
pub fn unwrapped(heading: Str) -> Text { unicode.words(heading).join(" ") }

// A heading as it's looked up, whatever its case, accents and spacing.
pub fn plain_heading(heading: Str) -> Text { text_search.fold(unwrapped(heading)) }

// Whether a plain heading is that of the candidate number.
pub fn is_number_heading(plain: Str) -> Bool { plain is "number" | "so bao danh" | "sbd" }

// Whether two of the lines that these cells were read from each have enough separators for a row of
// `width` cells. Ditto marks do that, since the first opens a quoted cell and the next closes it.
pub fn joins_rows(cells: [Text], separator: csv.Separator, width: Int) -> Bool {
  lines = cells.join("{Char(separator)}").replace("\r", "\n").split('\n').list()
  lines.count(line => line.bytes.count(byte => byte == separator) >= width - 1) >= 2
}
