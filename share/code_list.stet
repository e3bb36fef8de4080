// All that passes between the page and the server when a college checks a list. Its sheet, subjects
// and cut-off stay in the page, so no choice of them can draw more out of a code.
import ./terms { Statement }

pub const max_rows = 2_000

pub type Codes = List<Text> where it.size <= max_rows, "Check up to 2,000 codes at a time."

// There's a statement for each code, in order.
pub data Answers { at: Moment, statements: List<Statement?> }
