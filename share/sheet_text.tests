// What a spreadsheet, or a hurried typist, may put where one space belongs.
pub table Gap | text: Str {
  space       | " "
  no_break    | "\u{a0}"
  tab         | "\t"
  line_feed   | "\n"
  windows     | "\r\n"
}

// The heading as a quoted cell, with a run of gaps for each space, and at both ends if `is_padded`.
pub fn respaced(heading: Str, first: Gap, second: Gap?, is_padded: Bool) -> Text {
  run = "{first.text}{second?.text else ""}"
  ends = if is_padded { run } else { "" }
  "\"{ends}{heading.replace(" ", run)}{ends}\""
}
