import messages
import time
import ../../share/question { at_least, sciences }
import ../../share/sheet_text { Gap, respaced }
import ../../share/terms { Statement }
import ./applicants { Applicant }
import ./verdicts { Verdict, results_of, statement_of }

with Intl = messages.English {}

test "a row has all that its code shows, with both flags" {
  var results = results_of("Code,Number\nreaches_24,1000001\nreaches_24,")
  results.outcomes[0].statement = Statement {
    ..statement_of(at_least(24, sciences)),
    born: time.Date.of(2008, 5, 14),
    number: "01000001",
    is_changed: true,
    corrected: [:name, :born],
    last_day: time.Date.of(2027, 4, 30),
  }

  [headings, row, _] = csv.rows(write(results), ',') else never
  expect List.filled_by(row.size, i => "{headings[i]} = {row[i]}") == [
    "Code = reaches_24",
    "Number = 1000001",
    "Verdict = Meets",
    "Check: was = ",
    "Check: score = ",
    "Check: reason = ",
    "Check: confirmation = not confirmed",
    "Check: repeated = repeated",
    "Check: name = Lê Văn An",
    "Check: date of birth = 2008-05-14",
    "Check: candidate number = '01000001",
    "Check: corrected details = name and date of birth",
    "Check: answer = Mathematics + Physics + Chemistry reaches 24.00",
    "Check: regrade = changed by a regrade",
    "Check: code made on = 2027-03-01",
    "Check: code's last day = 2027-04-30",
    "Check: who it's for (the candidate's own words) = Đại học Huế",
    "Check: line = 2",
    "Check: against = Mathematics + Physics + Chemistry, with a cut-off of 24.00",
    "Check: as of = 2027-03-02 00:30:00, Vietnam time",
    "Check: row to mend = ",
  ]
}

test "a row with the wrong count of cells keeps them all, and has its verdict under Verdict" {
  rows = csv.rows(write(results_of("Code,Bonus\nmarks,0,25\ntotal")), ',')
  expect rows.all(row => row.size == rows[0].size)
  expect rows[1..].map(row => (copy row[2], copy row[row.size - 1]))
    == [("Unreadable", "marks | 0 | 25"), ("Unreadable", "total")]
}

test "no heading or cell of the college's runs as a formula" {
  formula = each("=1+1", "+A1", "-A1", "@SUM(A1)")
  rows = csv.rows(write(results_of("Code,{formula}\n{formula},{formula}\n{formula}")), ',')
  expect rows.flat_map(row => row.filter(cell => cell.contains(formula)))
    == List.filled(5, "'{formula}")
}

// ## Checking a download again

fn marks_of_change(results: Results) -> List<Verdict?> { results.outcomes.map(it => it.was()) }

fn quoted(cell: Str) -> Text { "\"{cell.replace("\"", "\"\"")}\"" }

fn expect_same_again(sheet: Str) {
  first = results_of(sheet)
  again = results_of(write(first))
  expect again.headings == first.headings
  expect again.outcomes.map(it => (copy it.applicant.cells, it.judgment, it.confirmation))
    == first.outcomes.map(it => (copy it.applicant.cells, it.judgment, it.confirmation))
  expect again.outcomes.map(it => it.applicant.earlier)
    == first.outcomes.map(it => some(it.judgment.verdict))
  expect marks_of_change(again).all(was => was is none)
}

test "a download that's checked again has the same cells and verdicts" {
  odd = quoted(
    each("=1+1", "'=1+1", "'007", "a;=b", "-", "x\ny", "\"", "\tHuế", "Score", "Verdict")
  )
  expect_same_again("""
    {odd};Mã;SBD;Bonus
    {odd};numbered_total;1000001;0,25
    ;numbered_total;01000002;
    ;reaches_23_50;;
    ;under_25;{odd};
    ;marks;;{odd}
    ;{odd};;
    1;total
    1;total;;0;25
    """)
}

test "so it does whatever the cells are" (rows: List<(Text, Text)>) {
  // The blank columns make a row too wide for its cells' later lines to pass for whole ones.
  blanks =
    ",".repeat(rows.map(((own, other)) => (own + other).bytes.count(it => it == ',')).max() else 0)
  lines = rows.map(((own, other)) => "marks,{blanks}{quoted(own)},{quoted(other)}")
  expect_same_again("Code,{blanks}Note,Number\n{lines.join("\n")}")
}

test "a download isn't refused for its line breaks, whichever cell has them" {
  commas = "{",".repeat(40)}{each("\n", "\r\n", "\r")}{",".repeat(40)}"
  cell = quoted(commas)
  expect_same_again("Code\t{cell}\tNote\nmarks\t{cell}\t\ntotal\t{cell}")

  var results = results_of("Code\nmarks")
  results.outcomes[0].statement = Statement {
    ..statement_of(at_least(24, sciences)),
    name: commas,
    recipient: commas,
  }

  expect results_of(write(results)).outcomes.map(it => it.applicant.earlier) == [:meets]
}

test "ditto marks that are added to a download refuse it" {
  file = write(results_of("Note,Code\nx,marks\nx,total"))
  (rows, padding) = (csv.rows(file, ','), ",".repeat(ResultColumn.all.size))
  pasted = rows.map(cells => cells.join("\t")).join("\n")
  unquoted = pasted.replace(",", "").replace("\t", ",")
  (edited, line) = each(
    (file.replace("\n\"x\",", "\n\","), 2),
    (unquoted.replace("\nx,", "\n\","), 2),
    (pasted.replace("\nx\t", "\n\"\t"), 2),
    ("{file}\",reaches_23_50{padding}\n\",under_25{padding}", 4),
  )
  expect results_of(edited) fails refusal
    and refusal.message == "Line {line} can't be split into cells. Check its quotation marks."
}

test "how its headings are spaced makes no difference to a sheet, or to its download" (
  first: Gap,
  second: Gap?,
  is_padded: Bool,
) {
  plain = """
    Mã,Số báo danh,Điểm ưu tiên
    numbered_total,01000001,0.25
    numbered_total,01000002,
    numbered_total,,0,25
    """
  for sheet in [Text(plain), write(results_of(plain))] {
    (_, some(rows)) = sheet.cut('\n') else never
    headings = csv.rows(sheet, ',')[0].map(it => respaced(it, first, second, is_padded))
    wrapped = "{headings.join(",")}\n{rows}"
    expect as_read(wrapped) == as_read(sheet)
    expect_same_again(wrapped)
  }
}

// Its rows, without the lines that they're on.
fn as_read(sheet: Str) -> List<Applicant> {
  results_of(sheet).outcomes.map(outcome => Applicant { ..outcome.applicant, line: 0 })
}

test "a changed verdict is marked once, and a row that's been added isn't" {
  second = results_of(write(results_of("Code\nmarks\nreaches_23_50\nabc")), "24.01")
  expect marks_of_change(second) == [:meets, none, none]
  expect csv.rows(write(second), ',')[1][..3] == ["marks", "Below", "Meets"]

  added = "total{",".repeat(ResultColumn.all.size)}"
  third = results_of(write(second) + added, "24.01")
  expect marks_of_change(third) == [none, none, none, none]
  expect third.outcomes[3].judgment.verdict is :below
}

test "a row whose cells didn't fit stays unreadable until it's mended" {
  file = write(results_of(write(results_of("Code,Bonus\nmarks,0,25", "24.25")), "24.25"))
  [stuck] = results_of(file, "24.25").outcomes else never
  expect stuck.applicant.reading
    == :unreadable("This had the wrong count of cells. Mend it, and clear “Check: row to mend”.")

  var rows = csv.rows(file, ',')
  expect rows[1][..2] == ["marks", "0"] and rows[1].pop() == "marks | 0 | 25"
  rows[1][1] = "0,25"
  rows[1].push("")
  mended = rows.map(cells => cells.map(cell => quoted(cell)).join(";")).join("\n")
  [row] = results_of(mended, "24.25").outcomes else never
  expect row.judgment.verdict is :meets and row.was() == :unreadable
}

test "the college's own columns are kept, even a Verdict, or one that's added after the results" {
  file = write(results_of("Code,Name,Score,Verdict\nmarks,An,9,Admit"))
  wider = file.lines().map(line => "{line},Verdict").join("\n")
  again = results_of(wider, "25")
  expect again.headings == ["Code", "Name", "Score", "Verdict", "Verdict"]
  expect again.outcomes[0].applicant.cells == ["marks", "An", "9", "Admit", "Verdict"]
  expect marks_of_change(again) == [:meets]
}

test "a download that's been cut down to its verdicts is still compared" {
  again = results_of("Verdict,Code\nBelow,marks\nMeets,total\n,reaches_23_50")
  expect again.headings == ["Code"] and marks_of_change(again) == [:below, none, none]
}
