import messages
import time
import ../../share/question { at_least, sciences }
import ../../share/terms { Statement }
import ./verdicts { results_of, statement_of }

with Intl = messages.English {}

test "a row has all that its code shows, with both flags" {
  var results = results_of("Code,Number\nh,1000001\nh,")
  results.outcomes[0].statement = Statement {
    ..statement_of(at_least(24, sciences)),
    born: time.Date.of(2008, 5, 14),
    number: "01000001",
    is_changed: true,
    corrected: [:name, :born],
    last_day: time.Date.of(2027, 4, 30),
  }

  [headings, row, _] = csv.rows(write(results), ',') else never
  expect List.filled_by(row.size, i => "{headings[i]} = {row[i]}") == [
    "Code = h",
    "Number = 1000001",
    "Verdict = Meets",
    "Check: score = ",
    "Check: reason = ",
    "Check: confirmation = not confirmed",
    "Check: repeated = repeated",
    "Check: name = Lê Văn An",
    "Check: date of birth = 2008-05-14",
    "Check: candidate number = '01000001",
    "Check: corrected details = name and date of birth",
    "Check: answer = Mathematics + Physics + Chemistry reaches 24.00",
    "Check: regrade = changed by a regrade",
    "Check: code made on = 2027-03-01",
    "Check: code's last day = 2027-04-30",
    "Check: who it's for (the candidate's own words) = Đại học Huế",
    "Check: line = 2",
    "Check: against = Mathematics + Physics + Chemistry, with a cut-off of 24.00",
    "Check: as of = 2027-03-02 00:30:00, Vietnam time",
    "Check: row to mend = ",
  ]
}

test "a row with the wrong count of cells keeps them all, and has its verdict under Verdict" {
  rows = csv.rows(write(results_of("Code,Bonus\na,0,25\nb")), ',')
  expect rows.all(row => row.size == rows[0].size)
  expect rows[1..].map(row => (copy row[2], copy row[row.size - 1]))
    == [("Unreadable", "a | 0 | 25"), ("Unreadable", "b")]
}

test "no heading or cell of the college's runs as a formula" {
  formula = each("=1+1", "+A1", "-A1", "@SUM(A1)")
  rows = csv.rows(write(results_of("Code,{formula}\n{formula},{formula}\n{formula}")), ',')
  expect rows.flat_map(row => row.filter(cell => cell.contains(formula)))
    == List.filled(5, "'{formula}")
}
