// Writes a list's results as a CSV file.
import csv
import ../../share/office_time
import ./result_columns { ResultColumn }
import ./verdicts { Outcome, Results }
import ./wording

pub fn write(results: Results) -> Text {
  // A spreadsheet would drop a candidate number's leading zero, or read a typed name as a date.
  formats = results.headings.map(_ => csv.ColumnFormat.general)
    + ResultColumn.all.map(it => if it is :name | :number | :recipient {
      csv.ColumnFormat.words
    } else {
      :general
    })

  var file = csv.Writer.for_people(',', formats)
  file.write_row(results.headings + result_columns.all_headings())
  for outcome in results.outcomes {
    found = ResultColumn.all.map(column => cell(column, outcome, results) else "")
    file.write_row(outcome.applicant.cells + found)
  }

  "\u{feff}{file.take_text()}"  // Without this mark, Excel garbles Vietnamese letters.
}

fn cell(column: ResultColumn, outcome: Outcome, results: Results) -> Text? {
  Outcome { applicant, statement, judgment, confirmation, is_repeated } = outcome
  match column {
    :verdict => judgment.verdict.title
    :was => (try outcome.was()).title
    :score => "{try judgment.score}"
    :reason => if applicant.reading is :unreadable(reason) { reason } else { none }
    :confirmation => (try confirmation).title
    :repeated => if is_repeated { "repeated" } else { none }
    :name => statement?.name
    :born => "{try statement?.born}"
    :number => statement?.number
    :corrected => wording.detail_list(try statement?.corrected)
    :answer => wording.summary(try statement?.question, try statement?.answer)
    :regrade => if try statement?.is_changed { "changed by a regrade" } else { none }
    :made_on => "{try statement?.made_on}"
    :last_day => "{try statement?.last_day}"
    :recipient => statement?.recipient
    :line => "{applicant.line}"
    :criteria => wording.criteria(results.criteria)
    :moment => office_time.in_words(results.at)
    :to_mend => applicant.to_mend
  }
}
