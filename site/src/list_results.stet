// The results of checking a list, in the sheet's order.
import fields
import icons { Icon }
import locale
import extra/data_table { FilterOption }
import ../../share/office_time
import ./applicants
import ./list_file
import ./statement_card { StatementCard }
import ./verdicts { Outcome, Results, Verdict }
import ./wording

// What the table filters by. `position` finds the rest in the results.
data TableRow { position: Int, verdict: Verdict, has_changed: Bool }
TableRow is fields.Fields

pub view ListResults(results: Results, is_edited: Bool) {
  var only_changed = false
  live rows = List.filled_by(results.outcomes.size, position => TableRow {
    position,
    verdict: results.outcomes[position].judgment.verdict,
    has_changed: results.outcomes[position].was() is not none,
  })

  live options =
    Verdict.all.map(verdict => FilterOption { value: verdict.name, label: verdict.title })
  live columns = [
    data_table.column("line", "Line", cell_class: "wrap", has_data: false),
    data_table.column("verdict", "Verdict", sortable: false, options: @options, cell_class: "wrap"),
    data_table.column("shown", "Code shows", cell_class: "wrap", has_data: false),
  ]
  live wanted = @rows.filter(row => row.has_changed or not @only_changed)
  live table = data_table.table(@wanted, row => "{row.position}", @columns)
  live headings_read =
    results.headings.filter(heading => applicants.column_for(heading) is not none)

  fn download() {
    name = "verdicts-{office_time.today(results.at)}.csv"
    Files.download(Files.from_bytes(name, "text/csv", list_file.write(results)))
  }

  <section class="stack results">
    <header>
      <hgroup>
        <h2>"Results"</h2>
        <p role="status">"As of {office_time.in_words(results.at)}"</p>
        <p>"{wording.criteria(results.criteria)}. Read from {locale.list(@headings_read)}."</p>
        if not results.headings.any(heading => applicants.column_for(heading) == :bonus) {
          <p>"The sheet has no Bonus column, so no bonus was added."</p>
        }
      </hgroup>
      <button disabled={is_edited} on.click={download()}>
        <Icon name={icons.download}/>"Download"
      </button>
    </header>
    if is_edited {
      <p class="alert warning edited">
        "The sheet, subjects or cut-off have been edited since these results. Check the list again to download them."
      </p>
    }
    <dl class="stats">
      for verdict in Verdict.all {
        <div>
          <dt>{verdict.title}</dt>
          <dd>{@rows.count(row => row.verdict == verdict).with_commas()}</dd>
        </div>
      }
    </dl>
    <div class="row filters">
      <data_table.Filter table={@table} field="verdict"/>
      if results.outcomes.any(outcome => outcome.applicant.earlier is not none) {
        <label>
          <input type="checkbox" checked={edit @only_changed}/>
          "Only changed verdicts ({@rows.count(row => row.has_changed).with_commas()})"
        </label>
      }
    </div>
    <data_table.Table table={@table} label="Results" empty="There are no rows to show.">
      view cell(row, field) {
        outcome = results.outcomes.get(row.position) else return
        match field {
          "line" => <OwnCells outcome={outcome}/>
          "verdict" => <VerdictCell outcome={outcome}/>
          else => if outcome.statement is some(statement) {
            <StatementCard statement={statement} is_compact={true}/>
          } else {
            <p class="muted">"Nothing. It may be mistyped, expired or withdrawn."</p>
          }
        }
      }
    </data_table.Table>
    <data_table.Footer table={@table}/>
  </section>
}

view OwnCells(outcome: Outcome) {
  <div class="own">
    <strong class="line">"Line {outcome.applicant.line}"</strong>
    <small class="second-line">
      {outcome.applicant.cells.filter(cell => not cell.is_blank()).join(" · ")}
    </small>
  </div>
}

view VerdictCell(outcome: Outcome) {
  Outcome { applicant, judgment, confirmation, is_repeated, .. } = outcome

  <div class="judgment">
    <p class="row">
      <span class="badge {tone_of(judgment.verdict)}">{judgment.verdict.title}</span>
      if judgment.score is some(score) { <strong class="figure">"{score}"</strong> }
    </p>
    if outcome.was() is some(earlier) { <p><strong>"Was {earlier.title}"</strong></p> }
    if applicant.reading is :unreadable(reason) { <p>{reason}</p> }
    if confirmation is some(it) { <p class="muted">"Number {it.title}"</p> }
    if is_repeated { <p class="warning">"Repeated code"</p> }
  </div>
}

table tone_of(verdict: Verdict) -> Literal {
  :meets                       => "success"
  :cant_tell                   => "warning"
  :wrong_person or :unreadable => "danger"
  :below or :shows_nothing     => ""
}
