// Where an officer pastes or drops a spreadsheet's rows, and checks them before they're saved.
import router
import extra/data_table
import widgets/toasts
import ../../share/marks { Subject }
import ../../src/imports
import ../../src/register { RecordSummary }
import ../../src/spreadsheet { Problem }
import ./layout { Layout }
import ./previewed { Previewed }
import ./register_screen { MarkStrip }
import ./sheet_field { SheetField }
import ./wording

const example = """
  Name,Number,Born,Email,Toán,Ngữ văn,Vật lí,Hóa học
  Lê Văn An,01000001,14/05/2008,an@example.com,8.4,6.75,7.85,7.75
  """

const max_problems_shown = 10

view ImportScreen() at "/candidates/import" in Layout {
  live registered = await Server.register.count()
  var text = ""

  <title>"Import candidates"</title>
  <hgroup>
    <h1>"Import candidates"</h1>
    <p>
      "The register has {@registered.with_noun("candidate", "candidates")} so far. An import only adds new ones."
    </p>
  </hgroup>
  <SheetField text={edit @text} example={example}>
    "It needs Name, Number, Born and Email. The subjects are {wording.subject_list(Subject.all)}, and Vietnamese headings work too."
  </SheetField>
  if not @text.is_blank() { <Review text={@text}/> }
}

view Review(text: Text) {
  live latest = Server.imports.preview(text)

  fn save() {
    count = await Server.imports.save(text)
    toasts.show("Imported {count.with_noun("candidate", "candidates")}.", kind: :success)
    router.push("/candidates")
  }

  if @latest.failure is some(failure) {
    <p class="alert danger">{failure.message}</p>
  } else {
    <Previewed latest={@latest}>
      view body(preview) {
        if preview.problems.is_empty() {
          <header class="row">
            <h2>"Ready to import"</h2>
            <button class="primary end" on.click={await save()}>
              "Import {preview.rows.size.with_noun("candidate", "candidates")}"
            </button>
          </header>
          <NewRows rows={preview.rows}/>
        } else {
          <Problems problems={preview.problems}/>
        }
      }
    </Previewed>
  }
}

view Problems(problems: List<Problem>) {
  <div class="alert danger problems" role="alert">
    <div>
      <strong>
        "{problems.size.with_noun("line needs", "lines need")} mending before anything is imported"
      </strong>
      <ul>
        for i, problem in problems if i < max_problems_shown key i {
          <li>"Line {problem.line}: {problem.message}"</li>
        }
      </ul>
    </div>
  </div>
}

view NewRows(rows: List<RecordSummary>) {
  live columns = [
    data_table.column("name", "Name"),
    data_table.column("number", "Number"),
    data_table.column("email", "Email"),
    data_table.column("marks", "Marks", cell_class: "wrap", has_data: false),
  ]
  live table = data_table.table(rows, row => row.id, @columns)

  <data_table.Table table={@table} label="Candidates to import">
    view cell(row, field) {
      if field == "marks" {
        <MarkStrip entries={row.marks}/>
      } else {
        "{@table.cell_text(row, field)}"
      }
    }
  </data_table.Table>
  <data_table.Footer table={@table}/>
}
