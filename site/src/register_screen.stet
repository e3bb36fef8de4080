// The officers' list of candidates. The server searches, sorts and pages it.
import icons { Icon }
import extra/data_table { Query }
import ../../share/marks { SubjectMark }
import ../../src/register { RecordSummary }
import ./layout { Layout }

view RegisterScreen(
  edit search: Text = "",
  edit filter: Text = "",
  edit sort: Text = "",
  edit page: Int = 1,
  edit page_size: Int = 25,
) at "/candidates" in Layout {
  // An awaited query can use only the screen's parameters, so it can't be passed `@query`.
  live found = await Server.register.list(query_of(@search, @filter, @sort, @page, @page_size))
  live query = query_of(@search, @filter, @sort, @page, @page_size)
  live columns = [
    data_table.column("name", "Name"),
    data_table.column("number", "Number"),
    data_table.column("marks", "Marks", cell_class: "wrap", has_data: false),
    data_table.column("regrades", "Regrades", sortable: false),
  ]
  live table = data_table.table(
    @found.rows,
    entry => entry.id,
    @columns,
    @query,
    default_sort: "number",
    server_total: @found.total,
    is_loading: @found.query != @query,
    on.query: (@search, @filter, @sort, @page, @page_size) = value.parts(),
  )

  task live { await Server.follow_changes() }

  <title>"Candidates"</title>
  <header>
    <hgroup>
      <h1>"Candidates"</h1><p>"Open a record to regrade it or to correct its details."</p>
    </hgroup>
    <a class="button" href="/candidates/import"><Icon name={icons.upload}/>"Import"</a>
    <a class="button primary" href="/candidates/new"><Icon name={icons.plus}/>"Add a candidate"</a>
  </header>
  <data_table.Search table={@table} label="Name, number or email"/>
  <data_table.Table table={@table} label="Candidates" empty="No candidates have been entered yet.">
    view cell(entry, field) { <RegisterCell entry={entry} field={field}/> }
  </data_table.Table>
  <data_table.Footer table={@table}/>
}

// The opposite of `Query.parts`.
fn query_of(search: Text, filter: Text, sort: Text, page: Int, page_size: Int) -> Query {
  Query { search, filter, sort, page, page_size }
}

view RegisterCell(entry: RecordSummary, field: Str) {
  match field {
    "name" => <div>
      <a class="row-link" href="/candidates/{entry.id}">{entry.name}</a>
      <small class="second-line">{entry.email}</small>
    </div>
    "marks" => <MarkStrip entries={entry.marks}/>
    "regrades" => if entry.regrades > 0 { <span class="badge warning">"{entry.regrades}"</span> }
    else => <span class="number">{entry.number}</span>
  }
}

pub view MarkStrip(entries: List<SubjectMark>) {
  <div class="mark-strip">
    for it in entries {
      <span><small class="muted">"{it.subject.short_title} "</small>"{it.mark}"</span>
    }
  </div>
}
