// Where a college checks a list of applicants against its cut-off. It needs no account.
import calls
import ../../share/marks { Subject }
import ../../src/visitors
import ./applicants
import ./cut_off { Criteria }
import ./layout { Field, Layout }
import ./list_results { ListResults }
import ./sheet_field { SheetField }
import ./verdicts { Results }

const example = """
  Hồ sơ,Code,Number,Bonus
  HS-0001,XXXX-XXXX-XXXX-XXXX,01000001,0.25
  """

data Request {
  sheet: Text = "",
  chosen: Set<Subject> = Set(),
  doubled: Set<Subject> = Set(),
  cut_off: Text = "",
}

view ListScreen() at "/check-list" in Layout {
  var request = Request {}
  var results: Results? = none
  var is_edited = false  // since the last check began

  task notice_edits {
    restart on @request
    @is_edited = true
  }

  // The query is awaited here, and isn't live, so that the results stay as they are.
  fn check() {
    (@results, @is_edited) = (none, false)
    (listed, criteria) = {
      (
        applicants.read(@request.sheet),
        Criteria.read(@request.chosen, @request.doubled, @request.cut_off),
      )
    } catch refusal {
      fail calls.invalid(refusal.message)
    }

    answers = await Server.visitors.look_up_all(verdicts.codes_to_send(listed))
    @results = verdicts.judge_all(criteria, listed, answers)
  }

  <title>"Check a list"</title>
  <hgroup>
    <h1>"Check a list"</h1>
    <p>"See which of your applicants meet your cut-off. Nothing is saved."</p>
  </hgroup>
  <form class="halves" data-never-store="" on.submit={await check()}>
    <SheetField text={edit @request.sheet} example={example}>
      "It needs Code (or Mã), and may have Number (or SBD, or Số báo danh), Bonus (or Điểm ưu tiên) and columns of your own. A download from here can be checked again as it is."
    </SheetField>
    <div class="stack">
      <CountedSubjects chosen={edit @request.chosen} doubled={edit @request.doubled}/>
      <Field label="Cut-off" value={edit @request.cut_off} inputmode="decimal" autocomplete="off"/>
      <button class="primary">"Check the list"</button>
    </div>
  </form>
  if @results is some(shown) { <ListResults results={shown} is_edited={@is_edited}/> }
}

view CountedSubjects(edit chosen: Set<Subject>, edit doubled: Set<Subject>) {
  <fieldset>
    <legend>"Which subjects count?"</legend>
    <div class="subjects">
      for subject in Subject.all {
        <div class="row">
          <label>
            <input
              type="checkbox"
              checked={@chosen.has(subject)}
              on.change={if checked { @chosen.add(subject) } else { @chosen.swap_remove(subject) }}
            />
            {subject.title}
          </label>
          if @chosen.has(subject) {
            <label class="muted">
              <input
                type="checkbox"
                aria-label="Count {subject.title} twice"
                checked={@doubled.has(subject)}
                on.change={
                  if checked { @doubled.add(subject) } else { @doubled.swap_remove(subject) }
                }
              />
              "twice"
            </label>
          }
        </div>
      }
    </div>
  </fieldset>
}
