// Where a candidate makes a code. The server previews it as they go, and warns if it gives away
// more than it shows.
import calls
import icons { Icon }
import router
import ../../share/marks { Marks, Subject }
import ../../share/terms { Terms }
import ../../src/codes { Preview }
import ../../src/results
import ../../src/warning { Exposure }
import ./choices { Choices }
import ./code_fields { DetailsField, KindField, RecipientField, SubjectsField }
import ./layout { Field, Layout }
import ./previewed { Previewed }
import ./statement_card { StatementCard }
import ./wording

view NewCodeScreen() at "/codes/new" in Layout {
  live mine = await Server.results.mine()
  live recipients = await Server.codes.by_recipient()

  task live { await Server.follow_changes() }

  <title>"New code"</title>
  <h1>"New code"</h1>
  if @mine.transcript is some(transcript) {
    <NewCodeForm
      own={transcript.marks}
      earlier={@recipients.map(recipient => copy recipient.name)}
    />
  } else {
    <p class="empty">"You can share your marks once the office has entered them."</p>
  }
}

view NewCodeForm(own: Marks, earlier: List<Text>) {
  var choices = Choices {}

  // The marks that they're willing to give away. Any change to the form takes that back.
  var accepted: List<Subject> = []
  live progress = @choices.progress(own)

  task take_back_acceptance {
    restart on @progress
    @accepted = []
  }

  fn make() {
    terms = match copy @progress {
      :ready(ready) => ready
      :needs(problem) => fail calls.invalid(problem)
    }

    id = await Server.codes.make(terms, @accepted)
    router.replace("/codes/{id}")
  }

  <form class="halves" on.submit={await make()}>
    <div class="stack">
      <RecipientField name={edit @choices.recipient} earlier={earlier}/>
      <KindField kind={edit @choices.kind}/>
      <SubjectsField chosen={edit @choices.subjects} own={own}/>
      <div class="fields">
        if @choices.kind is :threshold {
          <Field
            label="Threshold"
            value={edit @choices.threshold}
            inputmode="decimal"
            autocomplete="off"
          />
        }
        <Field label="Last day it works (optional)" type="date" value={edit @choices.last_day}/>
      </div>
      <DetailsField chosen={edit @choices.details}/>
    </div>
    <div class="stack">
      <h2>"What they'll see"</h2>
      match @progress {
        :ready(terms) => <PreviewPane terms={terms} accepted={edit @accepted}/>
        :needs(problem) => {
          <p class="empty">{problem}</p>
          <MakeButton/>
        }
      }
    </div>
  </form>
}

view PreviewPane(terms: Terms, edit accepted: List<Subject>) {
  live latest = Server.codes.preview(terms)

  if @latest.failure is some(failure) {
    <p class="alert danger">{failure.message}</p>
    <MakeButton/>
  } else {
    <Previewed latest={@latest}>
      view body(preview) {
        <StatementCard statement={preview.statement}/>
        <Warning preview={preview} accepted={edit @accepted}/>
        <MakeButton/>
      }
    </Previewed>
  }
}

view MakeButton() { <button class="primary">"Make the code"</button> }

view Warning(preview: Preview, edit accepted: List<Subject>) {
  exposed = preview.exposures.map(exposure => exposure.subject) + preview.at_risk

  if not exposed.is_empty() {
    <div class="alert warning exposure" role="alert">
      <Icon name={icons.triangle_alert}/>
      <div class="stack">
        verb = if preview.exposures.is_empty() { "may give" } else { "gives" }
        <strong>"This {verb} away more than it shows"</strong>
        for exposure in preview.exposures { <p>{explanation(exposure)}</p> }
        if not preview.at_risk.is_empty() {
          <p>
            "This record may have earlier codes that your account can't see. If they were given any, they may be able to work out a mark."
          </p>
        }
        <small>
          "This counts all your codes for them, even ended ones, which they may have noted."
        </small>
        <label>
          <input
            type="checkbox"
            checked={@accepted == exposed}
            on.change={@accepted = if checked { exposed } else { [] }}
          />
          "I understand. Share it anyway."
        </label>
      </div>
    </div>
  }
}

fn explanation(exposure: Exposure) -> Text {
  how = match exposure.total {
    some(subjects) => "by taking {wording.subject_list(subjects.filter(it => it != exposure.subject))} from your total"
    none => "since no other mark would fit their answers"
  }

  verb = if exposure.is_former { "was" } else { "is" }
  "They could work out that your {exposure.subject.title} mark {verb} {exposure.mark}, {how}."
}
