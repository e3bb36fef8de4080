// An officer's screens for one candidate.
import icons { Icon }
import widgets/dialog
import ../../src/account
import ../../src/register
import ./layout { Layout }
import ./record_forms { CorrectionForm, NewRecordForm, RegradeForm }
import ./transcript { MarksAndHistory, RecordHeading }

view NewRecordScreen() at "/candidates/new" in Layout {
  live registered = await Server.register.count()

  <title>"Add a candidate"</title>
  <hgroup>
    <h1>"Add a candidate"</h1>
    <p>"The register has {@registered.with_noun("candidate", "candidates")} so far."</p>
  </hgroup>
  <NewRecordForm/>
}

view RecordScreen(id: Text) at "/candidates/{id}" in Layout {
  live record = await Server.register.record(id)
  var is_regrading = false
  var is_correcting = false

  task live { await Server.follow_changes() }

  <title>{@record.details.name}</title>
  <header>
    <RecordHeading details={@record.details}/>
    <button on.click={@is_correcting = true}>"Correct details"</button>
    <button class="primary" on.click={@is_regrading = true}>
      <Icon name={icons.pencil}/>"Regrade"
    </button>
  </header>
  <MarksAndHistory transcript={@record}/>

  if @is_regrading {
    <dialog.AlertDialog class="roomy" aria-label="New marks" on.close={@is_regrading = false}>
      <h2>"Regrade {@record.details.name}"</h2>
      <RegradeForm id={id} current={@record.marks} on.close={@is_regrading = false}/>
    </dialog.AlertDialog>
  }
  if @is_correcting {
    <dialog.AlertDialog class="roomy" aria-label="Details" on.close={@is_correcting = false}>
      <h2>"Correct the details"</h2>
      <CorrectionForm id={id} current={@record.details} on.close={@is_correcting = false}/>
    </dialog.AlertDialog>
  }
}
