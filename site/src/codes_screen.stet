// A candidate's codes, grouped by recipient, so that they can see all that each has been told.
import icons { Icon }
import locale
import widgets/dialog
import widgets/toasts
import ../../share/marks { Subject }
import ../../src/codes { OwnCode }
import ./layout { Layout }
import ./rename_dialog { RenameDialog }
import ./wording

view CodesScreen() at "/codes" in Layout {
  live recipients = await Server.codes.by_recipient()
  var renaming: Text? = none  // the recipient's id

  task live { await Server.follow_changes() }

  <title>"My codes"</title>
  <header>
    <hgroup><h1>"My codes"</h1><p>"What you've told each college and employer."</p></hgroup>
    <a class="button primary" href="/codes/new"><Icon name={icons.plus}/>"New code"</a>
  </header>
  if @recipients.is_empty() {
    <div class="empty">
      <Icon name={icons.key_round}/>
      <h2>"You haven't shared anything"</h2>
      <p>"Nobody outside the office can see your marks until you give them a code."</p>
    </div>
  }
  for recipient in @recipients {
    <section class="recipient-codes">
      <h2>{recipient.name}</h2>
      <button
        class="ghost small"
        aria-label="Rename {recipient.name}"
        on.click={@renaming = recipient.id}
      >
        <Icon name={icons.pencil}/>"Rename"
      </button>
      if not recipient.given_away.is_empty() { <Notice subjects={recipient.given_away}/> }
      <ul class="list">
        for code in recipient.codes { <CodeRow code={code}/> }
      </ul>
    </section>
  }
  if @recipients.first_where(it => it.id == @renaming) is some(recipient) {
    <RenameDialog recipient={recipient} all={@recipients} on.close={@renaming = none}/>
  }
}

view Notice(subjects: List<Subject>) {
  them = if subjects.size == 1 { "it" } else { "them" }

  <p class="alert warning given-away">
    <Icon name={icons.triangle_alert}/>
    "They can work out {wording.your_marks(subjects)} from their active codes, though none of those shows {them}."
  </p>
}

view CodeRow(code: OwnCode) {
  live statement = code.statement

  // A code that has ended may never have given today's answer, so only its question is listed.
  live summary = if code.status is :active {
    wording.summary(@statement.question, @statement.answer)
  } else {
    wording.topic(@statement.question)
  }

  <li class="code-row" class.muted={code.status is not :active} tabindex="-1">
    <div>
      <span class="summary">{@summary}</span>
      <small>
        "Made {locale.date(@statement.made_on)}"
        if @statement.last_day is some(day) { " · Last day {locale.date(day)}" }
      </small>
    </div>
    <Badges code={code}/>
    <a class="code" href="/codes/{code.id}">{code.text}</a>
    <span class="action"><WithdrawButton code={code}/></span>
  </li>
}

pub view Badges(code: OwnCode) {
  match code.status {
    :active => {
      for detail in code.statement.corrected {
        <span class="badge warning">"{wording.detail_title(detail)} corrected"</span>
      }
      if code.statement.is_changed { <span class="badge warning">"Changed by a regrade"</span> }
      <span class="badge success">"Active"</span>
    }
    :expired => <span class="badge">"Expired"</span>
    :withdrawn => <span class="badge">"Withdrawn"</span>
  }
}

pub view WithdrawButton(code: OwnCode) {
  var is_asking = false

  action withdraw() {
    skip if running

    @is_asking = false
    await Server.codes.withdraw(code.id)
    toasts.show("The code is withdrawn.", kind: :success)
  }

  if code.status is :active {
    <button aria-label="Withdraw {code.text}" on.click={@is_asking = true}>"Withdraw"</button>
    if @is_asking {
      <WithdrawDialog code={code} on.accept={withdraw()} on.close={@is_asking = false}/>
    }
  }
}

// This isn't `dialog.confirm`, since a regrade or an expiry can change what it says while it's
// open.
view WithdrawDialog(code: OwnCode, on.accept, on.close) {
  live question = "Withdraw this code from {code.recipient}?"

  <dialog.AlertDialog class="withdrawal" aria-label={@question} on.close={on.close()}>
    <h2>{@question}</h2>
    <p class="muted">
      "It will show nothing from now on, and can't be brought back. They may remember what they've already seen."
    </p>
    if not code.left_if_withdrawn.is_empty() {
      <p class="alert warning" role="alert">
        <Icon name={icons.triangle_alert}/>
        "They could still work out {wording.your_marks(code.left_if_withdrawn)} from their other codes."
      </p>
    }
    <footer>
      <button type="button" on.click={on.close()}>"Cancel"</button>
      <button type="button" class="danger" on.click={on.accept()}>"Withdraw it"</button>
    </footer>
  </dialog.AlertDialog>
}
