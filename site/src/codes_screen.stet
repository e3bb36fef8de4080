// A candidate's codes, grouped by recipient, so that they can see all that each has been told.
import icons { Icon }
import locale
import widgets/dialog
import widgets/toasts
import ../../src/codes { OwnCode }
import ./layout { Layout }
import ./wording

view CodesScreen() at "/codes" in Layout {
  live recipients = await Server.codes.by_recipient()

  task live { await Server.follow_changes() }

  <title>"My codes"</title>
  <header>
    <hgroup><h1>"My codes"</h1><p>"What you've told each college and employer."</p></hgroup>
    <a class="button primary" href="/codes/new"><Icon name={icons.plus}/>"New code"</a>
  </header>
  if @recipients.is_empty() {
    <div class="empty">
      <Icon name={icons.key_round}/>
      <h2>"You haven't shared anything"</h2>
      <p>"Nobody outside the office can see your marks until you give them a code."</p>
    </div>
  }
  for recipient in @recipients {
    <section>
      <h2>{recipient.name}</h2>
      <ul class="list">
        for code in recipient.codes { <CodeRow code={code}/> }
      </ul>
    </section>
  }
}

view CodeRow(code: OwnCode) {
  live statement = code.statement

  // A code that has ended may never have given today's answer, so only its question is listed.
  live summary = if code.status is :active {
    wording.summary(@statement.question, @statement.answer)
  } else {
    wording.topic(@statement.question)
  }

  <li class="code-row" class.muted={code.status is not :active} tabindex="-1">
    <div>
      <span class="summary">{@summary}</span>
      <small>
        "Made {locale.date(@statement.made_on)}"
        if @statement.last_day is some(day) { " · Last day {locale.date(day)}" }
      </small>
    </div>
    <Badges code={code}/>
    <a class="code" href="/codes/{code.id}">{code.text}</a>
    <span class="action"><WithdrawButton code={code}/></span>
  </li>
}

pub view Badges(code: OwnCode) {
  match code.status {
    :active => {
      for detail in code.statement.corrected {
        <span class="badge warning">"{wording.detail_title(detail)} corrected"</span>
      }
      if code.statement.is_changed { <span class="badge warning">"Changed by a regrade"</span> }
      <span class="badge success">"Active"</span>
    }
    :expired => <span class="badge">"Expired"</span>
    :withdrawn => <span class="badge">"Withdrawn"</span>
  }
}

pub view WithdrawButton(code: OwnCode) {
  action withdraw() {
    skip if running

    is_sure = await dialog.confirm(
      "Withdraw this code from {code.statement.recipient}?",
      detail: "It will show nothing from now on, and can't be brought back. They may remember what they've already seen.",
      accept: "Withdraw it",
      is_destructive: true,
    )

    if not is_sure { return }
    await Server.codes.withdraw(code.id)
    toasts.show("The code is withdrawn.", kind: :success)
  }

  if code.status is :active {
    <button aria-label="Withdraw {code.text}" on.click={withdraw()}>"Withdraw"</button>
  }
}
