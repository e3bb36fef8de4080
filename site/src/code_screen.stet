// One code, ready to hand over, beside what its recipient sees.
import browser
import icons { Icon }
import widgets/toasts
import ../../src/codes { OwnCode }
import ./check_screen { NothingShown }
import ./codes_screen { Badges, WithdrawButton }
import ./layout { Layout }
import ./statement_card { StatementCard }

view CodeScreen(id: Text) at "/codes/{id}" in Layout {
  live code = await Server.codes.one(id)

  task live { await Server.follow_changes() }

  <title>"Code for {@code.recipient}"</title>
  <header>
    <h1>"Code for {@code.recipient}"</h1>
    <WithdrawButton code={@code}/>
  </header>
  <div class="halves">
    <section class="stack">
      <h2>"Your code"</h2>
      <Handover code={@code}/>
    </section>
    <section class="stack">
      <h2>"What they see"</h2>
      if @code.status is :active {
        <StatementCard statement={@code.statement}/>
      } else {
        <NothingShown/>
      }
    </section>
  </div>
}

view Handover(code: OwnCode) {
  <p class="code ticket" class.ended={code.status is not :active}>{code.text}</p>
  <div class="row">
    if code.status is :active {
      <button class="primary" on.click={copy_text(code.text)}>
        <Icon name={icons.clipboard}/>"Copy the code"
      </button>
      <button on.click={copy_text("{window.origin}/check#{code.text}")}>
        <Icon name={icons.link}/>"Copy a link"
      </button>
    }
    <span class="row end badges"><Badges code={code}/></span>
  </div>
  if code.status is :active {
    <p class="muted">
      "They enter it under “Check a code”, with no account. It works for anyone they pass it to, until you withdraw it."
    </p>
  }
}

action copy_text(text: Text) {
  skip if running

  if await Clipboard.write(text) {
    toasts.show("Copied.", kind: :success)
  } else {
    toasts.show(
      "This browser wouldn't copy it. Select the code and copy it yourself.",
      kind: :error,
    )
  }
}
