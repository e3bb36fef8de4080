// Where a college or an employer enters a code. It needs no account.
import calls
import icons { Icon }
import router
import ../../share/code_text
import ../../src/visitors
import ./layout { Layout }
import ./statement_card { StatementCard }

// The code follows the # of the address, which a browser never sends, so it stays out of logs.
view CheckScreen() at "/check" in Layout {
  live code = code_text.normalize(router.fragment())

  <title>"Check a code"</title>
  <div class="stack centered">
    <hgroup>
      <h1>"Check a code"</h1>
      <p>"You'll see what the candidate chose to show you, as it stands now."</p>
    </hgroup>
    <CodeForm key={@code} initial={code_text.in_groups(@code)}/>
    <div aria-live="polite">
      if not @code.is_empty() { <Outcome key={@code} code={@code}/> }
    </div>
  </div>
}

pub view CodeForm(initial: Str = "") {
  fn check(share_code: Text) {
    code = code_text.normalize(share_code)
    if code.size != code_text.length {
      fail calls.invalid(
        "A code has {code_text.length} letters and digits, and that has {code.size}.",
        field: "share_code",
      )
    }

    router.push("/check#{code_text.in_groups(code)}")
  }

  <form class="code-form" data-never-store="" on.submit={check(form)}>
    <div>
      <input
        class="code"
        name="share_code"
        aria-label="Share code"
        value={initial}
        placeholder="XXXX-XXXX-XXXX-XXXX"
        autocomplete="off"
        autocapitalize="characters"
        spellcheck="false"
      />
    </div>
    <button class="primary">"Check"</button>
  </form>
}

view Outcome(code: Text) {
  live reply = Server.visitors.look_up(code)

  // A regrade or a withdrawal then shows on a page that was left open.
  task live { await Server.follow_changes() }

  match @reply {
    some(some(statement)) => <StatementCard statement={statement}/>
    some(none) => <NothingShown/>
    none => if @reply.failure is some(failure) {
      <p class="alert danger">{failure.message}</p>
    } else {
      <p class="muted">"Checking…"</p>
    }
  }
}

pub view NothingShown() {
  <div class="empty">
    <Icon name={icons.eye_off}/>
    <h2>"This code shows nothing"</h2>
    <p>"It may be mistyped, expired or withdrawn. Ask the candidate for a new one."</p>
  </div>
}
