// What a visitor gets in place of a screen that needs an account.
import icons { Icon }
import ./check_screen { CodeForm }
import ./sign_in { SignInForm }

pub view Welcome() {
  <div class="welcome">
    <div class="stack">
      <h1>"Share a result, and nothing more."</h1>
      <p class="lead">
        "Candidates give a college or an employer a code. It shows the marks they chose, a total, or only whether that total reaches a threshold."
      </p>
      <div class="card stack">
        <hgroup><h2>"Were you given a code?"</h2><p>"You don't need an account."</p></hgroup>
        <CodeForm/>
      </div>
      <p class="promise">
        <Icon name={icons.refresh_cw}/>"Answers are current, and flagged if a regrade changed them."
      </p>
      <p class="promise">
        <Icon name={icons.eye_off}/>"A candidate can withdraw a code at any time."
      </p>
    </div>
    <SignInForm/>
  </div>
}
