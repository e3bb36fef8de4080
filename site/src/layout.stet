// What the screens share.
import avatar { Avatar }
import icons { Icon }
import router
import widgets/dialog
import widgets/toasts
import ../../src/account { Me }
import ./sign_in { SignInAgain }

// Goes around every screen.
pub view Layout(children: view()) {
  live me = await Server.account.me()

  <title>"Exam Results Office"</title>
  if Server.session_ended { <SignInAgain/> }

  // An invisible screen keeps its typing and its scroll position.
  <div class="shell" class.signed-out={Server.session_ended}>
    <TopBar me={@me}/>
    <main class="flow">children()</main>
  </div>
  <dialog.ConfirmDialog/>
  <toasts.ToastList/>

  // The last title wins, and the screen's may be private.
  if Server.session_ended { <title>"Sign in again"</title> }
}

view TopBar(me: Me?) {
  <header>
    <a class="brand" href="/"><Icon name={icons.graduation_cap}/>"Exam Results"</a>
    <nav>
      if me is none {
        <NavLink section=""><Icon name={icons.house}/>"Home"</NavLink>
      }
      if me is some(person) and (person.has_record or not person.is_officer) {
        <NavLink section=""><Icon name={icons.scroll_text}/>"My results"</NavLink>
      }
      if me?.has_record == true {
        <NavLink section="codes"><Icon name={icons.key_round}/>"My codes"</NavLink>
      }
      if me?.is_officer == true {
        <NavLink section="candidates"><Icon name={icons.clipboard_list}/>"Candidates"</NavLink>
        <NavLink section="people"><Icon name={icons.users}/>"People"</NavLink>
      }
      <NavLink section="check"><Icon name={icons.scan_search}/>"Check a code"</NavLink>
      <NavLink section="check-list"><Icon name={icons.list_checks}/>"Check a list"</NavLink>
    </nav>
    if me is some(Me { name, .. }) {
      <div class="row">
        <a class="row account" href="/account" aria-label="Your account">
          <Avatar name={name}/>
          <span class="wide-only">{name}</span>
        </a>
        <button class="ghost small" on.click={Server.sign_out("/")}>"Sign out"</button>
      </div>
    }
  </header>
}

view NavLink(section: Str, children: view()) {
  live is_current = (router.segments().first() else "") == section

  <a href="/{section}" aria-current={if @is_current { "page" }}>
    children()
  </a>
}

// An input and its label. If what's typed is refused, Stet puts the reason after the label, inside
// the div.
pub view Field(label: Str, ...input) {<div><label>{label} <input .../></label></div>}
