// The first screen has a candidate's own results. A visitor gets the sign-in form in its place.
import icons { Icon }
import router
import ../../src/account
import ../../src/results
import ./layout { Layout }
import ./transcript { MarksAndHistory, RecordHeading }

view HomeScreen() at "/" in Layout {
  live me = await Server.account.me()
  live mine = await Server.results.mine()

  task live { await Server.follow_changes() }

  task send_officer_to_register {
    if @me?.is_officer == true and @mine.transcript is none { router.replace("/candidates") }
  }

  <title>"My results"</title>
  if @mine.transcript is some(transcript) {
    <header>
      <RecordHeading details={transcript.details}/>
      <a class="button primary" href="/codes/new"><Icon name={icons.key_round}/>"Share a result"</a>
    </header>
    <MarksAndHistory transcript={transcript}/>
  } else {
    <div class="empty">
      <Icon name={icons.hourglass}/>
      <h1>"Your marks aren't here yet"</h1>
      <p>"They'll appear once the office has entered them for {@mine.address}."</p>
      <p>"If you gave the office another address, sign in with that one."</p>
    </div>
  }
}
