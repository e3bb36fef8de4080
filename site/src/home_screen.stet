// The first screen. A visitor gets the sign-in form in its place.
import ../../src/account
import ./layout { Layout }

view HomeScreen() at "/" in Layout {
  live name = await Server.account.my_name()

  <h1>"Welcome, {@name}"</h1>
}
